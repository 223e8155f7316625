import json
import server/scenarios
import ../company { add_entitlement, add_group, administrator, hire, with_office, with_server }

with scenarios

test "only an administrator names an entitlement's owners" {
  with_server(() => {
    (olga, bo) = (hire("olga"), hire("bo"))
    add_entitlement("pay", ["olga", "olga"])
    expect bo.get("/entitlements").json_at("items.0.owners") == `["olga"]`
    expect olga.put("/entitlements/pay/owners/bo", "").status() == 403

    expect administrator().put("/entitlements/pay/owners/bo", "").status() == 204
    expect administrator().delete("/entitlements/pay/owners/olga").status() == 200
    expect administrator().delete("/entitlements/pay/owners/olga").status() == 404
    expect bo.get("/entitlements").json_at("items.0.owners") == `["bo"]`
  })
}

test "an entitlement needs a new name, and owners who are people" {
  with_server(() => {
    add_group("finance")
    owned_by_group = `{"name":"pay","owners":["finance"]}`
    expect administrator().post("/entitlements", owned_by_group).status() == 404
    add_entitlement("pay", [])
    expect administrator().post("/entitlements", `{"name":"pay"}`).text_at("error") == "name_taken"
    expect administrator().put("/entitlements/pay/owners/finance", "").status() == 404
  })
}

test "a description may have 1,000 bytes, and no more" {
  with_office(office => {
    longest = "é".repeat(500)
    for (name, description, status) in [("fits", longest, 201), ("long", "{longest}x", 400)] {
      body = json.object().put("name", name).put("description", description).finish()
      expect administrator().post("/entitlements", body).status() == status
    }

    listed = office.ann.get("/entitlements")
    expect listed.text_at("items.0.description") == longest
    expect listed.int_at("items.size") == 2 and listed.text_at("items.1.name") == "pay"
  })
}
