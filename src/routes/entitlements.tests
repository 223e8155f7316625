import server/scenarios
import ../company { add_entitlement, add_group, administrator, hire, with_server }

with scenarios

test "only an administrator names an entitlement's owners" {
  with_server(() => {
    (olga, bo) = (hire("olga"), hire("bo"))
    add_entitlement("pay", ["olga", "olga"])
    expect bo.get("/entitlements").json_at("items.0.owners") == `["olga"]`
    expect olga.put("/entitlements/pay/owners/bo", "").status() == 403

    expect administrator().put("/entitlements/pay/owners/bo", "").status() == 204
    expect administrator().delete("/entitlements/pay/owners/olga").status() == 200
    expect administrator().delete("/entitlements/pay/owners/olga").status() == 404
    expect bo.get("/entitlements").json_at("items.0.owners") == `["bo"]`
  })
}

test "an entitlement needs a new name, and owners who are people" {
  with_server(() => {
    add_group("finance")
    owned_by_group = `{"name":"pay","owners":["finance"]}`
    expect administrator().post("/entitlements", owned_by_group).status() == 404
    add_entitlement("pay", [])
    expect administrator().post("/entitlements", `{"name":"pay"}`).text_at("error") == "name_taken"
    expect administrator().put("/entitlements/pay/owners/finance", "").status() == 404
  })
}
