import server/scenarios { move_clock }
import ../company { add_group, administrator, hire, join, remove_from_group, with_server }

with scenarios

test "a group holds people and groups, who can be removed and added again" {
  with_server(() => {
    (ann, ida) = (hire("ann"), hire("ida", is_auditor: true))
    add_group("payables")
    add_group("finance", ["ann", "payables", "ann"])
    listed = ida.get("/groups/finance/members")
    expect listed.int_at("items.size") == 2 and listed.json_at("items.1.is_group") == "true"
    expect listed.text_at("items.0.added_by") == "admin:root"
    expect ann.get("/groups/finance/members").status() == 403
    expect ann.get("/groups").int_at("items.size") == 2

    expect remove_from_group("ann", "finance").status() == 200
      and remove_from_group("ann", "finance").status() == 404
    expect ida.get("/groups/finance/members").int_at("items.size") == 1
    expect join("ann", "finance").status() == 204
    expect ida.get("/groups/finance/members").int_at("items.size") == 2
  })
}

test "a group can't be inside itself, at any depth" {
  with_server(() => {
    add_group("inner")
    add_group("middle", ["inner"])
    add_group("outer", ["middle"])
    expect join("outer", "outer").text_at("error") == "group_cycle"
    expect join("outer", "inner").text_at("error") == "group_cycle"
    expect join("inner", "outer").status() == 204

    _ = (remove_from_group("middle", "outer"), remove_from_group("inner", "outer"))
    expect join("outer", "inner").status() == 204
  })
}

test "people and groups share one set of names" {
  with_server(() => {
    _ = hire("ann")
    add_group("finance")
    expect administrator().post("/groups", `{"name":"ann"}`).status() == 409
    expect administrator().post("/people", `{"name":"finance"}`).status() == 409
    expect join("finance", "ann").status() == 404 and join("nobody", "finance").status() == 404
  })
}

test "changes are dated in order when the clock is set back" {
  with_server(() => {
    _ = (hire("ann"), hire("bo"))
    add_group("finance", ["ann"])
    move_clock(-5h)
    expect join("bo", "finance").status() == 204
    listed = administrator().get("/groups/finance/members")
    expect listed.text_at("items.1.since").starts_with("2027-03-01T09:00")
  })
}
