import server/scenarios { TestClient, day, move_clock }
import ../company {
  add_entitlement, add_group, administrator, april, give, hire, join, june, may, offer, revoke,
  separate, with_office, with_server, year,
}

with scenarios

// Olga owns "create-supplier" and "pay". Ann is in payables, which is in finance. The scene is
// given Olga and Ann.
fn with_duties(scene: fn(TestClient, TestClient)) {
  with_server(() => {
    (olga, ann) = (hire("olga"), hire("ann"))
    for name in ["create-supplier", "pay"] { add_entitlement(name, ["olga"]) }
    add_group("payables", ["ann"])
    add_group("finance", ["payables"])
    scene(olga, ann)
  })
}

test "a grant that would cause a conflict is refused, with both paths" {
  with_duties((olga, ann) => {
    expect separate("pay", "create-supplier").status() == 204
    held = give(olga, "create-supplier", "ann", june)

    refused = offer(olga, "pay", "finance", may)
    expect refused.status() == 409 and refused.text_at("error") == "conflicting_duties"
    expect refused.text_at("conflicts.0.person") == "ann"
    expect refused.text_at("conflicts.0.duties.0.paths.0.grant") == held
    expect refused.text_at("conflicts.0.duties.1.entitlement") == "pay"
    expect refused.text_at("conflicts.0.duties.1.paths.0.through.0.group") == "finance"
    expect refused.text_at("conflicts.0.duties.1.paths.0.through.1.group") == "payables"
    expect ann.get("/me/access").int_at("holds.size") == 1

    _ = revoke(olga, held)
    _ = give(olga, "pay", "finance", may)
    expect offer(olga, "create-supplier", "ann", may).status() == 409
  })
}

test "a refused grant is shown to each person under one id, which is never saved" {
  with_office(office => {
    add_entitlement("order", ["olga"])
    expect separate("order", "pay").status() == 204
    refused = offer(office.olga, "order", "managers", year(2040))
    expect refused.status() == 409
    expect refused.int_at("people_affected") == 2 and refused.int_at("conflicts.size") == 2

    id = refused.text_at("conflicts.0.duties.0.paths.0.grant")
    for at, person in ["ann", "sam"] {
      expect refused.text_at("conflicts.{at}.person") == person
      expect refused.text_at("conflicts.{at}.duties.0.entitlement") == "order"
      expect refused.text_at("conflicts.{at}.duties.0.paths.0.grant") == id
    }

    expect office.ida.get("/grants/{id}").status() == 404
    expect office.ida.get("/entitlements/order/grants").int_at("items.size") == 0
  })
}

test "a membership that would cause a conflict is refused, however deep the person is" {
  with_duties((olga, _) => {
    _ = separate("create-supplier", "pay")
    add_group("buyers")
    add_group("purchasing", ["buyers"])
    _ = (give(olga, "create-supplier", "purchasing", june), give(olga, "pay", "payables", june))
    for member in ["ann", "payables", "finance"] {
      expect join(member, "buyers").text_at("conflicts.0.person") == "ann"
    }

    expect administrator().get("/groups/buyers/members").int_at("items.size") == 0
  })
}

test "a group may have both duties only while nobody is in it" {
  with_duties((olga, _) => {
    _ = separate("create-supplier", "pay")
    add_group("empty")
    _ = (give(olga, "create-supplier", "empty", june), give(olga, "pay", "empty", june))
    expect join("ann", "empty").status() == 409
  })
}

test "a rule that people already break is refused, and shows the first twenty" {
  with_duties((olga, ann) => {
    for number in 0..24 {
      _ = hire("clerk-{number}")
      _ = join("clerk-{number}", "payables")
    }

    _ = (give(olga, "create-supplier", "payables", april), give(olga, "pay", "finance", june))
    refused = separate("pay", "create-supplier")
    expect refused.int_at("people_affected") == 25 and refused.int_at("conflicts.size") == 20
    expect ann.get("/conflicts").int_at("items.size") == 0

    move_clock(day * 31)
    expect separate("pay", "create-supplier").status() == 204
    expect ann.get("/conflicts").json_at("items.0.duties") == `["create-supplier","pay"]`
  })
}

test "setting the clock back doesn't bring back a duty that conflicts with a newer one" {
  with_duties((olga, ann) => {
    _ = separate("create-supplier", "pay")
    _ = give(olga, "create-supplier", "ann", april)
    move_clock(day * 32)
    _ = give(olga, "pay", "ann", june)
    move_clock(day * -10)
    own = ann.get("/me/access")
    expect own.int_at("holds.size") == 1 and own.text_at("holds.0.entitlement") == "pay"
  })
}

test "a rule names two entitlements, in either order, and can be withdrawn" {
  with_duties((olga, _) => {
    expect separate("pay", "pay").status() == 422 and separate("pay", "nothing").status() == 404
    _ = (separate("pay", "create-supplier"), separate("create-supplier", "pay"))
    expect olga.get("/conflicts").int_at("items.size") == 1
    expect olga.delete("/conflicts/pay/create-supplier").status() == 403
    expect administrator().delete("/conflicts/pay/create-supplier").status() == 204
    expect administrator().delete("/conflicts/create-supplier/pay").status() == 404
    _ = (give(olga, "create-supplier", "ann", june), give(olga, "pay", "ann", june))
  })
}
