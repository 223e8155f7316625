import server/scenarios { day, move_clock }
import ../company {
  add_entitlement, add_group, april, give, hire, june, leave, may, revoke, with_server,
}

with scenarios

test "an employee sees their own access, with its paths, and nobody else's" {
  with_server(() => {
    (olga, ann, ida) = (hire("olga"), hire("ann"), hire("ida", is_auditor: true))
    add_entitlement("pay", ["olga"])
    add_group("payables", ["ann"])
    add_group("finance", ["payables"])
    _ = give(olga, "pay", "ann", april, may_delegate: true)
    id = give(olga, "pay", "finance", june)

    own = ann.get("/me/access")
    expect own.int_at("holds.size") == 1 and own.int_at("holds.0.path_count") == 2
    expect own.text_at("holds.0.until") == june
      and own.text_at("holds.0.may_delegate_until") == april
    expect own.text_at("holds.0.paths.0.grant") == id
    expect own.text_at("holds.0.paths.0.through.0.group") == "finance"
    expect own.text_at("holds.0.paths.0.through.1.member") == "ann"
    expect own.int_at("holds.0.paths.1.through.size") == 0

    expect olga.get("/me/access").int_at("holds.size") == 0
    expect ida.get("/people/ann/access").json_at("holds") == own.json_at("holds")
    for name in ["ann", "nobody"] { expect olga.get("/people/{name}/access").status() == 403 }
    for name in ["finance", "nobody"] { expect ida.get("/people/{name}/access").status() == 404 }
  })
}

test "past access is shown as it stood then" {
  with_server(() => {
    (olga, ann, bo) = (hire("olga"), hire("ann"), hire("bo"))
    add_entitlement("pay", ["olga"])
    add_group("payables", ["bo"])
    long = give(olga, "pay", "ann", june, may_delegate: true)
    _ = give(olga, "pay", "ann", may, may_delegate: true)
    _ = give(ann, "pay", "payables", june)
    move_clock(day * 2)
    question = "/me/access?at=2027-03-02T00:00:00Z"
    answer = bo.get(question)
    expect answer.text_at("holds.0.until") == june

    _ = revoke(olga, long)
    expect bo.get("/me/access").text_at("holds.0.until") == may
    _ = leave("bo", "payables")
    expect bo.get("/me/access").int_at("holds.size") == 0
    expect bo.get(question).body == answer.body
    expect bo.get("/me/access?at=2027-03-01T00:00:00Z").int_at("holds.size") == 0
    expect bo.get("/me/access?at={april}").text_at("error") == "in_the_future"
    expect bo.get("/me/access?at=").status() == 400
  })
}
