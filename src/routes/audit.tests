import server/scenarios { day, move_clock }
import ../company {
  add_entitlement, add_group, april, first_chain, give, hire, join, june, remove_from_group, may,
  Office, revoke, with_office, with_server, year,
}

with scenarios

test "an employee sees their own access, with its paths, and nobody else's" {
  with_server(() => {
    (olga, ann, ida) = (hire("olga"), hire("ann"), hire("ida", is_auditor: true))
    add_entitlement("pay", ["olga"])
    add_group("payables", ["ann"])
    add_group("finance", ["payables"])
    _ = give(olga, "pay", "ann", april, may_delegate: true)
    id = give(olga, "pay", "finance", june)

    own = ann.get("/me/access")
    expect own.int_at("holds.size") == 1 and own.int_at("holds.0.path_count") == 2
    expect own.text_at("holds.0.until") == june
      and own.text_at("holds.0.may_delegate_until") == april
    expect own.text_at("holds.0.paths.0.grant") == id
    expect own.text_at("holds.0.paths.0.through.0.group") == "finance"
    expect own.text_at("holds.0.paths.0.through.1.member") == "ann"
    expect own.int_at("holds.0.paths.1.through.size") == 0

    expect olga.get("/me/access").int_at("holds.size") == 0
    expect ida.get("/people/ann/access").json_at("holds") == own.json_at("holds")
    for name in ["ann", "nobody"] { expect olga.get("/people/{name}/access").status() == 403 }
    for name in ["finance", "nobody"] { expect ida.get("/people/{name}/access").status() == 404 }
  })
}

test "past access is shown as it stood then" {
  with_server(() => {
    (olga, ann, bo) = (hire("olga"), hire("ann"), hire("bo"))
    add_entitlement("pay", ["olga"])
    add_group("payables", ["bo"])
    long = give(olga, "pay", "ann", june, may_delegate: true)
    _ = give(olga, "pay", "ann", may, may_delegate: true)
    _ = give(ann, "pay", "payables", june)
    move_clock(day * 2)
    question = "/me/access?at=2027-03-02T00:00:00Z"
    answer = bo.get(question)
    expect answer.text_at("holds.0.until") == june

    _ = revoke(olga, long)
    expect bo.get("/me/access").text_at("holds.0.until") == may
    _ = remove_from_group("bo", "payables")
    expect bo.get("/me/access").int_at("holds.size") == 0
    expect bo.get(question).body == answer.body
    expect bo.get("/me/access?at=2027-03-01T00:00:00Z").int_at("holds.size") == 0
    expect bo.get("/me/access?at={april}").text_at("error") == "in_the_future"
    expect bo.get("/me/access?at=").status() == 400
  })
}

test "an auditor is shown the chain from an owner, even past a circle" {
  with_server(() => {
    (olga, ann, bo, ida) = (hire("olga"), hire("ann"), hire("bo"), hire("ida", is_auditor: true))
    add_entitlement("pay", ["olga"])
    add_group("managers", ["ann"])

    // This is too short to explain the rest.
    _ = give(olga, "pay", "bo", april, may_delegate: true)
    root = give(olga, "pay", "managers", june, may_delegate: true)
    to_bo = give(ann, "pay", "bo", june, may_delegate: true)
    back = give(bo, "pay", "ann", may, may_delegate: true)

    why = ida.get("/people/ann/why/pay")
    expect why.json_at("held") == "true" and why.int_at("reasons.size") == 2
    expect why.text_at("reasons.1.owner.person") == "olga"
    expect why.int_at("reasons.0.chain.size") == 1 and why.int_at("reasons.1.chain.size") == 3
    for at, id in [root, to_bo, back] { expect why.text_at("reasons.1.chain.{at}.grant") == id }
    expect why.text_at("reasons.1.chain.0.through.0.added_by") == "admin:root"

    next = ida.get("/people/ann/why/pay?limit=1").text_at("next")
    rest = ida.get("/people/ann/why/pay?limit=1&from={next}")
    expect rest.json_at("reasons.0.chain") == why.json_at("reasons.1.chain")
    expect rest.json_at("next") == "null"
    expect ida.get("/people/olga/why/pay").json_at("held") == "false"
    expect ann.get("/people/ann/why/pay").status() == 403
  })
}

test "a question about a date finds access that lasted only a minute of it" {
  with_server(() => {
    (olga, _, ida) = (hire("olga"), hire("ann"), hire("ida", is_auditor: true))
    add_entitlement("pay", ["olga"])
    add_group("payables")
    id = give(olga, "pay", "payables", june)
    move_clock(day)
    _ = join("ann", "payables")
    move_clock(1m)
    _ = remove_from_group("ann", "payables")
    move_clock(day)
    _ = revoke(olga, id)
    _ = join("ann", "payables")

    why = ida.get("/people/ann/why/pay?on=2027-03-02")
    expect why.text_at("reasons.0.chain.0.grant") == id
    expect why.text_at("reasons.0.at").starts_with("2027-03-02T09:00")
    expect ida.get("/people/ann/why/pay?at={why.text_at("reasons.0.at")}").body == why.body
    for query in ["on=2027-03-01", "on=2027-03-03", "at=2027-03-02T09:02:00Z", "on=0001-01-01"] {
      expect ida.get("/people/ann/why/pay?{query}").json_at("held") == "false"
    }

    expect ida.get("/people/ann/why/pay?on=2027-03-04").text_at("error") == "in_the_future"
    expect ida.get("/people/ann/why/pay?on=2027-03-02&at=2027-03-02T00:00:00Z").status() == 400
    expect ida.get("/people/ann/why/pay?on=2027-02-30").status() == 400
  })
}

test "access that ends at midnight isn't held on the next day" {
  with_server(() => {
    (olga, _, ida) = (hire("olga"), hire("ann"), hire("ida", is_auditor: true))
    add_entitlement("pay", ["olga"])
    _ = give(olga, "pay", "ann", april)
    move_clock(day * 40)
    expect ida.get("/people/ann/why/pay?on=2027-03-31").json_at("held") == "true"
    expect ida.get("/people/ann/why/pay?on=2027-04-01").json_at("held") == "false"
  })
}

test "of two equal sources, the past goes on showing the same one, whichever is revoked" {
  revoked = each(0, 1)
  with_server(() => {
    (olga, ann, _, ida) = (hire("olga"), hire("ann"), hire("bo"), hire("ida", is_auditor: true))
    add_entitlement("pay", ["olga"])
    sources = List.filled_by(2, _ => give(olga, "pay", "ann", june, may_delegate: true))
    _ = give(ann, "pay", "bo", may)
    at = ida.get("/people/ann/access").text_at("at")
    questions = ["/people/ann/access?at={at}", "/people/bo/why/pay?at={at}"]
    answers = questions.map(question => ida.get(question).body)

    expect revoke(olga, sources[revoked]).status() == 200
    expect questions.map(question => ida.get(question).body) == answers
  })
}

test "a list of access has the ten longest paths, and why has every reason" {
  with_office(office => {
    Office { olga, cy, ida, a, b, c, .. } = office
    for until in 2041..=2051 { _ = give(olga, "pay", "cy", year(until)) }

    own = cy.get("/me/access")
    expect own.text_at("holds.0.until") == year(2051)
    expect own.int_at("holds.0.path_count") == 12 and own.int_at("holds.0.paths.size") == 10
    for at in 0..10 {
      expect own.text_at("holds.0.paths.{at}.ends_at") == year(2051 - at)
    }

    why = ida.get("/people/cy/why/pay")
    expect why.int_at("reasons.size") == 12 and first_chain(why) == [a, b, c]
  })
}

test "a name gets 404 until it's added, and is then answered for earlier dates too" {
  with_office(office => {
    question = "/people/di/why/pay?on=2020-01-01"
    expect office.ida.get(question).status() == 404
    _ = hire("di")
    answer = office.ida.get(question)
    expect answer.status() == 200 and answer.json_at("held") == "false"
  })
}
