import time
import server/scenarios { day, move_clock }
import ../company {
  add_entitlement, add_group, administrator, april, give, hire, june, may, offer, with_server,
}

with scenarios

test "only an owner, or someone who may delegate that entitlement, can grant it" {
  with_server(() => {
    (olga, ann, bo) = (hire("olga"), hire("ann"), hire("bo"))
    add_entitlement("pay", ["olga"])
    add_entitlement("order", ["olga"])
    expect offer(administrator(), "pay", "bo", may).text_at("error") == "no_source"

    _ = give(olga, "pay", "ann", june, may_delegate: true)
    _ = give(ann, "pay", "bo", may)
    expect offer(ann, "order", "bo", may).text_at("error") == "no_source"
    expect offer(bo, "pay", "olga", april).status() == 403
    expect offer(olga, "pay", "nobody", may).status() == 404
    expect offer(olga, "nothing", "bo", may).status() == 404
  })
}

test "a grant can't outlast the longest right to delegate, which may come through groups" {
  with_server(() => {
    (olga, ann, _) = (hire("olga"), hire("ann"), hire("bo"))
    add_entitlement("pay", ["olga"])
    add_group("payables", ["ann"])
    add_group("finance", ["payables"])
    _ = give(olga, "pay", "ann", april, may_delegate: true)
    _ = give(olga, "pay", "finance", may, may_delegate: true)
    _ = give(olga, "pay", "ann", june)

    refused = offer(ann, "pay", "bo", "2027-05-01T00:00:00.000001Z")
    expect refused.text_at("error") == "outlasts_source" and refused.contains(may)
    _ = give(ann, "pay", "bo", may)
  })
}

test "a grant expires, and the right to delegate goes with it" {
  with_server(() => {
    (olga, ann) = (hire("olga"), hire("ann"))
    add_entitlement("pay", ["olga"])
    expect offer(olga, "pay", "ann", "2027-03-01T08:00:00Z").text_at("error") == "already_expired"
    expect olga.post("/grants", `{"entitlement":"pay","to":"ann"}`).status() == 400

    id = give(olga, "pay", "ann", april, may_delegate: true)
    expect ann.get("/grants/{id}").text_at("status") == "active"
    move_clock(day * 31)
    expect ann.get("/grants/{id}").text_at("status") == "expired"
    expect offer(ann, "pay", "olga", may).text_at("error") == "no_source"
  })
}

test "a grant is shown to its grantor, its holders, the owners and auditors" {
  with_server(() => {
    (olga, ann, bo, cy) = (hire("olga"), hire("ann"), hire("bo"), hire("cy"))
    ida = hire("ida", is_auditor: true)
    add_entitlement("pay", ["olga"])
    add_group("payables", ["bo"])
    _ = give(olga, "pay", "ann", june, may_delegate: true)
    id = give(ann, "pay", "payables", may)

    for client in [olga, ann, bo, ida] {
      expect client.get("/grants/{id}").text_at("from") == "ann"
    }

    expect cy.get("/grants/{id}").status() == 404
    for client in [ann, ida] {
      expect client.get("/people/ann/grants").text_at("items.0.id") == id
    }

    expect olga.get("/people/ann/grants").status() == 403
    for client in [olga, ida] {
      expect client.get("/entitlements/pay/grants").int_at("items.size") == 2
    }

    expect ann.get("/entitlements/pay/grants").status() == 403
  })
}

test "an expiry that's in the year 10000 in UTC is refused" {
  with_server(() => {
    olga = hire("olga")
    add_entitlement("pay", ["olga"])
    expect offer(olga, "pay", "olga", "9999-12-31T23:59:59-05:00").status() == 400
  })
}

// `time.parse` takes RFC 3339 and nothing else.
test "a time is taken just if it can be shown as RFC 3339" (drawn: Moment) {
  with_server(() => {
    olga = hire("olga")
    add_entitlement("pay", ["olga"])
    var times: List<Text> = ["{drawn}"]
    for edge in ["0000-01-01T00:00:00", "9999-12-31T23:59:59.999999"] {
      for offset in ["Z", "+00:01", "-00:01"] { times.push("{edge}{offset}") }
    }

    for sent in times {
      moment = time.parse(sent)
      granted = offer(olga, "pay", "olga", sent)
      asked = olga.get("/me/access?at={sent.percent_encode()}")
      why = administrator().get("/people/olga/why/pay?at={sent.percent_encode()}")
      statuses = (granted.status(), asked.status(), why.status())
      if moment is none {
        expect statuses == (400, 400, 400)
      } else if granted.status() == 201 {
        expect time.parse(granted.text_at("expires_at")) == moment
      } else {
        expect statuses == (422, 200, 200) and time.parse(asked.text_at("at")) == moment
      }
    }
  })
}
