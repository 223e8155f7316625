import json
import tasks
import server/scenarios { Reply, TestClient, kill, set_disk_fault, start, wait }
import ../company {
  add_entitlement, add_group, administrator, give, hire, join, let_go, offer, status_of,
  with_server,
}

with scenarios

fn year(number: Int) -> Text { "{number}-01-01T00:00:00.000Z" }

// Olga owns "pay" and "order", Ann is in "managers", and Ida is an auditor. `a` grants "pay" from
// Olga to the managers until 2040, `b` from Ann to Bo until 2039, and `c` from Bo to Cy until 2038.
data Office {
  olga: TestClient,
  ann: TestClient,
  bo: TestClient,
  sam: TestClient,
  ida: TestClient,
  a: Text,
  b: Text,
  c: Text,
}

fn with_office(scene: fn(Office)) {
  with_server(() => {
    (olga, ann, bo, _, sam) = (hire("olga"), hire("ann"), hire("bo"), hire("cy"), hire("sam"))
    ida = hire("ida", is_auditor: true)
    for duty in ["pay", "order"] { add_entitlement(duty, ["olga"]) }
    add_group("managers", ["ann"])
    a = give(olga, "pay", "managers", year(2040), may_delegate: true)
    b = give(ann, "pay", "bo", year(2039), may_delegate: true)
    c = give(bo, "pay", "cy", year(2038))
    scene(Office { olga, ann, bo, sam, ida, a, b, c })
  })
}

// The lists in a reply.
data Lists {
  ended: List<Text> = [],
  shortened: List<Text> = [],
  ownerships: List<Text> = [],
  groups: List<Text> = [],
  ownerless: List<Text> = [],
}

fn lists(reply: Reply) -> Lists {
  expect reply.status() == 200
  Lists {
    ended: json.decode<List<Text>>(reply.json_at("ended")),
    shortened: json.decode<List<Text>>(reply.json_at("shortened")),
    ownerships: json.decode<List<Text>>(reply.json_at("ownerships")),
    groups: json.decode<List<Text>>(reply.json_at("groups")),
    ownerless: json.decode<List<Text>>(reply.json_at("ownerless")),
  }
}

fn look_up(id: Str) -> Reply { administrator().get("/grants/{id}") }

test "a leaver loses everything at one moment, and auditors can still ask about them" {
  with_office(office => {
    Office { olga, ann, ida, a, b, c, .. } = office
    d = give(olga, "order", "ann", year(2040))
    expect lists(let_go("ann")) == Lists { ended: [b, c, d], groups: ["managers"] }

    expect status_of(a) == "active" and [b, c, d].all(id => status_of(id) == "lost_source")
    expect look_up(c).text_at("cuts.0.cause") == "person_left"
      and look_up(c).text_at("cuts.0.person") == "ann"
    expect ida.get("/people").text_at("items.0.left_at") == look_up(c).text_at("ends_at")
    expect ann.get("/people").status() == 401
    expect ida.get("/people/ann/why/pay").json_at("held") == "false"
    expect ida.get("/people/ann/why/pay?on=2027-03-01").json_at("held") == "true"
  })
}

test "leaving is for good" {
  is_restarted = each(false, true)
  with_office(office => {
    expect let_go("ann").status() == 200
    if is_restarted {
      kill()
      start([])
    }

    for reply in [
      offer(office.olga, "pay", "ann", year(2040)),
      join("ann", "managers"),
      administrator().put("/entitlements/pay/owners/ann", ""),
      administrator().post("/entitlements", `{"name":"audit","owners":["olga","ann"]}`),
      administrator().post("/people/ann/token", ""),
      administrator().put("/people/ann/role", `{"is_auditor":true}`),
      let_go("ann"),
    ] {
      expect reply.status() == 409 and reply.text_at("error") == "has_left"
    }

    expect administrator().post("/people", `{"name":"ann"}`).text_at("error") == "name_taken"
    expect administrator().delete("/people/ann/token").status() == 204
    expect office.ann.get("/me/access").status() == 401
  })
}

test "an owner who leaves takes their grants along, and only what they owned alone is ownerless" {
  with_office(office => {
    Office { olga, a, b, c, .. } = office
    add_entitlement("audit", ["olga", "sam"])
    own = give(olga, "order", "olga", year(2040), may_delegate: true)
    expect lists(let_go("olga")) == Lists {
      ended: [a, b, c, own],
      ownerships: ["audit", "order", "pay"],
      ownerless: ["order", "pay"],
    }
  })
}

// Until the slow disk has the leaving, the token still signs in.
test "a leaver's requests that were waiting for the leaving get 401" {
  with_office(office => {
    expect administrator().put("/people/ann/role", `{"is_auditor":true}`).status() == 200
    set_disk_fault(:slow(2s))
    statuses = tasks.map_index(4, number => {
      if number == 0 { return let_go("ann").status() }
      wait(1s)
      match number {
        1 => offer(office.ann, "pay", "sam", year(2030)).status()
        2 => office.ann.get("/me/access").status()
        else => office.ann.get("/people/bo/why/pay").status()
      }
    })

    expect statuses == [200, 401, 401, 401]
  })
}
