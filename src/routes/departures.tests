import json
import tasks
import time
import server/scenarios { Reply, kill, set_disk_fault, start, wait }
import ../company {
  add_entitlement, add_group, administrator, first_chain, give, hand_over, hire, join,
  record_leaving, losses_in, offer, Office, revoke, status_of, with_office, year,
}

with scenarios

// Sam isn't a manager here, so he starts with no right to keep anything up. Olga also owns "order".
fn with_sam_outside(scene: fn(Office)) {
  with_office(managers: ["ann"], office => {
    add_entitlement("order", ["olga"])
    scene(office)
  })
}

// The lists in a reply. `replaced` has each old grant, and when its replacement ends.
data Lists {
  replaced: List<(Text, Text)> = [],
  ended: List<Text> = [],
  shortened: List<Text> = [],
  ownerships: List<Text> = [],
  groups: List<Text> = [],
  ownerless: List<Text> = [],
}

fn lists(reply: Reply) -> Lists {
  expect reply.status() == 200
  Lists {
    replaced: json.decode<List<PlannedReplacement>>(reply.json_at("replaced"))
      .map(each => (each.old, "{each.ends_at}")),
    ended: json.decode<List<Text>>(reply.json_at("ended")),
    shortened: json.decode<List<Text>>(reply.json_at("shortened")),
    ownerships: json.decode<List<Text>>(reply.json_at("ownerships")),
    groups: json.decode<List<Text>>(reply.json_at("groups")),
    ownerless: json.decode<List<Text>>(reply.json_at("ownerless")),
  }
}

const to_sam = `{"successor":"sam"}`

const preview_to_sam = `{"successor":"sam","preview":true}`

fn look_up(id: Str) -> Reply { administrator().get("/grants/{id}") }

test "a leaver loses everything at one moment, and auditors can still ask about them" {
  with_sam_outside(office => {
    Office { olga, ann, ida, a, b, c, .. } = office
    d = give(olga, "order", "ann", year(2040))
    expect lists(record_leaving("ann")) == Lists { ended: [b, c, d], groups: ["managers"] }

    expect status_of(a) == "active" and [b, c, d].all(id => status_of(id) == "lost_source")
    expect look_up(c).text_at("cuts.0.cause") == "person_left"
      and look_up(c).text_at("cuts.0.person") == "ann"
    expect ida.get("/people").text_at("items.0.left_at") == look_up(c).text_at("ends_at")
    expect ann.get("/people").status() == 401
    expect ida.get("/people/ann/why/pay").json_at("held") == "false"
    expect ida.get("/people/ann/why/pay?on=2027-03-01").json_at("held") == "true"
  })
}

test "leaving is for good" {
  is_restarted = each(false, true)
  with_sam_outside(office => {
    expect record_leaving("ann").status() == 200
    if is_restarted {
      kill()
      start([])
    }

    for reply in [
      offer(office.olga, "pay", "ann", year(2040)),
      join("ann", "managers"),
      administrator().put("/entitlements/pay/owners/ann", ""),
      administrator().post("/entitlements", `{"name":"audit","owners":["olga","ann"]}`),
      administrator().post("/people/ann/token", ""),
      administrator().put("/people/ann/role", `{"is_auditor":true}`),
      record_leaving("ann"),
      hand_over("ann", to_sam),
      hand_over("ann", preview_to_sam),
      record_leaving("bo", `{"successor":"ann"}`),
      hand_over("bo", `{"successor":"ann"}`),
    ] {
      expect reply.status() == 409 and reply.text_at("error") == "has_left"
    }

    expect administrator().post("/people", `{"name":"ann"}`).text_at("error") == "name_taken"
    expect administrator().delete("/people/ann/token").status() == 204
    expect office.ann.get("/me/access").status() == 401
  })
}

test "an owner who leaves takes their grants along, and only what they owned alone is ownerless" {
  with_sam_outside(office => {
    Office { olga, a, b, c, .. } = office
    add_entitlement("audit", ["olga", "sam"])
    own = give(olga, "order", "olga", year(2040), may_delegate: true)
    expect lists(record_leaving("olga")) == Lists {
      ended: [a, b, c, own],
      ownerships: ["audit", "order", "pay"],
      ownerless: ["order", "pay"],
    }
  })
}

// Until the slow disk has the leaving, the token still signs in.
test "a leaver's requests that were waiting for the leaving get 401" {
  with_sam_outside(office => {
    expect administrator().put("/people/ann/role", `{"is_auditor":true}`).status() == 200
    set_disk_fault(:slow(2s))
    statuses = tasks.map_index(4, number => {
      if number == 0 { return record_leaving("ann").status() }
      wait(1s)
      match number {
        1 => offer(office.ann, "pay", "sam", year(2030)).status()
        2 => office.ann.get("/me/access").status()
        else => office.ann.get("/people/bo/why/pay").status()
      }
    })

    expect statuses == [200, 401, 401, 401]
  })
}

test "a successor takes over a leaver's grants, with no gap" {
  with_sam_outside(office => {
    Office { bo, sam, ida, a, b, c, .. } = office
    expect join("sam", "managers").status() == 204
    earlier = ida.get("/people/cy/access")
    reply = record_leaving("ann", to_sam)
    expect lists(reply) == Lists { replaced: [(b, year(2039))], groups: ["managers"] }
    expect look_up(c).int_at("cuts.size") == 0

    new = reply.text_at("replaced.0.new")
    expect status_of(b) == "replaced" and look_up(b).text_at("replaced_by") == new
    expect look_up(b).text_at("cuts.0.cause") == "person_left"
    expect status_of(new) == "active" and look_up(new).text_at("from") == "sam"
    why = "/people/cy/why/pay"
    for (shown, place) in [
      (look_up(new), ""),
      (sam.get("/people/sam/grants"), "items.0."),
      (bo.get("/me/access"), "holds.0.paths.0."),
      (ida.get(why), "reasons.0.chain.1."),
    ] {
      expect shown.text_at("{place}replaces") == b
      expect shown.text_at("{place}handed_over_by") == "admin:root"
    }

    left_at = time.parse(ida.get("/people").text_at("items.0.left_at")) else panic("it's a time")
    expect first_chain(ida.get(why)) == [a, new, c]
      and first_chain(ida.get("{why}?at={left_at}")) == [a, new, c]
    expect first_chain(ida.get("{why}?at={left_at - 1us}")) == [a, b, c]
    expect ida.get("/people/cy/access?at={earlier.text_at("at")}").body == earlier.body
    expect json.decode<List<Text>>(revoke(sam, new).json_at("ended")) == [new, c]
  })
}

test "a successor whose only right came from the person keeps nothing up" {
  with_sam_outside(office => {
    Office { ann, bo, b, c, .. } = office
    d = give(bo, "pay", "ann", year(2038), may_delegate: true)
    preview = hand_over("ann", `{"successor":"bo","preview":true}`)
    expect lists(preview) == Lists { ended: [b, c, d] } and preview.int_at("people_affected") == 2
    expect preview.json_at("losses")
      == `[{"person":"bo","entitlement":"pay","until":null},`
        + `{"person":"cy","entitlement":"pay","until":null}]`

    expect lists(hand_over("ann", `{"successor":"bo"}`)) == Lists { ended: [b, c, d] }
    expect look_up(d).text_at("cuts.0.cause") == "handed_over"
      and look_up(d).text_at("cuts.0.person") == "ann"
    expect administrator().get("/groups/managers/members").text_at("items.0.name") == "ann"
    expect ann.get("/me/access").text_at("holds.0.until") == year(2040)
  })
}

test "a grant to the successor is replaced by their own" {
  with_office(office => {
    d = give(office.ann, "pay", "sam", year(2037))
    reply = hand_over("ann", to_sam)
    expect lists(reply) == Lists { replaced: [(office.b, year(2039)), (d, year(2037))] }

    own = look_up(reply.text_at("replaced.1.new"))
    expect own.text_at("status") == "active" and own.int_at("cuts.size") == 0
    expect own.text_at("from") == "sam" and own.text_at("to") == "sam"
  })
}

test "an owner hands over one entitlement, and later leaves" {
  with_sam_outside(office => {
    Office { olga, sam, ida, a, .. } = office
    d = give(olga, "order", "ida", year(2040))
    e = give(olga, "pay", "olga", year(2036))
    reply = hand_over("olga", `{"successor":"sam","entitlement":"pay"}`)
    expect lists(reply)
      == Lists { replaced: [(a, year(2040)), (e, year(2036))], ownerships: ["pay"] }
    expect sam.get("/entitlements").json_at("items.1.owners") == `["sam"]`
    expect sam.get("/me/access").int_at("holds.size") == 0

    expect lists(record_leaving("olga")) == Lists {
      ended: [d, reply.text_at("replaced.1.new")],
      ownerships: ["order"],
      ownerless: ["order"],
    }

    for (person, until) in [("ann", 2040), ("bo", 2039), ("cy", 2038)] {
      expect ida.get("/people/{person}/access").text_at("holds.0.until") == year(until)
    }
  })
}

test "a departure is an administrator's to make, and has to name the right people" {
  route = each("handover", "leave")
  with_sam_outside(office => {
    path = "/people/ann/{route}"
    for client in [office.olga, office.ida, office.ann] {
      for body in [to_sam, preview_to_sam] { expect client.post(path, body).status() == 403 }
    }

    for (successor, status) in [("managers", 404), ("nobody", 404), ("ann", 422)] {
      expect administrator().post(path, "\{\"successor\":\"{successor}\"}").status() == status
    }

    for person in ["managers", "nobody"] {
      expect administrator().post("/people/{person}/{route}", to_sam).status() == 404
    }

    expect hand_over("ann", `{"successor":"sam","entitlement":"nothing"}`).status() == 404
    expect hand_over("ann", "\{}").status() == 400
    expect record_leaving("ann", `{"successor":"sam","entitlement":"pay"}`).status() == 400
    expect lists(hand_over("cy", to_sam)) == Lists {}
    expect status_of(office.b) == "active"
  })
}

test "a leaving needs no body" {
  with_sam_outside(office => {
    expect lists(record_leaving("cy", "")) == Lists { ended: [office.c] }
  })
}

test "a preview shows who would lose what when the successor's right ends sooner" {
  with_sam_outside(office => {
    Office { olga, ann, a, b, c, .. } = office
    _ = give(olga, "pay", "sam", year(2037), may_delegate: true)
    preview = record_leaving("ann", preview_to_sam)
    expect lists(preview)
      == Lists { replaced: [(b, year(2037))], shortened: [c], groups: ["managers"] }
    expect not preview.contains(`"new"`) and preview.int_at("people_affected") == 2
    expect losses_in(preview) == [("bo", "pay", year(2037)), ("cy", "pay", year(2037))]
    expect ann.get("/me/access").status() == 200
    expect [a, b, c].all(id => look_up(id).int_at("cuts.size") == 0)

    real = record_leaving("ann", to_sam)
    expect lists(real) == lists(preview) and not real.contains("losses")
    expect look_up(real.text_at("replaced.0.new")).text_at("expires_at") == year(2037)
  })
}

test "a preview counts everyone who'd lose, and shows the first 200 losses" {
  with_sam_outside(office => {
    names = List.filled_by(110, number => "p{(number * 7 % 110).zero_pad(3)}")
    for name in names { _ = hire(name) }
    add_group("staff", names.map(name => name[..]))
    for duty in ["pay", "order"] { _ = give(office.olga, duty, "staff", year(2030)) }

    preview = record_leaving("olga", `{"preview":true}`)
    expect preview.int_at("people_affected") == 113
    expected = ["ann", "bo", "cy"].map(name => "{name} pay")
      + names.sorted().flat_map(name => ["{name} order", "{name} pay"])
    expect losses_in(preview).map(((person, duty, _)) => "{person} {duty}") == expected[..200]
  })
}

test "a preview saves nothing, not even its idempotency key, and works on a full disk" {
  with_sam_outside(office => {
    client = administrator().with_header("idempotency-key", "first")
    set_disk_fault(:full, optional: true)  // A preview writes nothing, so it never meets this.
    expect client.post("/people/olga/leave", preview_to_sam).int_at("replaced.size") == 1
    set_disk_fault(:ok)
    expect client.post("/people/olga/leave", preview_to_sam).int_at("replaced.size") == 1
    kill()
    start([])
    expect status_of(office.a) == "active" and office.olga.get("/people").status() == 200

    real = client.post("/people/olga/leave", to_sam)
    expect real.status() == 200 and client.post("/people/olga/leave", to_sam).body == real.body
  })
}

test "a preview that's asked for in the wrong way is never carried out" {
  with_sam_outside(office => {
    expect administrator().post("/people/ann/leave?preview=true", to_sam).status() == 400
    for body in [`{"preview":"true"}`, `{"preview":null}`, `{"Preview":true}`, "preview"] {
      expect record_leaving("ann", body).status() == 400
    }

    expect status_of(office.b) == "active"
  })
}
