// Previews of a revocation. Those of a departure are in departures.tests.
import json
import server/scenarios { Reply, kill, set_disk_fault, start }
import ../company {
  add_entitlement, add_group, administrator, give, hire, losses_in, Office, preview_revoking,
  revoke, status_of, with_office, year,
}
import ../cuts { Fallout }

with scenarios

// The two lists, oldest first.
fn lists(reply: Reply) -> Fallout {
  expect reply.status() == 200
  fallout = json.decode<Fallout>(reply.body)
  Fallout { ended: fallout.ended.sorted(), shortened: fallout.shortened.sorted() }
}

fn is_untouched(office: Office) -> Bool {
  [office.a, office.b, office.c].all(id => {
    status_of(id) == "active" and office.ida.get("/grants/{id}").int_at("cuts.size") == 0
  })
}

test "a preview says how far a revocation would reach, and changes nothing" {
  with_office(office => {
    Office { a, b, c, .. } = office
    preview = preview_revoking(administrator(), a)
    expect lists(preview) == Fallout { ended: [a, b, c] } and preview.int_at("people_affected") == 4
    expect preview.json_at("losses.0") == `{"person":"ann","entitlement":"pay","until":null}`
    expect losses_in(preview)
      == [("ann", "pay", none), ("bo", "pay", none), ("cy", "pay", none), ("sam", "pay", none)]
    expect is_untouched(office)
    kill()
    start([])
    expect is_untouched(office)

    expect revoke(administrator(), a).body
      == "\{\"ended\":{preview.json_at("ended")},\"shortened\":[]}"
  })
}

test "a preview shows access that would end sooner" {
  with_office(office => {
    Office { olga, cy, b, c, .. } = office
    _ = give(olga, "pay", "bo", year(2037), may_delegate: true)
    preview = preview_revoking(olga, b)
    expect lists(preview) == Fallout { ended: [b], shortened: [c] }
    expect preview.int_at("people_affected") == 2
    expect losses_in(preview) == [("bo", "pay", year(2037)), ("cy", "pay", year(2037))]
    expect cy.get("/me/access").text_at("holds.0.until") == year(2038)
  })
}

test "a preview shows no loss where other support lasts as long" {
  with_office(office => {
    _ = give(office.olga, "pay", "bo", year(2040), may_delegate: true)
    preview = preview_revoking(office.olga, office.b)
    expect lists(preview) == Fallout { ended: [office.b] }
    expect preview.int_at("people_affected") == 0 and losses_in(preview).is_empty()
  })
}

test "a preview counts everyone who would lose, and shows the first 200" {
  with_office(office => {
    names = List.filled_by(250, number => "p{number.zero_pad(3)}")
    for name in names { _ = hire(name) }
    add_group("all", (names.reversed() + ["ann"]).map(name => name[..]))
    d = give(office.olga, "pay", "all", year(2040))

    preview = preview_revoking(administrator(), d)
    expect lists(preview) == Fallout { ended: [d] } and preview.int_at("people_affected") == 250
    expect losses_in(preview).map(((person, _, _)) => person) == names[..200]
  })
}

test "a preview leaves its idempotency key unused, and works on a full disk" {
  with_office(office => {
    Office { olga, c, .. } = office
    keyed = olga.with_header("idempotency-key", "first")
    expect losses_in(preview_revoking(keyed, c)) == [("cy", "pay", none)]
    set_disk_fault(:full, optional: true)  // A preview writes nothing, so it never meets this.
    expect lists(preview_revoking(keyed, c)) == Fallout { ended: [c] }
    set_disk_fault(:ok)

    expect lists(revoke(keyed, c, `{"preview":false}`)) == Fallout { ended: [c] }
    expect status_of(c) == "revoked"
    again = preview_revoking(olga, c)
    expect again.status() == 409 and again.text_at("error") == "already_ended"
  })
}

test "a preview is refused as the real call is" {
  with_office(office => {
    Office { olga, cy, sam, ida, c, .. } = office
    for (client, id, status) in [(ida, c, 403), (cy, c, 403), (sam, c, 404), (olga, "none", 404)] {
      preview = preview_revoking(client, id)
      expect preview.status() == status and preview.body == revoke(client, id).body
      if status == 403 { expect preview.text_at("error") == "not_allowed" }
    }
  })
}

test "a preview that's asked for in the wrong way is never carried out" {
  with_office(office => {
    path = "/grants/{office.a}/revoke"
    for body in [
      `{"preview":"true"}`,
      `{"preview":null}`,
      `{"preview":0}`,
      `{"dry_run":true}`,
      `{"preview":false,"dry_run":true}`,
      `{"preview":true,"preview":false}`,
      "true",
      "null",
      "[]",
      "preview",
    ] {
      expect office.olga.post(path, body).status() == 400
    }

    for query in ["preview=true", "preview", "limit=1"] {
      for body in ["", `{"preview":true}`] {
        expect office.olga.post("{path}?{query}", body).status() == 400
      }
    }

    expect is_untouched(office)
  })
}

test "a revocation that doesn't ask for a preview is carried out" {
  body = each("", "\{}", `{"preview":false}`)
  with_office(office => {
    Office { olga, a, b, c, .. } = office
    reply = revoke(olga, a, body)
    expect lists(reply) == Fallout { ended: [a, b, c] } and status_of(a) == "revoked"
    expect not reply.contains("people_affected") and not reply.contains("losses")
  })
}

test "a grantor's preview has just the real call's lists, unless they're an auditor" {
  with_office(office => {
    Office { olga, ann, b, c, .. } = office
    _ = give(olga, "pay", "bo", year(2037), may_delegate: true)
    add_entitlement("order", ["ann"])  // Owning something else doesn't count.
    expect preview_revoking(ann, b).body == "\{\"ended\":[\"{b}\"],\"shortened\":[\"{c}\"]}"
    expect is_untouched(office)

    expect administrator().put("/people/ann/role", `{"is_auditor":true}`).status() == 200
    expect losses_in(preview_revoking(ann, b))
      == [("bo", "pay", year(2037)), ("cy", "pay", year(2037))]
  })
}

test "a grantor is shown the losses if only grants to them would be cut" {
  with_office(office => {
    own = give(office.bo, "pay", "bo", year(2038), may_delegate: true)
    preview = preview_revoking(office.bo, own)
    expect lists(preview) == Fallout { ended: [own] }
    expect preview.int_at("people_affected") == 0 and losses_in(preview).is_empty()
  })
}
