import json
import server/scenarios { anonymous, served_routes }
import ../company {
  add_entitlement, add_group, administrator, give, hire, june, Office, separate, status_of,
  with_office, with_server,
}

with scenarios

// This finds the routes by itself, so it covers those that are added later.
test "no read takes a question about the past for one about the present" {
  with_server(() => {
    ann = hire("ann")
    add_entitlement("pay", ["ann"])
    add_group("team", ["ann"])
    id = give(ann, "pay", "team", june)
    for (method, pattern) in served_routes() {
      if method != "GET" or pattern == "/healthz" { continue }
      client = if pattern == "/me/access" { ann } else { administrator() }
      path = pattern
        .replace(":person", "ann")
        .replace(":entitlement", "pay")
        .replace(":group", "team")
        .replace(":id", id)
      expect client.get(path).status() == 200 and client.get("{path}?").status() == 200

      (is_why, is_access) = (path.contains("/why/"), path.ends_with("/access"))
      expect client.get("{path}?on=2020-01-01").status() == if is_why { 200 } else { 400 }
      for name in ["at", "%61t"] {
        expect client.get("{path}?{name}=2020-01-01T00:00:00Z").status()
          == if is_why or is_access { 200 } else { 400 }
      }

      for query in [
        "date=2020-01-01", "AT=2020-01-01T00:00:00Z", "2020-01-01", "at", "limit=1&when=", "%ff=1",
      ] {
        expect client.get("{path}?{query}").status() == 400
      }
    }
  })
}

test "a date that's sent as `from` isn't taken for a page of the present" {
  with_server(() => {
    ann = hire("ann")
    add_entitlement("pay", ["ann"])
    _ = give(ann, "pay", "ann", june)
    expect administrator().get("/people/ann/why/pay?from=2020-01-01").status() == 400
  })
}

// Makes each list at least two long, and returns their paths.
fn set_up_lists() -> List<Text> {
  (ann, _) = (hire("ann"), hire("bo"))
  for duty in ["pay", "order", "audit"] { add_entitlement(duty, ["ann"]) }
  for duty in ["order", "audit"] { _ = separate("pay", duty) }
  for group in ["team", "board"] {
    add_group(group, ["ann", "bo"])
    _ = give(ann, "pay", group, june)
  }

  served_routes()
    .filter(((method, pattern)) => method == "GET" and pattern != "/healthz")
    .map(((_, pattern)) => {
      pattern.replace(":person", "ann").replace(":entitlement", "pay").replace(":group", "team")
    })
    .filter(path => administrator().get("{path}?limit=1").status() == 200)
}

test "every list goes on from its own `next`, and refuses a `from` that's made up" (drawn: Text) {
  with_server(() => {
    lists = set_up_lists()
    expect lists.size >= 8
    for path in lists {
      (items, part) = if path.contains("/why/") { ("reasons", ".chain") } else { ("items", "") }
      (whole, first) = (administrator().get(path), administrator().get("{path}?limit=1&from="))
      second = administrator().get("{path}?limit=1&from={first.text_at("next")}")
      for at, page in [first, second] {
        expect page.json_at("{items}.0{part}") == whole.json_at("{items}.{at}{part}")
      }

      for made_up in ["2020-01-01", "2020-01-01T00:00:00Z", "ann", "0", drawn] {
        if made_up.is_empty() { continue }
        expect administrator().get("{path}?from={made_up.percent_encode()}").status() == 400
      }
    }
  })
}

test "why leaves out no reasons for the sake of another list's `next`" {
  with_server(() => {
    why = "/people/ann/why/pay"
    for path in set_up_lists().filter(path => path != why) {
      next = administrator().get("{path}?limit=1").text_at("next")
      expect administrator().get("{why}?from={next}").status() == 400
    }
  })
}

// Everything that an administrator can list of the office.
fn listed() -> List<Text> {
  [
    "/people", "/groups", "/groups/managers/members", "/entitlements", "/conflicts",
    "/entitlements/pay/grants",
  ].map(path => administrator().get(path).body)
}

test "a removal that asks for a preview isn't carried out" {
  with_office(office => {
    Office { ann, a, b, c, .. } = office
    membership = "/groups/managers/members/ann"
    for path in [membership, "/entitlements/pay/owners/olga"] {
      expect administrator().delete("{path}?preview=true").status() == 400
      expect administrator().call("DELETE", path, `{"preview":true}`).status() == 400
    }

    expect [a, b, c].all(id => status_of(id) == "active")
    expect ann.delete("{membership}?preview=true").status() == 403
    removal = administrator().call("DELETE", membership, "\{}")
    expect json.decode<List<Text>>(removal.json_at("ended")).sorted() == [b, c]
  })
}

test "nor is a change that asks for an expiry, or has a query" {
  with_office(office => {
    Office { olga, cy, .. } = office
    (before, expiry) = (listed(), `{"expires_at":"2038-01-01T00:00:00Z"}`)
    for reply in [
      administrator().put("/groups/managers/members/cy", expiry),
      administrator().put("/entitlements/pay/owners/cy", expiry),
      administrator().post("/people/cy/token", expiry),
      administrator().delete("/people/cy/token?preview=true"),
      administrator().post("/people?is_auditor=true", `{"name":"di"}`),
      olga.post("/grants?preview=true", sound_grant),
    ] {
      expect reply.status() == 400
    }

    expect listed() == before and cy.get("/me/access").status() == 200
  })
}

const sound_grant = `{"entitlement":"pay","to":"cy","expires_at":"2038-01-01T00:00:00Z"}`

test "a question about the past that's sent in a body isn't answered about the present" {
  with_office(office => {
    ida = office.ida
    expect ida.call("GET", "/people/sam/why/pay", `{"on":"2020-01-01"}`).status() == 400
    expect ida.call("GET", "/people/sam/access", `{"at":"2020-01-01T00:00:00Z"}`).status() == 400
    expect ida.get("/people/sam/why/pay?on=2020-01-01").json_at("held") == "false"
  })
}

// A request that's sound, and the names that its route takes.
data Sound { method: Text, path: Text, body: Text = "", query: Text = "", fields: Text = "" }

// They all succeed, in this order.
fn sound_requests(grant: Str) -> List<Sound> {
  [
    Sound { method: "GET", path: "/people", query: "from limit" },
    Sound { method: "GET", path: "/groups", query: "from limit" },
    Sound { method: "GET", path: "/groups/managers/members", query: "from limit" },
    Sound { method: "GET", path: "/entitlements", query: "from limit" },
    Sound { method: "GET", path: "/conflicts", query: "from limit" },
    Sound { method: "GET", path: "/grants/{grant}" },
    Sound { method: "GET", path: "/people/ann/grants", query: "from limit" },
    Sound { method: "GET", path: "/entitlements/pay/grants", query: "from limit" },
    Sound { method: "GET", path: "/me/access", query: "at" },
    Sound { method: "GET", path: "/people/ann/access", query: "at" },
    Sound { method: "GET", path: "/people/ann/why/pay", query: "at on from limit" },
    Sound { method: "POST", path: "/people", body: `{"name":"di"}`, fields: "is_auditor" },
    Sound { method: "PUT", path: "/people/cy/role", body: `{"is_auditor":true}` },
    Sound { method: "POST", path: "/people/cy/token" },
    Sound { method: "DELETE", path: "/people/cy/token" },
    Sound { method: "POST", path: "/groups", body: `{"name":"team"}` },
    Sound { method: "PUT", path: "/groups/managers/members/cy" },
    Sound { method: "DELETE", path: "/groups/managers/members/sam" },
    Sound {
      method: "POST",
      path: "/entitlements",
      body: `{"name":"order"}`,
      fields: "description owners",
    },
    Sound { method: "PUT", path: "/conflicts/order/pay" },
    Sound { method: "DELETE", path: "/conflicts/order/pay" },
    Sound { method: "POST", path: "/grants", body: sound_grant, fields: "may_delegate" },
    Sound { method: "POST", path: "/grants/{grant}/revoke", fields: "preview" },
    Sound { method: "PUT", path: "/entitlements/pay/owners/cy" },
    Sound { method: "DELETE", path: "/entitlements/pay/owners/olga" },
    Sound {
      method: "POST",
      path: "/people/ann/handover",
      body: `{"successor":"sam"}`,
      fields: "entitlement preview",
    },
    Sound { method: "POST", path: "/people/ann/leave", fields: "successor preview" },
  ]
}

fn Sound.is_for(self, method: Str, pattern: Str) -> Bool {
  (parts, wanted) = (@path.split('/').list(), pattern.split('/').list())
  @method == method
    and parts.size == wanted.size
    and List
      .filled_by(parts.size, at => wanted[at].starts_with(":") or wanted[at] == parts[at])
      .all(fits => fits)
}

// Each of these is taken by some route, with a value that it would accept.
const known_fields: List<(Text, Text)> = [
  ("preview", "true"),
  ("is_auditor", "true"),
  ("limit", "1"),
  ("successor", `"sam"`),
  ("on", `"2020-01-01"`),
  ("at", `"2020-01-01T00:00:00Z"`),
  ("expires_at", `"2038-01-01T00:00:00Z"`),
]

// It fails for a route that has no sound request above, so it covers those that are added later.
test "every route refuses what it doesn't take, and changes nothing" (drawn: Text) {
  set_time_limit(120s)
  with_office(office => {
    requests = sound_requests(office.c)
    for (method, pattern) in served_routes() {
      expect pattern == "/healthz" or requests.any(each => each.is_for(method, pattern))
    }

    for Sound { method, path, body, query, fields } in requests {
      client = if path is "/grants" | "/me/access" { office.olga } else { administrator() }
      before = listed()
      for (name, value) in known_fields + [("x{drawn}", "null")] {
        if not query.words().has(name) {
          target = "{path}?{name.percent_encode()}={value.replace("\"", "")}"
          expect client.call(method, target, body).status() == 400
        }

        if not (fields.words().has(name) or body.contains(json.quote(name))) {
          rest = body.strip_prefix("\{").map(inside => ",{inside}") else "}"
          expect client.call(method, path, "\{{json.quote(name)}:{value}{rest}").status() == 400
        }
      }

      for odd in ["null", "[]", "true", " ", "\{}\{}", "preview=true", "x{drawn}"] {
        expect client.call(method, path, odd, :form).status() == 400
      }

      expect anonymous().call(method, "{path}?x=1", `{"x":1}`).status() == 401
      expect listed() == before
      expect client.call(method, path, if body.is_empty() { " \{ }\n" } else { body }).status()
        < 300
    }
  })
}
