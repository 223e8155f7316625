// Tests of the whole server: callers who race, disks that fail, and requests that are generated.
import tasks
import server/access_test { Customer }
import server/request_search
import server/scenarios { anonymous, as_user, day, move_clock, power_loss, start }
import server/two_worlds
import ./company {
  add_entitlement, add_group, administrator, give, hand_over, hire, join, june, remove_from_group,
  record_leaving, losses_in, may, offer, preview_revoking, revoke, separate, status_of, with_office,
  with_server,
}

test "the health check needs no token, and ignores a query" with scenarios {
  with_office(_ => {
    for path in ["/healthz", "/healthz?x=1"] {
      reply = anonymous().get(path)
      expect reply.status() == 200 and reply.body == "ok"
    }
  })
}

test "of three changes that together would cause a conflict, exactly one is refused"
    with scenarios {
  with_server(() => {
    (olga, _) = (hire("olga"), hire("ann"))
    for duty in ["order", "pay"] { add_entitlement(duty, ["olga"]) }
    add_group("buyers")
    _ = give(olga, "order", "buyers", june)
    statuses = simulate(only: [], () => tasks.map_index(3, number => match number {
      0 => offer(olga, "pay", "ann", june).status()
      1 => join("ann", "buyers").status()
      else => separate("order", "pay").status()
    }))

    expect statuses.count(status => status == 409) == 1
    expect statuses.count(status => status is 201 | 204) == 2
  })
}

test "a delegation that races with the revocation of its source doesn't survive" with scenarios {
  with_server(() => {
    (olga, ann, bo) = (hire("olga"), hire("ann"), hire("bo"))
    add_entitlement("pay", ["olga"])
    root = give(olga, "pay", "ann", june, may_delegate: true)
    replies = simulate(only: [], () => tasks.map_index(2, number => {
      if number == 0 { revoke(olga, root) } else { offer(ann, "pay", "bo", may) }
    }))

    expect replies[0].status() == 200 and replies[1].status() is 201 | 403
    expect bo.get("/me/access").int_at("holds.size") == 0
  })
}

test "whatever fails, a revocation is all or nothing, and is kept once acknowledged"
    with scenarios {
  with_server(() => {
    (olga, ann, bo) = (hire("olga"), hire("ann"), hire("bo"))
    add_entitlement("pay", ["olga"])
    root = give(olga, "pay", "ann", june, may_delegate: true)
    circle = [give(ann, "pay", "bo", may, may_delegate: true), give(bo, "pay", "ann", may)]
    reply = simulate(() => revoke(olga, root))

    is_revoked = status_of(root) == "revoked"
    expect is_revoked or reply.end is not :status(200)
    for id in circle {
      expect status_of(id) == if is_revoked { "lost_source" } else { "active" }
    }
  })
}

test "whatever fails, a revocation's preview changes nothing, and leaves its key unused"
    with scenarios {
  with_server(() => {
    (olga, ann, _) = (hire("olga"), hire("ann"), hire("bo"))
    add_entitlement("pay", ["olga"])
    root = give(olga, "pay", "ann", june, may_delegate: true)
    _ = give(ann, "pay", "bo", may)
    (before, keyed) =
      (olga.get("/entitlements/pay/grants"), olga.with_header("idempotency-key", "first"))
    _ = simulate(() => preview_revoking(keyed, root))

    expect olga.get("/entitlements/pay/grants").body == before.body
    expect revoke(keyed, root).int_at("ended.size") == 2
  })
}

test "previews that race with changes neither undo them nor are saved with them" with scenarios {
  with_server(() => {
    (olga, ann, _, _) = (hire("olga"), hire("ann"), hire("bo"), hire("cy"))
    add_entitlement("pay", ["olga"])
    root = give(olga, "pay", "ann", june, may_delegate: true)
    to_bo = give(ann, "pay", "bo", may)
    replies = simulate(only: [], () => tasks.map_index(4, number => match number {
      0 => offer(ann, "pay", "cy", may)
      1 => revoke(ann, to_bo)
      else => preview_revoking(olga, root)
    }))

    to_cy = replies[0].text_at("id")
    for preview in replies[2..] {
      losers = losses_in(preview).map(((person, _, _)) => person)
      for (id, holder) in [(root, "ann"), (to_bo, "bo"), (to_cy, "cy")] {
        expect preview.contains(id) == losers.has(holder)
      }
    }

    power_loss()
    start([])
    expect [root, to_bo, to_cy].map(id => status_of(id)) == ["active", "revoked", "active"]
  })
}

test "whatever races with a leaving, the leaver ends up with nothing" with scenarios {
  with_server(() => {
    (olga, ann, bo) = (hire("olga"), hire("ann"), hire("bo"))
    add_entitlement("pay", ["olga"])
    add_group("team")
    _ = (give(olga, "pay", "ann", june, may_delegate: true), give(olga, "pay", "team", june))
    statuses = simulate(only: [], () => tasks.map_index(5, number => match number {
      0 => record_leaving("ann").status()
      1 => offer(ann, "pay", "bo", may).status()
      2 => offer(olga, "pay", "ann", may).status()
      3 => join("ann", "team").status()
      else => hand_over("olga", `{"successor":"ann"}`).status()
    }))

    expect statuses[0] == 200 and statuses[1] is 201 | 401 and statuses[2] is 201 | 403 | 409
    expect statuses[3] is 204 | 409 and statuses[4] is 200 | 409
    expect administrator().get("/people/ann/access").int_at("holds.size") == 0
    expect bo.get("/me/access").int_at("holds.size") == 0
    expect bo.get("/entitlements").json_at("items.0.owners")
      == if statuses[4] == 200 { "[]" } else { `["olga"]` }
  })
}

test "of two people who leave at once, each naming the other, one stays with everything"
    with scenarios {
  with_server(() => {
    (olga, ann, bo) = (hire("olga"), hire("ann"), hire("bo"))
    add_entitlement("order", ["olga"])
    add_entitlement("pay", ["ann"])
    _ = (give(olga, "order", "bo", june), give(ann, "pay", "bo", june))
    statuses = simulate(only: [], () => tasks.map_index(2, number => match number {
      0 => record_leaving("olga", `{"successor":"ann"}`).status()
      else => record_leaving("ann", `{"successor":"olga"}`).status()
    }))

    expect statuses.sorted() == [200, 409]
    access = bo.get("/me/access")
    for place in ["holds.0", "holds.1"] {
      expect access.text_at("{place}.paths.0.from")
        == if statuses[0] == 200 { "ann" } else { "olga" }
    }
  })
}

test "whatever fails, a leaving is all or nothing, and a preview is nothing" with scenarios {
  is_preview = each(false, true)
  with_server(() => {
    (olga, _, bo) = (hire("olga"), hire("ann"), hire("bo"))
    add_entitlement("pay", ["olga"])
    (own, to_bo) = (give(olga, "pay", "olga", june), give(olga, "pay", "bo", june))
    reply =
      simulate(() => record_leaving("olga", "\{\"successor\":\"ann\",\"preview\":{is_preview}}"))

    has_left = status_of(to_bo) == "replaced"
    if is_preview or reply.end is :status(200) { expect has_left == not is_preview }
    expect status_of(own) == if has_left { "lost_source" } else { "active" }
    expect olga.get("/people").status() == if has_left { 401 } else { 200 }
    owner = if has_left { "ann" } else { "olga" }
    expect bo.get("/entitlements").json_at("items.0.owners") == "[\"{owner}\"]"
    expect bo.get("/me/access").text_at("holds.0.paths.0.from") == owner
  })
}

test "whatever fails, a grant that's retried with its key is made once" with scenarios {
  with_server(() => {
    olga = hire("olga").with_header("idempotency-key", "first")
    add_entitlement("pay", ["olga"])
    first = simulate(() => offer(olga, "pay", "olga", june))
    id = give(olga, "pay", "olga", june)
    if first.end is :status(201) { expect first.text_at("id") == id }
    expect olga.get("/people/olga/grants").int_at("items.size") == 1
  })
}

test "the past is the same after a power failure" with scenarios {
  with_server(() => {
    (olga, _, ida) = (hire("olga"), hire("ann"), hire("ida", is_auditor: true))
    add_entitlement("pay", ["olga"])
    add_group("payables", ["ann"])
    id = give(olga, "pay", "payables", june)
    move_clock(day)
    answer = ida.get("/people/ann/why/pay?on=2027-03-01")
    expect answer.json_at("held") == "true"

    _ = (revoke(olga, id), remove_from_group("ann", "payables"))
    power_loss()
    start([])
    expect ida.get("/people/ann/why/pay?on=2027-03-01").body == answer.body
    expect ida.get("/people/ann/why/pay").json_at("held") == "false"
  })
}

// The generated tests find each route by themselves, and copy the requests that are made here.
fn set_up_department(name: Str) -> Customer {
  (owner, clerk, team) = ("{name}-owner", "{name}-clerk", "{name}-team")
  (order, pay) = ("{name}-order", "{name}-pay")
  (owning, clerking) = (hire(owner), hire(clerk))
  add_group(team, [clerk])
  for duty in [order, pay] { add_entitlement(duty, [owner]) }
  _ = separate(order, pay)
  _ = give(owning, pay, team, june, may_delegate: true)
  _ = revoke(clerking, give(clerking, pay, owner, may))
  _ = preview_revoking(clerking, give(clerking, pay, clerk, may, may_delegate: true))
  _ = give(owning, order, owner, june)
  auditor = hire("{name}-auditor", is_auditor: true)
  _ = auditor.get("/people/{clerk}/why/{pay}")
  add_group("{name}-staff", [owner, clerk])
  for (client, list) in [
    (auditor, "/people/{clerk}/why/{pay}"),
    (auditor, "/groups/{name}-staff/members"),
    (owning, "/entitlements/{pay}/grants"),
    (clerking, "/people/{clerk}/grants"),
  ] {
    _ = client.get("{list}?from={client.get("{list}?limit=1").text_at("next")}")
  }

  // The clerk takes over from a colleague, who then leaves.
  _ = hire("{name}-leaver")
  _ = hand_over("{name}-leaver", "\{\"successor\":\"{clerk}\",\"entitlement\":\"{pay}\"}")
  _ = record_leaving("{name}-leaver", "\{\"successor\":\"{clerk}\",\"preview\":false}")

  Customer {
    people: [owning, clerking],
    staff: [administrator(), auditor],
    staff_only: [
      "POST /people", "/people/:person/role", "/people/:person/token", "/people/:person/why/*",
      "POST /groups", "/groups/:group/*", "POST /entitlements",
      "/entitlements/:entitlement/owners/*", "/conflicts/:one/:other", "/people/:person/leave",
      "/people/:person/handover",
    ],
  }
}

test "no sequence of requests breaks a rule or gets a 500" (seed: request_search.Seed)
    with scenarios {
  request_search.run(with_server, seed, set_up_department)
}

const administrators_routes = [
  ("POST", "/people"),
  ("PUT", "/people/ann/role"),
  ("POST", "/people/ann/token"),
  ("DELETE", "/people/ann/token"),
  ("POST", "/people/ann/leave"),
  ("POST", "/people/ann/handover"),
  ("POST", "/groups"),
  ("PUT", "/groups/team/members/ann"),
  ("DELETE", "/groups/team/members/ann"),
  ("POST", "/entitlements"),
  ("PUT", "/entitlements/pay/owners/ann"),
  ("DELETE", "/entitlements/pay/owners/ann"),
  ("PUT", "/conflicts/order/pay"),
  ("DELETE", "/conflicts/order/pay"),
]

test "neither an owner nor an auditor can do an administrator's work" with scenarios {
  with_server(() => {
    (ann, ida) = (hire("ann"), hire("ida", is_auditor: true))
    add_group("team", ["ann"])
    for duty in ["order", "pay"] { add_entitlement(duty, ["ann"]) }
    forger = as_user("forger").with_header("authorization", "Bearer [REDACTED]")
    for (method, path) in administrators_routes {
      expect forger.call(method, path, "").status() == 401
      for client in [ann, ida] {
        expect client.call(method, path, "").status() == 403
        expect client.call(method, "{path}?x=1", `{"x":1}`).status() == 403
      }
    }
  })
}

test "no route shows one department's access to another" with scenarios {
  set_time_limit(5m)
  access_test.run(with_server, set_up_department, [
    // Everyone sees the directory, and anyone in it can be given a grant.
    :shared("GET /people"),
    :shared("GET /groups"),
    :shared("GET /entitlements"),
    :shared("GET /conflicts"),
    :shared_input("POST /grants", "to"),
  ])
}

test "an employee can't tell that a colleague was given something" with scenarios {
  two_worlds.run(with_server, worlds => {
    (olga, _, bo) = (hire("olga"), hire("ann"), hire("bo"))
    for duty in ["pay", "order", "read"] { add_entitlement(duty, ["olga"]) }
    add_group("team", ["ann", "bo"])
    _ = (separate("order", "pay"), give(olga, "read", "team", june, may_delegate: true))
    _ = worlds.secretly(owner: olga, outsiders: [bo], () => offer(olga, "pay", "ann", june))

    // He learns nothing from a refusal either, since he has no right to grant the rival duty.
    _ = offer(bo, "order", "ann", may)
    worlds.also_get(["/people/ann/access", "/people/ann/why/pay", "/entitlements/pay/grants"])
  })
}

test "nor by previewing the revocation of their own grant to that colleague" with scenarios {
  to = each("ann", "team")
  two_worlds.run(with_server, worlds => {
    (olga, _, bo) = (hire("olga"), hire("ann"), hire("bo"))
    add_entitlement("pay", ["olga"])
    add_group("team", ["ann"])
    _ = give(olga, "pay", "bo", june, may_delegate: true)
    probe = give(bo, "pay", to, may)
    _ = worlds.secretly(owner: olga, outsiders: [bo], () => offer(olga, "pay", "ann", june))
    expect preview_revoking(bo, probe).status() == 200
  })
}
