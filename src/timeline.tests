// Once a moment has been answered about, no later change may alter the answer.
import tasks
import server/scenarios {
  DiskFault, Reply, TestClient, becomes_true, close, day, kill, move_clock, power_loss,
  program_is_running, send_sigterm, set_disk_fault, start, wait,
}
import ./company {
  add_entitlement, add_group, administrator, april, give, hand_over, hire, join, june,
  remove_from_group, record_leaving, offer, revoke, separate, status_of, with_server,
}

with scenarios

// Ann holds "pay" through her team. The scene is given its owner, Olga, and that grant's id.
fn with_grant(scene: fn(TestClient, Text)) {
  with_server(() => {
    (olga, _) = (hire("olga"), hire("ann"))
    add_entitlement("pay", ["olga"])
    add_group("team", ["ann"])
    add_group("other")
    _ = give(olga, "pay", "other", june)
    scene(olga, give(olga, "pay", "team", april))
  })
}

fn anns_access() -> Reply { administrator().get("/people/ann/access") }

fn is_unchanged(answer: Reply) -> Bool {
  administrator().get("/people/ann/access?at={answer.text_at("at")}").body == answer.body
}

type Change =
  | revoking
  | granting
  | removing_member
  | joining
  | removing_owner
  | leaving
  | handing_over

fn make(change: Change, olga: TestClient, id: Str) {
  match change {
    :revoking => _ = revoke(olga, id)
    :granting => _ = offer(olga, "pay", "ann", june)
    :removing_member => _ = remove_from_group("ann", "team")
    :joining => _ = join("ann", "other")
    :removing_owner => _ = administrator().delete("/entitlements/pay/owners/olga")
    :leaving => _ = record_leaving("ann")
    :handing_over => _ = hand_over("olga", `{"successor":"ann"}`)
  }
}

test "a change doesn't alter the answer before it, wherever the clock has gone" {
  (change, step) = (each(Change.all), each(0s, -1ms, -1s, -2h))
  with_grant((olga, id) => {
    move_clock(day)
    answer = anns_access()
    move_clock(step)
    make(change, olga, id)
    expect anns_access().json_at("holds") != answer.json_at("holds")
    expect is_unchanged(answer)
  })
}

test "nor does it alter why someone held something on a day that's over" {
  with_grant((olga, id) => {
    move_clock(day * 2)
    question = "/people/ann/why/pay?on=2027-03-02"
    answer = administrator().get(question)
    move_clock(day * -2)
    expect revoke(olga, id).status() == 200
    expect answer.json_at("held") == "true" and administrator().get(question).body == answer.body
  })
}

test "a grant that was shown as expired stays so when the clock is set back" {
  with_grant((_, id) => {
    move_clock(day * 31)
    expect status_of(id) == "expired"
    move_clock(day * -2)
    expect status_of(id) == "expired" and anns_access().int_at("holds.size") == 0
  })
}

test "an answer stands even if other reads race with the next change" {
  with_grant((olga, id) => {
    move_clock(day)
    answer = anns_access()
    move_clock(-2h)
    replies = simulate(only: [], () => tasks.map_index(3, number => {
      if number == 0 { revoke(olga, id) } else { anns_access() }
    }))

    expect replies.all(reply => reply.status() == 200)
    expect is_unchanged(answer) and anns_access().int_at("holds.size") == 0
  })
}

test "an answer stands even if the clock is set back while the server is down" {
  is_clean = each(true, false)
  with_grant((olga, id) => {
    move_clock(day)
    answer = anns_access()
    if is_clean {
      send_sigterm()
      expect becomes_true(10s, () => not program_is_running())
    } else {
      wait(1100ms)
      power_loss()
    }

    move_clock(-2h)
    start([])
    expect is_unchanged(answer)
    expect revoke(olga, id).status() == 200
    expect is_unchanged(answer) and anns_access().int_at("holds.size") == 0
  })
}

test "reads go on while the disk is full or stalled" {
  fault = each(DiskFault.full, :slow(20s))
  with_grant((olga, id) => {
    set_disk_fault(fault)
    var answers = List<Reply>()
    for _ in 0..3 {
      answers.push(administrator().with_timeout(100ms).get("/people/ann/access"))
      wait(2s)
    }

    set_disk_fault(:ok)
    wait(2m)
    expect revoke(olga, id).status() == 200
    expect answers.all(answer => answer.int_at("holds.size") == 1 and is_unchanged(answer))
  })
}

test "a read doesn't wait for a change that's half sent, refused or abandoned" {
  with_grant((olga, id) => {
    add_entitlement("order", ["olga"])
    _ = separate("order", "pay")
    hurried = administrator().with_timeout(100ms)
    headers = olga.headers.map(((name, value)) => "{name}: {value}\r\n").join("")
    head = "HTTP/1.1\r\nhost: 127.0.0.1\r\ncontent-type: application/json\r\n{headers}"

    for path in ["/grants", "/grants/{id}/revoke"] {
      expect scenarios.write(path, "POST {path} {head}content-length: 90\r\n\r\n", 50ms)[0].end
        is :gave_up
      expect hurried.get("/people/ann/access").int_at("holds.size") == 1
    }

    expect offer(olga, "order", "ann", june).text_at("error") == "conflicting_duties"
    expect hurried.get("/people/ann/access").int_at("holds.size") == 1

    set_disk_fault(:slow(50ms))
    _ = scenarios.write("gone", "POST /grants/{id}/revoke {head}content-length: 0\r\n\r\n", 20ms)
    close("gone")
    set_disk_fault(:ok)
    answer = hurried.get("/people/ann/access")
    wait(1s)
    expect status_of(id) == "revoked" and is_unchanged(answer)
  })
}

test "a revocation that found the disk full neither holds up a read nor alters its answer" {
  with_grant((olga, id) => {
    set_disk_fault(:full)
    expect revoke(olga, id).status() == 507
    answer = administrator().with_timeout(100ms).get("/people/ann/access")
    set_disk_fault(:ok)
    wait(5s)
    expect answer.int_at("holds.size") == 1 and is_unchanged(answer)
  })
}

test "a read gets 503 after waiting 25 s for a revocation that's stuck" {
  with_grant((olga, id) => {
    set_disk_fault(:slow(40s))
    _ = tasks.all(
      () => revoke(olga, id),
      () => {
        wait(100ms)
        asked = Clock.now()
        expect tasks.map_index(8, _ => anns_access().status()) == List.filled(8, 503)
        expect 25s <= Clock.now() - asked < 26s
        set_disk_fault(:ok)
      },
    )

    expect anns_access().int_at("holds.size") == 0
  })
}

// Asks about Ann in each way at once. Returns each answer that came, with a question that has to
// get it again.
fn ask_every_way() -> List<(Text, Text)> {
  (access, why, at) = ("/people/ann/access", "/people/ann/why/pay", "?at={Clock.now()}")
  questions: List<Text> = [access, "{access}{at}", "{why}{at}"]
  tasks
    .map(questions, question => (question, administrator().get(question)))
    .filter(((_, reply)) => reply.end is :status(200))
    .map(((question, reply)) => {
      (if question == access { "{access}?at={reply.text_at("at")}" } else { question }, reply.body)
    })
}

// Checks the answers now, and again after a crash.
fn expect_final(answers: [(Text, Text)]) {
  for (question, body) in answers { expect administrator().get(question).body == body }
  kill()
  start([])
  for (question, body) in answers { expect administrator().get(question).body == body }
}

test "whatever fails, no answer is altered by a change that was under way" {
  set_time_limit(5m)
  change = each(Change.all)
  with_grant((olga, id) => {
    answers = simulate(() => {
      (_, during) = tasks.all(
        () => make(change, olga, id),
        () => {
          wait(2ms)
          ask_every_way()
        },
      )

      during + ask_every_way()
    })

    // A fault may have set the clock back, and a crash just after that is README.md's exception.
    wait(1100ms)
    expect_final(answers)
  })
}

test "nor by one that's slow to save, even if the clock is then set back" {
  (change, step) = (each(Change.all), each(0s, -2h))
  with_grant((olga, id) => {
    today = "/people/ann/why/pay?on=2027-03-01"
    set_disk_fault(:slow(500ms))
    (_, (answers, so_far)) = tasks.all(
      () => make(change, olga, id),
      () => {
        wait(100ms)
        set_disk_fault(:ok)
        tasks.all(ask_every_way, () => administrator().get(today))
      },
    )

    move_clock(step)
    wait(1100ms)
    expect answers.size == 3 and so_far.status() == 200
    expect_final(answers + [(today, so_far.body)])
  })
}

test "nor by one whose sync failed, even if the power then fails too" {
  (change, is_restarted) = (each(Change.all), each(true, false))
  with_grant((olga, id) => {
    set_disk_fault(:error)
    make(change, olga, id)
    answers = ask_every_way()
    if is_restarted { power_loss() }
    set_disk_fault(:ok)
    if is_restarted { start([]) }
    expect anns_access().status() == 200
    expect_final(answers)
  })
}

test "nor by a clock that's set back after a clean stop, even if the disk had been full" {
  with_grant((olga, id) => {
    set_disk_fault(:full)
    answer = anns_access()
    wait(20s)
    set_disk_fault(:ok)
    send_sigterm()
    move_clock(-2h)
    start([])
    expect revoke(olga, id).status() == 200 and is_unchanged(answer)
  })
}

test "a read doesn't wait for the changes that came in after it" {
  with_grant((olga, _) => {
    set_disk_fault(:slow(200ms))
    _ = tasks.all(
      () => tasks.each_index(2, _ => {
        for _ in 0..10 { _ = give(olga, "pay", "ann", june) }
      }),
      () => {
        wait(100ms)
        expect administrator().with_timeout(700ms).get("/people/ann/access").status() == 200
      },
    )
  })
}
