import tasks
import server/scenarios {
  anonymous, as_user, checkpoint, count_writes_containing, kill, set_disk_fault, start, wait,
}
import ../company {
  add_entitlement, administrator, hire, june, record_leaving, offer, with_office, with_server,
}

with scenarios

test "only an administrator adds people" {
  with_server(() => {
    body = `{"name":"bo"}`
    expect anonymous().post("/people", body).status() == 401
    expect hire("ann").post("/people", body).status() == 403
    expect hire("ida", is_auditor: true).post("/people", body).status() == 403
    expect hire("root").post("/people", body).status() == 403
    expect administrator().post("/people", body).status() == 201
  })
}

test "a name has one spelling and one person, even after a crash" {
  with_server(() => {
    for name in ["", "Ann", "a b", "admin:root", "..", "a".repeat(65)] {
      expect administrator().post("/people", "\{\"name\":\"{name}\"}").status() == 400
    }

    _ = hire("ann")
    kill()
    start([])
    expect administrator().post("/people", `{"name":"ann"}`).text_at("error") == "name_taken"
  })
}

test "a token is never written to disk" {
  with_server(() => {
    client = administrator().with_header("idempotency-key", "first")
    token = client.post("/people", `{"name":"annabel"}`).text_at("token")
    expect count_writes_containing("annabel") > 0 and count_writes_containing(token) == 0
  })
}

test "a repeat doesn't show the token again, and the first one still works" {
  with_office(_ => {
    client = administrator().with_header("idempotency-key", "first")
    first = client.post("/people", `{"name":"di"}`)
    repeat = client.post("/people", `{"name":"di"}`)
    expect first.status() == 201
    expect repeat.status() == 409 and repeat.text_at("error") == "already_done"
    expect not repeat.contains(`"token"`) and not repeat.contains(first.text_at("token"))
    expect as_user("di").with_login(first).get("/me/access").status() == 200
  })
}

test "a token stops working once it's replaced or withdrawn" {
  with_server(() => {
    first = hire("ann")
    second = as_user("ann").with_login(administrator().post("/people/ann/token", ""))
    expect first.get("/people").status() == 401 and second.get("/people").status() == 200
    expect administrator().delete("/people/ann/token").status() == 204
    expect second.get("/people").status() == 401
    expect administrator().post("/people/nobody/token", "").status() == 404
  })
}

test "people are listed in pages, with their current roles" {
  with_server(() => {
    (ann, _, _) = (hire("ann"), hire("bo"), hire("cy"))
    expect ann.put("/people/ann/role", `{"is_auditor":true}`).status() == 403
    expect administrator().put("/people/cy/role", `{"is_auditor":true}`).status() == 200

    first = ann.get("/people?limit=2")
    expect first.int_at("items.size") == 2
    expect ann.get("/people?from={first.text_at("next")}").body
      == `{"items":[{"name":"cy","is_auditor":true}],"next":null}`
  })
}

test "a page has 50 people, unless it's given a limit of 1 to 200" {
  with_office(office => {
    for number in 0..45 { _ = hire("p{number.zero_pad(2)}") }
    first = office.ann.get("/people")
    expect first.int_at("items.size") == 50 and first.text_at("items.49.name") == "p44"
    expect office.ann.get("/people?from={first.text_at("next")}").body
      == `{"items":[{"name":"sam","is_auditor":false}],"next":null}`

    expect office.ann.get("/people?limit=200").int_at("items.size") == 51
    for limit in [0, 201] {
      expect office.ann.get("/people?limit={limit}").status() == 400
    }
  })
}

test "only a leaver is listed with a left_at, and they keep their role" {
  with_office(office => {
    _ = hire("di")
    expect record_leaving("ida").status() == 200
    listed = office.ann.get("/people")
    expect listed.text_at("items.4.name") == "ida"
      and listed.json_at("items.4.is_auditor") == "true"
    expect listed.text_at("items.4.left_at").starts_with("2027-03-01T")
    expect listed.body.count("left_at") == 1
  })
}

// Until the slow disk has the withdrawal, the token still signs in, and only the change notices.
test "a request saves nothing if its token is withdrawn while it waits its turn" {
  with_server(() => {
    olga = hire("olga")
    add_entitlement("pay", ["olga"])
    set_disk_fault(:slow(2s))
    (_, reply) = tasks.all(
      () => administrator().delete("/people/olga/token"),
      () => {
        wait(1s)
        offer(olga, "pay", "olga", june)
      },
    )

    expect reply.status() == 401 and reply.text_at("error") == "token_revoked"
    expect administrator().get("/people/olga/grants").int_at("items.size") == 0
  })
}

test "the log says whose token an administrator replaced" {
  with_server(() => {
    _ = hire("annabel")
    since = checkpoint()
    _ = administrator().post("/people/annabel/token", "")
    expect since.log_lines().any(line => line.contains("root") and line.contains("annabel"))
  })
}
