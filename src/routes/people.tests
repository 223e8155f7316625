import server/scenarios { anonymous, count_writes_containing, kill, start }
import ../company { administrator, hire, with_server }

with scenarios

test "only an administrator adds people" {
  with_server(() => {
    body = `{"name":"bo"}`
    expect anonymous().post("/people", body).status() == 401
    expect hire("ann").post("/people", body).status() == 403
    expect hire("ida", is_auditor: true).post("/people", body).status() == 403
    expect hire("root").post("/people", body).status() == 403
    expect administrator().post("/people", body).status() == 201
  })
}

test "a name has one spelling and one person, even after a crash" {
  with_server(() => {
    for name in ["", "Ann", "a b", "admin:root", "..", "a".repeat(65)] {
      expect administrator().post("/people", "\{\"name\":\"{name}\"}").status() == 400
    }

    _ = hire("ann")
    kill()
    start([])
    expect administrator().post("/people", `{"name":"ann"}`).text_at("error") == "name_taken"
  })
}

test "a token is never written to disk" {
  with_server(() => {
    client = administrator().with_header("idempotency-key", "first")
    token = client.post("/people", `{"name":"annabel"}`).text_at("token")
    expect count_writes_containing("annabel") > 0 and count_writes_containing(token) == 0
  })
}
