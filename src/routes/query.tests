import server/scenarios { served_routes }
import ../company { add_entitlement, add_group, administrator, give, hire, june, with_server }

with scenarios

// This finds the routes by itself, so it covers those that are added later.
test "no read takes a question about the past for one about the present" {
  with_server(() => {
    ann = hire("ann")
    add_entitlement("pay", ["ann"])
    add_group("team", ["ann"])
    id = give(ann, "pay", "team", june)
    for (method, pattern) in served_routes() {
      if method != "GET" or pattern == "/healthz" { continue }
      client = if pattern == "/me/access" { ann } else { administrator() }
      path = pattern
        .replace(":person", "ann")
        .replace(":entitlement", "pay")
        .replace(":group", "team")
        .replace(":id", id)
      expect client.get(path).status() == 200 and client.get("{path}?").status() == 200

      (is_why, is_access) = (path.contains("/why/"), path.ends_with("/access"))
      expect client.get("{path}?on=2020-01-01").status() == if is_why { 200 } else { 400 }
      for name in ["at", "%61t"] {
        expect client.get("{path}?{name}=2020-01-01T00:00:00Z").status()
          == if is_why or is_access { 200 } else { 400 }
      }

      for query in [
        "date=2020-01-01", "AT=2020-01-01T00:00:00Z", "2020-01-01", "at", "limit=1&when=", "%ff=1",
      ] {
        expect client.get("{path}?{query}").status() == 400
      }
    }
  })
}

test "a date that's sent as `from` isn't taken for a page of the present" {
  with_server(() => {
    ann = hire("ann")
    add_entitlement("pay", ["ann"])
    _ = give(ann, "pay", "ann", june)
    expect administrator().get("/people/ann/why/pay?from=2020-01-01").status() == 400
  })
}
