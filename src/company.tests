// Helpers for the tests that run the real server on a simulated network, disk and clock. A scene
// starts on 2027-03-01, just after 09:00 UTC.
import json
import server/scenarios { TestClient, as_user }
import ./main

const administrator_token = "a-token-for-the-tests-administrator"

pub fn with_server(scene: fn()) {
  scenarios.run(main.main, settings: ["ADMIN_TOKENS=root:{administrator_token}"], scene)
}

pub fn administrator() -> TestClient {
  as_user("root").with_header("authorization", "Bearer {administrator_token}")
}

pub fn hire(name: Str, is_auditor: Bool = false) -> TestClient {
  body = json.object().put("name", name).put("is_auditor", is_auditor).finish()
  as_user(name).with_login(administrator().post("/people", body))
}
