// Helpers for the tests that run the real server on a simulated network, disk and clock. A scene
// starts on 2027-03-01, just after 09:00 UTC.
import json
import server/scenarios { Reply, TestClient, as_user }
import ./losses { Loss }
import ./main
import ./paths { Hop }

const administrator_token = "a-token-for-the-tests-administrator"

pub fn with_server(scene: fn()) {
  scenarios.run(main.main, settings: ["ADMIN_TOKENS=root:{administrator_token}"], scene)
}

pub fn administrator() -> TestClient {
  as_user("root").with_header("authorization", "Bearer {administrator_token}")
}

pub fn hire(name: Str, is_auditor: Bool = false) -> TestClient {
  body = json.object().put("name", name).put("is_auditor", is_auditor).finish()
  as_user(name).with_login(administrator().post("/people", body))
}

pub fn add_group(name: Str, members: [Str] = []) {
  expect administrator().post("/groups", json.object().put("name", name).finish()).status() == 201
  for member in members { expect join(member, name).status() == 204 }
}

pub fn join(member: Str, group: Str) -> Reply {
  administrator().put("/groups/{group}/members/{member}", "")
}

pub fn remove_from_group(member: Str, group: Str) -> Reply {
  administrator().delete("/groups/{group}/members/{member}")
}

pub fn record_leaving(person: Str, body: Str = "\{}") -> Reply {
  administrator().post("/people/{person}/leave", body)
}

pub fn hand_over(person: Str, body: Str) -> Reply {
  administrator().post("/people/{person}/handover", body)
}

pub fn add_entitlement(name: Str, owners: List<Text>) {
  body = json.object().put("name", name).put("owners", owners).finish()
  expect administrator().post("/entitlements", body).status() == 201
}

// These are the first moments of those months in 2027.
pub const april = "2027-04-01T00:00:00.000Z"
pub const may = "2027-05-01T00:00:00.000Z"
pub const june = "2027-06-01T00:00:00.000Z"

pub fn year(number: Int) -> Text { "{number}-01-01T00:00:00.000Z" }

pub fn offer(
  from: TestClient,
  entitlement: Str,
  to: Str,
  until: Str,
  may_delegate: Bool = false,
) -> Reply {
  body = json.object().put("entitlement", entitlement).put("to", to).put("expires_at", until)
  from.post("/grants", body.put("may_delegate", may_delegate).finish())
}

// Makes a grant that has to be accepted, and returns its id.
pub fn give(
  from: TestClient,
  entitlement: Str,
  to: Str,
  until: Str,
  may_delegate: Bool = false,
) -> Text {
  reply = offer(from, entitlement, to, until, may_delegate)
  expect reply.status() == 201
  reply.text_at("id")
}

pub fn revoke(by: TestClient, id: Str, body: Str = "") -> Reply {
  by.post("/grants/{id}/revoke", body)
}

pub fn preview_revoking(by: TestClient, id: Str) -> Reply { revoke(by, id, `{"preview":true}`) }

pub fn losses_in(preview: Reply) -> List<(Text, Text, Text?)> {
  json.decode<List<Loss>>(preview.json_at("losses")).map(loss => {
    (loss.person, loss.entitlement, loss.until.map(until => "{until}"))
  })
}

// The ids in the chain of the first reason that "why" gave.
pub fn first_chain(why: Reply) -> List<Text> {
  json.decode<List<Hop>>(why.json_at("reasons.0.chain")).map(hop => hop.grant)
}

pub fn status_of(id: Str) -> Text { administrator().get("/grants/{id}").text_at("status") }

pub fn separate(one: Str, other: Str) -> Reply {
  administrator().put("/conflicts/{one}/{other}", "")
}

// Olga owns "pay", and Ida is an auditor. `a` grants "pay" from Olga to the group "managers" until
// 2040, `b` from Ann to Bo until 2039, and `c` from Bo to Cy until 2038. The first two may be
// delegated.
pub data Office {
  olga: TestClient,
  ann: TestClient,
  sam: TestClient,
  bo: TestClient,
  cy: TestClient,
  ida: TestClient,
  a: Text,
  b: Text,
  c: Text,
}

// Ann has to be one of the managers.
pub fn with_office(managers: [Str] = ["ann", "sam"], scene: fn(Office)) {
  with_server(() => {
    (olga, ann, sam, bo, cy) = (hire("olga"), hire("ann"), hire("sam"), hire("bo"), hire("cy"))
    ida = hire("ida", is_auditor: true)
    add_entitlement("pay", ["olga"])
    add_group("managers", managers)
    a = give(olga, "pay", "managers", year(2040), may_delegate: true)
    b = give(ann, "pay", "bo", year(2039), may_delegate: true)
    c = give(bo, "pay", "cy", year(2038))
    scene(Office { olga, ann, sam, bo, cy, ida, a, b, c })
  })
}
