// A service in which managers delegate expiring access. NOTES.md lists the rules that must always
// hold, and README.md says what checks each of them.
import cores
import settings
import system
import server/config
import server/http
import server/saved_state
import ./access
import ./finality { Finality, Ledger }
import ./routes/audit
import ./routes/conflicts
import ./routes/departures
import ./routes/entitlements
import ./routes/grants
import ./routes/groups
import ./routes/inputs
import ./routes/people
import ./routes/revocations
import ./state { database }
import ./timeline

// No route answers a request without looking for parameters or a body that it doesn't take.
claim before http.route_answers(_, _, answer) inside http.run_route {
  answer is :refused(_) or inputs.allow_only returned _
}

// Nor does one change anything first.
claim before saved_state.Database.write inside http.run_route { inputs.allow_only returned _ }

fn add_routes(edit router: http.Router<Text>) {
  // Granting and revoking are the only writes that aren't for administrators alone.
  claim before http.Router.adds(_, route, _) {
    not route.writes
      or route.entry is :staff
      or route.text == "POST /grants"
      or route.text == "POST /grants/:id/revoke"
  }

  // One removal can end tens of thousands of grants, and mustn't be refused for its size.
  router.with(http.Options { cpu: 20s, memory: system.no_limit }, group => {
    people.add_routes(edit group)
    departures.add_routes(edit group)
    groups.add_routes(edit group)
    entitlements.add_routes(edit group)
    grants.add_routes(edit group)
    revocations.add_routes(edit group)
    conflicts.add_routes(edit group)
    audit.add_routes(edit group)
  })

  router.background(timeline.keep_watermark_saved)
  router.background(timeline.keep_settling_doubts)
  router.health("/healthz", () => true)
}

fn main() {
  system.private_file_modes()  // so that this machine's other users can't read what it saves
  host = settings.host("HOST") else "127.0.0.1"
  port = settings.port("PORT") else 8080
  administrators = config.tokens_from_env("ADMIN_TOKENS")
  http_config = http.Config {
    max_body: 65_536,
    staff_role: access.administrator_role,
    logged_params: ["id", "person", "group", "member", "entitlement", "one", "other"],
  }

  // Check the settings first, since opening the data may upgrade it, and that can't be undone.
  http_config.validate(host)
  options = saved_state.Options { max_change_bytes: system.no_limit }
  with saved_state.Store = database.open(options), Finality = Ledger() {
    cores.each(config.core_count(port), _ => {
      http.serve(
        host,
        port,
        http_config,
        request => access.sign_in(administrators, request),
        conflicts.respond_to_failure,
        add_routes,
        store: database.upkeep(),
      )
    })
  }
}
