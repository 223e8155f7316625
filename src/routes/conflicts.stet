// The rules about which duties conflict, and the response to a change that would break one.
import json { Json }
import server/http { Request, Response }
import server/verbs { Verbs }
import ../access { Administrator, Caller }
import ../conflicts as rules { Clash, Refused }
import ../state { database, Name }
import ../timeline
import ./paging { Listing, Wanted }
import ./query

pub fn add_routes(edit router: http.Router<Text>) {
  router.read("GET /conflicts", list)
  router.write("PUT /conflicts/:one/:other", declare)
  router.write("DELETE /conflicts/:one/:other", withdraw)
}

data RefusalView is Json {
  error: Text,
  message: Text,
  people_affected: Int,
  conflicts: List<Clash>,
}

// A change that returns a 4xx isn't saved.
pub fn refusal(refused: Refused) -> Response {
  view = RefusalView {
    error: "conflicting_duties",
    message: "someone would hold conflicting duties",
    people_affected: refused.people_affected,
    conflicts: refused.clashes,
  }

  http.json(409, json.encode(view))
}

data RuleView is Json { duties: List<Text>, since: Moment, declared_by: Text }

fn list(_: Caller, request: Request, wanted: Wanted) -> Listing<RuleView> {
  query.allow_only(request, paging.parameters)
  database.read(request, state => {
    paging.listing(
      state.conflicts.all().page(wanted.from, wanted.limit, ((one, other, _), rule) => {
        if rule.end is not none { return none }
        RuleView { duties: [one, other], since: rule.start.at, declared_by: rule.start.by }
      })
    )
  })
}

fn declare(caller: Administrator, request: Request, one: Name, other: Name) -> Response {
  timeline.write(request, caller, (state, _, stamp) => {
    rules.declare(edit state, one, other, stamp) catch Refused(why) { return refusal(why) }
    http.empty(204)
  })
}

fn withdraw(caller: Administrator, request: Request, one: Name, other: Name) -> Response {
  timeline.write(request, caller, (state, _, stamp) => {
    rules.withdraw(edit state, one, other, stamp)
    http.empty(204)
  })
}
