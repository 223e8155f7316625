// The rules about which duties conflict, and the response to a change that would break one.
import error
import json { Json }
import server/http { Request, Response }
import server/verbs { Verbs }
import ../access { Administrator, Caller }
import ../conflicts as rules { Clash, Refused }
import ../state { database, Name }
import ../timeline
import ./paging { Listing, Wanted }
import ./inputs

pub fn add_routes(edit router: http.Router<Text>) {
  router.read("GET /conflicts", list)
  router.write("PUT /conflicts/:one/:other", declare)
  router.write("DELETE /conflicts/:one/:other", withdraw)
}

data RefusalView is Json {
  error: Text,
  message: Text,
  people_affected: Int,
  conflicts: List<Clash>,
}

const refusal_body = "refusal"

// A change that has caused a conflict fails with this, which undoes its edits.
pub fn refusal(refused: Refused) -> error.Error {
  view = RefusalView {
    error: "conflicting_duties",
    message: "someone would hold conflicting duties",
    people_affected: refused.people_affected,
    conflicts: refused.clashes,
  }

  failure = error.conflict(code: "conflicting_duties")
  error.with_attachment(failure, refusal_body, json.encode(view).into_bytes())
}

// Makes the response to any failure.
pub fn respond_to_failure(request: Request, failure: error.Error) -> Response {
  (_, body) = failure.attachments().first_where(((name, _)) => name == refusal_body)
    else return http.coded_errors(request, failure)
  http.json(409, body.utf8() else panic("JSON is text"))
}

data RuleView is Json { duties: List<Text>, since: Moment, declared_by: Text }

fn list(_: Caller, request: Request, wanted: Wanted) -> Listing<RuleView> {
  inputs.allow_only(request, paging.parameters)
  database.read(request, state => {
    paging.listing(
      state.conflicts.all().page(wanted.start(), wanted.limit, ((one, other, _), rule) => {
        if rule.end is not none { return none }
        RuleView { duties: [one, other], since: rule.start.at, declared_by: rule.start.by }
      })
    )
  })
}

fn declare(caller: Administrator, request: Request, one: Name, other: Name) -> Response {
  inputs.allow_only(request, [])
  timeline.write(request, caller, (state, _, stamp, _) => {
    rules.declare(edit state, one, other, stamp) catch Refused(why) { fail refusal(why) }
    http.empty(204)
  })
}

fn withdraw(caller: Administrator, request: Request, one: Name, other: Name) -> Response {
  inputs.allow_only(request, [])
  timeline.write(request, caller, (state, _, stamp, _) => {
    rules.withdraw(edit state, one, other, stamp)
    http.empty(204)
  })
}
