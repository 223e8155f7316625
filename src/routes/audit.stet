// What someone holds and why, now or in the past.
import error
import json { Json }
import time
import server/http { Request }
import server/verbs { Verbs }
import ../access { Auditor, Caller }
import ../paths { Holding }
import ../reasons { Period, Reason }
import ../state { Name }
import ../timeline
import ./paging { Cursor, PageSize }
import ./inputs
import ./times { SentTime }

pub fn add_routes(edit router: http.Router<Text>) {
  router.read("GET /me/access", show_own_access)
  router.read("GET /people/:person/access", show_access)
  router.read("GET /people/:person/why/:entitlement", explain)
}

// An empty value is refused, so that it can't pass for a question about the present.
data When { at: SentTime? }
When is http.Query { null_is_none = false }

data AccessView is Json { person: Text, at: Moment, holds: List<Holding> }

fn check_is_past(at: Moment, now: Moment) {
  if at > now {
    fail error.new(422, "that's in the future", code: "in_the_future")
  }
}

fn show_own_access(caller: Caller, request: Request, when: When) -> AccessView {
  read_access(caller, request, caller.id, when)
}

fn show_access(caller: Caller, request: Request, person: Name, when: When) -> AccessView {
  read_access(caller, request, person, when)
}

fn read_access(caller: Caller, request: Request, person: Str, when: When) -> AccessView {
  claim before paths.holdings(_, holder, _) {
    holder == caller.id or caller.role >= access.auditor_role
  }

  inputs.allow_only(request, ["at"])
  access.permit_asking_about(caller, person)
  timeline.read(request, caller, (state, now) => {
    state.check_person(person)
    at = when.at else now
    check_is_past(at, now)
    AccessView { person, at, holds: paths.holdings(state, person, at) }
  })
}

// `on` asks about a whole day in UTC, and `at` about one moment.
data Question { at: SentTime?, on: time.Date?, from: Cursor = "", limit: PageSize = 50 }
Question is http.Query { null_is_none = false }

fn Question.period(self, now: Moment) -> Period {
  if @on is some(date) {
    if @at is not none { fail error.bad_request("send either at or on, and not both") }
    first = date.start_of_day()
    check_is_past(first, now)
    return Period { first, last: min(first + 24h - 1us, now) }
  }

  at = @at else now
  check_is_past(at, now)
  Period { first: at, last: at }
}

data Answer { person: Text, entitlement: Text, held: Bool, reasons: List<Reason>, next: Text? }
Answer is Json { writes_null = true }

fn explain(
  auditor: Auditor,
  request: Request,
  person: Name,
  entitlement: Name,
  question: Question,
) -> Answer {
  inputs.allow_only(request, ["at", "on", "from", "limit"])
  timeline.read(request, auditor.caller, (state, now) => {
    state.check_person(person)
    state.check_entitlement(entitlement)
    first_id = paging.position(question.from)
    if not (first_id.is_empty() or state.grants.has(first_id)) {
      fail error.bad_request("from: that's the next of another list")
    }

    findings = reasons.findings(state, person, entitlement, question.period(now))
    unsent = findings.filter(finding => finding.id >= first_id)
    Answer {
      person,
      entitlement,
      held: not findings.is_empty(),
      reasons: unsent.first_items(question.limit).map(each => reasons.reason(state, person, each)),
      next: unsent.get(question.limit).map(finding => paging.cursor_at(finding.id)),
    }
  })
}
