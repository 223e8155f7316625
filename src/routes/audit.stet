// What someone holds, now or in the past.
import error
import json { Json }
import server/http { Request }
import server/verbs { Verbs }
import ../access { Caller }
import ../paths { Holding }
import ../state { database, Name }

pub fn add_routes(edit router: http.Router<Text>) {
  router.read("GET /me/access", show_own_access)
  router.read("GET /people/:person/access", show_access)
}

// An empty value is refused, so that it can't pass for a question about the present.
data When { at: Moment? }
When is http.Query { null_is_none = false }

data AccessView is Json { person: Text, at: Moment, holds: List<Holding> }

fn check_is_past(at: Moment, now: Moment) {
  if at > now {
    fail error.new(422, "that's in the future", code: "in_the_future")
  }
}

fn show_own_access(caller: Caller, request: Request, when: When) -> AccessView {
  read_access(caller, request, caller.id, when)
}

fn show_access(caller: Caller, request: Request, person: Name, when: When) -> AccessView {
  read_access(caller, request, person, when)
}

fn read_access(caller: Caller, request: Request, person: Str, when: When) -> AccessView {
  access.permit_asking_about(caller, person)
  clock = Clock.now()
  database.read(request, state => {
    state.check_person(person)
    at = when.at else state.now(clock)
    check_is_past(at, state.now(clock))
    AccessView { person, at, holds: paths.holdings(state, person, at) }
  })
}
