// People who leave the company.
import json { Json }
import server/http { Request, Response }
import server/verbs { Verbs }
import ../access { Administrator }
import ../departures
import ../state { Name }
import ../timeline
import ./query

pub fn add_routes(edit router: http.Router<Text>) {
  router.write("POST /people/:person/leave", leave)
}

fn leave(caller: Administrator, request: Request, person: Name) -> Response {
  query.allow_only(request, [])
  timeline.write(request, caller, (state, tx, stamp) => {
    tx.allow_when_full()
    http.json_of(200, departures.leave(edit state, person, stamp))
  })
}
