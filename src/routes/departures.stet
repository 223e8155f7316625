// People who change jobs, or leave the company.
import json { Json }
import server/http { Request, Response }
import server/verbs { Verbs }
import ../access { Administrator }
import ../departures { Departure }
import ../state { Name }
import ../timeline
import ./query

pub fn add_routes(edit router: http.Router<Text>) {
  router.write("POST /people/:person/handover", change_job)
  router.write("POST /people/:person/leave", leave)
}

data Handover is Json { successor: Name, entitlement: Name? }

fn change_job(caller: Administrator, request: Request, person: Name, body: Handover) -> Response {
  Handover { successor, entitlement } = body
  depart(caller, request, Departure { person, successor, entitlement, is_leaving: false })
}

data Leaving is Json { successor: Name? = none }

// Nothing in the body is required, so it may be left out.
fn leave(
  caller: Administrator,
  request: Request,
  person: Name,
  sent: http.Body,
  body: http.Later<Leaving>,
) -> Response {
  Leaving { successor } = if sent.bytes.is_empty() { Leaving {} } else { body.read() }
  depart(caller, request, Departure { person, successor, entitlement: none, is_leaving: true })
}

fn depart(caller: Administrator, request: Request, departure: Departure) -> Response {
  query.allow_only(request, [])
  timeline.write(request, caller, (state, tx, stamp) => {
    tx.allow_when_full()
    http.json_of(200, departures.carry_out(edit state, edit tx, departure, stamp))
  })
}
