// People who change jobs, or leave the company.
import json { Json }
import server/http { Request, Response }
import server/verbs { Verbs }
import ../access { Administrator }
import ../departures { Departure, Report }
import ../losses { Loss, Losses }
import ../state { Name }
import ../timeline
import ./inputs

pub fn add_routes(edit router: http.Router<Text>) {
  router.write("POST /people/:person/handover", make_handover)
  router.write("POST /people/:person/leave", leave)
}

data Handover is Json { successor: Name, entitlement: Name?, preview: Bool = false }

fn make_handover(
  caller: Administrator,
  request: Request,
  person: Name,
  body: Handover,
) -> Response {
  Handover { successor, entitlement, preview } = body
  depart(caller, request, Departure { person, successor, entitlement, is_leaving: false }, preview)
}

data Leaving is Json { successor: Name? = none, preview: Bool = false }

// Nothing in the body is required, so it may be left out.
fn leave(
  caller: Administrator,
  request: Request,
  person: Name,
  sent: http.Body,
  body: http.Later<Leaving>,
) -> Response {
  Leaving { successor, preview } = if sent.bytes.is_empty() { Leaving {} } else { body.read() }
  depart(
    caller,
    request,
    Departure { person, successor, entitlement: none, is_leaving: true },
    preview,
  )
}

// A preview makes the real change, and the store checks that and then discards it.
fn depart(
  caller: Administrator,
  request: Request,
  departure: Departure,
  is_preview: Bool,
) -> Response {
  inputs.allow_only(request, [], reads_body: true)
  timeline.write(request, caller, (state, tx, stamp, memory) => {
    tx.allow_when_full()
    before = copy state
    report = departures.carry_out(edit state, edit tx, departure, memory, stamp)
    if not is_preview { return http.json_of(200, report) }

    tx.dry_run()
    http.json_of(
      200,
      preview_of(report, losses.of_departure(before, state, report, departure.person, stamp.at)),
    )
  })
}

data PlannedReplacement is Json { old: Text, ends_at: Moment }

data Preview is Json {
  replaced: List<PlannedReplacement>,
  ended: List<Text>,
  shortened: List<Text>,
  ownerships: List<Text>,
  groups: List<Text>,
  ownerless: List<Text>,
  people_affected: Int,
  losses: List<Loss>,
}

fn preview_of(report: Report, found: Losses) -> Preview {
  Report { replaced, ended, shortened, ownerships, groups, ownerless } = report
  Preview {
    replaced: replaced.map(each => PlannedReplacement { old: each.old, ends_at: each.ends_at }),
    ended,
    shortened,
    ownerships,
    groups,
    ownerless,
    people_affected: found.people_affected,
    losses: found.shown,
  }
}
