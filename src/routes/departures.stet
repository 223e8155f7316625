// People who change jobs, or leave the company.
import json { Json }
import server/http { Request, Response }
import server/verbs { Verbs }
import ../access { Administrator }
import ../departures { Departure, Report }
import ../losses
import ../state { Name }
import ../timeline
import ./inputs
import ./previews

pub fn add_routes(edit router: http.Router<Text>) {
  router.write("POST /people/:person/handover", make_handover)
  router.write("POST /people/:person/leave", leave)
}

data Handover is Json { successor: Name, entitlement: Name?, preview: Bool = false }

fn make_handover(
  caller: Administrator,
  request: Request,
  person: Name,
  body: Handover,
) -> Response {
  Handover { successor, entitlement, preview } = body
  depart(caller, request, Departure { person, successor, entitlement, is_leaving: false }, preview)
}

data Leaving is Json { successor: Name? = none, preview: Bool = false }

fn leave(
  caller: Administrator,
  request: Request,
  person: Name,
  body: http.Later<Leaving>,
) -> Response {
  Leaving { successor, preview } = inputs.optional_body(request, body, if_empty: Leaving {})
  depart(
    caller,
    request,
    Departure { person, successor, entitlement: none, is_leaving: true },
    preview,
  )
}

fn depart(
  caller: Administrator,
  request: Request,
  departure: Departure,
  is_preview: Bool,
) -> Response {
  inputs.allow_only(request, [], reads_body: true)
  timeline.write(request, caller, (state, tx, stamp, memory) => {
    previews.make_or_preview(
      edit state,
      edit tx,
      is_preview,
      make_edits: (edited, change) => {
        departures.carry_out(edit edited, edit change, departure, memory, stamp)
      },
      preview_of: (before, after, _, report) => {
        found = losses.of_departure(before, after, report, departure.person, stamp.at)
        previews.with_losses(plan_of(report), found)
      },
    )
  })
}

data PlannedReplacement is Json { old: Text, ends_at: Moment }

// A report without the replacements' ids, since a preview's are never saved.
data Plan is Json {
  replaced: List<PlannedReplacement>,
  ended: List<Text>,
  shortened: List<Text>,
  ownerships: List<Text>,
  groups: List<Text>,
  ownerless: List<Text>,
}

fn plan_of(report: Report) -> Plan {
  Report { replaced, ended, shortened, ownerships, groups, ownerless } = report
  planned = replaced.map(each => PlannedReplacement { old: each.old, ends_at: each.ends_at })
  Plan { replaced: planned, ended, shortened, ownerships, groups, ownerless }
}
