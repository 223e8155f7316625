// A *departure* is a change of job, or leaving the company. Either is one change, at one moment.
//
// The successor first gets the ownerships and makes the replacements. The person's own seats and
// grants then end, and whatever is left with no source is cut, as after a revocation.
import error
import json { Json }
import server/saved_state { Tx }
import ./access
import ./cuts { Fallout }
import ./directory
import ./grants
import ./history { Stamp }
import ./reserve { Reading }
import ./state { Cause, Grant, State, Succession }
import ./unsupported

// With an `entitlement`, only that one is handed over.
pub data Departure { person: Text, successor: Text?, entitlement: Text?, is_leaving: Bool }
  where not is_leaving or entitlement is none

pub fn Departure.covers(self, entitlement: Text) -> Bool {
  @entitlement is none or @entitlement == entitlement
}

fn Departure.cause(self) -> Cause {
  if @is_leaving { :person_left(@person) } else { :handed_over(@person) }
}

pub data Replacement is Json { old: Text, new: Text, ends_at: Moment }

// What a departure did. Each list is sorted, which for ids is oldest first.
pub data Report is Json {
  replaced: List<Replacement>,
  ended: List<Text>,
  shortened: List<Text>,
  ownerships: List<Text>,
  groups: List<Text>,
  ownerless: List<Text>,
}

fn check(state: State, departure: Departure) {
  state.check_person(departure.person)
  state.check_has_not_left(departure.person)
  if departure.entitlement is some(entitlement) { state.check_entitlement(entitlement) }
  successor = departure.successor else return
  state.check_person(successor)
  state.check_has_not_left(successor)
  if successor == departure.person {
    fail error.new(422, "nobody can be their own successor", code: "own_successor")
  }
}

// The live grants that the departure itself ends, oldest first.
fn grants_to_end(state: State, departure: Departure, now: Moment) -> List<Text> {
  made = grants.made_by(state, departure.person, now)
  var ids = Set.of(made.filter(id => departure.covers(state.grant(id).entitlement)))
  if departure.is_leaving {
    ids.extend(grants.made_to(state, departure.person, now).map(((id, _)) => id))
  }

  ids.keys().sorted()
}

// The entitlements that these grants are a source of.
fn delegated_by(state: State, ids: [Text]) -> List<Text> {
  var found = Set<Text>()
  for id in ids {
    grant = state.grant(id)
    if grant.may_delegate { found.add(grant.entitlement) }
  }

  found.keys()
}

// Works out which of the grants that are `ending` the successor can keep up, and for how long.
fn plan_replacements(
  state: State,
  edit tx: Tx,
  departure: Departure,
  successor: Text,
  ending: [Text],
  now: Moment,
) -> List<Replacement> {
  var planned = List<Replacement>(), right_ends = Map<Text, Moment>()
  for id in ending {
    grant = state.grant(id)
    if departure.is_leaving and grant.holder == departure.person { continue }
    limit = right_ends.get_or_insert_by(grant.entitlement, () => {
      unsupported.right_ends(state, successor, grant.entitlement, departure.person, now)
    })

    if limit > now {
      planned.push(Replacement { old: id, new: tx.new_id(), ends_at: min(limit, grant.ends_at()) })
    }
  }

  planned
}

fn add_replacements(edit state: State, planned: [Replacement], successor: Text, stamp: Stamp) {
  for replacement in planned {
    was = state.grant(replacement.old)
    state.grants.insert(replacement.new, Grant {
      entitlement: was.entitlement,
      holder: was.holder,
      may_delegate: was.may_delegate,
      made: Stamp { by: successor, at: stamp.at },
      expires_at: replacement.ends_at,
      succession: Succession { replaces: replacement.old, handed_over_by: stamp.by },
    })
  }
}

pub fn carry_out(
  edit state: State,
  edit tx: Tx,
  departure: Departure,
  memory: Reading,
  stamp: Stamp,
) -> Report {
  access.permit_departure(tx)
  check(state, departure)
  (person, now) = (departure.person, stamp.at)
  ownerships =
    history.places_of(state.ownerships, person, now).filter(each => departure.covers(each))
  groups: List<Text> = if departure.is_leaving {
    history.places_of(state.memberships, person, now)
  } else {
    []
  }

  ending = grants_to_end(state, departure, now)

  var replaced = List<Replacement>()
  if departure.successor is some(successor) {
    for each in ownerships { directory.add_owner(edit state, successor, each, stamp) }
    replaced = plan_replacements(state, edit tx, departure, successor, ending, now)
    reserve.permit_replacements(state, replaced.size, memory, now)
    add_replacements(edit state, replaced, successor, stamp)
  }

  var fallout = Fallout {}
  weakened = delegated_by(state, ending)
  new_ids = Map.of(replaced, each => (each.old, each.new))
  history.end_tenures(edit state.ownerships, person, ownerships, stamp)
  history.end_tenures(edit state.memberships, person, groups, stamp)
  cuts.end_all(edit state.grants, edit fallout, ending, new_ids, departure.cause(), stamp)
  cuts.cut_unsupported(edit state, edit fallout, weakened, departure.cause(), stamp)
  if departure.is_leaving {
    _ = state.people.update(person, row => {
      row.token_hash = none
      row.left_at = now
    })
  }

  ownerless = ownerships.filter(each => history.seated_in(state.ownerships, each, now).is_empty())
  Report {
    replaced,
    ended: fallout.ended.filter(id => not new_ids.has(id)).sorted(),
    shortened: fallout.shortened.sorted(),
    ownerships: ownerships.sorted(),
    groups: groups.sorted(),
    ownerless: ownerless.sorted(),
  }
}
