// A *departure* is a change of job, or leaving the company. Either is one change, at one moment.
//
// The successor first gets the ownerships and makes the replacements. The person's own seats and
// grants then end, and whatever is left with no source is cut, as after a revocation.
part departures_rules, departures_kept

import error
import json { Json }
import server/saved_state { Tx }
import ./access
import ./cuts { are_cut_from, Fallout, has_same_terms, is_live }
import ./delegation { may_grant, network, network_without }
import ./personnel
import ./grants { holds }
import ./groups as nesting { is_inside }
import ./history { is_in_force, is_seated, Stamp, Tenure, TenureKey, Tenures }
import ./invariants { is_person, is_ready, is_sound_change, is_within_another }
import ./reserve { Reading }
import ./state { Cause, Grant, Grants, State, Succession }
import ./unsupported

// With an `entitlement`, only that one is handed over.
pub data Departure { person: Text, successor: Text?, entitlement: Text?, is_leaving: Bool }
  where not is_leaving or entitlement is none

pub fn Departure.covers(self, entitlement: Text) -> Bool {
  @entitlement is none or @entitlement == entitlement
}

// Whether the successor should take the grant over, if they have the right.
fn Departure.hands_on(self, grant: Grant) -> Bool {
  claim result == @passes_on(grant)

  @covers(grant.entitlement)
    and grant.made.by == @person
    and not (@is_leaving and grant.holder == @person)
}

fn Departure.cause(self) -> Cause {
  if @is_leaving { :person_left(@person) } else { :handed_over(@person) }
}

pub data Replacement is Json { old: Text, new: Text, ends_at: Moment }

// What a departure did. Each list is sorted, which for ids is oldest first.
pub data Report is Json {
  replaced: List<Replacement>,
  ended: List<Text>,
  shortened: List<Text>,
  ownerships: List<Text>,
  groups: List<Text>,
  ownerless: List<Text>,
}

fn check(state: State, departure: Departure) {
  state.check_person(departure.person)
  state.check_has_not_left(departure.person)
  if departure.entitlement is some(entitlement) { state.check_entitlement(entitlement) }
  successor = departure.successor else return
  state.check_person(successor)
  state.check_has_not_left(successor)
  if successor == departure.person {
    fail error.new(422, "nobody can be their own successor", code: "own_successor")
  }
}

fn Departure.ownerships(self, state: State, now: Moment) -> List<Text> {
  claim every duty: Text {
    result.has(duty) == (@covers(duty) and is_seated(state.ownerships, @person, duty, now))
  }

  history.places_of(state.ownerships, @person, now).filter(each => @covers(each))
}

fn Departure.groups(self, state: State, now: Moment) -> List<Text> {
  claim every group: Text {
    result.has(group) == (@is_leaving and is_seated(state.memberships, @person, group, now))
  }

  if @is_leaving { history.places_of(state.memberships, @person, now) } else { [] }
}

pub fn carry_out(
  edit state: State,
  edit tx: Tx,
  departure: Departure,
  memory: Reading,
  stamp: Stamp,
) -> Report {
  spec is_done = succeeds and is_ready(old state, stamp)
  claim if succeeds { tx.role == access.administrator_role }
  claim if is_done {
    is_sound_change(state, old state, stamp) and invariants.keeps_leavers(state, old state)
  }

  claim if is_done { moves_seats(state, old state, departure, stamp.at) }
  claim if is_done and departure.is_leaving {
    state.people.row(departure.person)?.left_at == stamp.at
  }

  claim if not departure.is_leaving { identical(state.people, (old state).people) }

  // What becomes of each grant.
  claim if is_done { ends_and_cuts(state, old state, departure, stamp.at) }
  claim if is_done {
    adds_only_replacements(state.grants, (old state).grants, departure, stamp)
  }

  claim if is_done { replaces_all_it_may(state, old state, departure, stamp.at) }

  // Nobody gains access, and nobody but a leaver loses any while the successor has the right.
  claim if is_done { gives_nothing(state, old state, stamp.at) }
  claim if is_done { keeps_access_up(state, old state, departure, stamp.at) }

  access.permit_departure(tx)
  check(state, departure)
  (ownerships, groups) = (departure.ownerships(state, stamp.at), departure.groups(state, stamp.at))
  if departure.successor is some(successor) { make_owner(edit state, successor, ownerships, stamp) }

  spec passed = state
  replaced = plan_replacements(state, edit tx, departure, stamp.at)
  reserve.permit_replacements(state, replaced.size, memory, stamp.at)
  add_replacements(edit state, departure, replaced, stamp)

  spec doubled = state
  new_ids = Map.of(replaced, each => (each.old, each.new))
  fallout = step_down(edit state, departure, new_ids, stamp)
  if departure.is_leaving { personnel.mark_as_left(edit state, departure.person, stamp) }

  prove if is_ready(old state, stamp) { is_sound_change(state, old state, stamp) }
  prove if is_ready(old state, stamp) { moves_seats(state, old state, departure, stamp.at) }
  prove if is_ready(old state, stamp) { ends_and_cuts(state, doubled, departure, stamp.at) }
  prove if is_ready(old state, stamp) {
    adds_only_replacements(state.grants, (old state).grants, departure, stamp)
  }

  prove if is_ready(old state, stamp) {
    replaces_all_it_may(state, old state, departure, stamp.at)
  } by {
    replacements_stay(state, doubled, passed, departure, replaced, stamp)
  }

  prove if is_ready(old state, stamp) { gives_nothing(state, old state, stamp.at) } by {
    nobody_gains(state, old state, departure, stamp)
  }

  prove if is_ready(old state, stamp) {
    keeps_access_up(state, old state, departure, stamp.at)
  } by {
    nobody_loses(state, old state, departure, stamp)
  }

  ownerless =
    ownerships.filter(each => history.seated_in(state.ownerships, each, stamp.at).is_empty())
  Report {
    replaced,
    ended: fallout.ended.filter(id => not new_ids.has(id)).sorted(),
    shortened: fallout.shortened.sorted(),
    ownerships: ownerships.sorted(),
    groups: groups.sorted(),
    ownerless: ownerless.sorted(),
  }
}

fn make_owner(edit state: State, successor: Text, entitlements: [Text], stamp: Stamp) {
  claim if succeeds and is_ready(old state, stamp) { is_sound_change(state, old state, stamp) }
  claim if succeeds {
    adds_owner(state.ownerships, (old state).ownerships, successor, entitlements, stamp)
  }

  for each in entitlements { personnel.add_owner(edit state, successor, each, stamp) }
}

// Which of the person's grants the successor can keep up, and for how long, oldest first.
fn plan_replacements(
  state: State,
  edit tx: Tx,
  departure: Departure,
  now: Moment,
) -> List<Replacement> {
  claim if state.is_dated_by(now) { is_plan(result, state, departure, now) }

  successor = departure.successor else return []
  var planned = List<Replacement>(), limits = Map<Text, Moment>()
  ids = grants.made_by(state, departure.person, now)
  for done, id in ids {
    invariant if state.is_dated_by(now) {
      every duty: Text {
        if limits.get(duty) is some(limit) {
          is_successors_limit(state, departure, duty, now, limit)
        }
      }
    }

    invariant if state.is_dated_by(now) {
      every each in planned { is_planned(each, state, departure, now) }
    }

    invariant if state.is_dated_by(now) {
      every i in 0..done { plans_for(planned, ids[i], state, departure, now) }
    }

    grant = state.grant(id)
    if not departure.hands_on(grant) { continue }
    limit = limits.get(grant.entitlement)
      else unsupported.right_ends(state, successor, grant.entitlement, departure.person, now)
    limits[grant.entitlement] = limit
    if limit > now {
      planned.push(Replacement { old: id, new: tx.new_id(), ends_at: min(limit, grant.ends_at()) })
    }
  }

  planned
}

fn add_replacements(edit state: State, departure: Departure, planned: [Replacement], stamp: Stamp) {
  spec is_sound = is_ready(old state, stamp) and is_plan(planned, old state, departure, stamp.at)
  claim if is_sound {
    adds_planned(state.grants, (old state).grants, planned, departure, stamp)
  }

  claim if is_sound { is_sound_change(state, old state, stamp) }

  successor = departure.successor else return
  for done, replacement in planned {
    invariant if is_sound {
      adds_planned(state.grants, (old state).grants, planned[..done], departure, stamp)
    }

    was = state.grant(replacement.old)
    state.grants.insert(replacement.new, Grant {
      entitlement: was.entitlement,
      holder: was.holder,
      may_delegate: was.may_delegate,
      made: Stamp { by: successor, at: stamp.at },
      expires_at: replacement.ends_at,
      succession: Succession { replaces: replacement.old, handed_over_by: stamp.by },
    })
  }

  prove if is_sound { is_sound_change(state, old state, stamp) } by {
    planned_are_sound(state, old state, planned, departure, stamp)
  }
}

// Ends the person's own seats and grants, and cuts what that leaves with no source.
fn step_down(
  edit state: State,
  departure: Departure,
  new_ids: Map<Text, Text>,
  stamp: Stamp,
) -> Fallout {
  spec is_sound = is_ready(old state, stamp) and is_person(old state, departure.person)
  claim ends_seats(state, old state, departure, stamp)
  claim if is_sound { is_sound_change(state, old state, stamp) }
  claim if is_sound { are_cut_from(state.grants, (old state).grants, stamp.at) }
  claim if is_sound { ends_and_cuts(state, old state, departure, stamp.at) }

  (person, now) = (departure.person, stamp.at)
  ending = grants_to_end(state, departure, now)
  weakened = delegated_by(state, ending)
  (ownerships, groups) = (departure.ownerships(state, now), departure.groups(state, now))

  var fallout = Fallout {}
  history.end_tenures(edit state.ownerships, person, ownerships, stamp)
  history.end_tenures(edit state.memberships, person, groups, stamp)
  cuts.end_all(edit state.grants, edit fallout, ending, new_ids, departure.cause(), stamp)
  prove are_cut_from(state.grants, (old state).grants, now)
  prove if is_sound { state.is_dated_by(now) }
  prove if is_sound { cuts.are_others_supported(state, weakened, now) } by {
    others_keep_support(state, old state, departure, weakened, stamp)
  }

  cuts.cut_unsupported(edit state, edit fallout, weakened, departure.cause(), stamp)
  prove if is_sound { is_sound_change(state, old state, stamp) } by {
    invariants.after_removal(state, old state, stamp)
  }

  fallout
}

fn grants_to_end(state: State, departure: Departure, now: Moment) -> List<Text> {
  claim every id: Text {
    result.has(id)
      == (state.grants.row(id) is some(grant) and grant.is_live(now) and departure.ends(grant))
  }

  made = grants.made_by(state, departure.person, now)
  var ids = Set.of(made.filter(id => departure.covers(state.grant(id).entitlement)))
  if departure.is_leaving {
    ids.extend(grants.made_to(state, departure.person, now).map(((id, _)) => id))
  }

  ids.keys()
}

// The entitlements that these grants are a source of.
fn delegated_by(state: State, ids: [Text]) -> List<Text> {
  claim every id in ids {
    if state.grants.row(id) is some(grant) and grant.may_delegate { result.has(grant.entitlement) }
  }

  var found = Set<Text>()
  for done, id in ids {
    invariant every i in 0..done {
      if state.grants.row(ids[i]) is some(each) and each.may_delegate {
        found.has(each.entitlement)
      }
    }

    grant = state.grant(id)
    if grant.may_delegate { found.add(grant.entitlement) }
  }

  found.keys()
}
