// Conflicting duties. Access never starts by itself, so only a grant, a new member or a new rule
// can cause a conflict. Each of those makes its edit, and then fails if it has caused one, which
// undoes the edit.
import error
import json { Json }
import ./grants
import ./groups
import ./history { Stamp }
import ./paths { Holding }
import ./state { State }

// One person, and how they would hold each of two conflicting duties.
pub data Clash is Json { person: Text, duties: List<Holding> }

// `clashes` has one for each of the first few people.
pub data Refused { people_affected: Int, clashes: List<Clash> }

const max_clashes_shown = 20

// The entitlements that conflict with this one.
pub fn rivals(state: State, entitlement: Str, at: Moment) -> List<Text> {
  history.places_of(state.conflicts, entitlement, at)
    + history.seated_in(state.conflicts, entitlement, at)
}

// The people among or inside `parties` who hold something that conflicts with one of `gained`. It
// visits each group once for all of them, and not once for each.
pub fn offenders(state: State, parties: [Text], gained: [Text], now: Moment) -> List<Text> {
  barred = Set.of(gained.flat_map(entitlement => rivals(state, entitlement, now)))
  if barred.is_empty() { return [] }

  people = groups.below(state, parties, now).keys().filter(party => state.people.has(party))
  barred_holders = groups.above(state, people, now).keys().filter(party => {
    grants.made_to(state, party, now).any(((_, grant)) => barred.has(grant.entitlement))
  })

  reached = groups.below(state, barred_holders, now)
  people.filter(person => reached.has(person))
}

pub fn offenders_by_joining(state: State, member: Str, group: Str, now: Moment) -> List<Text> {
  gained = Set.of(grants.reaching(state, group, now).map(((_, grant)) => grant.entitlement))
  offenders(state, [member], gained.keys(), now)
}

pub fn offenders_holding(state: State, entitlement: Str, now: Moment) -> List<Text> {
  holders = grants.of_entitlement(state, entitlement, now).map(((_, grant)) => grant.holder)
  offenders(state, holders, [entitlement], now)
}

pub fn refuse_if_any(state: State, people: [Text], now: Moment) {
  if people.is_empty() { return }
  shown = people.sorted().first_items(max_clashes_shown).map(person => clash(state, person, now))
  fail Refused { people_affected: people.size, clashes: shown }
}

fn clash(state: State, person: Str, now: Moment) -> Clash {
  held = Map.of(paths.holdings(state, person, now), holding => (holding.entitlement, holding))
  for entitlement, first in held {
    for rival in rivals(state, entitlement, now) {
      if held.get(rival) is some(second) { return Clash { person, duties: [first, second] } }
    }
  }

  panic("an offender holds two duties that conflict")
}

// A rule is stored once, with its two names in order. Does nothing if it's in force already.
pub fn declare(edit state: State, one: Str, other: Str, stamp: Stamp) {
  state.check_entitlement(one)
  state.check_entitlement(other)
  if one == other {
    fail error.new(422, "a duty can't conflict with itself", code: "same_duty")
  }

  history.begin_tenure(edit state.conflicts, min(one, other), max(one, other), stamp)
  refuse_if_any(state, offenders_holding(state, one, stamp.at), stamp.at)
}

pub fn withdraw(edit state: State, one: Str, other: Str, stamp: Stamp) {
  if not history.end_tenure(edit state.conflicts, min(one, other), max(one, other), stamp) {
    fail error.not_found("those duties don't conflict")
  }
}
