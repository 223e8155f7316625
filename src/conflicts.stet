// Conflicting duties. Access never starts by itself, so only a grant, a new member or a new rule
// can cause a conflict. Each of those makes its edit, and then fails if it has caused one, which
// undoes the edit.
import error
import json { Json }
import ./grants { holds }
import ./groups { is_inside }
import ./history { is_in_force, Stamp, TenureKey }
import ./invariants { is_ready, is_sound_change }
import ./paths { Holding }
import ./state { Grant, State }

// One person, and how they would hold each of two conflicting duties.
pub data Clash is Json { person: Text, duties: List<Holding> }

// `clashes` has one for each of the first few people.
pub data Refused { people_affected: Int, clashes: List<Clash> }

const max_clashes_shown = 20

pub spec fn are_rivals(state: State, one: Text, other: Text, at: Moment) -> Bool {
  any key: TenureKey {
    is_in_force(state.conflicts, key, at)
      and ((key.0 == one and key.1 == other) or (key.0 == other and key.1 == one))
  }
}

// Whether this is a person who holds something that conflicts with the entitlement.
pub spec fn is_barred(state: State, person: Text, entitlement: Text, at: Moment) -> Bool {
  state.people.row(person) is not none and any rival: Text {
    are_rivals(state, entitlement, rival, at) and holds(state, person, rival, at)
  }
}

// The entitlements that conflict with this one.
pub fn rivals(state: State, entitlement: Text, at: Moment) -> List<Text> {
  claim every other: Text {
    if are_rivals(state, entitlement, other, at) { result.has(other) }
  }

  history.places_of(state.conflicts, entitlement, at)
    + history.seated_in(state.conflicts, entitlement, at)
}

// The people among or inside `parties` who hold something that conflicts with one of `gained`. It
// visits each group once for all of them, and not once for each.
pub fn offenders(state: State, parties: [Text], gained: [Text], now: Moment) -> List<Text> {
  claim every person: Text {
    every party in parties {
      every entitlement in gained {
        if is_inside(state, person, party, now) and is_barred(state, person, entitlement, now) {
          result.has(person)
        }
      }
    }
  }

  barred = rivals_of_any(state, gained, now)
  if barred.is_empty() { return [] }

  people = groups.below(state, parties, now).keys().filter(party => state.people.has(party))
  prove every person: Text {
    every party in parties {
      if is_inside(state, person, party, now) and state.people.row(person) is not none {
        people.has(person)
      }
    }
  }

  holding_any(state, people, barred, now)
}

fn rivals_of_any(state: State, entitlements: [Text], now: Moment) -> Set<Text> {
  claim every entitlement in entitlements {
    every rival: Text {
      if are_rivals(state, entitlement, rival, now) { result.has(rival) }
    }
  }

  var found = Set<Text>()
  for entitlement in entitlements { found.extend(rivals(state, entitlement, now)) }
  found
}

fn holding_any(state: State, people: [Text], entitlements: Set<Text>, now: Moment) -> List<Text> {
  claim every person in people {
    every entitlement in entitlements {
      if holds(state, person, entitlement, now) { result.has(person) }
    }
  }

  nearby = groups.above(state, people, now).keys()
  holders = holders_of(grants.made_to_any(state, nearby, now), entitlements)
  reached = groups.below(state, holders, now)
  prove every person in people {
    every id: Text {
      if state.grants.row(id) is some(grant)
          and grant.is_live(now)
          and entitlements.has(grant.entitlement)
          and is_inside(state, person, grant.holder, now) {
        nearby.has(grant.holder) and holders.has(grant.holder) and reached.has(person)
      }
    }
  }

  people.filter(person => reached.has(person))
}

fn holders_of(found: [(Text, Grant)], entitlements: Set<Text>) -> List<Text> {
  claim every (_, grant) in found {
    if entitlements.has(grant.entitlement) { result.has(grant.holder) }
  }

  found
    .filter(((_, grant)) => entitlements.has(grant.entitlement))
    .map(((_, grant)) => grant.holder)
}

pub fn offenders_by_joining(state: State, member: Text, group: Text, now: Moment) -> List<Text> {
  claim every person: Text {
    every entitlement: Text {
      if is_inside(state, person, member, now)
          and holds(state, group, entitlement, now)
          and is_barred(state, person, entitlement, now) {
        result.has(person)
      }
    }
  }

  gained = Set.of(grants.reaching(state, group, now).map(((_, grant)) => grant.entitlement))
  offenders(state, [member], gained.keys(), now)
}

pub fn offenders_holding(state: State, entitlement: Text, now: Moment) -> List<Text> {
  claim every person: Text {
    if holds(state, person, entitlement, now) and is_barred(state, person, entitlement, now) {
      result.has(person)
    }
  }

  holders = grants.of_entitlement(state, entitlement, now).map(((_, grant)) => grant.holder)
  offenders(state, holders, [entitlement], now)
}

pub fn refuse_if_any(state: State, people: [Text], now: Moment) {
  if people.is_empty() { return }
  shown = people.sorted().first_items(max_clashes_shown).map(person => clash(state, person, now))
  fail Refused { people_affected: people.size, clashes: shown }
}

fn clash(state: State, person: Str, now: Moment) -> Clash {
  held = Map.of(paths.holdings(state, person, now), holding => (holding.entitlement, holding))
  for entitlement, first in held {
    for rival in rivals(state, entitlement, now) {
      if held.get(rival) is some(second) { return Clash { person, duties: [first, second] } }
    }
  }

  panic("an offender holds two duties that conflict")
}

// A rule is stored once, with its two names in order. Does nothing if it's in force already.
pub fn declare(edit state: State, one: Text, other: Text, stamp: Stamp) {
  // The rule is in force, and nobody breaks it.
  claim if succeeds { are_rivals(state, one, other, stamp.at) }
  claim if succeeds {
    every person: Text {
      not (state.people.row(person) is not none
        and holds(state, person, one, stamp.at)
        and holds(state, person, other, stamp.at))
    }
  }

  claim if succeeds and is_ready(old state, stamp) { is_sound_change(state, old state, stamp) }

  state.check_entitlement(one)
  state.check_entitlement(other)
  if one == other {
    fail error.new(422, "a duty can't conflict with itself", code: "same_duty")
  }

  history.begin_tenure(edit state.conflicts, min(one, other), max(one, other), stamp)
  refuse_if_any(state, offenders_holding(state, one, stamp.at), stamp.at)
  prove if is_ready(old state, stamp) { is_sound_change(state, old state, stamp) } by {
    invariants.after_new_rule(state, old state, min(one, other), max(one, other), stamp)
  }
}

pub fn withdraw(edit state: State, one: Text, other: Text, stamp: Stamp) {
  claim if succeeds and is_ready(old state, stamp) { is_sound_change(state, old state, stamp) }

  if not history.end_tenure(edit state.conflicts, min(one, other), max(one, other), stamp) {
    fail error.not_found("those duties don't conflict")
  }

  // Taking a rule away can't cause a conflict, and takes no source away.
  prove if is_ready(old state, stamp) { is_sound_change(state, old state, stamp) } by {
    invariants.after_removal(state, old state, stamp)
  }
}
