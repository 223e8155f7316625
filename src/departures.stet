// Leaving the company, in one change.
import json { Json }
import ./cuts { Fallout }
import ./grants
import ./history { Stamp }
import ./state { State }

// What a departure did. Each list is sorted, which for ids is oldest first.
pub data Report is Json {
  ended: List<Text>,
  shortened: List<Text>,
  ownerships: List<Text>,
  groups: List<Text>,
  ownerless: List<Text>,
}

// The live grants that were made by or to the person, oldest first.
fn grants_to_end(state: State, person: Text, now: Moment) -> List<Text> {
  var ids = Set.of(grants.made_by(state, person, now))
  ids.extend(grants.made_to(state, person, now).map(((id, _)) => id))
  ids.keys().sorted()
}

// The entitlements that these grants are a source of.
fn delegated_by(state: State, ids: [Text]) -> List<Text> {
  var found = Set<Text>()
  for id in ids {
    grant = state.grants.get(id) else panic("a grant is never deleted")
    if grant.may_delegate { found.add(grant.entitlement) }
  }

  found.keys()
}

pub fn leave(edit state: State, person: Text, stamp: Stamp) -> Report {
  state.check_person(person)
  state.check_has_not_left(person)
  now = stamp.at
  ownerships = history.places_of(state.ownerships, person, now)
  groups = history.places_of(state.memberships, person, now)
  ending = grants_to_end(state, person, now)
  weakened = delegated_by(state, ending)

  var fallout = Fallout {}
  history.end_tenures(edit state.ownerships, person, ownerships, stamp)
  history.end_tenures(edit state.memberships, person, groups, stamp)
  cuts.end_all(edit state.grants, edit fallout, ending, :person_left(person), stamp)
  cuts.cut_unsupported(edit state, edit fallout, weakened, :person_left(person), stamp)
  _ = state.people.update(person, row => {
    row.token_hash = none
    row.left_at = now
  })

  Report {
    ended: fallout.ended.sorted(),
    shortened: fallout.shortened.sorted(),
    ownerships: ownerships.sorted(),
    groups: groups.sorted(),
    ownerless: ownerships
      .filter(each => history.seated_in(state.ownerships, each, now).is_empty())
      .sorted(),
  }
}
