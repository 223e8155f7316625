// Adding a person, making them an owner, and marking them as a leaver.
import ./history { Stamp }
import ./invariants { is_ready, is_sound_change, is_valid }
import ./state { Person, State }

pub fn add_person(edit state: State, name: Text, person: Person) {
  proved require person.left_at is none
  claim if succeeds and is_valid(old state) { is_valid(state) }

  state.check_name_is_free(name)
  state.people.insert(name, person)
  prove if is_valid(old state) { is_valid(state) } by {
    invariants.after_new_person(state, old state, name)
  }
}

// Does nothing if they own it already.
pub fn add_owner(edit state: State, person: Text, entitlement: Text, stamp: Stamp) {
  claim if succeeds and is_ready(old state, stamp) { is_sound_change(state, old state, stamp) }
  claim if succeeds {
    history.is_seated(state.ownerships, person, entitlement, stamp.at)
      and history.is_begun(state.ownerships, (old state).ownerships, person, entitlement, stamp)
  }

  state.check_entitlement(entitlement)
  state.check_person(person)
  state.check_has_not_left(person)
  history.begin_tenure(edit state.ownerships, person, entitlement, stamp)
  prove if is_ready(old state, stamp) { is_sound_change(state, old state, stamp) } by {
    invariants.after_new_owner(state, old state, person, entitlement, stamp)
  }
}

// Their seats, and the grants that were made to them, have to have ended with this stamp or before.
pub fn mark_as_left(edit state: State, name: Text, stamp: Stamp) {
  claim state.people.differs_only_at((old state).people, name)
  claim if invariants.is_person(old state, name) { state.people.row(name)?.left_at == stamp.at }
  claim if is_ready(old state, stamp) and has_nothing(old state, name, stamp.at) {
    is_sound_change(state, old state, stamp)
  }

  _ = state.people.update(name, person => {
    person.token_hash = none
    person.left_at = stamp.at
  })
}

pub spec fn has_nothing(state: State, name: Text, now: Moment) -> Bool {
  (every key: history.TenureKey {
    if key.0 == name {
      not (history.is_in_force(state.memberships, key, now)
        or history.is_in_force(state.ownerships, key, now))
    }
  })
    and every id: Text {
      if state.grants.row(id) is some(grant) and grant.holder == name { not grant.is_live(now) }
    }
}
