// Adding people and owners.
import ./history { Stamp }
import ./invariants { is_ready, is_sound_change, is_valid }
import ./state { Person, State }

pub fn add_person(edit state: State, name: Text, person: Person) {
  claim if succeeds and is_valid(old state) { is_valid(state) }

  state.check_name_is_free(name)
  state.people.insert(name, person)
  prove if is_valid(old state) { is_valid(state) } by {
    invariants.after_new_person(state, old state, name)
  }
}

// Does nothing if they own it already.
pub fn add_owner(edit state: State, person: Text, entitlement: Text, stamp: Stamp) {
  claim if succeeds and is_ready(old state, stamp) { is_sound_change(state, old state, stamp) }

  state.check_entitlement(entitlement)
  state.check_person(person)
  state.check_has_not_left(person)
  history.begin_tenure(edit state.ownerships, person, entitlement, stamp)
  prove if is_ready(old state, stamp) { is_sound_change(state, old state, stamp) } by {
    invariants.after_new_owner(state, old state, person, entitlement, stamp)
  }
}
