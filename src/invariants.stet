// What's true of the saved state as a whole, at every moment of the past and the future.
part invariants_kept

import ./conflicts { are_rivals, is_barred }
import ./cuts { are_cut_from, has_same_terms, is_live }
import ./delegation { may_grant, network }
import ./grants { holds }
import ./groups { is_inside }
import ./history { is_begun, is_in_force, Stamp, Tenure, TenureKey, Tenures }
import ./state { Grant, Grants, State }

// Whether no person holds two duties that conflict, by any path.
pub spec fn has_no_conflict(state: State, at: Moment) -> Bool {
  every person: Text {
    every duty: Text {
      not (holds(state, person, duty, at) and is_barred(state, person, duty, at))
    }
  }
}

// Whether each grant that's in force has a chain of sources back to an owner.
pub spec fn is_supported(state: State, at: Moment) -> Bool {
  every id: Text {
    if state.grants.row(id) is some(grant) and grant.is_live(at) {
      may_grant(state, grant.made.by, grant.entitlement, at)
    }
  }
}

pub spec fn is_person(state: State, name: Text) -> Bool { state.people.row(name) is not none }
pub spec fn is_group(state: State, name: Text) -> Bool { state.groups.row(name) is not none }

pub spec fn is_party(state: State, name: Text) -> Bool {
  is_person(state, name) or is_group(state, name)
}

// Whether each name stands for what it should. So only groups have members, only people own
// anything, and a new name comes with no access.
pub spec fn has_sound_names(state: State) -> Bool {
  (every name: Text { not (is_person(state, name) and is_group(state, name)) })
    and (every key: TenureKey {
      if state.memberships.row(key) is not none {
        is_party(state, key.0) and is_group(state, key.1)
      }
    })
    and (every key: TenureKey {
      if state.ownerships.row(key) is not none { is_person(state, key.0) }
    })
    and every id: Text {
      if state.grants.row(id) is some(grant) { is_party(state, grant.holder) }
    }
}

pub spec fn is_valid(state: State) -> Bool {
  opaque
  state.is_dated_by(state.last_change_at)
    and has_sound_names(state)
    and (every at: Moment { has_no_conflict(state, at) })
    and every at: Moment { is_supported(state, at) }
}

pub proof fn new_state_is_valid() { claim is_valid(State.new()) }

spec fn has_same_spells(after: Tenures, before: Tenures, at: Moment) -> Bool {
  every key: TenureKey {
    is_in_force(after, key, at) == is_in_force(before, key, at)
      and (not is_in_force(before, key, at) or after.row(key)?.start == before.row(key)?.start)
  }
}

spec fn has_same_grants(after: Grants, before: Grants, at: Moment) -> Bool {
  opaque
  every id: Text {
    if before.row(id) is some(was) and was.is_live(at) {
      after.row(id) is some(grant)
        and grant.is_live(at)
        and has_same_terms(grant, was)
        and grant.planned_end(at) == was.planned_end(at)
    } else {
      not is_live(after, id, at)
    }
  }
}

// Whether the same rows were in force at that moment, and say the same about it.
pub spec fn looks_the_same(after: State, before: State, at: Moment) -> Bool {
  has_same_spells(after.memberships, before.memberships, at)
    and has_same_spells(after.ownerships, before.ownerships, at)
    and has_same_spells(after.conflicts, before.conflicts, at)
    and has_same_grants(after.grants, before.grants, at)
}

// Whether time didn't go back, and each moment before the change's date looks as it did. A change
// that takes no date of its own may alter no moment at all.
pub spec fn keeps_the_past(after: State, before: State) -> Bool {
  after.last_change_at >= before.last_change_at and every at: Moment {
    if at < after.last_change_at or after.last_change_at == before.last_change_at {
      looks_the_same(after, before, at)
    }
  }
}

// Whether a change left the state valid, and all that came before its stamp as it was.
pub spec fn is_sound_change(after: State, before: State, stamp: Stamp) -> Bool {
  is_ready(after, stamp) and every at: Moment {
    if at < stamp.at { looks_the_same(after, before, at) }
  }
}

// Whether a change with this stamp has just begun on a valid state.
pub spec fn is_ready(state: State, stamp: Stamp) -> Bool {
  is_valid(state) and stamp.at == state.last_change_at
}
