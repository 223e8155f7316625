// What's true of the saved state as a whole, at every moment of the past and the future.
part invariants_kept

import ./conflicts { are_rivals, is_barred }
import ./cuts { are_cut_from, has_same_terms, is_live }
import ./delegation { may_grant, network }
import ./grants { holds }
import ./groups { is_inside }
import ./history { is_begun, is_in_force, Stamp, Tenure, TenureKey, Tenures }
import ./state { Grant, Grants, State }

// Whether no person holds two duties that conflict, by any path.
pub spec fn has_no_conflict(state: State, at: Moment) -> Bool {
  every person: Text {
    every duty: Text {
      not (holds(state, person, duty, at) and is_barred(state, person, duty, at))
    }
  }
}

// Whether each grant that's in force has a chain of sources back to an owner.
pub spec fn is_supported(state: State, at: Moment) -> Bool {
  every id: Text {
    if state.grants.row(id) is some(grant) and grant.is_live(at) {
      may_grant(state, grant.made.by, grant.entitlement, at)
    }
  }
}

pub spec fn is_person(state: State, name: Text) -> Bool { state.people.row(name) is not none }
pub spec fn is_group(state: State, name: Text) -> Bool { state.groups.row(name) is not none }

pub spec fn is_party(state: State, name: Text) -> Bool {
  is_person(state, name) or is_group(state, name)
}

// Whether each name stands for what it should. So only groups have members, only people own
// anything, and a new name comes with no access.
pub spec fn has_sound_names(state: State) -> Bool {
  (every name: Text { not (is_person(state, name) and is_group(state, name)) })
    and (every key: TenureKey {
      if state.memberships.row(key) is not none {
        is_party(state, key.0) and is_group(state, key.1)
      }
    })
    and (every key: TenureKey {
      if state.ownerships.row(key) is not none { is_person(state, key.0) }
    })
    and every id: Text {
      if state.grants.row(id) is some(grant) { is_party(state, grant.holder) }
    }
}

pub spec fn has_left_by(state: State, name: Text, at: Moment) -> Bool {
  state.people.row(name) is some(person) and person.left_at is some(left_at) and left_at <= at
}

// Whether a leaver has no token, and from their leaving on no seat and no grant of their own.
pub spec fn are_leavers_gone(state: State) -> Bool {
  (every name: Text {
    if state.people.row(name) is some(person) and person.left_at is some(left_at) {
      left_at <= state.last_change_at and person.token_hash is none
    }
  })
    and (every key: TenureKey {
      every at: Moment {
        if is_in_force(state.memberships, key, at) or is_in_force(state.ownerships, key, at) {
          not has_left_by(state, key.0, at)
        }
      }
    })
    and every id: Text {
      every at: Moment {
        if state.grants.row(id) is some(grant) and grant.is_live(at) {
          not has_left_by(state, grant.holder, at)
        }
      }
    }
}

pub spec fn is_valid(state: State) -> Bool {
  opaque
  state.is_dated_by(state.last_change_at)
    and has_sound_names(state)
    and are_leavers_gone(state)
    and (every at: Moment { has_no_conflict(state, at) })
    and every at: Moment { is_supported(state, at) }
}

pub proof fn new_state_is_valid() { claim is_valid(State.new()) }

// From the moment someone leaves, they hold nothing, own nothing and have no token, and no grant of
// theirs is in force.
pub proof fn leavers_have_nothing(state: State, name: Text, duty: Text, at: Moment) {
  require is_valid(state), has_left_by(state, name, at)
  claim not holds(state, name, duty, at) and not history.is_seated(state.ownerships, name, duty, at)
  claim state.people.row(name)?.token_hash is none
  claim every id: Text {
    if state.grants.row(id) is some(grant) and grant.made.by == name and grant.entitlement == duty {
      not grant.is_live(at)
    }
  }

  groups.along_every_path(state, party => party == name, name, at)
  delegation.along_every_chain(network(state, duty, at), party => party != name)
}

// Whether each leaver still is one, since the same moment.
pub spec fn keeps_leavers(after: State, before: State) -> Bool {
  every name: Text {
    if before.people.row(name)?.left_at is some(left_at) {
      after.people.row(name)?.left_at == left_at
    }
  }
}

spec fn has_same_tenures(after: Tenures, before: Tenures, at: Moment) -> Bool {
  every key: TenureKey {
    is_in_force(after, key, at) == is_in_force(before, key, at)
      and (not is_in_force(before, key, at) or after.row(key)?.start == before.row(key)?.start)
  }
}

spec fn has_same_grants(after: Grants, before: Grants, at: Moment) -> Bool {
  opaque
  every id: Text {
    if before.row(id) is some(was) and was.is_live(at) {
      after.row(id) is some(grant)
        and grant.is_live(at)
        and has_same_terms(grant, was)
        and grant.planned_end(at) == was.planned_end(at)
    } else {
      not is_live(after, id, at)
    }
  }
}

// Whether the same rows were in force at that moment, and say the same about it.
pub spec fn looks_the_same(after: State, before: State, at: Moment) -> Bool {
  has_same_tenures(after.memberships, before.memberships, at)
    and has_same_tenures(after.ownerships, before.ownerships, at)
    and has_same_tenures(after.conflicts, before.conflicts, at)
    and has_same_grants(after.grants, before.grants, at)
}

// Whether time didn't go back, and each moment before the change's date looks as it did. A change
// that takes no date of its own may alter no moment at all.
pub spec fn keeps_the_past(after: State, before: State) -> Bool {
  after.last_change_at >= before.last_change_at and every at: Moment {
    if at < after.last_change_at or after.last_change_at == before.last_change_at {
      looks_the_same(after, before, at)
    }
  }
}

// Whether a change left the state valid, and all that came before its stamp as it was.
pub spec fn is_sound_change(after: State, before: State, stamp: Stamp) -> Bool {
  is_ready(after, stamp) and every at: Moment {
    if at < stamp.at { looks_the_same(after, before, at) }
  }
}

// Whether a change with this stamp has just begun on a valid state.
pub spec fn is_ready(state: State, stamp: Stamp) -> Bool {
  is_valid(state) and stamp.at == state.last_change_at
}
