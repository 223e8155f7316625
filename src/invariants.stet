// What's true of the saved state as a whole, at every moment of the past and the future.
import ./delegation { may_grant }
import ./history { TenureKey }
import ./state { State }

// Whether each grant that's in force has a chain of sources back to an owner.
pub spec fn is_supported(state: State, at: Moment) -> Bool {
  every id: Text {
    if state.grants.row(id) is some(grant) and grant.is_live(at) {
      may_grant(state, grant.made.by, grant.entitlement, at)
    }
  }
}

pub spec fn is_person(state: State, name: Text) -> Bool { state.people.row(name) is not none }
pub spec fn is_group(state: State, name: Text) -> Bool { state.groups.row(name) is not none }

pub spec fn is_party(state: State, name: Text) -> Bool {
  is_person(state, name) or is_group(state, name)
}

// Whether each name stands for what it should. So only groups have members, only people own
// anything, and a new name comes with no access.
pub spec fn has_sound_names(state: State) -> Bool {
  (every name: Text { not (is_person(state, name) and is_group(state, name)) })
    and (every key: TenureKey {
      if state.memberships.row(key) is not none {
        is_party(state, key.0) and is_group(state, key.1)
      }
    })
    and (every key: TenureKey {
      if state.ownerships.row(key) is not none { is_person(state, key.0) }
    })
    and every id: Text {
      if state.grants.row(id) is some(grant) { is_party(state, grant.holder) }
    }
}

pub spec fn is_valid(state: State) -> Bool {
  state.is_dated_by(state.last_change_at)
    and has_sound_names(state)
    and every at: Moment { is_supported(state, at) }
}

// Whether a change with this stamp has just begun on a valid state.
pub spec fn is_ready(state: State, stamp: history.Stamp) -> Bool {
  is_valid(state) and stamp.at == state.last_change_at
}
