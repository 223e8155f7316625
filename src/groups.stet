// Nested groups. A *party* is a person or a group, and either can be a member of a group.
part group_search

import error
import ./conflicts
import ./grants
import ./history { is_in_force, Stamp, TenureKey, Tenures }
import ./invariants { is_ready, is_sound_change }
import ./state { State }

// Whether at most `depth` memberships lead from the one party up to the other.
pub spec fn leads(memberships: Tenures, inner: Text, outer: Text, depth: Int, at: Moment) -> Bool {
  decreases depth

  if inner == outer { return true }
  if depth <= 0 { return false }
  any key: TenureKey {
    key.1 == outer
      and is_in_force(memberships, key, at)
      and leads(memberships, inner, key.0, depth - 1, at)
  }
}

pub spec data Depth { count: Int }  // Unlike a plain Int, this has no limit.

// Whether a party is the other one, or is in it at any depth.
pub spec fn is_inside(state: State, inner: Text, outer: Text, at: Moment) -> Bool {
  any depth: Depth {
    depth.count >= 0 and leads(state.memberships, inner, outer, depth.count, at)
  }
}

pub spec fn is_over_any(state: State, group: Text, parties: [Text], at: Moment) -> Bool {
  any party in parties { is_inside(state, party, group, at) }
}

// The parties, and every group that one of them is in at any depth, nearest first.
pub fn above(state: State, parties: [Text], at: Moment) -> Set<Text> {
  claim every group in result { is_over_any(state, group, parties, at) }
  claim every party in parties {
    every group: Text {
      if is_inside(state, party, group, at) { result.has(group) }
    }
  }

  claim every party in parties { result.has(party) }
  claim every key: TenureKey {
    if is_in_force(state.memberships, key, at) and result.has(key.0) { result.has(key.1) }
  }

  search(state, parties, :up, at)
}

// The parties, and everyone and every group that's in one of them at any depth.
pub fn below(state: State, parties: [Text], at: Moment) -> Set<Text> {
  claim every party in parties {
    every member: Text {
      if is_inside(state, member, party, at) { result.has(member) }
    }
  }

  search(state, parties, :down, at)
}

// Does nothing if the party is a member already.
pub fn join(edit state: State, member: Text, group: Text, stamp: Stamp) {
  // Nobody who comes in with the member holds a duty that conflicts with one of the group's.
  claim if succeeds {
    every person: Text {
      every entitlement: Text {
        not (is_inside(state, person, member, stamp.at)
          and grants.holds(state, group, entitlement, stamp.at)
          and conflicts.is_barred(state, person, entitlement, stamp.at))
      }
    }
  }

  claim if succeeds and is_ready(old state, stamp) { is_sound_change(state, old state, stamp) }

  state.check_group(group)
  state.check_party(member)
  state.check_has_not_left(member)
  if above(state, [group], stamp.at).has(member) {
    fail error.conflict("a group can't be inside itself", code: "group_cycle")
  }

  history.begin_tenure(edit state.memberships, member, group, stamp)
  offenders = conflicts.offenders_by_joining(state, member, group, stamp.at)
  conflicts.refuse_if_any(state, offenders, stamp.at)
  prove if is_ready(old state, stamp) { is_sound_change(state, old state, stamp) } by {
    invariants.after_joining(state, old state, member, group, stamp)
  }
}
