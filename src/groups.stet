// Nested groups. A *party* is a person or a group, and either can be a member of a group.
import error
import graph
import ./conflicts
import ./history { Stamp }
import ./state { State }

// The parties, and every group that one of them is in at any depth, nearest first.
pub fn above(state: State, parties: [Text], at: Moment) -> Set<Text> {
  graph.reachable(parties, party => history.places_of(state.memberships, party, at))
}

// The parties, and everyone and every group that's in one of them at any depth.
pub fn below(state: State, parties: [Text], at: Moment) -> Set<Text> {
  graph.reachable(parties, party => history.seated_in(state.memberships, party, at))
}

// Does nothing if the party is a member already.
pub fn join(edit state: State, member: Str, group: Str, stamp: Stamp) {
  state.check_group(group)
  state.check_party(member)
  if above(state, [group], stamp.at).has(member) {
    fail error.conflict("a group can't be inside itself", code: "group_cycle")
  }

  history.begin_tenure(edit state.memberships, member, group, stamp)
  offenders = conflicts.offenders_by_joining(state, member, group, stamp.at)
  conflicts.refuse_if_any(state, offenders, stamp.at)
}
