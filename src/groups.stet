// Nested groups. A *party* is a person or a group, and either can be a member of a group.
import error
import graph
import ./history { Stamp, Tenure }
import ./state { State }

// The groups that a party is directly in.
pub fn parents(state: State, member: Str, at: Moment) -> List<Text> {
  state.memberships.all()
    .under(member)
    .to_list()
    .filter(((_, tenure)) => tenure.covers(at))
    .map((((_, group, _), _)) => group)
}

// The parties that are directly in a group.
pub fn members(state: State, group: Str, at: Moment) -> List<Text> {
  state.memberships
    .all_with_key(it => it.group, group)
    .to_list()
    .filter(((_, tenure)) => tenure.covers(at))
    .map((((member, _, _), _)) => member)
}

// The parties, and every group that one of them is in at any depth, nearest first.
pub fn above(state: State, parties: [Text], at: Moment) -> Set<Text> {
  graph.reachable(parties, party => parents(state, party, at))
}

// Does nothing if the party is a member already.
pub fn join(edit state: State, member: Str, group: Str, stamp: Stamp) {
  state.check_group(group)
  state.check_party(member)
  if parents(state, member, stamp.at).has(group) { return }
  if above(state, [group], stamp.at).has(member) {
    fail error.conflict("a group can't be inside itself", code: "group_cycle")
  }

  spell = state.memberships.count_under((member, group))
  state.memberships.insert((member, group, spell), Tenure { start: stamp })
}

pub fn leave(edit state: State, member: Str, group: Str, stamp: Stamp) {
  spells = state.memberships.all().under((member, group)).to_list()
  (key, tenure) = spells.first_where(((_, spell)) => spell.end is none)
    else fail error.not_found("that isn't a member of the group")
  state.memberships.put(key, Tenure { start: tenure.start, end: stamp })
}
