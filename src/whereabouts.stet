// Which groups one person is in, at any depth, kept up to date as memberships begin and end.
//
// It counts each group's members that the person is inside. No group is ever inside itself, so a
// count can't be held up by a circle.

pub type Whereabouts {
  ways_in: Map<Text, Int>,
  places: Map<Text, Set<Text>> = Map(),  // the groups that each party is directly in
}

pub fn Whereabouts.new(person: Str) -> Whereabouts {
  Whereabouts { ways_in: Map.of_pairs([(copy person, 1)]) }
}

// The person is inside themselves.
pub fn Whereabouts.is_inside(self, party: Str) -> Bool { (@ways_in.get(party) else 0) > 0 }

// Returns the groups that this brings the person into.
pub fn Whereabouts.add_member(edit self, member: Str, group: Str) -> List<Text> {
  @places.get_or_insert(member, Set()).add(group)
  if @is_inside(member) { @add_ways(group, 1) } else { [] }
}

pub fn Whereabouts.remove_member(edit self, member: Str, group: Str) {
  @places.get_or_insert(member, Set()).swap_remove(group)
  if @is_inside(member) { _ = @add_ways(group, -1) }
}

// Returns the groups that this brings the person into, or takes them out of.
fn Whereabouts.add_ways(edit self, group: Str, count: Int) -> List<Text> {
  var changed = List<Text>(), waiting: List<Text> = [group]
  while waiting.pop() is some(next) {
    was_inside = @is_inside(next)
    @ways_in.get_or_insert(next, 0) += count
    if @is_inside(next) == was_inside { continue }
    if @places.get(next) is some(outer) { waiting.extend(outer.keys()) }
    changed.push(next)
  }

  changed
}
