// Some people, and the groups that they're in. It's for going through the same large groups again
// and again, which it does 64 people at a time.
import bitset { BitSet }
import ./history
import ./state { State }

// Up to 64 of the people. Bit n stands for the one at position 64 * index + n.
pub data Block { index: Size, bits: u64 }

fn block_of(position: Size) -> Block {
  Block { index: position / 64, bits: u64(1) << (position % 64) }
}

pub fn Block.has(self, position: Size) -> Bool {
  own = block_of(position)
  @index == own.index and (@bits & own.bits) != 0
}

// A group, with those of its direct members that lead to one of the people.
data GroupMembers { name: Text, people: List<Block> = [], inner_groups: List<Size> = [] }

pub type Roster {
  pub readonly people: List<Text>,  // in the order of their names
  groups: List<GroupMembers> = [],
  group_positions: Map<Text, Size> = Map(),
}

pub fn Roster.new(state: State, take people: List<Text>, now: Moment) -> Roster {
  people.sort()
  var roster = Roster { people }
  for position in 0..roster.people.size {
    for group in history.places_of(state.memberships, roster.people[position], now) {
      outer = roster.position_of(group)
      roster.groups[outer].add_person(block_of(position))
    }
  }

  // The list grows as this finds groups further out.
  var inner: Size = 0
  while inner < roster.groups.size {
    for group in history.places_of(state.memberships, roster.groups[inner].name, now) {
      outer = roster.position_of(group)
      roster.groups[outer].inner_groups.push(inner)
    }

    inner += 1
  }

  roster
}

// The group's position among the groups, which it's added to if it's new.
fn Roster.position_of(edit self, group: Text) -> Size {
  if @group_positions.get(group) is some(position) { return position }
  @group_positions[group] = @groups.size
  @groups.push(GroupMembers { name: group })
  @groups.size - 1
}

fn GroupMembers.add_person(edit self, person: Block) {
  if @people.last()?.index != person.index { return @people.push(person) }
  @people[@people.size - 1].bits |= person.bits
}

// A word for each block, with nobody in it.
pub fn Roster.nobody(self) -> List<u64> { List.filled(@people.size.ceil_div(64), u64(0)) }

// Visits the people who are the party, or are in it at any depth. It skips the groups that are in
// `seen`, and adds the others.
pub fn Roster.visit_inside(self, party: Text, edit seen: BitSet, visit: fn(Block)) {
  outermost = @group_positions.get(party) else {
    position = @people.partition_point(person => person < party)
    if @people.get(position) == party { visit(block_of(position)) }
    return
  }

  var waiting: List<Size> = [outermost]
  while waiting.pop() is some(group) {
    if not seen.add(group) { continue }
    for block in @groups[group].people { visit(block) }
    waiting.extend(@groups[group].inner_groups)
  }
}
