// The search through nested groups, and the proof that it misses no path.
part of groups

type Direction = up | down

spec fn near(key: TenureKey, direction: Direction) -> Text {
  if direction is :up { key.0 } else { key.1 }
}

spec fn far(key: TenureKey, direction: Direction) -> Text {
  if direction is :up { key.1 } else { key.0 }
}

// Whether no membership leads out of these parties in that direction.
spec fn is_closed(state: State, parties: Set<Text>, direction: Direction, at: Moment) -> Bool {
  every key: TenureKey {
    if is_in_force(state.memberships, key, at) and parties.has(near(key, direction)) {
      parties.has(far(key, direction))
    }
  }
}

spec fn carries(parties: Set<Text>, direction: Direction, inner: Text, outer: Text) -> Bool {
  if direction is :up {
    not parties.has(inner) or parties.has(outer)
  } else {
    not parties.has(outer) or parties.has(inner)
  }
}

// Whether this is true of each group that has a member it's true of.
pub spec fn rises(state: State, is_true_of: fn(Text) -> Bool, at: Moment) -> Bool {
  every key: TenureKey {
    if is_in_force(state.memberships, key, at) and is_true_of(key.0) { is_true_of(key.1) }
  }
}

proof fn along_one_path(
  state: State,
  is_true_of: fn(Text) -> Bool,
  inner: Text,
  outer: Text,
  depth: Int,
  at: Moment,
) {
  require rises(state, is_true_of, at), is_true_of(inner)
  claim if leads(state.memberships, inner, outer, depth, at) { is_true_of(outer) }
  decreases max(depth, 0)

  if depth > 0 {
    prove every key: TenureKey {
      if leads(state.memberships, inner, key.0, depth - 1, at) { is_true_of(key.0) }
    } by {
      along_one_path(state, is_true_of, inner, key.0, depth - 1, at)
    }
  }
}

// Induction over paths: what rises from a party is true of every group that it's in.
pub proof fn along_every_path(state: State, is_true_of: fn(Text) -> Bool, inner: Text, at: Moment) {
  require rises(state, is_true_of, at), is_true_of(inner)
  claim every outer: Text {
    if is_inside(state, inner, outer, at) { is_true_of(outer) }
  } by {
    prove every depth: Depth {
      if leads(state.memberships, inner, outer, depth.count, at) { is_true_of(outer) }
    } by {
      along_one_path(state, is_true_of, inner, outer, depth.count, at)
    }
  }
}

proof fn depth_shows_inside(state: State, inner: Text, outer: Text, depth: Depth, at: Moment) {
  require depth.count >= 0, leads(state.memberships, inner, outer, depth.count, at)
  claim is_inside(state, inner, outer, at)
}

proof fn one_group_further(state: State, inner: Text, member: Text, group: Text, at: Moment) {
  require history.is_seated(state.memberships, member, group, at)
  claim if is_inside(state, inner, member, at) { is_inside(state, inner, group, at) }

  prove every depth: Depth {
    if depth.count >= 0 and leads(state.memberships, inner, member, depth.count, at) {
      is_inside(state, inner, group, at)
    }
  } by {
    depth_shows_inside(state, inner, group, Depth { count: depth.count + 1 }, at)
  }
}

// A party is inside itself, and inside each group that has a member it's inside.
pub proof fn inside_rises(state: State, inner: Text, at: Moment) {
  claim is_inside(state, inner, inner, at)
  claim every key: TenureKey {
    if is_in_force(state.memberships, key, at) and is_inside(state, inner, key.0, at) {
      is_inside(state, inner, key.1, at)
    }
  } by {
    one_group_further(state, inner, key.0, key.1, at)
  }
}

fn neighbors(state: State, party: Text, direction: Direction, at: Moment) -> List<Text> {
  claim if direction is :up {
    every group in result { history.is_seated(state.memberships, party, group, at) }
  }

  claim every key: TenureKey {
    if is_in_force(state.memberships, key, at) and near(key, direction) == party {
      result.has(far(key, direction))
    }
  }

  match direction {
    :up => history.places_of(state.memberships, party, at)
    :down => history.seated_in(state.memberships, party, at)
  }
}

// This isn't graph.reachable, whose claims say nothing about a search that reads the store.
fn search(state: State, parties: [Text], direction: Direction, at: Moment) -> Set<Text> {
  claim if direction is :up {
    every group in result { is_over_any(state, group, parties, at) }
  }

  claim every party in parties { result.has(party) }
  claim is_closed(state, result, direction, at)
  claim every inner: Text {
    every outer: Text {
      if is_inside(state, inner, outer, at) { carries(result, direction, inner, outer) }
    }
  }

  var found = Set.of(parties), newest = found.keys()
  while not newest.is_empty() {
    invariant every party in newest { found.has(party) }
    invariant if direction is :up {
      every group in found { is_over_any(state, group, parties, at) }
    }

    invariant every key: TenureKey {
      if is_in_force(state.memberships, key, at) and found.has(near(key, direction)) {
        found.has(far(key, direction)) or newest.has(near(key, direction))
      }
    }

    added = add_neighbors(state, edit found, newest, direction, at)
    prove every inner in parties {
      every member in newest {
        every group in added {
          if is_inside(state, inner, member, at)
              and history.is_seated(state.memberships, member, group, at) {
            is_inside(state, inner, group, at)
          }
        }
      }
    } by {
      one_group_further(state, inner, member, group, at)
    }

    newest = added
  }

  prove is_closed(state, found, direction, at)
  prove every inner: Text {
    every outer: Text {
      if is_inside(state, inner, outer, at) { carries(found, direction, inner, outer) }
    }
  } by {
    along_every_path(state, party => carries(found, direction, inner, party), inner, at)
  }

  found
}

// Returns those that weren't there before. Parties tend to share their neighbors, so a list of them
// all could be far longer than that.
fn add_neighbors(
  state: State,
  edit found: Set<Text>,
  parties: [Text],
  direction: Direction,
  at: Moment,
) -> List<Text> {
  claim every party: Text {
    found.has(party) == ((old found).has(party) or result.has(party))
  }

  claim every key: TenureKey {
    if is_in_force(state.memberships, key, at) and parties.has(near(key, direction)) {
      found.has(far(key, direction))
    }
  }

  claim if direction is :up {
    every group in result {
      any member in parties { history.is_seated(state.memberships, member, group, at) }
    }
  }

  var added = List<Text>()
  for party in parties {
    for neighbor in neighbors(state, party, direction, at) {
      if found.add(neighbor) { added.push(neighbor) }
    }
  }

  added
}
