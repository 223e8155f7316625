import random
import ./history { Stamp }
import ./samples { hour, pick }
import ./state { Cut, Grant, Person }

fn until(state: State, person: Text, duty: Text, now: Moment) -> Moment? {
  held = grants.reaching(state, person, now).filter(((_, grant)) => grant.entitlement == duty)
  held.map(((_, grant)) => grant.ends_at()).max()
}

// The model's company is too small to have more losses than are shown.
test "in a crowd, the losses are those that a look at each person would find" (seed: u64) {
  set_time_limit(120s)
  var rng = random.new(seed), before = State()
  (made, now) = (Stamp { by: "olga", at: hour(0) }, hour(1))
  people: List<Text> = List.filled_by(1 + rng.below(200), number => "p{number}")
  group_names: List<Text> = List.filled_by(1 + rng.below(6), number => "group{number}")
  duties: List<Text> = ["pay", "order", "audit"]
  for name in people {
    before.people.insert(name, Person { is_auditor: false, token_hash: none })
    for _ in 0..rng.below(4) {
      history.begin_tenure(edit before.memberships, name, pick(edit rng, group_names), made)
    }
  }

  for at in 1..group_names.size {
    for _ in 0..rng.below(3) {
      history.begin_tenure(
        edit before.memberships,
        group_names[at],
        pick(edit rng, group_names[..at]),
        made,
      )
    }
  }

  var after = copy before, cut_ids = List<Text>()
  for number in 0..rng.below(20) {
    end = 2 + rng.below(3)
    var grant = Grant {
      entitlement: pick(edit rng, duties),
      holder: if rng.below(3) == 0 { pick(edit rng, people) } else { pick(edit rng, group_names) },
      may_delegate: false,
      made,
      expires_at: hour(end),
    }

    before.grants.insert("{number}", grant)
    if rng.below(3) > 0 {
      ends_at = hour(1 + rng.below(end - 1))
      grant.cuts.push(Cut { made: Stamp { by: "olga", at: now }, ends_at, cause: :revoked })
      cut_ids.push("{number}")
    }

    after.grants.insert("{number}", grant)
  }

  left_out = pick(edit rng, people)
  expected = people.sorted().filter(person => person != left_out).flat_map(person => {
    duties.sorted()
      .map(duty => Loss { person, entitlement: duty, until: until(after, person, duty, now) })
      .filter(loss => loss.until != until(before, person, loss.entitlement, now))
  })

  found = find(before, after, cut_ids, left_out, now)
  expect found.shown == expected.first_items(200)
  expect found.people_affected == Set.of(expected.map(loss => loss.person)).size
}
