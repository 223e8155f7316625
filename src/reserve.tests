import server/saved_state
import ./history { Stamp, Tenure }
import ./samples { hour }
import ./state { Cut, Entitlement, Grant, Group }

type Few = Int where 0 <= it <= 6

// Each grant has that many cuts, and each cut brings its end an hour forward from the seventh.
fn with_grants(cut_counts: [Few]) -> State {
  var state = State()
  made = Stamp { by: "bo", at: hour(0) }
  for number, count in cut_counts {
    state.grants.insert("{number}", Grant {
      entitlement: "pay",
      holder: "cy",
      may_delegate: false,
      made,
      expires_at: hour(7),
      cuts: List.filled_by(count, index => Cut { made, ends_at: hour(6 - index), cause: :revoked }),
    })
  }

  state
}

test "the cuts are counted as a look at every grant would" (cut_counts: List<Few>, now: Few) {
  state = with_grants(cut_counts)
  live = state.grants.all().values().filter(grant => grant.is_live(hour(now)))
  expect live_recuts(state, hour(now)) == live.sum(grant => max(grant.cuts.size - 1, 0))
}

// It has three groups and five grants. In the second hour, four of those are in force, with three
// recuts between them.
fn sample_company(membership_count: Int) -> State {
  var state = with_grants([0, 1, 2, 3, 6])
  created = Stamp { by: "admin:root", at: hour(0) }
  state.entitlements.insert("pay", Entitlement { description: "", created })
  for name in ["red", "green", "blue"] { state.groups.insert(name, Group { created }) }
  for number in 0..membership_count {
    state.memberships.insert(("p{number}", "red", 0), Tenure { start: created })
  }

  state
}

// Two grants and three rows of the directory have been added since this was taken.
fn earlier_reading(state: State, room: Int) -> Reading {
  Reading { room, grant_count: state.grants.size() - 2, directory_size: directory_size(state) - 3 }
}

type Asked = grant | shortening | addition | replacements(count: Int)

fn is_permitted(state: State, asked: Asked, room: Int) -> Bool {
  (memory, now) = (earlier_reading(state, room), hour(2))
  match asked {
    :grant => permit_grant(state, memory, now) catch _ { return false }
    :shortening => {
      tx = saved_state.fake_tx("bo", now)
      permit_shortening(state, tx, ["2"], memory, now) catch _ { return false }
    }
    :addition => permit_directory(state, directory_size(state) - 1, memory, now) catch _ {
      return false
    }
    :replacements(count) => permit_replacements(state, count, memory, now) catch _ { return false }
  }

  true
}

fn is_limit(state: State, asked: Asked, room: Int) -> Bool {
  not is_permitted(state, asked, room) and is_permitted(state, asked, room + 1)
}

// README.md's capacities follow from these, so measure those again if one has to change.
test "each change is refused with just this much room, and permitted with a byte more" {
  small = sample_company(membership_count: 7)
  expect is_limit(small, :grant, 8_041_212) and is_limit(small, :shortening, 8_041_212)
  expect is_limit(small, :addition, 4_034_812)
  expect is_limit(small, :replacements(10), 8_119_812)
  expect is_limit(small, :replacements(60_000), 458_005_756)

  // Here it takes more to end every membership than to run a revocation.
  large = sample_company(membership_count: 200_000)
  expect is_limit(large, :grant, 12_007_000) and is_limit(large, :addition, 8_005_800)
  expect is_limit(large, :replacements(1_000), 18_744_700)
}
