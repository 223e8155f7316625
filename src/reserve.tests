import ./history { Stamp }
import ./samples { hour }
import ./state { Cut, Grant }

type Few = Int where 0 <= it <= 6

test "the cuts are counted as a look at every grant would" (cut_counts: List<Few>, now: Few) {
  var state = State()
  made = Stamp { by: "bo", at: hour(0) }
  for number, count in cut_counts {
    state.grants.insert("{number}", Grant {
      entitlement: "pay",
      holder: "cy",
      may_delegate: false,
      made,
      expires_at: hour(7),
      cuts: List.filled_by(count, index => Cut { made, ends_at: hour(6 - index), cause: :revoked }),
    })
  }

  live = state.grants.all().values().filter(grant => grant.is_live(hour(now)))
  expect live_recuts(state, hour(now)) == live.sum(grant => max(grant.cuts.size - 1, 0))
}
