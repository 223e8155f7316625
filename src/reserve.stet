// The memory that's kept so that an owner or an administrator can always end the grants there are.
// Left to itself, the store would let managers use it up.
import error
import runtime
import serving
import server/saved_state { Tx }
import ./access
import ./grants { max_live_grants }
import ./state { database, State }
import ./history

// The bytes that the saved state may still grow by, or none if memory has no limit. A change can't
// measure this, so its route does that first.
pub fn room() -> Int? {
  serving.Split.full.of(try runtime.read(:memory_limit)) - try runtime.read(:memory_long_lived)
}

// The room, and how many grants there were when it was measured.
pub data Reading { room: Int?, grant_count: Int }

pub fn reading() -> Reading {
  grant_count = database.state().grants.size()
  Reading { room: room(), grant_count }
}

// Enough memory to end every grant, one entitlement at a time. Ending one rewrites all of its cuts.
// Its first shortening is never refused, so that's allowed for from the start. The sizes were
// measured with the longest names, and the scripts in test/ try them.
fn bytes_to_end_all(state: State, now: Moment, added: Int = 0) -> Int {
  count = state.grants.size() + added
  while_running = 8_000_000 + 5_500 * min(count, max_live_grants) + 2_000 * live_recuts(state, now)
  for_good = 800 * count  // Each keeps its first and last cuts, and an idempotency key.
  while_running + for_good + bytes_to_search(state)
}

// Finding what has lost its source goes through the grantors' groups, which could be all there are.
fn bytes_to_search(state: State) -> Int { 700 * state.groups.size() + 8 * state.memberships.size() }

// How many cuts the live grants have, apart from each one's first. It visits no rows.
fn live_recuts(state: State, now: Moment) -> Int {
  var total = 0, recuts = 0
  while next_recuts(state, recuts) is some(next) {
    recuts = next
    rows = state.grants.all_by(it => it.recuts_and_end).under(recuts)
    total += recuts * rows.after((recuts, now)).count()
  }

  total
}

fn next_recuts(state: State, recuts: Int) -> Int? {
  for row in state.grants.all_by(it => it.recuts_and_end).after(recuts) { return row.walk_key().0 }
  none
}

fn is_used_up(state: State, room: Int?, now: Moment) -> Bool {
  room is some(bytes) and bytes <= bytes_to_end_all(state, now)
}

pub fn permit_grant(state: State, room: Int?, now: Moment) {
  if is_used_up(state, room, now) { fail refusal() }
}

// Ask before making the replacements, since there may be no memory even to try.
pub fn permit_replacements(state: State, count: Int, reading: Reading, now: Moment) {
  claim if count == 0 { succeeds }

  if count == 0 { return }
  room = reading.room else return

  // Another handover may have been saved while this one waited for its turn.
  unmeasured = state.grants.size() - reading.grant_count + count
  afterwards = 1_200 * unmeasured + bytes_to_end_all(state, now, added: count)

  // This is more only if several entitlements are large.
  while_running = 8_000_000 + 7_500 * count + bytes_to_search(state)
  if room <= max(afterwards, while_running) {
    fail error.with_client_message(refusal(), "there's no memory for the replacements")
  }
}

// `state` has a revocation's cuts in it already, and failing undoes them.
pub fn permit_shortening(state: State, tx: Tx, shortened: [Text], room: Int?, now: Moment) {
  claim fails
    == (is_used_up(state, room, now)
      and tx.role != access.administrator_role
      and any id in shortened {
        state.grants.row(id) is some(grant)
          and grant.cuts.size > 1
          and not history.is_seated(state.ownerships, tx.user_id, grant.entitlement, now)
      })

  if shortened.is_empty() or not is_used_up(state, room, now) { return }
  for id in shortened {
    grant = state.grant(id)
    if grant.cuts.size > 1 and not access.is_in_charge(state, tx, grant.entitlement, now) {
      fail error.with_client_message(
        refusal(),
        "there's no memory to shorten those grants again, so ask an owner or an administrator",
      )
    }
  }
}

fn refusal() -> error.Error {
  error.new(507, "the memory that's left is kept for revocations", code: "memory")
}
