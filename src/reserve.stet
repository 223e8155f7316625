// The memory that's kept so that an owner or an administrator can always end the grants there are.
// Left to itself, the store would let more grants or a growing directory use it up.
import error
import runtime
import serving
import server/saved_state { Tx }
import ./access
import ./grants { max_live_grants }
import ./state { database, State }
import ./history

// The bytes that the saved state may still grow by, or none if memory has no limit. A change can't
// measure this, so its route does that first.
pub fn room() -> Int? {
  serving.Split.full.of(try runtime.read(:memory_limit)) - try runtime.read(:memory_long_lived)
}

// The room, and how many rows there were when it was measured.
pub data Reading { room: Int?, grant_count: Int, directory_size: Int }

pub fn reading() -> Reading {
  state = database.state()
  Reading { room: room(), grant_count: state.grants.size(), directory_size: directory_size(state) }
}

// The rows of every table but the grants. None is ever deleted.
pub fn directory_size(state: State) -> Int {
  // A new table won't compile until it's listed here.
  State {
    last_change_at: _,
    grants: _,
    people,
    groups,
    memberships,
    entitlements,
    ownerships,
    conflicts,
  } = state

  people.size()
    + groups.size()
    + memberships.size()
    + entitlements.size()
    + ownerships.size()
    + conflicts.size()
}

// The room that's left once the rows that have been added since are allowed for. Those include the
// change's own, and any that were saved while it waited for its turn.
fn Reading.room_in(self, state: State) -> Int? {
  (try @room)
    - 1_200 * (state.grants.size() - @grant_count)
    - 400 * (directory_size(state) - @directory_size)
}

// Enough memory to end that many grants, one entitlement at a time. Ending one rewrites all of its
// cuts. The sizes were measured with the longest names, and the scripts in test/ try them.
fn bytes_to_end(state: State, count: Int, recuts: Int) -> Int {
  while_running = 4_000_000 + 5_200 * min(count, max_live_grants) + 2_000 * recuts

  // Each grant keeps its last cut and an idempotency key, and a membership grows as it's ended.
  for_good = 550 * count + 8 * state.memberships.size()

  // What's only needed while a change runs can spill past the point where the store counts as full.
  // What's saved can't, and no removal is refused, so there has to be room to end every spell too.
  spells = state.memberships.size() + state.ownerships.size() + state.conflicts.size()
  max(while_running + bytes_to_search(state), 32 * spells) + for_good
}

// Managers are stopped sooner than the directory is, by all that they can still use after that, and
// by enough for an administrator's everyday work.
fn bytes_kept_from_managers(state: State, now: Moment, added: Int = 0) -> Int {
  (count, recuts) = (state.grants.size() + added, live_recuts(state, now))
  first_cuts = 250 * count  // A grant's first shortening is never refused.
  unmeasured_cuts = 500 * recuts  // Revocations that are sent together all see the same room.
  lingering = 300 * min(count, max_live_grants)  // A large change holds some for a second or two.
  everyday_work = 4_000_000  // This is 1,000 people with a membership each, at their largest.
  bytes_to_end(state, count, recuts) + first_cuts + unmeasured_cuts + lingering + everyday_work
}

// Finding what has lost its source goes through the grantors' groups, which could be all there are.
fn bytes_to_search(state: State) -> Int { 700 * state.groups.size() + 8 * state.memberships.size() }

// How many cuts the live grants have, apart from each one's first. It visits no rows.
fn live_recuts(state: State, now: Moment) -> Int {
  var total = 0, recuts = 0
  while next_recuts(state, recuts) is some(next) {
    recuts = next
    rows = state.grants.all_by(it => it.recuts_and_end).under(recuts)
    total += recuts * rows.after((recuts, now)).count()
  }

  total
}

fn next_recuts(state: State, recuts: Int) -> Int? {
  for row in state.grants.all_by(it => it.recuts_and_end).after(recuts) { return row.walk_key().0 }
  none
}

fn is_used_up(state: State, room: Int?, now: Moment) -> Bool {
  room is some(bytes) and bytes <= bytes_kept_from_managers(state, now)
}

pub fn permit_grant(state: State, room: Int?, now: Moment) {
  if is_used_up(state, room, now) { fail refusal() }
}

// `state` has the change's rows in it already, and failing undoes them.
pub fn permit_directory(state: State, size_before: Int, reading: Reading, now: Moment) {
  claim if directory_size(state) == size_before { succeeds }

  if directory_size(state) == size_before { return }
  room = reading.room_in(state) else return
  recuts = live_recuts(state, now)
  if room > bytes_to_end(state, state.grants.size(), recuts) { return }

  // Grants that are over need nothing, but it takes longer to leave them out.
  if room <= bytes_to_end(state, live_count(state, now), recuts) { fail refusal() }
}

fn live_count(state: State, now: Moment) -> Int {
  var total = 0
  for row in state.entitlements.all() { total += grants.count_in_force(state, row.key(), now) }
  total
}

// Ask before making the replacements, since there may be no memory even to try.
pub fn permit_replacements(state: State, count: Int, reading: Reading, now: Moment) {
  claim if count == 0 { succeeds }

  if count == 0 { return }
  room = reading.room_in(state) else return
  afterwards = 1_200 * count + bytes_kept_from_managers(state, now, added: count)

  // This is more only if several entitlements are large.
  while_running = 8_000_000 + 7_500 * count + bytes_to_search(state)
  if room <= max(afterwards, while_running) {
    fail error.with_client_message(refusal(), "there's no memory for the replacements")
  }
}

// `state` has a revocation's cuts in it already, and failing undoes them.
pub fn permit_shortening(state: State, tx: Tx, shortened: [Text], room: Int?, now: Moment) {
  claim fails
    == (is_used_up(state, room, now)
      and tx.role != access.administrator_role
      and any id in shortened {
        state.grants.row(id) is some(grant)
          and grant.cuts.size > 1
          and not history.is_seated(state.ownerships, tx.user_id, grant.entitlement, now)
      })

  if shortened.is_empty() or not is_used_up(state, room, now) { return }
  for id in shortened {
    grant = state.grant(id)
    if grant.cuts.size > 1 and not access.is_in_charge(state, tx, grant.entitlement, now) {
      fail error.with_client_message(
        refusal(),
        "there's no memory to shorten those grants again, so ask an owner or an administrator",
      )
    }
  }
}

fn refusal() -> error.Error {
  error.new(507, "the memory that's left is kept for revocations", code: "memory")
}
