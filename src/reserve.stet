// The memory that's kept so that an owner or an administrator can always end the grants there are.
// Left to itself, the store would let more grants or a growing directory use it up.
//
// The *directory* is every table but the grants. A *recut* is any cut of a grant after its first.
// Sizes are in bytes, and were measured with the longest names. The scripts in test/ try them.
import error
import runtime
import serving
import server/http { Request, Response }
import server/saved_state { Tx }
import ./access
import ./grants { max_live_grants }
import ./state { database, State }
import ./history

// What a new row takes.
const per_new_grant = 1_200
const per_new_directory_row = 400

// What a revocation takes while it runs.
const to_run_revocation = 4_000_000
const per_grant_being_ended = 5_200
const per_recut_being_rewritten = 2_000  // Ending a grant rewrites all of its cuts.
const per_group_searched = 700
const per_membership_searched = 8

// What ending something takes for good.
const per_ended_grant = 550  // for its last cut, and an idempotency key
const per_ended_membership = 8
const per_tenure_at_worst = 32  // if every membership, ownership and conflict rule is ended

// What managers can still take once their grants are refused.
const per_first_cut = 250         // A grant's first shortening is never refused.
const per_unmeasured_recut = 500  // Revocations that are sent together all see the same room.
const per_lingering_grant = 300   // A large change holds some for a second or two.

// This is 1,000 people with a membership each, at their largest.
const for_everyday_work = 4_000_000

// What a handover takes while it runs.
const to_run_handover = 8_000_000
const per_grant_being_replaced = 7_500

// The memory as it was just before a change, which can't measure that itself. `room` is what the
// saved state could still grow by, or none if memory has no limit.
pub data Reading { room: Int?, grant_count: Int, directory_size: Int }

fn measure() -> Reading {
  state = database.state()
  Reading { room: room(), grant_count: state.grants.size(), directory_size: directory_size(state) }
}

fn room() -> Int? {
  serving.Split.full.of(try runtime.read(:memory_limit)) - try runtime.read(:memory_long_lived)
}

// Makes a route's change, and gives it the reading that each `permit_` function here needs. It's
// refused if it adds to the directory when there's no room for that.
pub inline fn write(
  request: Request,
  caller: any saved_state.Author,
  make_edits: fn(edit State, edit Tx, Reading) -> Response fails error.Error,
) -> Response {
  memory = measure()
  database.write(request, caller, (state, tx) => {
    size_before = directory_size(state)
    response = make_edits(edit state, edit tx, memory)
    permit_directory(state, size_before, memory, max(tx.now, state.last_change_at))
    response
  })
}

// None of its rows is ever deleted.
fn directory_size(state: State) -> Int {
  // A new table won't compile until it's listed here.
  State {
    last_change_at: _,
    grants: _,
    people,
    groups,
    memberships,
    entitlements,
    ownerships,
    conflicts,
  } = state

  people.size()
    + groups.size()
    + memberships.size()
    + entitlements.size()
    + ownerships.size()
    + conflicts.size()
}

// The room that's left once the rows that have been added since are allowed for. Those include the
// change's own, and any that were saved while it waited for its turn.
fn Reading.room_in(self, state: State) -> Int? {
  (try @room)
    - per_new_grant * (state.grants.size() - @grant_count)
    - per_new_directory_row * (directory_size(state) - @directory_size)
}

// Enough memory to end that many grants, one entitlement at a time.
fn bytes_to_end(state: State, count: Int, recuts: Int) -> Int {
  while_running = to_run_revocation
    + per_grant_being_ended * min(count, max_live_grants)
    + per_recut_being_rewritten * recuts
    + bytes_to_search(state)
  for_good = per_ended_grant * count + per_ended_membership * state.memberships.size()

  // What's only needed while a change runs can spill past the point where the store counts as full.
  // What's saved can't, and no removal is refused, so there has to be room to end every tenure too.
  tenures = state.memberships.size() + state.ownerships.size() + state.conflicts.size()
  max(while_running, per_tenure_at_worst * tenures) + for_good
}

// Managers are stopped sooner than the directory is, by all that they can still use after that, and
// by enough for an administrator's everyday work. So each recut costs them both of its sizes, which
// add up to README.md's 2.5 KB.
fn bytes_kept_from_managers(state: State, now: Moment, added: Int = 0) -> Int {
  (count, recuts) = (state.grants.size() + added, live_recuts(state, now))
  still_usable = per_first_cut * count
    + per_unmeasured_recut * recuts
    + per_lingering_grant * min(count, max_live_grants)
  bytes_to_end(state, count, recuts) + still_usable + for_everyday_work
}

// Finding what has lost its source goes through the grantors' groups, which could be all there are.
fn bytes_to_search(state: State) -> Int {
  per_group_searched * state.groups.size() + per_membership_searched * state.memberships.size()
}

// How many recuts the live grants have. It visits no rows.
fn live_recuts(state: State, now: Moment) -> Int {
  var total = 0, recuts = 0
  while next_recuts(state, recuts) is some(next) {
    recuts = next
    rows = state.grants.all_by(it => it.recuts_and_end).under(recuts)
    total += recuts * rows.after((recuts, now)).count()
  }

  total
}

fn next_recuts(state: State, recuts: Int) -> Int? {
  for row in state.grants.all_by(it => it.recuts_and_end).after(recuts) { return row.walk_key().0 }
  none
}

// This goes by the room as it was measured, and not by `room_in`, which is for changes that can add
// thousands of rows. A manager's adds one at most, and is stopped well before the memory runs out.
fn is_used_up(state: State, memory: Reading, now: Moment) -> Bool {
  memory.room is some(room) and room <= bytes_kept_from_managers(state, now)
}

pub fn permit_grant(state: State, memory: Reading, now: Moment) {
  if is_used_up(state, memory, now) { fail refusal() }
}

// `state` has the change's rows in it already, and failing undoes them.
fn permit_directory(state: State, size_before: Int, memory: Reading, now: Moment) {
  claim if directory_size(state) == size_before { succeeds }

  if directory_size(state) == size_before { return }
  room = memory.room_in(state) else return
  recuts = live_recuts(state, now)
  if room > bytes_to_end(state, state.grants.size(), recuts) { return }

  // Grants that are over need nothing, but it takes longer to leave them out.
  if room <= bytes_to_end(state, live_count(state, now), recuts) { fail refusal() }
}

fn live_count(state: State, now: Moment) -> Int {
  var total = 0
  for row in state.entitlements.all() { total += grants.count_in_force(state, row.key(), now) }
  total
}

// Ask before making the replacements, since there may be no memory even to try.
pub fn permit_replacements(state: State, count: Int, memory: Reading, now: Moment) {
  claim if count == 0 { succeeds }

  if count == 0 { return }
  room = memory.room_in(state) else return
  afterwards = per_new_grant * count + bytes_kept_from_managers(state, now, added: count)

  // This is more only if several entitlements are large.
  while_running = to_run_handover + per_grant_being_replaced * count + bytes_to_search(state)
  if room <= max(afterwards, while_running) {
    fail error.with_client_message(refusal(), "there's no memory for the replacements")
  }
}

// `state` has a revocation's cuts in it already, and failing undoes them.
pub fn permit_shortening(state: State, tx: Tx, shortened: [Text], memory: Reading, now: Moment) {
  claim fails
    == (is_used_up(state, memory, now)
      and tx.role != access.administrator_role
      and any id in shortened {
        state.grants.row(id) is some(grant)
          and grant.cuts.size > 1
          and not history.is_seated(state.ownerships, tx.user_id, grant.entitlement, now)
      })

  if shortened.is_empty() or not is_used_up(state, memory, now) { return }
  for id in shortened {
    grant = state.grant(id)
    if grant.cuts.size > 1 and not access.is_in_charge(state, tx, grant.entitlement, now) {
      fail error.with_client_message(
        refusal(),
        "there's no memory to shorten those grants again, so ask an owner or an administrator",
      )
    }
  }
}

fn refusal() -> error.Error {
  error.new(507, "the memory that's left is kept for revocations", code: "memory")
}
