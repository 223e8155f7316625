// The rules that every change has to pass before it's saved.
part of state

import ./access
import ./conflicts as duties
import ./grants as granting
import ./revocation
import ./unsupported

pub State is saved_state.Stored {
  fn check_caller(self, user: saved_state.AppUser, _now: Moment) {
    access.check_still_signed_in(self, user)
  }

  // This runs after every change, whichever route made it. If a rule is broken, nothing is saved.
  fn rules(before: State, after: State, edit tx: Tx) {
    is_administrator = tx.role == access.administrator_role
    tx.guard_rule(
      "only an administrator changes the directory",
      is_administrator or is_directory_unchanged(before, after),
    )

    tx.guard_rule("the past never changes", is_past_kept(before, after, tx))
    tx.guard_rule(
      "a new grant doesn't outlast or exceed its source",
      are_new_grants_within_source(before, after, is_administrator),
    )

    tx.guard_rule("no grant outlasts the loss of its source", are_grants_supported(before, after))
    tx.guard_rule("nobody holds conflicting duties", causes_no_conflict(before, after))
    tx.guard_rule("a leaver has nothing, for good", gives_leavers_nothing(before, after))

    // These never run. They're proved of every route and job, including any that's added later.
    if not tx.skips_proof {
      proved require if is_valid(before) { is_valid(after) }
      proved require if is_valid(before) { invariants.keeps_the_past(after, before) }
      proved require if is_valid(before) {
        access.grants_only_as(after, before, tx.user_id, tx.role)
      }

      proved require if is_valid(before) { invariants.keeps_leavers(after, before) }
      proved require if is_valid(before) {
        access.takes_only_by_right(after, before, tx.user_id, tx.role)
      }
    }
  }
}

// `all_changes` asks about each row that changed, so a test that none can pass is only met if there
// are none. Comparing the tables would read every row.
fn is_unchanged<K: store.SavedKey, V: Copy + Owned + Equal, By: store.Indexes<K, V>>(
  before: store.Table<K, V, store.InMemory, By>,
  after: store.Table<K, V, store.InMemory, By>,
) -> Bool {
  after.all_changes(before, (_, _, _) => false)
}

// The store has no loop over the rows that changed. `all_changes` stops at the first that fails its
// test, so it visits them all, once each, if none does.
fn visit_changes<K: store.SavedKey, V: Copy + Owned + Equal, By: store.Indexes<K, V>>(
  before: store.Table<K, V, store.InMemory, By>,
  after: store.Table<K, V, store.InMemory, By>,
  visit: fn(K, V?, V?),
) {
  _ = after.all_changes(before, (key, was, now) => {
    visit(key, was, now)
    true
  })
}

fn is_directory_unchanged(before: State, after: State) -> Bool {
  // A new table won't compile until it's listed here. If it's part of the history, add it to
  // `is_past_kept` too.
  State {
    last_change_at: _,
    grants: _,
    people,
    groups,
    memberships,
    entitlements,
    ownerships,
    conflicts,
  } = after

  is_unchanged(before.people, people)
    and is_unchanged(before.groups, groups)
    and is_unchanged(before.memberships, memberships)
    and is_unchanged(before.entitlements, entitlements)
    and is_unchanged(before.ownerships, ownerships)
    and is_unchanged(before.conflicts, conflicts)
}

// Whether time didn't go back, and each edit to the history has the change's own author and date.
fn is_past_kept(before: State, after: State, tx: Tx) -> Bool {
  now = after.last_change_at

  // A change that took no date of its own has no stamp, and may not edit the history at all.
  is_dated = now > before.last_change_at and now >= tx.now
  own_stamp: Stamp? = if is_dated { Stamp { by: tx.user_id, at: now } } else { none }
  now >= before.last_change_at
    and has_only_tenure_steps(before.memberships, after.memberships, own_stamp)
    and has_only_tenure_steps(before.ownerships, after.ownerships, own_stamp)
    and has_only_tenure_steps(before.conflicts, after.conflicts, own_stamp)
    and after.grants.all_changes(before.grants, (_, was, new) => {
      own_stamp is some(stamp) and is_grant_step(was, new, stamp)
    })
}

fn has_only_tenure_steps(before: Tenures, after: Tenures, own_stamp: Stamp?) -> Bool {
  after.all_changes(before, (_, was, new) => {
    own_stamp is some(stamp) and history.is_tenure_step(was, new, stamp)
  })
}

// Whether a change made with `stamp` may edit a grant like this. It may make one, or bring its end
// forward as far as that moment, and nothing else.
fn is_grant_step(before: Grant?, after: Grant?, stamp: Stamp) -> Bool {
  // No such step alters the answer about any earlier moment.
  claim every at: Moment {
    if result and at < stamp.at {
      (before is some(was) and was.is_live(at)) == (after is some(now) and now.is_live(at))
    }
  }

  // Nor does it make a grant last longer, or bring one back.
  claim if result and before is some(was) { after is some(now) and now.ends_at() < was.ends_at() }

  now = after else return false
  was = before
    else return Stamp { by: now.author(), at: now.made.at } == stamp and now.cuts.is_empty()
  cut = now.cuts.last() else return false
  cut.made == stamp
    and stamp.at <= cut.ends_at < was.ends_at()
    and now == Grant { ..was, cuts: was.cuts + [cut] }
}

// A replacement's source may come with it, so `are_grants_supported` looks for that, once for them
// all.
fn are_new_grants_within_source(before: State, after: State, is_administrator: Bool) -> Bool {
  after.grants.all_changes(before.grants, (id, was, new) => {
    if was is not none { return true }
    grant = new else return false
    if grant.succession is none { return granting.is_within_source(before, grant) }
    is_administrator and is_replacement(before, after, id, grant)
  })
}

// Whether the grant took over from another as that ended, and gives no more than that did.
fn is_replacement(before: State, after: State, id: Text, grant: Grant) -> Bool {
  replaces = grant.succession?.replaces else return false
  was = before.grants.get(replaces) else return false
  cut = after.grants.get(replaces)?.cuts.last() else return false
  cut.replaced_by == id
    and cut.ends_at == grant.made.at
    and grant.expires_at <= was.ends_at()
    and grant.entitlement == was.entitlement
    and grant.holder == was.holder
    and grant.may_delegate == was.may_delegate
}

fn are_grants_supported(before: State, after: State) -> Bool {
  weakened = weakened_entitlements(before, after).keys()
  unsupported.find(after, weakened, after.last_change_at).is_empty()
}

// The entitlements that a change may have taken a source from, or has replaced a grant of.
fn weakened_entitlements(before: State, after: State) -> Set<Text> {
  var weakened = Set<Text>()
  visit_changes(before.grants, after.grants, (_, was, now) => {
    if was is some(grant) and grant.may_delegate { weakened.add(grant.entitlement) }
    if now is some(grant) and grant.succession is not none and was is none {
      weakened.add(grant.entitlement)
    }
  })

  visit_changes(before.ownerships, after.ownerships, ((_, entitlement, _), was, _) => {
    if was is not none { weakened.add(entitlement) }
  })

  visit_changes(before.memberships, after.memberships, ((_, group, _), was, _) => {
    if was is not none {
      weakened.extend(revocation.delegated_through(before, group, after.last_change_at))
    }
  })

  weakened
}

fn causes_no_conflict(before: State, after: State) -> Bool {
  now = after.last_change_at
  after.grants.all_changes(before.grants, (_, was, new) => {
    (none, some(grant)) = (was, new) else return true
    if grant.succession is not none { return true }  // It reaches nobody new.
    duties.offenders(after, [grant.holder], [grant.entitlement], now).is_empty()
  })
    and after.memberships.all_changes(before.memberships, ((member, group, _), was, _) => {
      was is not none or duties.offenders_by_joining(after, member, group, now).is_empty()
    })
    and after.conflicts.all_changes(before.conflicts, ((duty, _, _), was, _) => {
      was is not none or duties.offenders_holding(after, duty, now).is_empty()
    })
}

// A leaver then has no source, so the rules above see to the grants that they made.
fn gives_leavers_nothing(before: State, after: State) -> Bool {
  now = after.last_change_at
  after.people.all_changes(before.people, (name, was, new) => {
    if was?.left_at is not none { return false }
    left_at = new?.left_at else return true
    left_at == now
      and now > before.last_change_at
      and new?.token_hash is none
      and history.places_of(after.memberships, name, now).is_empty()
      and history.places_of(after.ownerships, name, now).is_empty()
      and granting.made_to(after, name, now).is_empty()
  })
    and after.memberships.all_changes(before.memberships, ((member, _, _), was, _) => {
      was is not none or not after.has_left(member)
    })
    and after.ownerships.all_changes(before.ownerships, ((owner, _, _), was, _) => {
      was is not none or not after.has_left(owner)
    })
    and after.grants.all_changes(before.grants, (_, was, new) => {
      (none, some(grant)) = (was, new) else return true
      not after.has_left(grant.holder)
    })
}
