// The rules that every change has to pass before it's saved.
part of state

import ./access
import ./conflicts as duties
import ./grants as granting
import ./revocation
import ./unsupported

pub State is saved_state.Stored {
  fn check_caller(self, user: saved_state.AppUser, _now: Moment) {
    access.check_still_signed_in(self, user)
  }

  // This runs after every change, whichever route made it. If a rule is broken, nothing is saved.
  fn rules(before: State, after: State, edit tx: Tx) {
    // A new table won't compile until it's listed here.
    State {
      last_change_at,
      people,
      groups,
      memberships,
      entitlements,
      ownerships,
      conflicts,
      grants,
    } = after

    stamp = Stamp { by: tx.user_id, at: last_change_at }

    is_directory_unchanged = people.all_changes(before.people, (_, _, _) => false)
      and groups.all_changes(before.groups, (_, _, _) => false)
      and memberships.all_changes(before.memberships, (_, _, _) => false)
      and entitlements.all_changes(before.entitlements, (_, _, _) => false)
      and ownerships.all_changes(before.ownerships, (_, _, _) => false)
      and conflicts.all_changes(before.conflicts, (_, _, _) => false)
    tx.guard_rule(
      "only an administrator changes the directory",
      tx.role == access.administrator_role or is_directory_unchanged,
    )

    is_later = last_change_at > before.last_change_at and last_change_at >= tx.now
    is_past_kept = last_change_at >= before.last_change_at
      and memberships.all_changes(before.memberships, (_, was, now) => {
        is_later and history.is_tenure_step(was, now, stamp)
      })
      and ownerships.all_changes(before.ownerships, (_, was, now) => {
        is_later and history.is_tenure_step(was, now, stamp)
      })
      and conflicts.all_changes(before.conflicts, (_, was, now) => {
        is_later and history.is_tenure_step(was, now, stamp)
      })
      and grants.all_changes(before.grants, (_, was, now) => {
        is_later and is_grant_step(was, now, stamp)
      })

    tx.guard_rule("the past never changes", is_past_kept)

    // A replacement's source may come with it, so the next rule looks for that, once for them all.
    is_within_source = grants.all_changes(before.grants, (id, was, now) => {
      if was is not none { return true }
      grant = now else return false
      if grant.succession is none { return granting.is_within_source(before, grant) }
      tx.role == access.administrator_role and is_replacement(before, after, id, grant)
    })

    tx.guard_rule("a new grant doesn't outlast or exceed its source", is_within_source)

    weakened = weakened_entitlements(before, after).keys()
    is_supported = unsupported.find(after, weakened, last_change_at).is_empty()
    tx.guard_rule("no grant outlasts the loss of its source", is_supported)

    tx.guard_rule("nobody holds conflicting duties", causes_no_conflict(before, after))
    tx.guard_rule("a leaver has nothing, for good", gives_leavers_nothing(before, after))

    // These never run. They're proved of every route and job, including any that's added later.
    if not tx.skips_proof {
      proved require if is_valid(before) { is_valid(after) }
      proved require if is_valid(before) { invariants.keeps_the_past(after, before) }
      proved require if is_valid(before) {
        access.grants_only_as(after, before, tx.user_id, tx.role)
      }

      proved require if is_valid(before) { invariants.keeps_leavers(after, before) }
      proved require if is_valid(before) {
        access.takes_only_by_right(after, before, tx.user_id, tx.role)
      }
    }
  }
}

// Whether a change made with `stamp` may edit a grant like this. It may make one, or bring its end
// forward as far as that moment, and nothing else.
fn is_grant_step(before: Grant?, after: Grant?, stamp: Stamp) -> Bool {
  // No such step alters the answer about any earlier moment.
  claim every at: Moment {
    if result and at < stamp.at {
      (before is some(was) and was.is_live(at)) == (after is some(now) and now.is_live(at))
    }
  }

  // Nor does it make a grant last longer, or bring one back.
  claim if result and before is some(was) { after is some(now) and now.ends_at() < was.ends_at() }

  now = after else return false
  was = before
    else return Stamp { by: now.author(), at: now.made.at } == stamp and now.cuts.is_empty()
  cut = now.cuts.last() else return false
  cut.made == stamp
    and stamp.at <= cut.ends_at < was.ends_at()
    and now == Grant { ..was, cuts: was.cuts + [cut] }
}

// Whether the grant took over from another as that ended, and gives no more than that did.
fn is_replacement(before: State, after: State, id: Text, grant: Grant) -> Bool {
  replaces = grant.succession?.replaces else return false
  was = before.grants.get(replaces) else return false
  cut = after.grants.get(replaces)?.cuts.last() else return false
  cut.replaced_by == id
    and cut.ends_at == grant.made.at
    and grant.expires_at <= was.ends_at()
    and grant.entitlement == was.entitlement
    and grant.holder == was.holder
    and grant.may_delegate == was.may_delegate
}

// The entitlements that a change may have taken a source from, or has replaced a grant of.
fn weakened_entitlements(before: State, after: State) -> Set<Text> {
  var weakened = Set<Text>()
  _ = after.grants.all_changes(before.grants, (_, was, now) => {
    if was is some(grant) and grant.may_delegate { weakened.add(grant.entitlement) }
    if now is some(grant) and grant.succession is not none and was is none {
      weakened.add(grant.entitlement)
    }

    true
  })

  _ = after.ownerships.all_changes(before.ownerships, ((_, entitlement, _), was, _) => {
    if was is not none { weakened.add(entitlement) }
    true
  })

  _ = after.memberships.all_changes(before.memberships, ((_, group, _), was, _) => {
    if was is not none {
      weakened.extend(revocation.delegated_through(before, group, after.last_change_at))
    }

    true
  })

  weakened
}

fn causes_no_conflict(before: State, after: State) -> Bool {
  now = after.last_change_at
  after.grants.all_changes(before.grants, (_, was, new) => {
    (none, some(grant)) = (was, new) else return true
    if grant.succession is not none { return true }  // It reaches nobody new.
    duties.offenders(after, [grant.holder], [grant.entitlement], now).is_empty()
  })
    and after.memberships.all_changes(before.memberships, ((member, group, _), was, _) => {
      was is not none or duties.offenders_by_joining(after, member, group, now).is_empty()
    })
    and after.conflicts.all_changes(before.conflicts, ((duty, _, _), was, _) => {
      was is not none or duties.offenders_holding(after, duty, now).is_empty()
    })
}

// A leaver then has no source, so the rules above see to the grants that they made.
fn gives_leavers_nothing(before: State, after: State) -> Bool {
  now = after.last_change_at
  after.people.all_changes(before.people, (name, was, new) => {
    if was?.left_at is not none { return false }
    left_at = new?.left_at else return true
    left_at == now
      and now > before.last_change_at
      and new?.token_hash is none
      and history.places_of(after.memberships, name, now).is_empty()
      and history.places_of(after.ownerships, name, now).is_empty()
      and granting.made_to(after, name, now).is_empty()
  })
    and after.memberships.all_changes(before.memberships, ((member, _, _), was, _) => {
      was is not none or not after.has_left(member)
    })
    and after.ownerships.all_changes(before.ownerships, ((owner, _, _), was, _) => {
      was is not none or not after.has_left(owner)
    })
    and after.grants.all_changes(before.grants, (_, was, new) => {
      (none, some(grant)) = (was, new) else return true
      not after.has_left(grant.holder)
    })
}
