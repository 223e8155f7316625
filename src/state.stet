// The stored data. Rows are kept in memory, and each change is synced to disk before its response
// is sent.
import error
import server/saved_state { Tx }
import server/store
import ./access
import ./conflicts as duties
import ./grants as granting
import ./history { Stamp, Tenures }
import ./invariants { is_valid }
import ./revocation
import ./unsupported

// A name has one spelling, and is safe in a URL's path.
pub type Name = Text
  where is_name(it), "must be 1 to 64 of a-z, 0-9, '.', '-' and '_', and start with a-z or 0-9"

fn is_name(text: Str) -> Bool {
  text.size <= 64
    and text.get(0) is some('a'..='z' | '0'..='9')
    and text.bytes.all(byte => byte is 'a'..='z' | '0'..='9' | '.' | '-' | '_')
}

// A person with no token can't sign in. One with a `left_at` is a *leaver*, for good.
pub data Person { is_auditor: Bool, token_hash: Text?, left_at: Moment? = none }

pub data PersonIndexes { token_hash: store.Index<Text> }

pub PersonIndexes is store.Indexes<Text, Person> {
  fn add_keys(edit self, _name: Text, person: Person) {
    if person.token_hash is some(hash) { @token_hash.add_unique(hash) }
  }
}

pub data Group { created: Stamp }

pub type Description = Text where it.size <= 1_000

pub data Entitlement { description: Description, created: Stamp }

pub type Cause =
  | revoked
  | source_revoked(grant: Text)
  | member_removed(member: Text, group: Text)
  | owner_removed(person: Text)
  | handed_over(person: Text)
  | person_left(person: Text)

// A change that brought a grant's end forward.
pub data Cut { made: Stamp, ends_at: Moment, cause: Cause, replaced_by: Text? = none }

// The grant that a *replacement* took over from, and the administrator who handed it over.
pub data Succession { replaces: Text, handed_over_by: Text }

// `made.by` is the grantor, and the holder is a person or a group.
pub data Grant {
  entitlement: Text,
  holder: Text,
  may_delegate: Bool,
  made: Stamp,
  expires_at: Moment,
  cuts: List<Cut> = [],
  succession: Succession? = none,
}

// The user whose change made the grant.
pub fn Grant.author(self) -> Text { @succession?.handed_over_by else @made.by }

pub fn Grant.ends_at(self) -> Moment { @cuts.last()?.ends_at else @expires_at }

// When the grant was due to end, before any cuts that came after `at`.
pub fn Grant.planned_end(self, at: Moment) -> Moment {
  @cuts.last_where(cut => cut.made.at <= at)?.ends_at else @expires_at
}

pub fn Grant.is_live(self, at: Moment) -> Bool { @made.at <= at < @ends_at() }

// Whether a change made with `stamp` may edit a grant like this. It may make one, or bring its end
// forward as far as that moment, and nothing else.
fn is_grant_step(before: Grant?, after: Grant?, stamp: Stamp) -> Bool {
  // No such step alters the answer about any earlier moment.
  claim every at: Moment {
    if result and at < stamp.at {
      (before is some(was) and was.is_live(at)) == (after is some(now) and now.is_live(at))
    }
  }

  // Nor does it make a grant last longer, or bring one back.
  claim if result and before is some(was) { after is some(now) and now.ends_at() < was.ends_at() }

  now = after else return false
  was = before
    else return Stamp { by: now.author(), at: now.made.at } == stamp and now.cuts.is_empty()
  cut = now.cuts.last() else return false
  cut.made == stamp
    and stamp.at <= cut.ends_at < was.ends_at()
    and now == Grant { ..was, cuts: was.cuts + [cut] }
}

// The indexes that have the end in them let a search skip the grants that are over.
pub data GrantIndexes {
  grantor: store.Index<Text>,
  entitlement: store.Index<Text>,
  holder_and_end: store.Index<(Text, Moment)>,
  entitlement_and_end: store.Index<(Text, Moment)>,
  recuts_and_end: store.Index<(Int, Moment)>,  // by how many cuts came after the first, if any did
}

pub GrantIndexes is store.Indexes<Text, Grant> {
  fn add_keys(edit self, _id: Text, grant: Grant) {
    @grantor.add(grant.made.by)
    @entitlement.add(grant.entitlement)
    @holder_and_end.add((grant.holder, grant.ends_at()))
    @entitlement_and_end.add((grant.entitlement, grant.ends_at()))
    if grant.cuts.size > 1 { @recuts_and_end.add((grant.cuts.size - 1, grant.ends_at())) }
  }
}

pub type Grants = store.Table<Text, Grant, store.InMemory, GrantIndexes>

pub type State {
  pub readonly last_change_at: Moment = Moment.epoch(),
  pub people: store.Table<Text, Person, store.InMemory, PersonIndexes> = store.Table(),
  pub groups: store.Table<Text, Group> = store.Table(),
  pub memberships: Tenures = store.Table(),  // by member and group
  pub entitlements: store.Table<Text, Entitlement> = store.Table(),
  pub ownerships: Tenures = store.Table(),  // by person and entitlement
  pub conflicts: Tenures = store.Table(),   // by the two entitlements, in order
  pub grants: store.Table<Text, Grant, store.InMemory, GrantIndexes> = store.Table(),
}

pub State is store.Tables

pub fn State.new() -> State { State {} }

pub const database = saved_state.Database<State>.new()

// Each change is dated later than the one before, and than the latest moment that a read has
// answered about, even if the clock stands still or is set back. Otherwise a change could alter the
// past, or bring back access that had ended.
pub fn State.begin_change(edit self, tx: Tx, answered: Moment) -> Stamp {
  claim result.at > answered and result.at > old @last_change_at and result.at >= tx.now
  claim result.at == @last_change_at and result.by == tx.user_id
  claim if is_valid(old self) { is_valid(self) }

  past = max(@last_change_at, answered)
  @last_change_at = max(tx.now, past + 1us)
  if @last_change_at <= past { panic("the clock is 18,000 years ahead") }
  Stamp { by: tx.user_id, at: @last_change_at }
}

// Whether nothing is dated after `now`. Then all that time can bring by itself is an expiry.
pub spec fn State.is_dated_by(self, now: Moment) -> Bool {
  history.is_dated_by(@memberships, now)
    and history.is_dated_by(@ownerships, now)
    and history.is_dated_by(@conflicts, now)
    and every id: Text {
      if @grants.row(id) is some(grant) { grant.made.at <= now }
    }
}

// The id has to be a grant's.
pub fn State.grant(self, id: Text) -> Grant {
  claim @grants.row(id) == result

  @grants.get(id) else panic("a grant is never deleted")
}

// People and groups share one set of names.
pub fn State.check_name_is_free(self, name: Str) {
  if @people.has(name) or @groups.has(name) {
    fail error.conflict("a person or a group has that name", code: "name_taken")
  }
}

pub fn State.check_party(self, name: Str) {
  if not (@people.has(name) or @groups.has(name)) {
    fail error.not_found("no person or group has that name")
  }
}

pub fn State.check_group(self, name: Str) {
  if not @groups.has(name) { fail error.not_found("no group has that name") }
}

pub fn State.check_entitlement(self, name: Str) {
  if not @entitlements.has(name) { fail error.not_found("no entitlement has that name") }
}

pub fn State.check_person(self, name: Str) {
  if not @people.has(name) { fail error.not_found("nobody has that name") }
}

pub fn State.has_left(self, name: Text) -> Bool { @people.get(name)?.left_at is not none }

pub fn State.check_has_not_left(self, name: Text) {
  if @has_left(name) {
    fail error.conflict("that person has left", code: "has_left")
  }
}

pub State is saved_state.Stored {
  fn check_caller(self, user: saved_state.AppUser, _now: Moment) {
    access.check_still_signed_in(self, user)
  }

  // This runs after every change, whichever route made it. If a rule is broken, nothing is saved.
  fn rules(before: State, after: State, edit tx: Tx) {
    // A new table won't compile until it's listed here.
    State {
      last_change_at,
      people,
      groups,
      memberships,
      entitlements,
      ownerships,
      conflicts,
      grants,
    } = after

    stamp = Stamp { by: tx.user_id, at: last_change_at }

    is_directory_unchanged = people.all_changes(before.people, (_, _, _) => false)
      and groups.all_changes(before.groups, (_, _, _) => false)
      and memberships.all_changes(before.memberships, (_, _, _) => false)
      and entitlements.all_changes(before.entitlements, (_, _, _) => false)
      and ownerships.all_changes(before.ownerships, (_, _, _) => false)
      and conflicts.all_changes(before.conflicts, (_, _, _) => false)
    tx.guard_rule(
      "only an administrator changes the directory",
      tx.role == access.administrator_role or is_directory_unchanged,
    )

    is_later = last_change_at > before.last_change_at and last_change_at >= tx.now
    is_past_kept = last_change_at >= before.last_change_at
      and memberships.all_changes(before.memberships, (_, was, now) => {
        is_later and history.is_tenure_step(was, now, stamp)
      })
      and ownerships.all_changes(before.ownerships, (_, was, now) => {
        is_later and history.is_tenure_step(was, now, stamp)
      })
      and conflicts.all_changes(before.conflicts, (_, was, now) => {
        is_later and history.is_tenure_step(was, now, stamp)
      })
      and grants.all_changes(before.grants, (_, was, now) => {
        is_later and is_grant_step(was, now, stamp)
      })

    tx.guard_rule("the past never changes", is_past_kept)

    // A replacement's source may come with it, so the next rule looks for that, once for them all.
    is_within_source = grants.all_changes(before.grants, (id, was, now) => {
      if was is not none { return true }
      grant = now else return false
      if grant.succession is none { return granting.is_within_source(before, grant) }
      tx.role == access.administrator_role and is_replacement(before, after, id, grant)
    })

    tx.guard_rule("a new grant doesn't outlast or exceed its source", is_within_source)

    weakened = weakened_entitlements(before, after).keys()
    is_supported = unsupported.find(after, weakened, last_change_at).is_empty()
    tx.guard_rule("no grant outlasts the loss of its source", is_supported)

    tx.guard_rule("nobody holds conflicting duties", causes_no_conflict(before, after))
    tx.guard_rule("a leaver has nothing, for good", gives_leavers_nothing(before, after))

    // These never run. They're proved of every route and job, including any that's added later.
    if not tx.skips_proof {
      proved require if is_valid(before) { is_valid(after) }
      proved require if is_valid(before) { invariants.keeps_the_past(after, before) }
      proved require if is_valid(before) {
        access.grants_only_as(after, before, tx.user_id, tx.role)
      }

      proved require if is_valid(before) { invariants.keeps_leavers(after, before) }
      proved require if is_valid(before) {
        access.takes_only_by_right(after, before, tx.user_id, tx.role)
      }
    }
  }
}

// Whether the grant took over from another as that ended, and gives no more than that did.
fn is_replacement(before: State, after: State, id: Text, grant: Grant) -> Bool {
  replaces = grant.succession?.replaces else return false
  was = before.grants.get(replaces) else return false
  cut = after.grants.get(replaces)?.cuts.last() else return false
  cut.replaced_by == id
    and cut.ends_at == grant.made.at
    and grant.expires_at <= was.ends_at()
    and grant.entitlement == was.entitlement
    and grant.holder == was.holder
    and grant.may_delegate == was.may_delegate
}

// The entitlements that a change may have taken a source from, or has replaced a grant of.
fn weakened_entitlements(before: State, after: State) -> Set<Text> {
  var weakened = Set<Text>()
  _ = after.grants.all_changes(before.grants, (_, was, now) => {
    if was is some(grant) and grant.may_delegate { weakened.add(grant.entitlement) }
    if now is some(grant) and grant.succession is not none and was is none {
      weakened.add(grant.entitlement)
    }

    true
  })

  _ = after.ownerships.all_changes(before.ownerships, ((_, entitlement, _), was, _) => {
    if was is not none { weakened.add(entitlement) }
    true
  })

  _ = after.memberships.all_changes(before.memberships, ((_, group, _), was, _) => {
    if was is not none {
      weakened.extend(revocation.delegated_through(before, group, after.last_change_at))
    }

    true
  })

  weakened
}

fn causes_no_conflict(before: State, after: State) -> Bool {
  now = after.last_change_at
  after.grants.all_changes(before.grants, (_, was, new) => {
    (none, some(grant)) = (was, new) else return true
    if grant.succession is not none { return true }  // It reaches nobody new.
    duties.offenders(after, [grant.holder], [grant.entitlement], now).is_empty()
  })
    and after.memberships.all_changes(before.memberships, ((member, group, _), was, _) => {
      was is not none or duties.offenders_by_joining(after, member, group, now).is_empty()
    })
    and after.conflicts.all_changes(before.conflicts, ((duty, _, _), was, _) => {
      was is not none or duties.offenders_holding(after, duty, now).is_empty()
    })
}

// A leaver then has no source, so the rules above see to the grants that they made.
fn gives_leavers_nothing(before: State, after: State) -> Bool {
  now = after.last_change_at
  after.people.all_changes(before.people, (name, was, new) => {
    if was?.left_at is not none { return false }
    left_at = new?.left_at else return true
    left_at == now
      and now > before.last_change_at
      and new?.token_hash is none
      and history.places_of(after.memberships, name, now).is_empty()
      and history.places_of(after.ownerships, name, now).is_empty()
      and granting.made_to(after, name, now).is_empty()
  })
    and after.memberships.all_changes(before.memberships, ((member, _, _), was, _) => {
      was is not none or not after.has_left(member)
    })
    and after.ownerships.all_changes(before.ownerships, ((owner, _, _), was, _) => {
      was is not none or not after.has_left(owner)
    })
    and after.grants.all_changes(before.grants, (_, was, new) => {
      (none, some(grant)) = (was, new) else return true
      not after.has_left(grant.holder)
    })
}
