// The stored data. Rows are kept in memory, and each change is synced to disk before its response
// is sent.
part state_indexes, state_names, state_rules

import server/saved_state { Tx }
import server/store
import ./history { Stamp, Tenures }
import ./invariants { is_valid }

// A person with no token can't sign in. One with a `left_at` is a *leaver*, for good.
pub data Person { is_auditor: Bool, token_hash: Text?, left_at: Moment? = none }

pub data Group { created: Stamp }

pub type Description = Text where it.size <= 1_000

pub data Entitlement { description: Description, created: Stamp }

pub type Cause =
  | revoked
  | source_revoked(grant: Text)
  | member_removed(member: Text, group: Text)
  | owner_removed(person: Text)
  | handed_over(person: Text)
  | person_left(person: Text)

// A change that brought a grant's end forward.
pub data Cut { made: Stamp, ends_at: Moment, cause: Cause, replaced_by: Text? = none }

// The grant that a *replacement* took over from, and the administrator who handed it over.
pub data Succession { replaces: Text, handed_over_by: Text }

// `made.by` is the grantor, and the holder is a person or a group.
pub data Grant {
  entitlement: Text,
  holder: Text,
  may_delegate: Bool,
  made: Stamp,
  expires_at: Moment,
  cuts: List<Cut> = [],
  succession: Succession? = none,
}

// The user whose change made the grant.
pub fn Grant.author(self) -> Text { @succession?.handed_over_by else @made.by }

pub fn Grant.ends_at(self) -> Moment { @cuts.last()?.ends_at else @expires_at }

// When the grant was due to end, before any cuts that came after `at`.
pub fn Grant.planned_end(self, at: Moment) -> Moment {
  @cuts.last_where(cut => cut.made.at <= at)?.ends_at else @expires_at
}

pub fn Grant.is_live(self, at: Moment) -> Bool { @made.at <= at < @ends_at() }

pub type Grants = store.Table<Text, Grant, store.InMemory, GrantIndexes>

pub type State {
  pub readonly last_change_at: Moment = Moment.epoch(),
  pub people: store.Table<Text, Person, store.InMemory, PersonIndexes> = store.Table(),
  pub groups: store.Table<Text, Group> = store.Table(),
  pub memberships: Tenures = store.Table(),  // by member and group
  pub entitlements: store.Table<Text, Entitlement> = store.Table(),
  pub ownerships: Tenures = store.Table(),  // by person and entitlement
  pub conflicts: Tenures = store.Table(),   // by the two entitlements, in order
  pub grants: store.Table<Text, Grant, store.InMemory, GrantIndexes> = store.Table(),
}

pub State is store.Tables

pub fn State.new() -> State { State {} }

pub const database = saved_state.Database<State>.new()

// Each change is dated later than the one before, and than the latest moment that a read has
// answered about, even if the clock stands still or is set back. Otherwise a change could alter the
// past, or bring back access that had ended.
pub fn State.begin_change(edit self, tx: Tx, answered: Moment) -> Stamp {
  claim result.at > answered and result.at > old @last_change_at and result.at >= tx.now
  claim result.at == @last_change_at and result.by == tx.user_id
  claim if is_valid(old self) { is_valid(self) }

  past = max(@last_change_at, answered)
  @last_change_at = max(tx.now, past + 1us)
  if @last_change_at <= past { panic("the clock is 18,000 years ahead") }
  Stamp { by: tx.user_id, at: @last_change_at }
}

// Whether nothing is dated after `now`. Then all that time can bring by itself is an expiry.
pub spec fn State.is_dated_by(self, now: Moment) -> Bool {
  history.is_dated_by(@memberships, now)
    and history.is_dated_by(@ownerships, now)
    and history.is_dated_by(@conflicts, now)
    and every id: Text {
      if @grants.row(id) is some(grant) { grant.made.at <= now }
    }
}

// The id has to be a grant's.
pub fn State.grant(self, id: Text) -> Grant {
  claim @grants.row(id) == result

  @grants.get(id) else panic("a grant is never deleted")
}
