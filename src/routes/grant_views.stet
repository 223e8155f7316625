// A grant as clients see it.
import json { Json }
import ../state { Cut, Grant }

pub type Status = active | expired | revoked | replaced | lost_source

fn status(grant: Grant, now: Moment) -> Status {
  if grant.is_live(now) { return :active }
  cut = grant.cuts.last() else return :expired
  if cut.replaced_by is not none { return :replaced }
  if cut.cause is :revoked { :revoked } else { :lost_source }
}

pub data CutView is Json {
  at: Moment,
  by: Text,
  ends_at: Moment,
  cause: Text,
  grant: Text? = none,
  member: Text? = none,
  group: Text? = none,
  owner: Text? = none,
  person: Text? = none,
}

fn cut_view(cut: Cut) -> CutView {
  revoked = CutView { at: cut.made.at, by: cut.made.by, ends_at: cut.ends_at, cause: "revoked" }
  match cut.cause {
    :revoked => revoked
    :source_revoked(grant) => CutView { ..revoked, cause: "source_revoked", grant }
    :member_removed(member, group) => CutView { ..revoked, cause: "member_removed", member, group }
    :owner_removed(owner) => CutView { ..revoked, cause: "owner_removed", owner }
    :handed_over(person) => CutView { ..revoked, cause: "handed_over", person }
    :person_left(person) => CutView { ..revoked, cause: "person_left", person }
  }
}

pub data GrantView is Json {
  id: Text,
  entitlement: Text,
  from: Text,
  to: Text,
  may_delegate: Bool,
  granted_at: Moment,
  expires_at: Moment,
  ends_at: Moment,
  status: Status,
  cuts: List<CutView>,
  replaces: Text?,
  handed_over_by: Text?,
  replaced_by: Text?,
}

pub fn view(id: Str, grant: Grant, now: Moment) -> GrantView {
  GrantView {
    id,
    entitlement: grant.entitlement,
    from: grant.made.by,
    to: grant.holder,
    may_delegate: grant.may_delegate,
    granted_at: grant.made.at,
    expires_at: grant.expires_at,
    ends_at: grant.ends_at(),
    status: status(grant, now),
    cuts: grant.cuts.map(cut_view),
    replaces: grant.succession?.replaces,
    handed_over_by: grant.succession?.handed_over_by,
    replaced_by: grant.cuts.last()?.replaced_by,
  }
}
