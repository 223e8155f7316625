// Making grants, looking them up and revoking them.
import json { Json }
import server/http { Request, Response }
import server/saved_state { Tx }
import server/verbs { Verbs }
import ../access { Caller }
import ../conflicts { Refused }
import ../cuts { Fallout }
import ../grants
import ../history { Stamp }
import ../losses { Loss }
import ../reserve { Reading }
import ../revocation
import ../state { Cut, database, Grant, Name, State }
import ../timeline
import ./conflicts as conflict_routes { refusal }
import ./paging { Listing, Wanted }
import ./inputs
import ./times { SentTime }

pub fn add_routes(edit router: http.Router<Text>) {
  router.write("POST /grants", add)
  router.read("GET /grants/:id", show)
  router.write("POST /grants/:id/revoke", revoke)
  router.read("GET /people/:person/grants", list_by_grantor)
  router.read("GET /entitlements/:entitlement/grants", list_by_entitlement)
}

type Status = active | expired | revoked | replaced | lost_source

fn status(grant: Grant, now: Moment) -> Status {
  if grant.is_live(now) { return :active }
  cut = grant.cuts.last() else return :expired
  if cut.replaced_by is not none { return :replaced }
  if cut.cause is :revoked { :revoked } else { :lost_source }
}

data CutView is Json {
  at: Moment,
  by: Text,
  ends_at: Moment,
  cause: Text,
  grant: Text? = none,
  member: Text? = none,
  group: Text? = none,
  owner: Text? = none,
  person: Text? = none,
}

fn cut_view(cut: Cut) -> CutView {
  revoked = CutView { at: cut.made.at, by: cut.made.by, ends_at: cut.ends_at, cause: "revoked" }
  match cut.cause {
    :revoked => revoked
    :source_revoked(grant) => CutView { ..revoked, cause: "source_revoked", grant }
    :member_removed(member, group) => CutView { ..revoked, cause: "member_removed", member, group }
    :owner_removed(owner) => CutView { ..revoked, cause: "owner_removed", owner }
    :handed_over(person) => CutView { ..revoked, cause: "handed_over", person }
    :person_left(person) => CutView { ..revoked, cause: "person_left", person }
  }
}

data GrantView is Json {
  id: Text,
  entitlement: Text,
  from: Text,
  to: Text,
  may_delegate: Bool,
  granted_at: Moment,
  expires_at: Moment,
  ends_at: Moment,
  status: Status,
  cuts: List<CutView>,
  replaces: Text?,
  handed_over_by: Text?,
  replaced_by: Text?,
}

fn view(id: Str, grant: Grant, now: Moment) -> GrantView {
  GrantView {
    id,
    entitlement: grant.entitlement,
    from: grant.made.by,
    to: grant.holder,
    may_delegate: grant.may_delegate,
    granted_at: grant.made.at,
    expires_at: grant.expires_at,
    ends_at: grant.ends_at(),
    status: status(grant, now),
    cuts: grant.cuts.map(cut_view),
    replaces: grant.succession?.replaces,
    handed_over_by: grant.succession?.handed_over_by,
    replaced_by: grant.cuts.last()?.replaced_by,
  }
}

data NewGrant is Json {
  entitlement: Name,
  to: Name,
  expires_at: SentTime,
  may_delegate: Bool = false,
}

fn add(caller: Caller, request: Request, new: NewGrant) -> Response {
  inputs.allow_only(request, [], reads_body: true)
  timeline.write(request, caller, (state, tx, stamp, memory) => {
    // This is inside the write, so that a repeat still gets its first response.
    reserve.permit_grant(state, memory, stamp.at)

    id = tx.new_id()
    grant = Grant {
      entitlement: new.entitlement,
      holder: new.to,
      may_delegate: new.may_delegate,
      made: stamp,
      expires_at: new.expires_at,
    }

    grants.give(edit state, id, grant) catch Refused(why) { fail refusal(why) }
    http.json_of(201, view(id, grant, grant.made.at))
  })
}

fn show(caller: Caller, request: Request, id: Str) -> GrantView {
  claim before view(_, grant, now) {
    any access.visible_grant(_, user, role, _, at) returned seen {
      seen == grant and user == caller.id and role == caller.role and at == now
    }
  }

  inputs.allow_only(request, [])
  timeline.read(request, caller, (state, now) => {
    view(id, access.visible_grant(state, caller.id, caller.role, id, now), now)
  })
}

data Revocation is Json { preview: Bool = false }

// The body may be left out.
fn revoke(
  caller: Caller,
  request: Request,
  id: Str,
  sent: http.Body,
  body: http.Later<Revocation>,
) -> Response {
  inputs.allow_only(request, [], reads_body: true)
  is_preview = not sent.bytes.is_empty() and body.read().preview
  timeline.write(request, caller, (state, tx, stamp, memory) => {
    revoke_or_preview(edit state, edit tx, id, is_preview, memory, stamp)
  })
}

// A preview makes the real change, and the store checks that and then discards it.
inline fn revoke_or_preview(
  edit state: State,
  edit tx: Tx,
  id: Text,
  is_preview: Bool,
  memory: Reading,
  stamp: Stamp,
) -> Response {
  claim if succeeds {
    tx.saves_nothing() == (is_preview or (old tx).saves_nothing())
  }

  tx.allow_when_full()
  access.permit_revoking(state, tx, id, stamp.at)
  before = copy state
  fallout = revocation.revoke(edit state, id, stamp)
  reserve.permit_shortening(state, tx, fallout.shortened, memory, stamp.at)
  if not is_preview { return http.json_of(200, fallout) }

  tx.dry_run()
  http.json_of(200, preview_of(before, state, tx, id, fallout, stamp.at))
}

// The last two fields are left out for a caller who may not see them.
data Preview is Json {
  ended: List<Text>,
  shortened: List<Text>,
  people_affected: Int? = none,
  losses: List<Loss>? = none,
}

fn preview_of(
  before: State,
  after: State,
  tx: Tx,
  id: Text,
  fallout: Fallout,
  now: Moment,
) -> Preview {
  claim result.ended == fallout.ended and result.shortened == fallout.shortened

  // It only shows losses to a caller who can look up all of the entitlement's grants, or who holds
  // each one that was cut.
  claim if result.people_affected is not none or result.losses is not none {
    (every each: Text {
      if before.grants.row(each) is some(grant)
          and grant.entitlement == before.grants.row(id)?.entitlement {
        access.may_see(before, tx.user_id, tx.role, grant, now)
      }
    })
      or every each in fallout.ended + fallout.shortened {
        before.grants.row(each)?.holder == tx.user_id
      }
  }

  Fallout { ended, shortened } = fallout
  if not access.may_see_losses(before, tx, before.grant(id).entitlement, fallout, now) {
    return Preview { ended, shortened }
  }

  found = losses.of_revocation(before, after, fallout, now)
  Preview { ended, shortened, people_affected: found.people_affected, losses: found.shown }
}

fn list_by_grantor(
  caller: Caller,
  request: Request,
  person: Name,
  wanted: Wanted,
) -> Listing<GrantView> {
  inputs.allow_only(request, paging.parameters)
  timeline.read(
    request,
    caller,
    (state, now) => page_by_grantor(state, caller, person, wanted, now),
  )
}

spec fn may_see_all(state: State, caller: Caller, views: [GrantView], now: Moment) -> Bool {
  every shown in views {
    state.grants.row(shown.id) is some(grant)
      and access.may_see(state, caller.id, caller.role, grant, now)
  }
}

fn page_by_grantor(
  state: State,
  caller: Caller,
  person: Text,
  wanted: Wanted,
  now: Moment,
) -> Listing<GrantView> {
  claim if succeeds { may_see_all(state, caller, result.items, now) }

  access.permit_asking_about(caller, person)
  state.check_person(person)
  rows = state.grants.all_with_key(it => it.grantor, person).reversed()
  paging.listing(rows.page(wanted.start(), wanted.limit, (id, grant) => view(id, grant, now)))
}

fn list_by_entitlement(
  caller: Caller,
  request: Request,
  entitlement: Name,
  wanted: Wanted,
) -> Listing<GrantView> {
  inputs.allow_only(request, paging.parameters)
  timeline.read(
    request,
    caller,
    (state, now) => page_by_entitlement(state, caller, entitlement, wanted, now),
  )
}

fn page_by_entitlement(
  state: State,
  caller: Caller,
  entitlement: Text,
  wanted: Wanted,
  now: Moment,
) -> Listing<GrantView> {
  claim if succeeds { may_see_all(state, caller, result.items, now) }

  state.check_entitlement(entitlement)
  access.permit_listing_grants(state, caller, entitlement, now)
  rows = state.grants.all_with_key(it => it.entitlement, entitlement).reversed()
  paging.listing(rows.page(wanted.start(), wanted.limit, (id, grant) => view(id, grant, now)))
}
