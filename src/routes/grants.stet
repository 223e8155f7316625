// Making grants, and looking them up.
import json { Json }
import server/http { Request, Response }
import server/verbs { Verbs }
import ../access { Caller }
import ../conflicts { Refused }
import ../grants
import ../reserve
import ../state { Grant, Name, State }
import ../timeline
import ./conflicts as conflict_routes { refusal }
import ./grant_views { GrantView, view }
import ./paging { Listing, Wanted }
import ./inputs
import ./times { SentTime }

pub fn add_routes(edit router: http.Router<Text>) {
  router.write("POST /grants", add)
  router.read("GET /grants/:id", show)
  router.read("GET /people/:person/grants", list_by_grantor)
  router.read("GET /entitlements/:entitlement/grants", list_by_entitlement)
}

data NewGrant is Json {
  entitlement: Name,
  to: Name,
  expires_at: SentTime,
  may_delegate: Bool = false,
}

fn add(caller: Caller, request: Request, new: NewGrant) -> Response {
  inputs.allow_only(request, [], reads_body: true)
  timeline.write(request, caller, (state, tx, stamp, memory) => {
    // This is inside the write, so that a repeat still gets its first response.
    reserve.permit_grant(state, memory, stamp.at)

    id = tx.new_id()
    grant = Grant {
      entitlement: new.entitlement,
      holder: new.to,
      may_delegate: new.may_delegate,
      made: stamp,
      expires_at: new.expires_at,
    }

    grants.give(edit state, id, grant) catch Refused(why) { fail refusal(why) }
    http.json_of(201, view(id, grant, grant.made.at))
  })
}

fn show(caller: Caller, request: Request, id: Str) -> GrantView {
  claim before view(_, grant, now) {
    any access.visible_grant(_, user, role, _, at) returned seen {
      seen == grant and user == caller.id and role == caller.role and at == now
    }
  }

  inputs.allow_only(request, [])
  timeline.read(request, caller, (state, now) => {
    view(id, access.visible_grant(state, caller.id, caller.role, id, now), now)
  })
}

fn list_by_grantor(
  caller: Caller,
  request: Request,
  person: Name,
  wanted: Wanted,
) -> Listing<GrantView> {
  inputs.allow_only(request, paging.parameters)
  timeline.read(
    request,
    caller,
    (state, now) => page_by_grantor(state, caller, person, wanted, now),
  )
}

spec fn may_see_all(state: State, caller: Caller, views: [GrantView], now: Moment) -> Bool {
  every shown in views {
    state.grants.row(shown.id) is some(grant)
      and access.may_see(state, caller.id, caller.role, grant, now)
  }
}

fn page_by_grantor(
  state: State,
  caller: Caller,
  person: Text,
  wanted: Wanted,
  now: Moment,
) -> Listing<GrantView> {
  claim if succeeds { may_see_all(state, caller, result.items, now) }

  access.permit_asking_about(caller, person)
  state.check_person(person)
  rows = state.grants.all_with_key(it => it.grantor, person).reversed()
  paging.listing(rows.page(wanted.start(), wanted.limit, (id, grant) => view(id, grant, now)))
}

fn list_by_entitlement(
  caller: Caller,
  request: Request,
  entitlement: Name,
  wanted: Wanted,
) -> Listing<GrantView> {
  inputs.allow_only(request, paging.parameters)
  timeline.read(
    request,
    caller,
    (state, now) => page_by_entitlement(state, caller, entitlement, wanted, now),
  )
}

fn page_by_entitlement(
  state: State,
  caller: Caller,
  entitlement: Text,
  wanted: Wanted,
  now: Moment,
) -> Listing<GrantView> {
  claim if succeeds { may_see_all(state, caller, result.items, now) }

  state.check_entitlement(entitlement)
  access.permit_listing_grants(state, caller, entitlement, now)
  rows = state.grants.all_with_key(it => it.entitlement, entitlement).reversed()
  paging.listing(rows.page(wanted.start(), wanted.limit, (id, grant) => view(id, grant, now)))
}
