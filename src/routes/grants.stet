// Making grants, and looking them up.
import json { Json }
import server/http { Request, Response }
import server/verbs { Verbs }
import ../access { Caller }
import ../grants
import ../state { database, Grant, Name }
import ./paging { Listing, Wanted }

pub fn add_routes(edit router: http.Router<Text>) {
  router.write("POST /grants", add)
  router.read("GET /grants/:id", show)
  router.read("GET /people/:person/grants", list_by_grantor)
  router.read("GET /entitlements/:entitlement/grants", list_by_entitlement)
}

type Status = active | expired

data GrantView is Json {
  id: Text,
  entitlement: Text,
  from: Text,
  to: Text,
  may_delegate: Bool,
  granted_at: Moment,
  expires_at: Moment,
  status: Status,
}

fn view(id: Str, grant: Grant, now: Moment) -> GrantView {
  GrantView {
    id,
    entitlement: grant.entitlement,
    from: grant.made.by,
    to: grant.holder,
    may_delegate: grant.may_delegate,
    granted_at: grant.made.at,
    expires_at: grant.expires_at,
    status: if grant.is_live(now) { :active } else { :expired },
  }
}

data NewGrant is Json {
  entitlement: Name,
  to: Name,
  expires_at: Moment,
  may_delegate: Bool = false,
}

fn add(caller: Caller, request: Request, new: NewGrant) -> Response {
  database.write(request, caller, (state, tx) => {
    id = tx.new_id()
    grant = Grant {
      entitlement: new.entitlement,
      holder: new.to,
      may_delegate: new.may_delegate,
      made: state.begin_change(tx),
      expires_at: new.expires_at,
    }

    grants.give(edit state, id, grant)
    http.json_of(201, view(id, grant, grant.made.at))
  })
}

fn show(caller: Caller, request: Request, id: Str) -> GrantView {
  clock = Clock.now()
  database.read(request, state => {
    now = state.now(clock)
    view(id, access.visible_grant(state, caller, id, now), now)
  })
}

fn list_by_grantor(
  caller: Caller,
  request: Request,
  person: Name,
  wanted: Wanted,
) -> Listing<GrantView> {
  access.permit_asking_about(caller, person)
  clock = Clock.now()
  database.read(request, state => {
    state.check_person(person)
    now = state.now(clock)
    rows = state.grants.all_with_key(it => it.grantor, person).reversed()
    paging.listing(rows.page(wanted.from, wanted.limit, (id, grant) => view(id, grant, now)))
  })
}

fn list_by_entitlement(
  caller: Caller,
  request: Request,
  entitlement: Name,
  wanted: Wanted,
) -> Listing<GrantView> {
  clock = Clock.now()
  database.read(request, state => {
    state.check_entitlement(entitlement)
    now = state.now(clock)
    access.permit_listing_grants(state, caller, entitlement, now)
    rows = state.grants.all_with_key(it => it.entitlement, entitlement).reversed()
    paging.listing(rows.page(wanted.from, wanted.limit, (id, grant) => view(id, grant, now)))
  })
}
