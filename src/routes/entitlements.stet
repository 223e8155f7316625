// Entitlements, and their owners.
import error
import json { Json }
import server/http { Request, Response }
import server/verbs { Verbs }
import ../access { Administrator, Caller }
import ../personnel
import ../history
import ../revocation
import ../state { database, Description, Entitlement, Name, State }
import ../timeline
import ./paging { Listing, Wanted }
import ./inputs

pub fn add_routes(edit router: http.Router<Text>) {
  router.write("POST /entitlements", add)
  router.read("GET /entitlements", list)
  router.write("PUT /entitlements/:entitlement/owners/:person", add_owner)
  router.write("DELETE /entitlements/:entitlement/owners/:person", remove_owner)
}

data NewEntitlement is Json { name: Name, description: Description = "", owners: List<Name> = [] }
data EntitlementView is Json { name: Text, description: Text, owners: List<Text> }

fn view(state: State, name: Str, entitlement: Entitlement) -> EntitlementView {
  owners = history.seated_in(state.ownerships, name, state.last_change_at)
  EntitlementView { name, description: entitlement.description, owners }
}

fn add(caller: Administrator, request: Request, new: NewEntitlement) -> Response {
  inputs.allow_only(request, [], reads_body: true)
  timeline.write(request, caller, (state, _, stamp, _) => {
    if state.entitlements.has(new.name) {
      fail error.conflict("an entitlement has that name", code: "name_taken")
    }

    entitlement = Entitlement { description: new.description, created: stamp }
    state.entitlements.insert(new.name, entitlement)
    for owner in new.owners { personnel.add_owner(edit state, owner, new.name, stamp) }

    http.json_of(201, view(state, new.name, entitlement))
  })
}

fn list(_: Caller, request: Request, wanted: Wanted) -> Listing<EntitlementView> {
  inputs.allow_only(request, paging.parameters)
  database.read(request, state => {
    rows = state.entitlements.all()
    paging.listing(rows.page(wanted.start(), wanted.limit, (name, row) => view(state, name, row)))
  })
}

fn add_owner(caller: Administrator, request: Request, entitlement: Name, person: Name) -> Response {
  inputs.allow_only(request, [])
  timeline.write(request, caller, (state, _, stamp, _) => {
    personnel.add_owner(edit state, person, entitlement, stamp)
    http.empty(204)
  })
}

fn remove_owner(
  caller: Administrator,
  request: Request,
  entitlement: Name,
  person: Name,
) -> Response {
  inputs.allow_only(request, [])
  timeline.write(request, caller, (state, tx, stamp, _) => {
    tx.allow_when_full()
    http.json_of(200, revocation.remove_owner(edit state, person, entitlement, stamp))
  })
}
