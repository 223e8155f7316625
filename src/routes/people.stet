// People, and the tokens that they sign in with.
import codec
import json { Json }
import server/auth
import server/http { Request, Response }
import server/verbs { Verbs }
import ../access { Administrator, Caller }
import ../personnel
import ../reserve
import ../state { database, Name, Person }
import ./paging { Listing, Wanted }
import ./inputs

pub fn add_routes(edit router: http.Router<Text>) {
  router.write("POST /people", add)
  router.read("GET /people", list)
  router.write("PUT /people/:person/role", set_role)
  router.write("POST /people/:person/token", replace_token)
  router.write("DELETE /people/:person/token", withdraw_token)
}

data NewPerson is Json { name: Name, is_auditor: Bool = false }
data PersonView is Json { name: Text, is_auditor: Bool, left_at: Moment? = none }

fn add(caller: Administrator, request: Request, new: NewPerson) -> Response {
  inputs.allow_only(request, [], reads_body: true)
  token = auth.new_token()

  // People aren't part of the history, so this takes no date, and reads needn't wait for it.
  reserve.write(request, caller, (state, _, _) => {
    person = Person { is_auditor: new.is_auditor, token_hash: codec.hex(token.hash) }
    personnel.add_person(edit state, new.name, person)
    view = PersonView { name: new.name, is_auditor: new.is_auditor }
    http.json_of(201, view).with_token("token", token)
  })
}

fn list(_: Caller, request: Request, wanted: Wanted) -> Listing<PersonView> {
  inputs.allow_only(request, paging.parameters)
  database.read(request, state => {
    paging.listing(state.people.all().page(wanted.start(), wanted.limit, (name, person) => {
      PersonView { name, is_auditor: person.is_auditor, left_at: person.left_at }
    }))
  })
}

data Role is Json { is_auditor: Bool }

fn set_role(caller: Administrator, request: Request, person: Name, role: Role) -> Response {
  inputs.allow_only(request, [], reads_body: true)
  database.write(request, caller, (state, _) => {
    state.check_person(person)
    state.check_has_not_left(person)
    _ = state.people.update(person, row => { row.is_auditor = role.is_auditor })
    http.json_of(200, PersonView { name: person, is_auditor: role.is_auditor })
  })
}

fn replace_token(caller: Administrator, request: Request, person: Name) -> Response {
  inputs.allow_only(request, [])
  token = auth.new_token()
  database.write(request, caller, (state, _) => {
    state.check_person(person)
    state.check_has_not_left(person)
    _ = state.people.update(person, row => { row.token_hash = codec.hex(token.hash) })
    http.json(201, json.object().put("name", person).finish()).with_token("token", token)
  })
}

fn withdraw_token(caller: Administrator, request: Request, person: Name) -> Response {
  inputs.allow_only(request, [])
  database.write(request, caller, (state, tx) => {
    tx.allow_when_full()
    state.check_person(person)
    _ = state.people.update(person, row => { row.token_hash = none })
    http.empty(204)
  })
}
