// People, and the tokens that they sign in with.
import codec
import error
import json { Json }
import server/auth
import server/http { Request, Response }
import server/verbs { Verbs }
import ../access { Administrator }
import ../state { database, Name, Person }

pub fn add_routes(edit router: http.Router<Text>) { router.write("POST /people", add) }

data NewPerson is Json { name: Name, is_auditor: Bool = false }
data PersonView is Json { name: Text, is_auditor: Bool }

fn add(caller: Administrator, request: Request, new: NewPerson) -> Response {
  token = auth.new_token()
  database.write(request, caller, (state, _) => {
    if state.people.has(new.name) {
      fail error.conflict("that name is in use", code: "name_taken")
    }

    person = Person { is_auditor: new.is_auditor, token_hash: codec.hex(token.hash) }
    state.people.insert(new.name, person)
    view = PersonView { name: new.name, is_auditor: new.is_auditor }
    http.json_of(201, view).with_token("token", token)
  })
}
