// Who the caller is, and what they may do.
import codec
import error
import server/auth
import server/config
import server/http
import server/saved_state
import server/verbs
import ./grants
import ./groups
import ./state { database, Grant, State }

pub const employee_role = 0
pub const auditor_role = 1
pub const administrator_role = 2

pub type Caller = http.SignedIn<Text>
pub type Auditor = verbs.HasRole<Text, auditor_role>  // An administrator passes too.
pub type Administrator = http.Staff<Text>

// Administrators come from a setting, and everyone else from the store. A person's name can't have
// a colon, so an administrator is never taken for a person, and holds no access.
pub fn sign_in(administrators: config.Tokens, request: http.SignInRequest) -> auth.SignIn<Text> {
  if auth.verify_token(request.bearer(), administrators) is some(proof) {
    return auth.by_proof_lookup(proof, known => :found("admin:{known.id}", administrator_role))
  }

  auth.by_hash(request.bearer(), hash => {
    found = database.state().people.find(it => it.token_hash, codec.hex(hash))
    (name, person) = found else return :unknown
    :found(name, if person.is_auditor { auditor_role } else { employee_role })
  })
}

// A token can be withdrawn while a request that used it waits for its turn to write.
pub fn check_still_signed_in(state: State, user: saved_state.AppUser) {
  hash = user.key_hash else return
  if state.people.get(user.id)?.token_hash != hash { fail error.new(401, code: "token_revoked") }
}

fn may_audit(caller: Caller) -> Bool { caller.role >= auditor_role }

pub fn permit_asking_about(caller: Caller, person: Str) {
  claim succeeds == (caller.id == person or caller.role >= auditor_role)

  if caller.id != person and not may_audit(caller) {
    fail error.forbidden("only an auditor can ask about someone else", code: "not_allowed")
  }
}

pub fn permit_listing_grants(state: State, caller: Caller, entitlement: Str, now: Moment) {
  if not (may_audit(caller) or grants.is_owner(state, caller.id, entitlement, now)) {
    fail error.forbidden("only an owner or an auditor can list these", code: "not_allowed")
  }
}

// A grant that the caller has nothing to do with gets 404, as if it didn't exist.
pub fn visible_grant(state: State, caller: Caller, id: Str, now: Moment) -> Grant {
  grant = error.found(state.grants.get(id))
  is_visible = may_audit(caller)
    or grant.made.by == caller.id
    or grants.is_owner(state, caller.id, grant.entitlement, now)
    or (grant.is_live(now) and groups.above(state, [caller.id], now).has(grant.holder))
    or grant.holder == caller.id
  if not is_visible { fail error.not_found() }
  grant
}

pub fn permit_revoking(state: State, caller: Caller, id: Str, now: Moment) {
  grant = visible_grant(state, caller, id, now)
  may_revoke = caller.role == administrator_role
    or grant.made.by == caller.id
    or grants.is_owner(state, caller.id, grant.entitlement, now)
  if not may_revoke {
    fail error.forbidden(
      "only its grantor, an owner or an administrator can revoke a grant",
      code: "not_allowed",
    )
  }
}
