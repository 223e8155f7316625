// Who the caller is, and what they may do.
import codec
import error
import server/auth
import server/config
import server/http
import server/saved_state { Tx }
import server/verbs
import ./cuts { Fallout }
import ./delegation { may_grant }
import ./grants
import ./groups
import ./history { is_seated }
import ./invariants
import ./state { database, Grant, State }

pub const employee_role = 0
pub const auditor_role = 1
pub const administrator_role = 2

pub type Caller = http.SignedIn<Text>
pub type Auditor = verbs.HasRole<Text, auditor_role>  // An administrator passes too.
pub type Administrator = http.Staff<Text>

// Administrators come from a setting, and everyone else from the store. A person's name can't have
// a colon, so an administrator is never taken for a person, and holds no access.
pub fn sign_in(administrators: config.Tokens, request: http.SignInRequest) -> auth.SignIn<Text> {
  if auth.verify_token(request.bearer(), administrators) is some(proof) {
    return auth.by_proof_lookup(proof, known => :found("admin:{known.id}", administrator_role))
  }

  auth.by_hash(request.bearer(), hash => {
    found = database.state().people.find(it => it.token_hash, codec.hex(hash))
    (name, person) = found else return :unknown
    :found(name, if person.is_auditor { auditor_role } else { employee_role })
  })
}

// A token can be withdrawn while a request that used it waits for its turn to write.
pub fn check_still_signed_in(state: State, user: saved_state.AppUser) {
  hash = user.key_hash else return
  if state.people.get(user.id)?.token_hash != hash { fail error.new(401, code: "token_revoked") }
}

// A read that signed in before its caller left may be answered about a moment after that.
pub fn check_still_here(state: State, caller: Caller) {
  if state.has_left(caller.id) { fail error.new(401, code: "token_revoked") }
}

fn may_audit(role: Int) -> Bool { role >= auditor_role }

pub fn permit_asking_about(caller: Caller, person: Str) {
  claim succeeds == (caller.id == person or caller.role >= auditor_role)

  if caller.id != person and not may_audit(caller.role) {
    fail error.forbidden("only an auditor can ask about someone else", code: "not_allowed")
  }
}

pub fn permit_listing_grants(state: State, caller: Caller, entitlement: Text, now: Moment) {
  claim succeeds
    == (caller.role >= auditor_role or is_seated(state.ownerships, caller.id, entitlement, now))

  if not (may_audit(caller.role) or grants.is_owner(state, caller.id, entitlement, now)) {
    fail error.forbidden("only an owner or an auditor can list these", code: "not_allowed")
  }
}

// An employee sees the grants that they made, that they were given, that they share now through a
// group, or whose entitlement they own.
pub spec fn may_see(state: State, user: Text, role: Int, grant: Grant, now: Moment) -> Bool {
  role >= auditor_role
    or user == grant.made.by
    or user == grant.holder
    or (grant.is_live(now) and groups.is_inside(state, user, grant.holder, now))
    or is_seated(state.ownerships, user, grant.entitlement, now)
}

// A grant that the user has nothing to do with gets 404, as if it didn't exist.
pub fn visible_grant(state: State, user: Text, role: Int, id: Text, now: Moment) -> Grant {
  claim succeeds == (state.grants.row(id) is some(grant) and may_see(state, user, role, grant, now))
  claim if succeeds { state.grants.row(id) == result }

  grant = error.found(state.grants.get(id))
  is_visible = may_audit(role)
    or grant.made.by == user
    or grants.is_owner(state, user, grant.entitlement, now)
    or (grant.is_live(now) and groups.above(state, [user], now).has(grant.holder))
    or grant.holder == user
  if not is_visible { fail error.not_found() }
  grant
}

pub spec fn may_revoke(state: State, user: Text, role: Int, grant: Grant, now: Moment) -> Bool {
  role == administrator_role
    or user == grant.made.by
    or is_seated(state.ownerships, user, grant.entitlement, now)
}

// Whether the caller may end all of the entitlement's grants.
pub fn is_in_charge(state: State, tx: Tx, entitlement: Text, now: Moment) -> Bool {
  claim result
    == (tx.role == administrator_role or is_seated(state.ownerships, tx.user_id, entitlement, now))

  tx.role == administrator_role or grants.is_owner(state, tx.user_id, entitlement, now)
}

pub fn permit_revoking(state: State, tx: Tx, id: Text, now: Moment) {
  claim succeeds
    == (state.grants.row(id) is some(grant) and may_revoke(state, tx.user_id, tx.role, grant, now))

  grant = visible_grant(state, tx.user_id, tx.role, id, now)
  if grant.made.by != tx.user_id and not is_in_charge(state, tx, grant.entitlement, now) {
    fail error.forbidden(
      "only its grantor, an owner or an administrator can revoke a grant",
      code: "not_allowed",
    )
  }
}

// Whether a preview may say who would lose the entitlement if these grants of it were cut. Even a
// count would tell a grantor whether a colleague holds it by a grant that they can't see.
pub fn may_see_losses(
  state: State,
  tx: Tx,
  entitlement: Text,
  fallout: Fallout,
  now: Moment,
) -> Bool {
  may_audit(tx.role)
    or grants.is_owner(state, tx.user_id, entitlement, now)
    or (fallout.ended + fallout.shortened).all(id => state.grant(id).holder == tx.user_id)
}

// The routes ask for an administrator too, but a proof only sees what the change itself tests.
pub fn permit_departure(tx: Tx) {
  claim succeeds == (tx.role == administrator_role)

  if tx.role != administrator_role { fail error.forbidden() }
}

// Whether each new grant is in the user's own name, or else is a replacement that the user handed
// over as an administrator, and gives no more than the grant that it replaces.
pub spec fn grants_only_as(after: State, before: State, user: Text, role: Int) -> Bool {
  every id: Text {
    if before.grants.row(id) is none and after.grants.row(id) is some(grant) {
      match grant.succession {
        none => grant.made.by == user
        some(succession) => {
          role == administrator_role
            and succession.handed_over_by == user
            and invariants.is_within_another(grant, before.grants)
        }
      }
    }
  }
}

// Whether each grant has kept all the time for which its grantor still has the right, unless it was
// itself revoked, by someone who may, or an administrator's departure of its grantor or holder
// ended it.
pub spec fn takes_only_by_right(after: State, before: State, user: Text, role: Int) -> Bool {
  every id: Text {
    every at: Moment {
      if before.grants.row(id) is some(was)
          and was.is_live(at)
          and may_grant(after, was.made.by, was.entitlement, at) {
        cuts.is_live(after.grants, id, at)
          or (cuts.is_revoked(after.grants, id)
            and may_revoke(before, user, role, was, after.last_change_at))
          or (role == administrator_role and cuts.is_ended_by_departure(after.grants, id))
      }
    }
  }
}
