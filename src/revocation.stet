// Taking a source away, along with whatever depended solely on it.
//
// A grant isn't tied to the source that it was made from. It stays for as long as its grantor has
// the right to delegate by any chain, and is cut short for good once they don't.
import error
import json { Json }
import ./grants
import ./history { Stamp }
import ./state { Cause, Cut, Grant, State }
import ./unsupported

// The ids of the grants that a change ended, and of those that now end sooner.
pub data Fallout is Json { ended: List<Text> = [], shortened: List<Text> = [] }

pub fn revoke(edit state: State, id: Str, stamp: Stamp) -> Fallout {
  grant = error.found(state.grants.get(id))
  if not grant.is_live(stamp.at) {
    fail error.conflict("that grant has already ended", code: "already_ended")
  }

  var fallout = Fallout {}
  cut_short(edit state, edit fallout, id, Cut { made: stamp, ends_at: stamp.at, cause: :revoked })
  if grant.may_delegate {
    cut_unsupported(edit state, edit fallout, grant.entitlement, :source_revoked(id), stamp)
  }

  fallout
}

pub fn remove_member(edit state: State, member: Str, group: Str, stamp: Stamp) -> Fallout {
  if not history.end_tenure(edit state.memberships, member, group, stamp) {
    fail error.not_found("that isn't a member of the group")
  }

  var fallout = Fallout {}
  for entitlement in delegated_through(state, group, stamp.at) {
    cut_unsupported(edit state, edit fallout, entitlement, :member_removed(member, group), stamp)
  }

  fallout
}

pub fn remove_owner(edit state: State, person: Str, entitlement: Str, stamp: Stamp) -> Fallout {
  if not history.end_tenure(edit state.ownerships, person, entitlement, stamp) {
    fail error.not_found("that isn't an owner of the entitlement")
  }

  var fallout = Fallout {}
  cut_unsupported(edit state, edit fallout, entitlement, :owner_removed(person), stamp)
  fallout
}

// The entitlements that being in this group lets someone delegate.
pub fn delegated_through(state: State, group: Str, at: Moment) -> Set<Text> {
  sources = grants.reaching(state, group, at).filter(((_, grant)) => grant.may_delegate)
  Set.of(sources.map(((_, grant)) => grant.entitlement))
}

fn cut_unsupported(
  edit state: State,
  edit fallout: Fallout,
  entitlement: Str,
  cause: Cause,
  stamp: Stamp,
) {
  for (id, ends_at) in unsupported.find(state, entitlement, stamp.at) {
    cut_short(edit state, edit fallout, id, Cut { made: stamp, ends_at, cause })
  }
}

fn cut_short(edit state: State, edit fallout: Fallout, id: Str, cut: Cut) {
  var grant = state.grants.get(id) else panic("a grant is never deleted")
  grant.cuts.push(cut)
  state.grants.put(id, grant)
  if cut.ends_at == cut.made.at { fallout.ended.push(id) } else { fallout.shortened.push(id) }
}
