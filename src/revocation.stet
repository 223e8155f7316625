// Taking a source away, along with whatever depended solely on it.
//
// A grant isn't tied to the source that it was made from. It stays for as long as its grantor has
// the right to delegate by any chain, and is cut short for good once they don't.
import error
import json { Json }
import ./grants
import ./groups
import ./history { Stamp }
import ./state { Cause, Cut, Grant, State }
import ./support { Link }

// The ids of the grants that a change ended, and of those that now end sooner.
pub data Fallout is Json { ended: List<Text> = [], shortened: List<Text> = [] }

pub fn revoke(edit state: State, id: Str, stamp: Stamp) -> Fallout {
  grant = error.found(state.grants.get(id))
  if not grant.is_live(stamp.at) {
    fail error.conflict("that grant has already ended", code: "already_ended")
  }

  var fallout = Fallout {}
  cut_short(edit state, edit fallout, id, Cut { made: stamp, ends_at: stamp.at, cause: :revoked })
  if grant.may_delegate {
    cut_unsupported(edit state, edit fallout, grant.entitlement, :source_revoked(id), stamp)
  }

  fallout
}

pub fn remove_member(edit state: State, member: Str, group: Str, stamp: Stamp) -> Fallout {
  if not history.end_tenure(edit state.memberships, member, group, stamp) {
    fail error.not_found("that isn't a member of the group")
  }

  var fallout = Fallout {}
  for entitlement in delegated_through(state, group, stamp.at) {
    cut_unsupported(edit state, edit fallout, entitlement, :member_removed(member, group), stamp)
  }

  fallout
}

pub fn remove_owner(edit state: State, person: Str, entitlement: Str, stamp: Stamp) -> Fallout {
  if not history.end_tenure(edit state.ownerships, person, entitlement, stamp) {
    fail error.not_found("that isn't an owner of the entitlement")
  }

  var fallout = Fallout {}
  cut_unsupported(edit state, edit fallout, entitlement, :owner_removed(person), stamp)
  fallout
}

// The entitlements that being in this group lets someone delegate.
pub fn delegated_through(state: State, group: Str, at: Moment) -> Set<Text> {
  sources = grants.reaching(state, group, at).filter(((_, grant)) => grant.may_delegate)
  Set.of(sources.map(((_, grant)) => grant.entitlement))
}

fn cut_unsupported(
  edit state: State,
  edit fallout: Fallout,
  entitlement: Str,
  cause: Cause,
  stamp: Stamp,
) {
  for (id, ends_at) in unsupported(state, entitlement, stamp.at) {
    cut_short(edit state, edit fallout, id, Cut { made: stamp, ends_at, cause })
  }
}

fn cut_short(edit state: State, edit fallout: Fallout, id: Str, cut: Cut) {
  var grant = state.grants.get(id) else panic("a grant is never deleted")
  grant.cuts.push(cut)
  state.grants.put(id, grant)
  if cut.ends_at == cut.made.at { fallout.ended.push(id) } else { fallout.shortened.push(id) }
}

// The live grants that would outlast their grantor's right to delegate, each with when it has to
// end.
pub fn unsupported(state: State, entitlement: Str, now: Moment) -> List<(Text, Moment)> {
  live = grants.of_entitlement(state, entitlement, now)
  owners = history.seated_in(state.ownerships, entitlement, now)
  rights = support.rights(owners, links(state, live, now))
  live.filter_map(((id, grant)) => {
    limit = rights.get(grant.made.by) else now
    if limit < grant.ends_at() { (id, limit) } else { none }
  })
}

// Only the memberships that lead to a grantor matter, so a large group costs no more than a small
// one.
fn links(state: State, live: [(Text, Grant)], now: Moment) -> List<Link> {
  var found = List<Link>()
  for (_, grant) in live {
    if grant.may_delegate {
      found.push(Link { from: grant.made.by, to: grant.holder, until: grant.ends_at() })
    }
  }

  for member in groups.above(state, live.map(((_, grant)) => grant.made.by), now) {
    for group in history.places_of(state.memberships, member, now) {
      found.push(Link { from: group, to: member, until: support.no_expiry })
    }
  }

  found
}
