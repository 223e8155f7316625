// Finds the grants that would outlast their grantor's right to delegate.
import ./delegation { may_grant, network_without }
import ./grants
import ./groups
import ./history { is_in_force, is_seated, TenureKey }
import ./state { Grant, State }
import ./support { Link, Links, no_expiry }

// Whether the grantor has the right from `now` until `limit`, and for none of the rest of the
// grant.
pub spec fn is_limit(state: State, grant: Grant, now: Moment, limit: Moment) -> Bool {
  opaque
  every at: Moment {
    if now <= at < grant.ends_at() {
      may_grant(state, grant.made.by, grant.entitlement, at) == (at < limit)
    }
  }
}

// Whether each of these is the id of a live grant, and the moment at which its grantor's right
// ends.
pub spec fn are_limits(state: State, limits: [(Text, Moment)], now: Moment) -> Bool {
  every (id, limit) in limits {
    state.grants.row(id) is some(grant)
      and now <= limit < grant.ends_at()
      and is_limit(state, grant, now, limit)
  }
}

// Whether each grant of the entitlement is among these, unless its grantor has the right for all of
// it.
pub spec fn misses_none(
  state: State,
  limits: [(Text, Moment)],
  entitlement: Text,
  now: Moment,
) -> Bool {
  every id: Text {
    if state.grants.row(id) is some(grant)
        and grant.entitlement == entitlement
        and grant.is_live(now) {
      is_limit(state, grant, now, grant.ends_at()) or any (found, _) in limits { found == id }
    }
  }
}

// Returns each such grant's id, and when it has to end.
pub fn find(state: State, entitlements: [Text], now: Moment) -> List<(Text, Moment)> {
  claim if state.is_dated_by(now) { are_limits(state, result, now) }
  claim if state.is_dated_by(now) {
    every entitlement in entitlements { misses_none(state, result, entitlement, now) }
  }

  var found = List<(Text, Moment)>()
  for entitlement in entitlements { found.append(find_for(state, entitlement, now)) }
  found
}

fn find_for(state: State, entitlement: Text, now: Moment) -> List<(Text, Moment)> {
  claim if state.is_dated_by(now) { are_limits(state, result, now) }
  claim if state.is_dated_by(now) { misses_none(state, result, entitlement, now) }

  live = grants.of_entitlement(state, entitlement, now)
  parties = groups.above(state, grantors_of(live), now)
  rights = rights_among(state, parties, entitlement, live, now)
  prove if state.is_dated_by(now) {
    every (_, grant) in live { is_limit(state, grant, now, limit_of(rights, grant, now)) }
  }

  cut_to(live, rights, now)
}

// When the party's right ends, counting no chain through a grant that `without` made. That's `now`
// if they have none.
pub fn right_ends(
  state: State,
  party: Text,
  entitlement: Text,
  without: Text,
  now: Moment,
) -> Moment {
  claim every at: Moment {
    if state.is_dated_by(now) and now <= at < no_expiry {
      network_without(state, entitlement, at, without).has_right(party) == (at < result)
    }
  }

  live = grants.of_entitlement(state, entitlement, now)
  parties = groups.above(state, grantors_of(live) + [party], now)
  rights_among(state, parties, entitlement, live, now, without).get(party) else now
}

fn grantors_of(live: [(Text, Grant)]) -> List<Text> { live.map(((_, grant)) => grant.made.by) }

fn limit_of(rights: Map<Text, Moment>, grant: Grant, now: Moment) -> Moment {
  min(max(rights.get(grant.made.by) else now, now), grant.ends_at())
}

fn cut_to(live: [(Text, Grant)], rights: Map<Text, Moment>, now: Moment) -> List<(Text, Moment)> {
  claim every (id, limit) in result {
    any (each, grant) in live {
      each == id and limit == limit_of(rights, grant, now) and limit < grant.ends_at()
    }
  }

  claim every (id, grant) in live {
    if limit_of(rights, grant, now) < grant.ends_at() {
      result.has((id, limit_of(rights, grant, now)))
    }
  }

  live
    .filter(((_, grant)) => limit_of(rights, grant, now) < grant.ends_at())
    .map(((id, grant)) => (id, limit_of(rights, grant, now)))
}

spec fn lists_live_grants(
  state: State,
  entitlement: Text,
  live: [(Text, Grant)],
  now: Moment,
) -> Bool {
  (every (id, grant) in live {
    state.grants.row(id) == grant and grant.entitlement == entitlement and grant.is_live(now)
  })
    and every id: Text {
      if state.grants.row(id) is some(grant)
          and grant.entitlement == entitlement
          and grant.is_live(now) {
        live.has((id, grant))
      }
    }
}

spec fn outlasts(rights: Map<Text, Moment>, party: Text, at: Moment) -> Bool {
  rights.get(party) is some(end) and at < end
}

// Whether these parties have every grantor among them, and every group that one of them is in.
spec fn covers_every_chain(
  state: State,
  parties: Set<Text>,
  live: [(Text, Grant)],
  now: Moment,
) -> Bool {
  (every (_, grant) in live { parties.has(grant.made.by) }) and every key: TenureKey {
    if is_in_force(state.memberships, key, now) and parties.has(key.0) { parties.has(key.1) }
  }
}

// When each of these parties' rights ends, counting no grant that `without` made. It only follows
// their own memberships, so a large group costs no more than a small one.
fn rights_among(
  state: State,
  take parties: Set<Text>,
  entitlement: Text,
  live: [(Text, Grant)],
  now: Moment,
  without: Text? = none,
) -> Map<Text, Moment> {
  proved require lists_live_grants(state, entitlement, live, now)
  proved require covers_every_chain(state, parties, live, now)
  claim every at: Moment {
    if state.is_dated_by(now) and now <= at < no_expiry {
      net = network_without(state, entitlement, at, without)
      every party in parties { net.has_right(party) == outlasts(result, party, at) }
    }
  }

  found = links(state, live, without, parties, now)
  owners = found.parties.filter(party => grants.is_owner(state, party, entitlement, now))
  rights = support.rights(owners, found)

  // The search follows every chain that leads to one of the parties.
  prove every at: Moment {
    if state.is_dated_by(now) and now <= at < no_expiry {
      every party: Text {
        if parties.has(party)
            and network_without(state, entitlement, at, without).has_right(party) {
          outlasts(rights, party, at)
        }
      }
    }
  } by {
    prove every owner: Text {
      if parties.has(owner) and network_without(state, entitlement, at, without).is_owner(owner) {
        outlasts(rights, owner, at)
      }
    }

    // Each grant that's a source was given to the search as a link.
    prove every id: Text {
      if state.grants.row(id) is some(grant)
          and network_without(state, entitlement, at, without).is_source(grant) {
        live.has((id, grant)) and parties.has(grant.made.by) and found.has(link_of(grant))
      }
    }

    delegation.along_every_chain(
      network_without(state, entitlement, at, without),
      party => not parties.has(party) or outlasts(rights, party, at),
    )
  }

  prove every at: Moment {
    every party: Text {
      if state.is_dated_by(now) and now <= at and outlasts(rights, party, at) {
        network_without(state, entitlement, at, without).has_right(party)
      }
    }
  } by {
    // Each link that the search was given is a real one.
    delegation.right_flows(network_without(state, entitlement, at, without))
    support.rights_come_from_owners(
      owners,
      found,
      rights,
      each => network_without(state, entitlement, at, without).has_right(each),
      party,
      at,
    )
  }

  rights
}

// `links` writes this out again, so that one slip can't change both it and its claims.
spec fn link_of(grant: Grant) -> Link {
  Link { from: grant.made.by, to: grant.holder, until: grant.ends_at() }
}

fn is_link(grant: Grant, without: Text?) -> Bool { grant.may_delegate and without != grant.made.by }

// A link for each of these grants that passes the right on, and each membership of these parties.
fn links(
  state: State,
  live: [(Text, Grant)],
  without: Text?,
  parties: Set<Text>,
  now: Moment,
) -> Links {
  claim every party in parties { result.parties.has(party) }
  claim every link: Link {
    if result.has(link) {
      (any (_, grant) in live { is_link(grant, without) and link == link_of(grant) })
        or is_seated(state.memberships, link.to, link.from, now)
    }
  }

  claim every (_, grant) in live {
    if is_link(grant, without) { result.has(link_of(grant)) }
  }

  claim every key: TenureKey {
    if is_in_force(state.memberships, key, now) and parties.has(key.0) {
      result.has(Link { from: key.1, to: key.0, until: no_expiry })
    }
  }

  sources = live.filter(((_, grant)) => is_link(grant, without))
  delegations = sources.map(((_, grant)) => Link {
    from: grant.made.by,
    to: grant.holder,
    until: grant.ends_at(),
  })

  listed = parties.keys()
  member_positions = positions_by_group(state, listed, now)
  Links(delegations, listed, member_positions)
}

// For each group that one of the parties is directly in, the positions of those that are.
fn positions_by_group(state: State, parties: [Text], now: Moment) -> Map<Text, List<u32>> {
  claim every group, positions in result {
    every at in positions {
      at < parties.size and is_seated(state.memberships, parties[at], group, now)
    }
  }

  claim every key: TenureKey {
    if is_in_force(state.memberships, key, now) and parties.has(key.0) {
      support.is_member(result, parties, key.0, key.1)
    }
  }

  var by_group = Map<Text, List<u32>>()
  for at, party in parties {
    add_to_each(edit by_group, history.places_of(state.memberships, party, now), u32(at))
  }

  by_group
}

fn add_to_each(edit by_group: Map<Text, List<u32>>, places: [Text], position: u32) {
  claim every group: Text {
    every at: u32 {
      (by_group.get(group) is some(positions) and positions.has(at))
        == (((old by_group).get(group) is some(was) and was.has(at))
          or (at == position and places.has(group)))
    }
  }

  for group in places { by_group.get_or_insert(group, []).push(position) }
}
