// What it means to have the right to hand out an entitlement. Only claims use this, so it shares
// nothing with the searches that they're about.
import ./groups { Depth, is_inside }
import ./history { is_in_force, is_seated, TenureKey, Tenures }
import ./state { Grant, Grants, State }

// All that the right to one entitlement depends on, at one moment.
pub spec data Network {
  ownerships: Tenures,
  memberships: Tenures,
  grants: Grants,
  entitlement: Text,
  at: Moment,
  without: Text? = none,  // someone whose grants don't count
}

pub spec fn network(state: State, entitlement: Text, at: Moment) -> Network {
  Network {
    ownerships: state.ownerships,
    memberships: state.memberships,
    grants: state.grants,
    entitlement,
    at,
  }
}

pub spec fn network_without(
  state: State,
  entitlement: Text,
  at: Moment,
  without: Text?,
) -> Network {
  Network { ..network(state, entitlement, at), without }
}

pub spec fn Network.is_owner(self, party: Text) -> Bool {
  is_seated(@ownerships, party, @entitlement, @at)
}

pub spec fn Network.is_source(self, grant: Grant) -> Bool {
  grant.entitlement == @entitlement
    and grant.may_delegate
    and grant.is_live(@at)
    and @without != grant.made.by
}

// Whether the party is an owner, or is at most `depth` links from one. A link is a grant that
// allows delegation, or a membership. A chain has to start at an owner, so a circle isn't one.
pub spec fn Network.has_chain(self, party: Text, depth: Int) -> Bool {
  decreases depth

  if @is_owner(party) { return true }
  if depth <= 0 { return false }
  is_delegated = any id: Text {
    @grants.row(id) is some(grant)
      and @is_source(grant)
      and grant.holder == party
      and @has_chain(grant.made.by, depth - 1)
  }

  is_delegated or any key: TenureKey {
    key.0 == party and is_in_force(@memberships, key, @at) and @has_chain(key.1, depth - 1)
  }
}

pub spec fn Network.has_right(self, party: Text) -> Bool {
  opaque
  any depth: Depth { depth.count >= 0 and @has_chain(party, depth.count) }
}

pub spec fn may_grant(state: State, party: Text, entitlement: Text, at: Moment) -> Bool {
  network(state, entitlement, at).has_right(party)
}

proof fn chain_shows_right(net: Network, party: Text, depth: Depth) {
  claim if depth.count >= 0 and net.has_chain(party, depth.count) { net.has_right(party) }
}

// Owners have the right, and each link passes it on.
pub proof fn right_flows(net: Network) {
  claim every owner: Text {
    if net.is_owner(owner) { net.has_right(owner) }
  } by {
    chain_shows_right(net, owner, Depth { count: 0 })
  }

  claim every id: Text {
    if net.grants.row(id) is some(grant) and net.is_source(grant) and net.has_right(grant.made.by) {
      net.has_right(grant.holder)
    }
  } by {
    if net.grants.row(id) is some(source) {
      prove every depth: Depth {
        if depth.count >= 0 and net.has_chain(source.made.by, depth.count) {
          net.has_right(source.holder)
        }
      } by {
        chain_shows_right(net, source.holder, Depth { count: depth.count + 1 })
      }
    }
  }

  claim every key: TenureKey {
    if is_in_force(net.memberships, key, net.at) and net.has_right(key.1) { net.has_right(key.0) }
  } by {
    prove every depth: Depth {
      if depth.count >= 0 and net.has_chain(key.1, depth.count) { net.has_right(key.0) }
    } by {
      chain_shows_right(net, key.0, Depth { count: depth.count + 1 })
    }
  }
}

// Whether this is true of the owners, and each link that carries the right carries this too.
pub spec fn Network.passes_on(self, is_true_of: fn(Text) -> Bool) -> Bool {
  (every owner: Text {
    if @is_owner(owner) { is_true_of(owner) }
  })
    and (every id: Text {
      if @grants.row(id) is some(grant)
          and @is_source(grant)
          and @has_right(grant.made.by)
          and is_true_of(grant.made.by) {
        is_true_of(grant.holder)
      }
    })
    and every key: TenureKey {
      if is_in_force(@memberships, key, @at) and is_true_of(key.1) { is_true_of(key.0) }
    }
}

proof fn along_one_chain(net: Network, is_true_of: fn(Text) -> Bool, party: Text, depth: Int) {
  require net.passes_on(is_true_of), depth >= 0
  claim if net.has_chain(party, depth) { is_true_of(party) }
  decreases depth

  if depth > 0 {
    prove every earlier: Text {
      if net.has_chain(earlier, depth - 1) { is_true_of(earlier) and net.has_right(earlier) }
    } by {
      along_one_chain(net, is_true_of, earlier, depth - 1)
    }
  }
}

// Induction over chains: what's passed on is true of everyone who has the right.
pub proof fn along_every_chain(net: Network, is_true_of: fn(Text) -> Bool) {
  require net.passes_on(is_true_of)
  claim every party: Text {
    if net.has_right(party) { is_true_of(party) }
  } by {
    prove every depth: Depth {
      if depth.count >= 0 and net.has_chain(party, depth.count) { is_true_of(party) }
    } by {
      along_one_chain(net, is_true_of, party, depth.count)
    }
  }
}

// Whether the other network has this one's owners, and each of its links that would carry the right
// there.
pub spec fn Network.carries_over_to(self, other: Network) -> Bool {
  (every owner: Text {
    if @is_owner(owner) { other.is_owner(owner) }
  })
    and (every id: Text {
      if @grants.row(id) is some(grant) and @is_source(grant) and @has_right(grant.made.by) {
        other.grants.row(id) is some(same)
          and other.is_source(same)
          and same.holder == grant.holder
          and same.made.by == grant.made.by
      }
    })
    and every key: TenureKey {
      if is_in_force(@memberships, key, @at) and other.has_right(key.1) {
        is_in_force(other.memberships, key, other.at)
      }
    }
}

pub proof fn rights_carry_over(net: Network, other: Network) {
  require net.carries_over_to(other)
  claim every party: Text {
    if net.has_right(party) { other.has_right(party) }
  }

  right_flows(other)
  along_every_chain(net, party => other.has_right(party))
}
