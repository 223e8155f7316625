// The paths by which access reaches a person, as clients see them. Each is described as it stood at
// the moment that's asked about.
import json { Json }
import ./grants
import ./groups
import ./history
import ./state { Grant, State }

pub data Membership { member: Text, group: Text, since: Moment, added_by: Text }

// A grant, and the memberships that carry it from its holder down to one person.
pub data Hop is Json {
  grant: Text,
  from: Text,
  to: Text,
  through: List<Membership>,
  may_delegate: Bool,
  granted_at: Moment,
  ends_at: Moment,
  replaces: Text? = none,
  handed_over_by: Text? = none,
}

// One entitlement that a person holds. `paths` has those that last longest.
pub data Holding is Json {
  entitlement: Text,
  until: Moment,
  may_delegate_until: Moment?,
  path_count: Int,
  paths: List<Hop>,
}

const max_paths_shown = 10

// For each group that a person is in, the membership on a shortest way down to them.
type WaysDown { person: Text, at: Moment, next: Map<Text, Membership> }

fn WaysDown.new(state: State, person: Str, at: Moment) -> WaysDown {
  var next = Map<Text, Membership>()
  for member in groups.above(state, [person], at) {
    for group in history.places_of(state.memberships, member, at) {
      if next.has(group) { continue }
      tenure = history.tenure_at(state.memberships, member, group, at) else panic("just found")
      next[group] = Membership { member, group, since: tenure.start.at, added_by: tenure.start.by }
    }
  }

  WaysDown { person, at, next }
}

fn WaysDown.hop(self, id: Str, grant: Grant) -> Hop {
  var through = List<Membership>(), party = grant.holder
  while party != @person {
    membership = @next.get(party) else panic("the grant doesn't reach this person")
    through.push(membership)
    party = membership.member
  }

  Hop {
    grant: id,
    from: grant.made.by,
    to: grant.holder,
    through,
    may_delegate: grant.may_delegate,
    granted_at: grant.made.at,
    ends_at: grant.planned_end(@at),
    replaces: grant.succession?.replaces,
    handed_over_by: grant.succession?.handed_over_by,
  }
}

// The grant has to reach the person.
pub fn hop(state: State, person: Str, id: Str, grant: Grant, at: Moment) -> Hop {
  is_direct = grant.holder == person
  ways = if is_direct { WaysDown { person, at, next: Map() } } else { WaysDown(state, person, at) }
  ways.hop(id, grant)
}

// All that a person holds, in the order of the entitlements' names.
pub fn holdings(state: State, person: Text, at: Moment) -> List<Holding> {
  claim every holding in result { grants.holds(state, person, holding.entitlement, at) }
  claim every entitlement: Text {
    if grants.holds(state, person, entitlement, at) {
      any holding in result { holding.entitlement == entitlement }
    }
  }

  ways = WaysDown(state, person, at)
  var found = List<Holding>()
  for entitlement, held in grants.reaching(state, person, at)
      .group_by(((_, grant)) => grant.entitlement) {
    // The id settles a tie, since the order that they're found in changes when one is cut.
    longest_first = held.sorted_by(((id, grant)) => (grant.planned_end(at), id[..])).reversed()
    source = longest_first.first_where(((_, grant)) => grant.may_delegate)
    found.push(Holding {
      entitlement,
      until: longest_first[0].1.planned_end(at),
      may_delegate_until: source.map(((_, grant)) => grant.planned_end(at)),
      path_count: held.size,
      paths: longest_first.first_items(max_paths_shown).map(((id, grant)) => ways.hop(id, grant)),
    })
  }

  found.sorted_by(holding => holding.entitlement[..])
}
