// Why someone holds an entitlement, or held it in the past.
import graph
import json { Json }
import ./grants
import ./groups
import ./history { Tenure }
import ./paths { Hop }
import ./state { Grant, State }
import ./whereabouts { Whereabouts }

// Both moments are included, and they may be the same.
pub data Period { first: Moment, last: Moment } where first <= last

// A grant that reached the person, and the first moment of the period at which it did.
pub data Finding { id: Text, grant: Grant, at: Moment }

pub data Ownership { person: Text, since: Moment, added_by: Text }

// The chain starts with the owner's grant, and ends with the one that reached the person.
pub data Reason is Json { at: Moment, owner: Ownership, chain: List<Hop> }

// A membership that was in force at some moment of a period.
data GroupTenure { member: Text, group: Text, tenure: Tenure }

// A grant is named by its position among the candidates.
type Event = removed(member: Text, group: Text) | added(member: Text, group: Text) | granted(Size)

// Each grant of the entitlement that reached the person at some moment of the period, oldest first.
// It goes through the period once, and follows just what each event changes.
pub fn findings(state: State, person: Str, entitlement: Str, period: Period) -> List<Finding> {
  var memberships = List<GroupTenure>()
  holders = graph.reachable<Text>([person], member => {
    own = memberships_of(state, member, period)
    memberships.extend(own)
    own.map(each => each.group)
  })

  candidates = holders.keys()
    .flat_map(holder => grants.ending_after(state, holder, period.first))
    .filter(((_, grant)) => grant.entitlement == entitlement and grant.made.at <= period.last)

  var found = List<Finding>(), whereabouts = Whereabouts(person)
  var waiting = Map<Text, List<Size>>()  // by holder, the grants that haven't reached them yet
  for (at, event) in events(leading_to(candidates, memberships), candidates, period) {
    reached: List<Text> = match event {
      :removed(member, group) => {
        whereabouts.remove_member(member, group)
        continue
      }
      :added(member, group) => whereabouts.add_member(member, group)
      :granted(position) => {
        holder = candidates[position].1.holder
        waiting.get_or_insert(holder, []).push(position)
        if whereabouts.is_inside(holder) { [holder] } else { [] }
      }
    }

    for position in reached.flat_map(holder => waiting.swap_remove(holder) else []) {
      (id, grant) = candidates[position]
      if grant.is_live(at) { found.push(Finding { id, grant, at }) }
    }
  }

  found.sort_by(finding => finding.id[..])
  found
}

fn memberships_of(state: State, member: Str, period: Period) -> List<GroupTenure> {
  state.memberships.all().under(member).to_list().filter_map((((_, group, _), tenure)) => {
    overlaps = tenure.start.at <= period.last and tenure.covers(max(tenure.start.at, period.first))
    if overlaps { GroupTenure { member, group, tenure } } else { none }
  })
}

// The memberships that could carry one of the grants.
fn leading_to(candidates: [(Text, Grant)], memberships: [GroupTenure]) -> List<GroupTenure> {
  by_group = memberships.group_by(each => each.group)
  inside = graph.reachable(candidates.map(((_, grant)) => grant.holder), group => {
    by_group.get(group).map(own => own.map(each => each.member)) else []
  })

  memberships.filter(each => inside.has(each.group))
}

// They're in order, and what came before the period is dated at its start. A membership is over at
// the moment that it ends, so that goes ahead of anything else at the same moment.
fn events(
  memberships: [GroupTenure],
  candidates: [(Text, Grant)],
  period: Period,
) -> List<(Moment, Event)> {
  var all = List<(Moment, Event)>()
  for GroupTenure { member, group, tenure } in memberships {
    all.push((max(tenure.start.at, period.first), :added(member, group)))
    if tenure.end is some(end) and end.at <= period.last {
      all.push((end.at, :removed(member, group)))
    }
  }

  for position, (_, grant) in candidates {
    all.push((max(grant.made.at, period.first), :granted(position)))
  }

  all.sort_by(((at, event)) => (at, event is not :removed(_, _)))
  all
}

// A grant, and the person whom the search came to it from.
data ChainStep { id: Text, grant: Grant, recipient: Text }

// Searches back from the grant to an owner, through grants that last at least as long as it does.
pub fn reason(state: State, person: Str, finding: Finding) -> Reason {
  Finding { id, grant, at } = finding
  var steps = Map<Text, ChainStep>(), seen = Set<Text>(), waiting = Deque<Text>()
  steps[grant.made.by] = ChainStep { id, grant, recipient: person }
  waiting.push_back(grant.made.by)

  while waiting.pop_front() is some(grantor) {
    if history.tenure_at(state.ownerships, grantor, grant.entitlement, at) is some(tenure) {
      owner = Ownership { person: grantor, since: tenure.start.at, added_by: tenure.start.by }
      return Reason { at, owner, chain: chain_from(state, grantor, steps, finding) }
    }

    // Grantors tend to share their groups, so don't climb past one that has been searched.
    holders = graph.reachable([grantor], party => {
      if seen.has(party) { [] } else { history.places_of(state.memberships, party, at) }
    })

    for holder in holders {
      if not seen.add(holder) { continue }

      // The oldest goes first, since the order that they're found in changes when one is cut.
      sources =
        grants.made_to(state, holder, at).filter(((_, each)) => can_support(each, grant, at))
      for (source_id, source) in sources.sorted_by(((each_id, _)) => each_id[..]) {
        if steps.has(source.made.by) { continue }
        steps[source.made.by] = ChainStep { id: source_id, grant: source, recipient: grantor }
        waiting.push_back(source.made.by)
      }
    }
  }

  panic("every live grant has a chain back to an owner")
}

fn can_support(source: Grant, grant: Grant, at: Moment) -> Bool {
  source.entitlement == grant.entitlement
    and source.may_delegate
    and source.planned_end(at) >= grant.planned_end(at)
}

fn chain_from(
  state: State,
  owner: Str,
  steps: Map<Text, ChainStep>,
  finding: Finding,
) -> List<Hop> {
  var chain = List<Hop>(), grantor: Text = owner
  loop {
    ChainStep { id, grant, recipient } = steps.get(grantor) else panic("the search came this way")
    chain.push(paths.hop(state, recipient, id, grant, finding.at))
    if id == finding.id { return chain }
    grantor = recipient
  }
}
