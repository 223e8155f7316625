// Why someone holds an entitlement, or held it in the past.
import graph
import json { Json }
import ./grants
import ./groups
import ./history { Tenure }
import ./paths { Hop }
import ./state { Grant, State }

// Both moments are included, and they may be the same.
pub data Period { first: Moment, last: Moment } where first <= last

// A grant that reached the person, and the first moment of the period at which it did.
pub data Finding { id: Text, grant: Grant, at: Moment }

pub data Ownership { person: Text, since: Moment, added_by: Text }

// The chain starts with the owner's grant, and ends with the one that reached the person.
pub data Reason is Json { at: Moment, owner: Ownership, chain: List<Hop> }

// Each grant of the entitlement that reached the person at some moment of the period, oldest first.
pub fn findings(state: State, person: Str, entitlement: Str, period: Period) -> List<Finding> {
  holders = graph.reachable<Text>([person], member => {
    spells(state, member, period).map(((group, _)) => group)
  })

  candidates = holders.keys()
    .flat_map(holder => grants.ending_after(state, holder, period.first))
    .filter(((_, grant)) => grant.entitlement == entitlement)

  var found = Map<Text, Finding>()
  for part in steady_parts(state, holders.keys(), period) {
    within = groups.above(state, [person], part.first)
    for (id, grant) in candidates {
      at = max(part.first, grant.made.at)
      if at <= part.last and grant.is_live(at) and within.has(grant.holder) and not found.has(id) {
        found[id] = Finding { id, grant, at }
      }
    }
  }

  found.values().sorted_by(finding => finding.id[..])
}

// The groups that a party was directly in at some moment of the period.
fn spells(state: State, member: Str, period: Period) -> List<(Text, Tenure)> {
  state.memberships.all().under(member).to_list().filter_map((((_, group, _), tenure)) => {
    overlaps = tenure.start.at <= period.last and tenure.covers(max(tenure.start.at, period.first))
    if overlaps { (group, tenure) } else { none }
  })
}

// Splits the period wherever one of the parties joined or left a group.
fn steady_parts(state: State, parties: [Text], period: Period) -> List<Period> {
  var starts = Set.of([period.first])
  for (_, tenure) in parties.flat_map(party => spells(state, party, period)) {
    if tenure.start.at > period.first { starts.add(tenure.start.at) }
    if tenure.end is some(end) and end.at <= period.last { starts.add(end.at) }
  }

  in_order = starts.keys().sorted()
  List.filled_by(in_order.size, index => Period {
    first: in_order[index],
    last: in_order.get(index + 1).map(next => next - 1us) else period.last,
  })
}

// A grant, and the person whom the search came to it from.
data Handover { id: Text, grant: Grant, recipient: Text }

// Searches back from the grant to an owner, through grants that last at least as long as it does.
pub fn reason(state: State, person: Str, finding: Finding) -> Reason {
  Finding { id, grant, at } = finding
  var handed_on = Map<Text, Handover>(), seen = Set<Text>(), waiting = Deque<Text>()
  handed_on[grant.made.by] = Handover { id, grant, recipient: person }
  waiting.push_back(grant.made.by)

  while waiting.pop_front() is some(grantor) {
    if history.tenure_at(state.ownerships, grantor, grant.entitlement, at) is some(tenure) {
      owner = Ownership { person: grantor, since: tenure.start.at, added_by: tenure.start.by }
      return Reason { at, owner, chain: chain_from(state, grantor, handed_on, finding) }
    }

    // Grantors tend to share their groups, so don't climb past one that has been searched.
    holders = graph.reachable([grantor], party => {
      if seen.has(party) { [] } else { history.places_of(state.memberships, party, at) }
    })

    for holder in holders {
      if not seen.add(holder) { continue }

      // The oldest goes first, since the order that they're found in changes when one is cut.
      sources =
        grants.made_to(state, holder, at).filter(((_, each)) => can_support(each, grant, at))
      for (source_id, source) in sources.sorted_by(((each_id, _)) => each_id[..]) {
        if handed_on.has(source.made.by) { continue }
        handed_on[source.made.by] = Handover { id: source_id, grant: source, recipient: grantor }
        waiting.push_back(source.made.by)
      }
    }
  }

  panic("every live grant has a chain back to an owner")
}

fn can_support(source: Grant, grant: Grant, at: Moment) -> Bool {
  source.entitlement == grant.entitlement
    and source.may_delegate
    and source.planned_end(at) >= grant.planned_end(at)
}

fn chain_from(
  state: State,
  owner: Str,
  handed_on: Map<Text, Handover>,
  finding: Finding,
) -> List<Hop> {
  var chain = List<Hop>(), grantor: Text = owner
  loop {
    Handover { id, grant, recipient } =
      handed_on.get(grantor) else panic("the search came this way")
    chain.push(paths.hop(state, recipient, id, grant, finding.at))
    if id == finding.id { return chain }
    grantor = recipient
  }
}
