// Whose access a change makes end sooner. This compares the state before it with the one after.
import json { Json }
import ./cuts { Fallout }
import ./departures { Report }
import ./grants
import ./groups
import ./history
import ./state { State }

// `until` is none if the access ends at once.
pub data Loss { person: Text, entitlement: Text, until: Moment? }
pub Loss is Json { writes_null = true }

// `shown` has the first few, by person and then entitlement.
pub data Losses { people_affected: Int, shown: List<Loss> }

const max_losses_shown = 200

pub fn of_revocation(before: State, after: State, fallout: Fallout, now: Moment) -> Losses {
  find(before, after, fallout.ended + fallout.shortened, left_out: none, now)
}

// It leaves out the person who departs.
pub fn of_departure(
  before: State,
  after: State,
  report: Report,
  departing: Text,
  now: Moment,
) -> Losses {
  find(before, after, report.ended + report.shortened + trimmed(before, report), departing, now)
}

// `cut_ids` has each grant whose holder may have lost something.
fn find(before: State, after: State, cut_ids: [Text], left_out: Text?, now: Moment) -> Losses {
  var holders = Set<Text>(), entitlements = Set<Text>()
  for id in cut_ids {
    grant = before.grant(id)
    holders.add(grant.holder)
    entitlements.add(grant.entitlement)
  }

  // Nobody else's groups change, so these serve for both states.
  reached = groups.below(before, holders.keys(), now).keys()
  people = Set.of(reached.filter(party => before.people.has(party) and left_out != party))
  members = ways_down_to(before, people.keys(), now)

  var affected = Set<Text>(), shown = List<Loss>()
  for entitlement in entitlements {
    ends_after = access_ends(after, entitlement, members, now)
    for person, was in access_ends(before, entitlement, members, now) {
      until = ends_after.get(person)
      if not people.has(person) or until == was { continue }
      affected.add(person)
      keep_if_among_first(edit shown, Loss { person, entitlement, until })
    }
  }

  Losses { people_affected: affected.size, shown }
}

// The grants whose replacements end sooner than they did.
fn trimmed(before: State, report: Report) -> List<Text> {
  report.replaced
    .filter(each => each.ends_at < before.grant(each.old).ends_at())
    .map(each => each.old)
}

// For each group that one of the people is in, its members that lead to them.
fn ways_down_to(state: State, people: [Text], now: Moment) -> Map<Text, List<Text>> {
  var members = Map<Text, List<Text>>()
  for party in groups.above(state, people, now) {
    for group in history.places_of(state.memberships, party, now) {
      members.get_or_insert(group, []).push(party)
    }
  }

  members
}

// When each party's access ends. The longest grant goes first, so each party is visited once.
fn access_ends(
  state: State,
  entitlement: Text,
  members: Map<Text, List<Text>>,
  now: Moment,
) -> Map<Text, Moment> {
  var ends = Map<Text, Moment>()
  held = grants.of_entitlement(state, entitlement, now)
    .map(((_, grant)) => (grant.ends_at(), grant.holder))
  for (end, holder) in held.sorted().reversed() {
    var waiting: List<Text> = [holder]
    while waiting.pop() is some(party) {
      if ends.has(party) { continue }
      ends[party] = end
      if members.get(party) is some(inside) { waiting.extend(inside) }
    }
  }

  ends
}

// There may be a loss for every person and entitlement, which is too many to keep and sort.
fn keep_if_among_first(edit shown: List<Loss>, loss: Loss) {
  place = shown.partition_point(each => {
    (each.person[..], each.entitlement[..]) < (loss.person[..], loss.entitlement[..])
  })

  if place >= max_losses_shown { return }
  shown.insert(place, loss)
  shown.truncate(max_losses_shown)
}
