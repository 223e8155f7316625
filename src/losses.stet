// Whose access a change makes end sooner. This compares the state before it with the one after.
import bitset { BitSet }
import json { Json }
import ./cuts { Fallout }
import ./departures { Report }
import ./grants
import ./groups
import ./roster { Block, Roster }
import ./state { Grant, State }

// `until` is none if the access ends at once.
pub data Loss { person: Text, entitlement: Text, until: Moment? }
pub Loss is Json { writes_null = true }

// `shown` has the first few, by person and then entitlement.
pub data Losses { people_affected: Int, shown: List<Loss> }

const max_losses_shown = 200

pub fn of_revocation(before: State, after: State, fallout: Fallout, now: Moment) -> Losses {
  find(before, after, fallout.ended + fallout.shortened, left_out: none, now)
}

// It leaves out the person who departs.
pub fn of_departure(
  before: State,
  after: State,
  report: Report,
  departing: Text,
  now: Moment,
) -> Losses {
  find(before, after, report.ended + report.shortened + trimmed(before, report), departing, now)
}

// A grant as it was before it was cut, or one that's in force afterwards.
data Span { holder: Text, end: Moment, is_kept: Bool }

fn span_of(grant: Grant, is_kept: Bool) -> Span {
  Span { holder: grant.holder, end: grant.ends_at(), is_kept }
}

// `cut_ids` has each grant whose holder may have lost something.
fn find(before: State, after: State, cut_ids: [Text], left_out: Text?, now: Moment) -> Losses {
  var holders = Set<Text>(), cut_spans = Map<Text, List<Span>>()
  for id in cut_ids {
    grant = before.grant(id)
    holders.add(grant.holder)
    cut_spans.get_or_insert(grant.entitlement, []).push(span_of(grant, is_kept: false))
  }

  // Nobody else's groups change, so these serve for both states.
  var people = groups.below(before, holders.keys(), now).keys()
  people.retain(party => before.people.has(party) and left_out != party)
  reached = Roster(before, people, now)

  var affected = BitSet(), shown = List<Loss>()
  for entitlement, cut in cut_spans {
    kept = grants.of_entitlement(after, entitlement, now)
      .map(((_, grant)) => span_of(grant, is_kept: true))
    losers = losers_among(reached, cut + kept)
    affected.add_all(losers.positions)

    // There may be a loss for every person and entitlement, which is too many to keep and sort.
    for position in losers.positions.iter() {
      person = reached.people[position]
      place = shown.partition_point(each => {
        (each.person[..], each.entitlement[..]) < (person[..], entitlement[..])
      })

      if place >= max_losses_shown { break }
      shown.insert(place, Loss { person, entitlement, until: losers.until(position) })
      shown.truncate(max_losses_shown)
    }
  }

  Losses { people_affected: affected.count(), shown }
}

// The grants whose replacements end sooner than they did.
fn trimmed(before: State, report: Report) -> List<Text> {
  report.replaced
    .filter(each => each.ends_at < before.grant(each.old).ends_at())
    .map(each => each.old)
}

// Those whose access to one entitlement ends sooner, and the new ends of those who keep some.
data Losers { positions: BitSet, shortened: List<(Block, Moment)> }

fn Losers.until(self, position: Size) -> Moment? {
  @shortened.first_where(((block, _)) => block.has(position)).map(((_, end)) => end)
}

// The longest span goes first, and a kept one wins a tie. So someone loses access just if a span
// that was cut reaches them before a kept one does.
fn losers_among(roster: Roster, take spans: List<Span>) -> Losers {
  spans.sort_by(span => (span.end, span.is_kept))
  var losing = roster.nobody(), keeping = roster.nobody(), shortened = List<(Block, Moment)>()
  var seen_by_cut = BitSet(), seen_by_kept = BitSet()
  for span in reverse spans {
    if span.is_kept {
      roster.visit_inside(span.holder, edit seen_by_kept, block => {
        bits = block.bits & losing[block.index] & ~keeping[block.index]
        if bits != 0 {
          shortened.push((Block { index: block.index, bits }, span.end))
        }

        keeping[block.index] |= block.bits
      })
    } else {
      roster.visit_inside(span.holder, edit seen_by_cut, block => {
        losing[block.index] |= block.bits & ~keeping[block.index]
      })
    }
  }

  Losers { positions: BitSet.of_words(losing), shortened }
}
