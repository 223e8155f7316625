// What a departure has to do, in the words that its claims use.
part of departures

spec fn Departure.is_about(self, duty: Text) -> Bool {
  not (@entitlement is some(only) and only != duty)
}

// Whether the departure itself ends the grant.
spec fn Departure.ends(self, grant: Grant) -> Bool {
  (grant.made.by == @person and @is_about(grant.entitlement))
    or (@is_leaving and grant.holder == @person)
}

// Whether it's replaced too, if the successor has the right.
spec fn Departure.passes_on(self, grant: Grant) -> Bool {
  @ends(grant) and not (@is_leaving and grant.holder == @person)
}

// Whether the person's ownerships went to the successor, a leaver's memberships ended, and no other
// seat changed.
spec fn moves_seats(after: State, before: State, departure: Departure, now: Moment) -> Bool {
  (every who: Text {
    every duty: Text {
      is_passed =
        departure.is_about(duty) and is_seated(before.ownerships, departure.person, duty, now)
      is_seated(after.ownerships, who, duty, now)
        == if is_passed and who == departure.person {
          false
        } else {
          is_seated(before.ownerships, who, duty, now) or (is_passed and departure.successor == who)
        }
    }
  })
    and every key: TenureKey {
      every at: Moment {
        if at >= now {
          is_in_force(after.memberships, key, at)
            == (is_in_force(before.memberships, key, at)
              and not (departure.is_leaving and key.0 == departure.person))
        }
      }
    }
}

// Whether the person's own grants ended, and each other one is left with just the moments at which
// its grantor still has a chain to an owner.
spec fn ends_and_cuts(after: State, before: State, departure: Departure, now: Moment) -> Bool {
  (every id: Text {
    if before.grants.row(id) is some(was) {
      after.grants.row(id) is some(grant) and has_same_terms(grant, was)
    }
  })
    and (every id: Text {
      if before.grants.row(id) is some(was) and was.is_live(now) and departure.ends(was) {
        cuts.is_ended_by_departure(after.grants, id)
      }
    })
    and every id: Text {
      every at: Moment {
        if at >= now and before.grants.row(id) is some(was) {
          is_live(after.grants, id, at)
            == (was.is_live(at)
              and not departure.ends(was)
              and may_grant(after, was.made.by, was.entitlement, at))
        }
      }
    }
}

// Whether each new grant is the successor's, in place of one of the person's, and gives no more.
spec fn adds_only_replacements(
  after: Grants,
  before: Grants,
  departure: Departure,
  stamp: Stamp,
) -> Bool {
  every id: Text {
    if before.row(id) is none and after.row(id) is some(grant) {
      is_replacement(grant, before, departure, stamp)
    }
  }
}

spec fn is_replacement(grant: Grant, before: Grants, departure: Departure, stamp: Stamp) -> Bool {
  is_within_another(grant, before)
    and departure.successor == grant.made.by
    and grant.made.at == stamp.at
    and grant.succession is some(succession)
    and succession.handed_over_by == stamp.by
    and before.row(succession.replaces) is some(was)
    and departure.passes_on(was)
}

// Whether a new grant stands in for that one, at that moment.
spec fn is_replaced(after: Grants, before: Grants, old_id: Text, at: Moment) -> Bool {
  any id: Text {
    before.row(id) is none
      and after.row(id) is some(grant)
      and grant.succession is some(succession)
      and succession.replaces == old_id
      and grant.is_live(at)
  }
}

// Whether each of the person's grants is replaced, for all the time that the successor has the
// right.
spec fn replaces_all_it_may(
  after: State,
  before: State,
  departure: Departure,
  now: Moment,
) -> Bool {
  every id: Text {
    every at: Moment {
      if at >= now
          and departure.successor is some(successor)
          and before.grants.row(id) is some(was)
          and was.is_live(at)
          and departure.passes_on(was)
          and may_grant(after, successor, was.entitlement, at) {
        is_replaced(after.grants, before.grants, id, at)
      }
    }
  }
}

spec fn gives_nothing(after: State, before: State, now: Moment) -> Bool {
  every party: Text {
    every duty: Text {
      every at: Moment {
        if at >= now and holds(after, party, duty, at) { holds(before, party, duty, at) }
      }
    }
  }
}

// Whether everyone but a leaver keeps what they held, for as long as the successor may grant it.
spec fn keeps_access_up(after: State, before: State, departure: Departure, now: Moment) -> Bool {
  every party: Text {
    every duty: Text {
      every at: Moment {
        if at >= now
            and departure.successor is some(successor)
            and departure.is_about(duty)
            and may_grant(after, successor, duty, at)
            and holds(before, party, duty, at) {
          holds(after, party, duty, at) or (departure.is_leaving and party == departure.person)
        }
      }
    }
  }
}
