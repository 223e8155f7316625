// What each step of a departure does, and why they add up to its rules.
part of departures

import ./support

// Whether the only differences are that the successor now owns these.
spec fn adds_owner(
  after: Tenures,
  before: Tenures,
  successor: Text,
  duties: [Text],
  stamp: Stamp,
) -> Bool {
  (every duty in duties { is_seated(after, successor, duty, stamp.at) }) and every key: TenureKey {
    after.row(key) == before.row(key)
      or (before.row(key) is none
        and key.0 == successor
        and duties.has(key.1)
        and after.row(key) == Tenure { start: stamp })
  }
}

// Whether the successor has the right, by a chain through none of the person's grants.
spec fn successor_may_grant(state: State, departure: Departure, duty: Text, at: Moment) -> Bool {
  departure.successor is some(successor)
    and network_without(state, duty, at, departure.person).has_right(successor)
}

spec fn is_successors_limit(
  state: State,
  departure: Departure,
  duty: Text,
  now: Moment,
  limit: Moment,
) -> Bool {
  every at: Moment {
    if now <= at < support.no_expiry {
      successor_may_grant(state, departure, duty, at) == (at < limit)
    }
  }
}

spec fn is_planned(each: Replacement, state: State, departure: Departure, now: Moment) -> Bool {
  departure.successor is not none
    and state.grants.row(each.old) is some(was)
    and was.is_live(now)
    and departure.passes_on(was)
    and each.ends_at <= was.ends_at()
    and every at: Moment {
      if now <= at < was.ends_at() {
        successor_may_grant(state, departure, was.entitlement, at) == (at < each.ends_at)
      }
    }
}

spec fn plans_for(
  planned: [Replacement],
  id: Text,
  state: State,
  departure: Departure,
  now: Moment,
) -> Bool {
  every at: Moment {
    if at >= now
        and state.grants.row(id) is some(was)
        and was.is_live(at)
        and departure.passes_on(was)
        and successor_may_grant(state, departure, was.entitlement, at) {
      any each in planned { each.old == id }
    }
  }
}

spec fn is_plan(planned: [Replacement], state: State, departure: Departure, now: Moment) -> Bool {
  (every each in planned { is_planned(each, state, departure, now) })
    and every id: Text { plans_for(planned, id, state, departure, now) }
}

// Whether the only differences are these replacements.
spec fn adds_planned(
  after: Grants,
  before: Grants,
  planned: [Replacement],
  departure: Departure,
  stamp: Stamp,
) -> Bool {
  (every each in planned {
    before.row(each.new) is none
      and after.row(each.new) is some(grant)
      and grant.succession?.replaces == each.old
      and grant.ends_at() == each.ends_at
      and is_replacement(grant, before, departure, stamp)
  })
    and every id: Text {
      after.row(id) == before.row(id) or any each in planned { each.new == id }
    }
}

proof fn planned_are_sound(
  after: State,
  before: State,
  planned: [Replacement],
  departure: Departure,
  stamp: Stamp,
) {
  require is_ready(before, stamp), is_plan(planned, before, departure, stamp.at)
  require invariants.is_same_but_for_grants(after, before)
  require adds_planned(after.grants, before.grants, planned, departure, stamp)
  claim is_sound_change(after, before, stamp)

  prove every duty: Text {
    every at: Moment {
      if departure.successor is some(successor)
          and successor_may_grant(before, departure, duty, at) {
        may_grant(before, successor, duty, at)
      }
    }
  } by {
    delegation.rights_carry_over(
      network_without(before, duty, at, departure.person),
      network(before, duty, at),
    )
  }

  invariants.after_replacements(after, before, stamp)
}

// Whether the only differences in the seats are that the person's have ended.
spec fn ends_seats(after: State, before: State, departure: Departure, stamp: Stamp) -> Bool {
  (every key: TenureKey {
    is_lost = key.0 == departure.person
      and departure.is_about(key.1)
      and is_in_force(before.ownerships, key, stamp.at)
    after.ownerships.row(key)
      == if is_lost {
        history.ended(before.ownerships.row(key), stamp)
      } else {
        before.ownerships.row(key)
      }
  })
    and every key: TenureKey {
      is_lost = key.0 == departure.person
        and departure.is_leaving
        and is_in_force(before.memberships, key, stamp.at)
      after.memberships.row(key)
        == if is_lost {
          history.ended(before.memberships.row(key), stamp)
        } else {
          before.memberships.row(key)
        }
    }
}

// Only the person's own right depended on what they lost, unless they had passed it on.
proof fn others_keep_support(
  after: State,
  before: State,
  departure: Departure,
  weakened: [Text],
  stamp: Stamp,
) {
  require is_ready(before, stamp), is_person(before, departure.person)
  require ends_seats(after, before, departure, stamp)
  require every id: Text {
    if before.grants.row(id) is some(was) and was.is_live(stamp.at) and departure.ends(was) {
      cuts.ends_at(after.grants, id) == stamp.at
        and (weakened.has(was.entitlement) or not was.may_delegate)
    } else {
      after.grants.row(id) == before.grants.row(id)
    }
  }

  claim cuts.are_others_supported(after, weakened, stamp.at)

  prove every duty: Text {
    every at: Moment {
      if at >= stamp.at and not weakened.has(duty) {
        every party: Text {
          if may_grant(before, party, duty, at) {
            may_grant(after, party, duty, at)
              or (party == departure.person and departure.is_about(duty))
          }
        }
      }
    }
  } by {
    delegation.right_flows(network(after, duty, at))
    delegation.along_every_chain(
      network(before, duty, at),
      party => may_grant(after, party, duty, at)
        or (party == departure.person and departure.is_about(duty)),
    )
  }
}

// The successor's right afterwards is the one that the plan went by. A replacement adds nothing to
// it, since that would be a circle.
proof fn successors_right_stays(
  after: State,
  passed: State,
  departure: Departure,
  successor: Text,
  duty: Text,
  stamp: Stamp,
  at: Moment,
) {
  require is_ready(passed, stamp), is_person(passed, departure.person), at >= stamp.at
  require departure.successor == successor, successor != departure.person, departure.is_about(duty)
  require ends_seats(after, passed, departure, stamp),
    ends_and_cuts(after, passed, departure, stamp.at)
  require adds_only_replacements(after.grants, passed.grants, departure, stamp)
  claim may_grant(after, successor, duty, at) == successor_may_grant(passed, departure, duty, at)

  (planned, left) = (network_without(passed, duty, at, departure.person), network(after, duty, at))
  delegation.right_flows(planned)
  delegation.right_flows(left)
  delegation.along_every_chain(planned, party => party == departure.person or left.has_right(party))
  delegation.along_every_chain(
    left,
    party => planned.has_right(party) or planned.has_right(successor),
  )
}

// In `passed` the successor has the ownerships, and in `doubled` the replacements too.
proof fn replacements_stay(
  after: State,
  doubled: State,
  passed: State,
  departure: Departure,
  planned: [Replacement],
  stamp: Stamp,
) {
  require is_ready(passed, stamp),
    is_person(passed, departure.person),
    departure.successor != departure.person
  require is_plan(planned, passed, departure, stamp.at)
  require adds_planned(doubled.grants, passed.grants, planned, departure, stamp)
  require ends_seats(after, passed, departure, stamp)
  require ends_and_cuts(after, doubled, departure, stamp.at),
    ends_and_cuts(after, passed, departure, stamp.at)
  require adds_only_replacements(after.grants, passed.grants, departure, stamp)
  claim replaces_all_it_may(after, passed, departure, stamp.at)

  if departure.successor is some(successor) {
    prove every duty: Text {
      every at: Moment {
        if at >= stamp.at and departure.is_about(duty) {
          may_grant(after, successor, duty, at) == successor_may_grant(passed, departure, duty, at)
        }
      }
    } by {
      successors_right_stays(after, passed, departure, successor, duty, stamp, at)
    }

    prove every each in planned {
      every at: Moment {
        if stamp.at <= at < each.ends_at {
          is_live(after.grants, each.new, at)
            and is_replaced(after.grants, passed.grants, each.old, at)
        }
      }
    }
  }
}

proof fn nobody_gains(after: State, before: State, departure: Departure, stamp: Stamp) {
  require moves_seats(after, before, departure, stamp.at),
    ends_and_cuts(after, before, departure, stamp.at)
  require adds_only_replacements(after.grants, before.grants, departure, stamp)
  claim gives_nothing(after, before, stamp.at)

  prove every at: Moment {
    if at >= stamp.at {
      every party: Text {
        every duty: Text {
          if holds(after, party, duty, at) { holds(before, party, duty, at) }
        }
      }
    }
  } by {
    invariants.paths_remain(after, at, before, at)
  }
}

proof fn nobody_loses(after: State, before: State, departure: Departure, stamp: Stamp) {
  require is_ready(before, stamp), is_ready(after, stamp), is_person(before, departure.person)
  require moves_seats(after, before, departure, stamp.at),
    ends_and_cuts(after, before, departure, stamp.at)
  require adds_only_replacements(after.grants, before.grants, departure, stamp)
  require replaces_all_it_may(after, before, departure, stamp.at)
  claim keeps_access_up(after, before, departure, stamp.at)

  if departure.successor is some(successor) {
    prove every party: Text {
      every duty: Text {
        every at: Moment {
          if at >= stamp.at
              and departure.is_about(duty)
              and may_grant(after, successor, duty, at)
              and not (departure.is_leaving and party == departure.person)
              and holds(before, party, duty, at) {
            holds(after, party, duty, at)
          }
        }
      }
    } by {
      // Whoever had the right still has it, apart from the person.
      delegation.right_flows(network(after, duty, at))
      delegation.along_every_chain(
        network(before, duty, at),
        each => each == departure.person or may_grant(after, each, duty, at),
      )

      // No path through groups goes by way of a leaver.
      nesting.inside_rises(after, party, at)
      nesting.along_every_path(
        before,
        each => is_inside(after, party, each, at)
          and not (departure.is_leaving and each == departure.person),
        party,
        at,
      )
    }
  }
}
