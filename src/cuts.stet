// Cutting grants short, and keeping count of what that ended.
import json { Json }
import ./delegation { may_grant, network }
import ./history { Stamp }
import ./state { Cause, Cut, Grant, Grants, State }
import ./unsupported { is_limit }

// The ids of the grants that a change ended, and of those that now end sooner.
pub data Fallout is Json { ended: List<Text> = [], shortened: List<Text> = [] }

pub spec fn is_live(grants: Grants, id: Text, at: Moment) -> Bool {
  grants.row(id) is some(grant) and grant.is_live(at)
}

pub spec fn is_revoked(grants: Grants, id: Text) -> Bool {
  grants.row(id) is some(grant) and grant.cuts.last() is some(cut) and cut.cause is :revoked
}

// Whether its grantor handed it over, or its grantor or its holder left.
pub spec fn is_ended_by_departure(grants: Grants, id: Text) -> Bool {
  grants.row(id) is some(grant) and grant.cuts.last() is some(cut) and match cut.cause {
    :handed_over(person) => person == grant.made.by
    :person_left(person) => person == grant.made.by or person == grant.holder
    else => false
  }
}

// Whether these are the same grants, except that some end sooner, though not before `now`.
pub spec fn are_cut_from(after: Grants, before: Grants, now: Moment) -> Bool {
  every id: Text {
    match (before.row(id), after.row(id)) {
      (some(was), some(grant)) => {
        grant == was or (has_same_past(grant, was, now) and now <= grant.ends_at() < was.ends_at())
      }
      (none, none) => true
      else => false
    }
  }
}

pub spec fn has_same_terms(grant: Grant, was: Grant) -> Bool {
  grant.entitlement == was.entitlement
    and grant.holder == was.holder
    and grant.may_delegate == was.may_delegate
    and grant.made == was.made
    and grant.succession == was.succession
}

// Whether they also had the same end in view at each moment before `now`.
pub spec fn has_same_past(grant: Grant, was: Grant, now: Moment) -> Bool {
  has_same_terms(grant, was) and every at: Moment {
    if at < now { grant.planned_end(at) == was.planned_end(at) }
  }
}

pub fn cut_short(edit grants: Grants, edit fallout: Fallout, id: Text, cut: Cut) {
  claim grants.differs_only_at(old grants, id)
  claim (old grants).row(id) is some(was)
    and grants.row(id) is some(grant)
    and has_same_past(grant, was, cut.made.at)
    and grant.cuts.last() == cut
  claim every each: Text {
    fallout.ended.has(each)
      == ((old fallout).ended.has(each) or (each == id and cut.ends_at == cut.made.at))
  }

  claim every each: Text {
    fallout.shortened.has(each)
      == ((old fallout).shortened.has(each) or (each == id and cut.ends_at != cut.made.at))
  }

  var grant = grants.get(id) else panic("a grant is never deleted")
  grant.cuts.push(cut)
  grants.put(id, grant)
  if cut.ends_at == cut.made.at { fallout.ended.push(id) } else { fallout.shortened.push(id) }
}

pub spec fn ends_at(grants: Grants, id: Text) -> Moment? {
  grants.row(id).map(grant => grant.ends_at())
}

// Whether `fallout` is `earlier` with each grant that was cut, under the right heading.
pub spec fn Fallout.adds_cuts(
  self,
  earlier: Fallout,
  before: Grants,
  after: Grants,
  now: Moment,
) -> Bool {
  every id: Text {
    is_cut = ends_at(after, id) != ends_at(before, id)
    @ended.has(id) == (earlier.ended.has(id) or (is_cut and ends_at(after, id) == now))
      and @shortened.has(id)
        == (earlier.shortened.has(id) or (is_cut and ends_at(after, id) != now))
  }
}

spec fn is_cut_list(limits: [(Text, Moment)], grants: Grants, now: Moment) -> Bool {
  (every (id, limit) in limits {
    grants.row(id) is some(grant) and now <= limit < grant.ends_at()
  })
    and every (id, limit) in limits {
      every (other, other_limit) in limits {
        if id == other { limit == other_limit }
      }
    }
}

fn cut_all(
  edit grants: Grants,
  edit fallout: Fallout,
  limits: [(Text, Moment)],
  cause: Cause,
  stamp: Stamp,
) {
  spec is_sound = is_cut_list(limits, old grants, stamp.at)
  claim if is_sound { are_cut_from(grants, old grants, stamp.at) }
  claim if is_sound {
    every (id, limit) in limits { ends_at(grants, id) == limit }
  }

  claim every id: Text {
    ends_at(grants, id) == ends_at(old grants, id) or any (each, _) in limits { each == id }
  }

  claim if is_sound { fallout.adds_cuts(old fallout, old grants, grants, stamp.at) }

  for done, (id, limit) in limits {
    invariant if is_sound {
      every i in 0..done { ends_at(grants, limits[i].0) == limits[i].1 }
    }

    invariant every each: Text {
      ends_at(grants, each) == ends_at(old grants, each) or any i in 0..done { limits[i].0 == each }
    }

    cut_short(edit grants, edit fallout, id, Cut { made: stamp, ends_at: limit, cause })
  }
}

// Whether just these grants were cut, each to end `now`, for that cause.
pub spec fn are_ended(
  after: Grants,
  before: Grants,
  ids: [Text],
  cause: Cause,
  now: Moment,
) -> Bool {
  every id: Text {
    if ids.has(id) {
      before.row(id) is some(was)
        and after.row(id) is some(grant)
        and has_same_past(grant, was, now)
        and grant.cuts.last() is some(cut)
        and cut.ends_at == now
        and cut.cause == cause
    } else {
      after.row(id) == before.row(id)
    }
  }
}

// Ends each of these grants at once. `replacements` has the ids of those that take over from them.
pub fn end_all(
  edit grants: Grants,
  edit fallout: Fallout,
  ids: [Text],
  replacements: Map<Text, Text>,
  cause: Cause,
  stamp: Stamp,
) {
  claim are_ended(grants, old grants, ids, cause, stamp.at)

  for id in ids {
    cut = Cut { made: stamp, ends_at: stamp.at, cause, replaced_by: replacements.get(id) }
    cut_short(edit grants, edit fallout, id, cut)
  }
}

// Whether the grants of all other entitlements have their sources, from `now` on.
pub spec fn are_others_supported(state: State, entitlements: [Text], now: Moment) -> Bool {
  every id: Text {
    every at: Moment {
      if at >= now
          and state.grants.row(id) is some(grant)
          and grant.is_live(at)
          and not entitlements.has(grant.entitlement) {
        may_grant(state, grant.made.by, grant.entitlement, at)
      }
    }
  }
}

// Whether, from `now` on, `after` has just those of these grants whose grantors have the right in
// `judge`.
pub spec fn keeps_supported(after: Grants, before: Grants, judge: State, now: Moment) -> Bool {
  every id: Text {
    every at: Moment {
      if at >= now and before.row(id) is some(grant) {
        is_live(after, id, at)
          == (grant.is_live(at) and may_grant(judge, grant.made.by, grant.entitlement, at))
      }
    }
  }
}

// Cuts each grant of these entitlements to the time for which its grantor has the right.
pub fn cut_unsupported(
  edit state: State,
  edit fallout: Fallout,
  entitlements: [Text],
  cause: Cause,
  stamp: Stamp,
) {
  claim if (old state).is_dated_by(stamp.at)
      and are_others_supported(old state, entitlements, stamp.at) {
    are_cut_from(state.grants, (old state).grants, stamp.at)
      and fallout.adds_cuts(old fallout, (old state).grants, state.grants, stamp.at)
      and keeps_supported(state.grants, (old state).grants, state, stamp.at)
  }

  limits = unsupported.find(state, entitlements, stamp.at)
  cut_all(edit state.grants, edit fallout, limits, cause, stamp)
  prove if (old state).is_dated_by(stamp.at) { is_cut_list(limits, (old state).grants, stamp.at) }
  prove if (old state).is_dated_by(stamp.at)
      and are_others_supported(old state, entitlements, stamp.at) {
    keeps_supported(state.grants, (old state).grants, state, stamp.at)
  } by {
    prove keeps_supported(state.grants, (old state).grants, old state, stamp.at)
    pruning_keeps_rights(old state, state, stamp.at)
  }
}

// A grant with no right behind it was part of no chain, so cutting it calls for no further cuts.
proof fn pruning_keeps_rights(before: State, after: State, now: Moment) {
  require identical(after.memberships, before.memberships),
    identical(after.ownerships, before.ownerships)
  require are_cut_from(after.grants, before.grants, now)
  claim if keeps_supported(after.grants, before.grants, before, now) {
    keeps_supported(after.grants, before.grants, after, now)
  }

  prove every entitlement: Text {
    every at: Moment {
      if at >= now and keeps_supported(after.grants, before.grants, before, now) {
        every party: Text {
          may_grant(after, party, entitlement, at) == may_grant(before, party, entitlement, at)
        }
      }
    }
  } by {
    (was, left) = (network(before, entitlement, at), network(after, entitlement, at))
    delegation.rights_carry_over(was, left)
    delegation.rights_carry_over(left, was)
  }
}
