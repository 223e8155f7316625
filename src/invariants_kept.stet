// Why each kind of change leaves the state valid.
part of invariants

// Whether all that's in force in the one state and moment is in force in the other too.
spec fn has_no_more_than(less: State, at: Moment, more: State, then: Moment) -> Bool {
  (every key: TenureKey {
    if is_in_force(less.memberships, key, at) { is_in_force(more.memberships, key, then) }
  })
    and every id: Text {
      if less.grants.row(id) is some(grant) and grant.is_live(at) {
        more.grants.row(id) is some(same) and same.is_live(then) and has_same_terms(grant, same)
      }
    }
}

pub spec fn has_no_more_seats(less: Tenures, at: Moment, more: Tenures, then: Moment) -> Bool {
  every key: TenureKey {
    if is_in_force(less, key, at) { is_in_force(more, key, then) }
  }
}

pub proof fn paths_remain(less: State, at: Moment, more: State, then: Moment) {
  require has_no_more_seats(less.memberships, at, more.memberships, then)
  claim every inner: Text {
    every outer: Text {
      if is_inside(less, inner, outer, at) { is_inside(more, inner, outer, then) }
    }
  } by {
    groups.inside_rises(more, inner, then)
    groups.along_every_path(less, party => is_inside(more, inner, party, then), inner, at)
  }
}

proof fn less_has_no_conflict(less: State, at: Moment, more: State, then: Moment) {
  require has_no_more_than(less, at, more, then),
    has_no_more_seats(less.conflicts, at, more.conflicts, then)
  require identical(less.people, more.people), has_no_conflict(more, then)
  claim has_no_conflict(less, at)

  paths_remain(less, at, more, then)
}

proof fn more_keeps_rights(less: State, more: State, at: Moment) {
  require has_no_more_than(less, at, more, at),
    has_no_more_seats(less.ownerships, at, more.ownerships, at)
  claim every duty: Text {
    every party: Text {
      if may_grant(less, party, duty, at) { may_grant(more, party, duty, at) }
    }
  } by {
    delegation.rights_carry_over(network(less, duty, at), network(more, duty, at))
  }
}

// Whether a change on a valid state used only its own stamp and known names, and added nobody.
spec fn is_orderly(after: State, before: State, stamp: Stamp) -> Bool {
  is_ready(before, stamp)
    and after.last_change_at == stamp.at
    and after.is_dated_by(stamp.at)
    and has_sound_names(after)
    and are_leavers_gone(after)
    and identical(after.people, before.people)
    and every at: Moment {
      if at < stamp.at { looks_the_same(after, before, at) }
    }
}

// The past is as it was, and the future brings only expiries. So a conflict would show at once.
proof fn present_is_enough(after: State, before: State, stamp: Stamp) {
  require is_orderly(after, before, stamp), has_no_conflict(after, stamp.at)
  require every at: Moment {
    if at >= stamp.at { is_supported(after, at) }
  }

  claim is_sound_change(after, before, stamp)

  prove every at: Moment {
    if at < stamp.at { has_no_conflict(after, at) and is_supported(after, at) }
  } by {
    less_has_no_conflict(after, at, before, at)
    more_keeps_rights(before, after, at)
  }

  prove every at: Moment {
    if at >= stamp.at { has_no_conflict(after, at) }
  } by {
    less_has_no_conflict(after, at, after, stamp.at)
  }
}

spec fn only_adds(after: State, before: State) -> Bool {
  identical(after.grants, before.grants) and every at: Moment {
    has_no_more_seats(before.memberships, at, after.memberships, at)
      and has_no_more_seats(before.ownerships, at, after.ownerships, at)
  }
}

proof fn additions_keep_support(after: State, before: State) {
  require is_valid(before), only_adds(after, before)
  claim every at: Moment { is_supported(after, at) } by { more_keeps_rights(before, after, at) }
}

// Whether the only differences are tenures that ended with the stamp.
spec fn only_ends(after: Tenures, before: Tenures, stamp: Stamp) -> Bool {
  every key: TenureKey {
    after.row(key) == before.row(key)
      or (is_in_force(before, key, stamp.at)
        and before.row(key) is some(was)
        and after.row(key) == Tenure { start: was.start, end: stamp })
  }
}

pub proof fn after_removal(after: State, before: State, stamp: Stamp) {
  require is_ready(before, stamp)
  require identical(after.people, before.people),
    identical(after.groups, before.groups),
    after.last_change_at == stamp.at
  require only_ends(after.memberships, before.memberships, stamp),
    only_ends(after.ownerships, before.ownerships, stamp),
    only_ends(after.conflicts, before.conflicts, stamp)
  require are_cut_from(after.grants, before.grants, stamp.at)
  require every at: Moment {
    if at >= stamp.at { is_supported(after, at) }
  }

  claim is_sound_change(after, before, stamp)

  less_has_no_conflict(after, stamp.at, before, stamp.at)
  present_is_enough(after, before, stamp)
}

pub proof fn after_new_owner(after: State, before: State, person: Text, duty: Text, stamp: Stamp) {
  require is_ready(before, stamp),
    is_person(before, person),
    not has_left_by(before, person, stamp.at)
  require is_same_but_for_history(after, before),
    identical(after.grants, before.grants),
    identical(after.memberships, before.memberships),
    identical(after.conflicts, before.conflicts)
  require is_begun(after.ownerships, before.ownerships, person, duty, stamp)
  claim is_sound_change(after, before, stamp)

  additions_keep_support(after, before)
  less_has_no_conflict(after, stamp.at, before, stamp.at)
  present_is_enough(after, before, stamp)
}

spec fn is_same_but_for_history(after: State, before: State) -> Bool {
  identical(after.people, before.people)
    and identical(after.groups, before.groups)
    and after.last_change_at == before.last_change_at
}

pub proof fn after_new_rule(after: State, before: State, one: Text, other: Text, stamp: Stamp) {
  require is_ready(before, stamp)
  require is_same_but_for_history(after, before),
    identical(after.grants, before.grants),
    identical(after.memberships, before.memberships),
    identical(after.ownerships, before.ownerships)
  require is_begun(after.conflicts, before.conflicts, one, other, stamp)
  require every person: Text {
    not (is_person(after, person)
      and holds(after, person, one, stamp.at)
      and holds(after, person, other, stamp.at))
  }

  claim is_sound_change(after, before, stamp)

  prove is_orderly(after, before, stamp)

  // A rule touches no source, so only the new pair of duties could go wrong.
  additions_keep_support(after, before)
  prove has_no_conflict(before, stamp.at)
  prove every a: Text {
    every b: Text {
      if are_rivals(after, a, b, stamp.at) {
        are_rivals(before, a, b, stamp.at) or (a == one and b == other) or (a == other and b == one)
      }
    }
  }

  present_is_enough(after, before, stamp)
}

// If nobody is barred from a duty that they've gained, then nobody has a conflict.
proof fn only_gains_matter(after: State, before: State, at: Moment) {
  require has_no_conflict(before, at),
    identical(after.people, before.people),
    identical(after.conflicts, before.conflicts)
  require every person: Text {
    every duty: Text {
      if holds(after, person, duty, at) and not holds(before, person, duty, at) {
        not is_barred(after, person, duty, at)
      }
    }
  }

  claim has_no_conflict(after, at)
}

pub proof fn after_joining(after: State, before: State, member: Text, group: Text, stamp: Stamp) {
  require is_ready(before, stamp), is_party(before, member), is_group(before, group)
  require not has_left_by(before, member, stamp.at)
  require is_same_but_for_history(after, before),
    identical(after.grants, before.grants),
    identical(after.conflicts, before.conflicts),
    identical(after.ownerships, before.ownerships)
  require is_begun(after.memberships, before.memberships, member, group, stamp)
  require every person: Text {
    every duty: Text {
      not (is_inside(after, person, member, stamp.at)
        and holds(after, group, duty, stamp.at)
        and is_barred(after, person, duty, stamp.at))
    }
  }

  claim is_sound_change(after, before, stamp)

  now = stamp.at
  prove is_orderly(after, before, stamp)
  additions_keep_support(after, before)

  // A new path goes through the new membership.
  prove every person: Text {
    every holder: Text {
      if is_inside(after, person, holder, now) {
        is_inside(before, person, holder, now)
          or (is_inside(after, person, member, now) and is_inside(after, group, holder, now))
      }
    }
  } by {
    paths_remain(before, now, after, now)
    groups.inside_rises(before, person, now)
    groups.inside_rises(after, group, now)
    groups.along_every_path(
      after,
      party => is_inside(before, person, party, now)
        or (is_inside(after, person, member, now) and is_inside(after, group, party, now)),
      person,
      now,
    )
  }

  only_gains_matter(after, before, now)
  present_is_enough(after, before, stamp)
}

pub spec fn is_same_but_for_grants(after: State, before: State) -> Bool {
  is_same_but_for_history(after, before)
    and identical(after.memberships, before.memberships)
    and identical(after.conflicts, before.conflicts)
    and identical(after.ownerships, before.ownerships)
}

pub proof fn after_grant(after: State, before: State, id: Text, grant: Grant) {
  require is_ready(before, grant.made),
    is_party(before, grant.holder),
    not has_left_by(before, grant.holder, grant.made.at),
    grants.has_source(before, grant)
  require is_same_but_for_grants(after, before)
  require before.grants.row(id) is none,
    after.grants.row(id) == grant,
    after.grants.differs_only_at(before.grants, id)
  require every person: Text {
    not (is_inside(after, person, grant.holder, grant.made.at)
      and is_barred(after, person, grant.entitlement, grant.made.at))
  }

  claim is_sound_change(after, before, grant.made)

  prove is_orderly(after, before, grant.made)
  prove every at: Moment { is_supported(after, at) } by {
    more_keeps_rights(before, after, at)
    if grant.is_live(at) { source_is_a_chain(before, grant, at) }
  }

  only_gains_matter(after, before, grant.made.at)
  present_is_enough(after, before, grant.made)
}

proof fn source_is_a_chain(state: State, grant: Grant, at: Moment) {
  require is_ready(state, grant.made), grants.has_source(state, grant), grant.is_live(at)
  claim may_grant(state, grant.made.by, grant.entitlement, at)

  delegation.right_flows(network(state, grant.entitlement, at))
  if not may_grant(state, grant.made.by, grant.entitlement, at) {
    groups.along_every_path(
      state,
      party => not may_grant(state, party, grant.entitlement, at),
      grant.made.by,
      grant.made.at,
    )
  }
}

// Whether the grant gives no more than one that's in force as it's made.
pub spec fn is_within_another(grant: Grant, before: Grants) -> Bool {
  grant.succession is some(succession)
    and before.row(succession.replaces) is some(was)
    and was.is_live(grant.made.at)
    and grant.entitlement == was.entitlement
    and grant.holder == was.holder
    and grant.may_delegate == was.may_delegate
    and grant.ends_at() <= was.ends_at()
}

pub proof fn after_replacements(after: State, before: State, stamp: Stamp) {
  require is_ready(before, stamp)
  require is_same_but_for_grants(after, before)
  require every id: Text {
    after.grants.row(id) == before.grants.row(id)
      or (before.grants.row(id) is none
        and after.grants.row(id) is some(grant)
        and grant.made.at == stamp.at
        and is_within_another(grant, before.grants))
  }

  require every id: Text {
    every at: Moment {
      if before.grants.row(id) is none
          and after.grants.row(id) is some(grant)
          and grant.is_live(at) {
        may_grant(before, grant.made.by, grant.entitlement, at)
      }
    }
  }

  claim is_sound_change(after, before, stamp)

  prove is_orderly(after, before, stamp)
  prove every at: Moment { is_supported(after, at) } by { more_keeps_rights(before, after, at) }

  // A replacement reaches nobody new, so it can't cause a conflict.
  prove every person: Text {
    every duty: Text {
      if holds(after, person, duty, stamp.at) { holds(before, person, duty, stamp.at) }
    }
  }

  only_gains_matter(after, before, stamp.at)
  present_is_enough(after, before, stamp)
}

// A name that was free has no grants and is in no group.
pub proof fn after_new_person(after: State, before: State, name: Text) {
  require is_valid(before),
    not is_party(before, name),
    after.people.differs_only_at(before.people, name),
    after.people.row(name)?.left_at is none
  require identical(after.groups, before.groups),
    after.last_change_at == before.last_change_at,
    identical(after.grants, before.grants),
    identical(after.memberships, before.memberships),
    identical(after.conflicts, before.conflicts),
    identical(after.ownerships, before.ownerships)
  claim is_valid(after)

  prove every at: Moment { has_no_conflict(after, at) } by {
    groups.along_every_path(after, party => party == name, name, at)
  }
}
