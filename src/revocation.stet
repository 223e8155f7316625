// Taking a source away, along with whatever depended solely on it.
//
// A grant isn't tied to the source that it was made from. It stays for as long as its grantor has
// the right to delegate by any chain, and is cut short for good once they don't.
import error
import ./cuts { are_cut_from, are_others_supported, cut_short, cut_unsupported, Fallout, is_live }
import ./delegation { may_grant, network }
import ./grants
import ./groups { is_inside }
import ./history { is_ended, is_seated, Stamp }
import ./invariants { has_sound_names, is_group, is_ready, is_sound_change }
import ./state { Cut, State }

// Whether each grant, apart from one that's revoked, is left with just the moments at which its
// grantor still has a chain to an owner. So all that depended solely on the lost source is gone,
// and all that has independent support stays.
pub spec fn keeps_just_supported(after: State, before: State, revoked: Text?, now: Moment) -> Bool {
  every id: Text {
    every at: Moment {
      if at >= now and before.grants.row(id) is some(grant) {
        is_live(after.grants, id, at)
          == (grant.is_live(at)
            and revoked != id
            and may_grant(after, grant.made.by, grant.entitlement, at))
      }
    }
  }
}

// Whether that's all that happened to the grants, and `fallout` lists the ones that were cut.
pub spec fn is_fallout(
  fallout: Fallout,
  after: State,
  before: State,
  revoked: Text?,
  now: Moment,
) -> Bool {
  are_cut_from(after.grants, before.grants, now)
    and keeps_just_supported(after, before, revoked, now)
    and fallout.adds_cuts(Fallout {}, before.grants, after.grants, now)
}

pub fn revoke(edit state: State, id: Text, stamp: Stamp) -> Fallout {
  claim succeeds == is_live((old state).grants, id, stamp.at)
  claim if succeeds and is_ready(old state, stamp) { cuts.is_revoked(state.grants, id) }
  claim if succeeds and is_ready(old state, stamp) {
    is_fallout(result, state, old state, id, stamp.at) and is_sound_change(state, old state, stamp)
  }

  grant = error.found(state.grants.get(id))
  if not grant.is_live(stamp.at) {
    fail error.conflict("that grant has already ended", code: "already_ended")
  }

  var fallout = Fallout {}
  cut_short(edit state.grants, edit fallout, id, Cut {
    made: stamp,
    ends_at: stamp.at,
    cause: :revoked,
  })

  weakened: List<Text> = if grant.may_delegate { [grant.entitlement] } else { [] }
  prove are_cut_from(state.grants, (old state).grants, stamp.at)
  prove if is_ready(old state, stamp) { are_others_supported(state, weakened, stamp.at) } by {
    others_keep_support(old state, state, weakened, stamp.at)
  }

  cut_unsupported(edit state, edit fallout, weakened, :source_revoked(id), stamp)
  prove if is_ready(old state, stamp) { is_sound_change(state, old state, stamp) } by {
    invariants.after_removal(state, old state, stamp)
  }

  fallout
}

pub fn remove_member(edit state: State, member: Text, group: Text, stamp: Stamp) -> Fallout {
  claim succeeds == is_seated((old state).memberships, member, group, stamp.at)
  claim if succeeds {
    is_ended(state.memberships, (old state).memberships, member, group, stamp)
  }

  claim if succeeds and is_ready(old state, stamp) {
    is_fallout(result, state, old state, none, stamp.at)
      and is_sound_change(state, old state, stamp)
  }

  if not history.end_tenure(edit state.memberships, member, group, stamp) {
    fail error.not_found("that isn't a member of the group")
  }

  var fallout = Fallout {}
  weakened = delegated_through(state, group, stamp.at)
  prove if is_ready(old state, stamp) {
    state.is_dated_by(stamp.at) and has_sound_names(state) and is_group(state, group)
  }

  prove if is_ready(old state, stamp) { are_others_supported(state, weakened, stamp.at) } by {
    others_keep_support(old state, state, weakened, stamp.at)
  }

  cut_unsupported(edit state, edit fallout, weakened, :member_removed(member, group), stamp)
  prove if is_ready(old state, stamp) { is_sound_change(state, old state, stamp) } by {
    invariants.after_removal(state, old state, stamp)
  }

  fallout
}

pub fn remove_owner(edit state: State, person: Text, entitlement: Text, stamp: Stamp) -> Fallout {
  claim succeeds == is_seated((old state).ownerships, person, entitlement, stamp.at)
  claim if succeeds {
    is_ended(state.ownerships, (old state).ownerships, person, entitlement, stamp)
  }

  claim if succeeds and is_ready(old state, stamp) {
    is_fallout(result, state, old state, none, stamp.at)
      and is_sound_change(state, old state, stamp)
  }

  if not history.end_tenure(edit state.ownerships, person, entitlement, stamp) {
    fail error.not_found("that isn't an owner of the entitlement")
  }

  var fallout = Fallout {}
  weakened: List<Text> = [entitlement]
  prove if is_ready(old state, stamp) { are_others_supported(state, weakened, stamp.at) } by {
    others_keep_support(old state, state, weakened, stamp.at)
  }

  cut_unsupported(edit state, edit fallout, weakened, :owner_removed(person), stamp)
  prove if is_ready(old state, stamp) { is_sound_change(state, old state, stamp) } by {
    invariants.after_removal(state, old state, stamp)
  }

  fallout
}

// The entitlements that being in this group lets someone delegate.
pub fn delegated_through(state: State, group: Text, now: Moment) -> List<Text> {
  claim every entitlement: Text {
    every at: Moment {
      if state.is_dated_by(now)
          and has_sound_names(state)
          and is_group(state, group)
          and at >= now
          and not result.has(entitlement) {
        not may_grant(state, group, entitlement, at)
      }
    }
  }

  holders = groups.above(state, [group], now)
  sources =
    grants.made_to_any(state, holders.keys(), now).filter(((_, grant)) => grant.may_delegate)
  found = Set.of(sources.map(((_, grant)) => grant.entitlement)).keys()

  prove every id: Text {
    if state.grants.row(id) is some(grant)
        and grant.may_delegate
        and grant.is_live(now)
        and holders.has(grant.holder) {
      found.has(grant.entitlement)
    }
  }

  prove every entitlement: Text {
    every at: Moment {
      if state.is_dated_by(now)
          and has_sound_names(state)
          and is_group(state, group)
          and at >= now
          and not found.has(entitlement) {
        not may_grant(state, group, entitlement, at)
      }
    }
  } by {
    delegation.along_every_chain(network(state, entitlement, at), party => not holders.has(party))
  }

  found
}

// An entitlement that has lost no link that mattered needs no search.
proof fn others_keep_support(before: State, after: State, weakened: [Text], now: Moment) {
  require every at: Moment { invariants.is_supported(before, at) }
  require are_cut_from(after.grants, before.grants, now)
  require every entitlement: Text {
    every at: Moment {
      if at >= now and not weakened.has(entitlement) {
        network(before, entitlement, at).carries_over_to(network(after, entitlement, at))
      }
    }
  }

  claim are_others_supported(after, weakened, now)

  prove every entitlement: Text {
    every at: Moment {
      if at >= now and not weakened.has(entitlement) {
        every party: Text {
          if may_grant(before, party, entitlement, at) { may_grant(after, party, entitlement, at) }
        }
      }
    }
  } by {
    delegation.rights_carry_over(network(before, entitlement, at), network(after, entitlement, at))
  }
}
