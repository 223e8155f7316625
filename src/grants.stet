// Handing out access, and finding who has it.
//
// Every live grant has a chain of sources back to an owner, and none of them ends before it does.
// So access expires with no work to do, and a grant that's live needs no further test.
import error
import ./conflicts
import ./groups
import ./history
import ./invariants { is_ready, is_sound_change }
import ./state { Grant, State }

// A revocation ends all that depends on it in one change, so nobody may build more on a grant than
// one change can take down.
pub const max_live_grants = 50_000

// Whether a live grant of the entitlement reaches the party, by any path.
pub spec fn holds(state: State, party: Text, entitlement: Text, at: Moment) -> Bool {
  any id: Text {
    state.grants.row(id) is some(grant)
      and grant.entitlement == entitlement
      and grant.is_live(at)
      and groups.is_inside(state, party, grant.holder, at)
  }
}

pub fn ending_after(state: State, holder: Text, at: Moment) -> List<(Text, Grant)> {
  claim every (id, grant) in result { state.grants.row(id) == grant and grant.holder == holder }
  claim every id: Text {
    if state.grants.row(id) is some(grant) and grant.holder == holder and grant.ends_at() > at {
      result.has((id, grant))
    }
  }

  state.grants.all_by(it => it.holder_and_end).under(holder).after((holder, at)).to_list()
}

// The live grants that were made to this party itself, each with its id.
pub fn made_to(state: State, party: Text, at: Moment) -> List<(Text, Grant)> {
  claim every (id, grant) in result {
    state.grants.row(id) == grant and grant.holder == party and grant.is_live(at)
  }

  claim every id: Text {
    if state.grants.row(id) is some(grant) and grant.holder == party and grant.is_live(at) {
      result.has((id, grant))
    }
  }

  ending_after(state, party, at).filter(((_, grant)) => grant.is_live(at))
}

// The live grants that reach a party, directly or through its groups.
pub fn reaching(state: State, party: Text, at: Moment) -> List<(Text, Grant)> {
  claim every (id, grant) in result {
    state.grants.row(id) == grant
      and grant.is_live(at)
      and groups.is_inside(state, party, grant.holder, at)
  }

  claim every id: Text {
    if state.grants.row(id) is some(grant)
        and grant.is_live(at)
        and groups.is_inside(state, party, grant.holder, at) {
      result.has((id, grant))
    }
  }

  made_to_any(state, groups.above(state, [party], at).keys(), at)
}

pub fn made_to_any(state: State, holders: [Text], at: Moment) -> List<(Text, Grant)> {
  claim every (id, grant) in result {
    state.grants.row(id) == grant and holders.has(grant.holder) and grant.is_live(at)
  }

  claim every id: Text {
    if state.grants.row(id) is some(grant) and holders.has(grant.holder) and grant.is_live(at) {
      result.has((id, grant))
    }
  }

  var found = List<(Text, Grant)>()
  for holder in holders { found.append(made_to(state, holder, at)) }
  found
}

pub fn of_entitlement(state: State, entitlement: Text, at: Moment) -> List<(Text, Grant)> {
  claim every (id, grant) in result {
    state.grants.row(id) == grant and grant.entitlement == entitlement and grant.is_live(at)
  }

  claim every id: Text {
    if state.grants.row(id) is some(grant)
        and grant.entitlement == entitlement
        and grant.is_live(at) {
      result.has((id, grant))
    }
  }

  all = state.grants.all_by(it => it.entitlement_and_end).under(entitlement)
  rows = all.after((entitlement, at)).to_list()
  prove every id: Text {
    if state.grants.row(id) is some(grant)
        and grant.entitlement == entitlement
        and grant.ends_at() > at {
      rows.has((id, grant))
    }
  }

  prove every (id, grant) in rows {
    state.grants.row(id) == grant and grant.entitlement == entitlement
  }

  rows.filter(((_, grant)) => grant.is_live(at))
}

// The ids of the live grants that the person made, oldest first.
pub fn made_by(state: State, person: Text, at: Moment) -> List<Text> {
  claim every id: Text {
    result.has(id)
      == (state.grants.row(id) is some(grant) and grant.made.by == person and grant.is_live(at))
  }

  ids = state.grants.all_with_key(it => it.grantor, person).keys()
  ids.filter(id => state.grants.get(id) is some(grant) and grant.is_live(at))
}

pub fn is_owner(state: State, person: Text, entitlement: Text, at: Moment) -> Bool {
  history.tenure_at(state.ownerships, person, entitlement, at) is not none
}

// How long these grants let their holder delegate the entitlement, if they do at all.
fn may_delegate_until(held: [(Text, Grant)], entitlement: Text) -> Moment? {
  claim if result is some(end) {
    any (_, grant) in held {
      grant.may_delegate and grant.entitlement == entitlement and grant.ends_at() == end
    }
  }

  sources = held.filter(((_, grant)) => grant.may_delegate and grant.entitlement == entitlement)
  sources.map(((_, grant)) => grant.ends_at()).max()
}

// Whether the grantor owns the entitlement, or may delegate it for as long as the grant lasts.
pub spec fn has_source(state: State, grant: Grant) -> Bool {
  history.is_seated(state.ownerships, grant.made.by, grant.entitlement, grant.made.at)
    or any id: Text {
      state.grants.row(id) is some(source)
        and source.entitlement == grant.entitlement
        and source.may_delegate
        and source.is_live(grant.made.at)
        and source.ends_at() >= grant.ends_at()
        and groups.is_inside(state, grant.made.by, source.holder, grant.made.at)
    }
}

fn check_source(state: State, grant: Grant) {
  claim if succeeds { has_source(state, grant) }

  if is_owner(state, grant.made.by, grant.entitlement, grant.made.at) { return }
  limit = may_delegate_until(reaching(state, grant.made.by, grant.made.at), grant.entitlement)
    else fail error.forbidden("you have no right to grant that", code: "no_source")
  if grant.ends_at() > limit {
    fail error.new(422, "your right to grant that ends at {limit}", code: "outlasts_source")
  }
}

pub fn is_within_source(state: State, grant: Grant) -> Bool {
  check_source(state, grant) catch _ { return false }
  true
}

// It visits no rows.
pub fn count_in_force(state: State, entitlement: Text, now: Moment) -> Int {
  rows = state.grants.all_by(it => it.entitlement_and_end).under(entitlement)
  rows.after((entitlement, now)).count()
}

fn check_room(state: State, grant: Grant) {
  if count_in_force(state, grant.entitlement, grant.made.at) >= max_live_grants {
    fail error.conflict(
      "an entitlement can have {max_live_grants} grants in force",
      code: "too_many_grants",
    )
  }
}

pub fn give(edit state: State, id: Text, grant: Grant) {
  claim if succeeds {
    has_source(old state, grant)
      and (old state).grants.row(id) is none
      and state.grants.row(id) == grant
      and state.grants.differs_only_at((old state).grants, id)
  }

  // Nobody whom the grant reaches holds a duty that conflicts with it.
  claim if succeeds {
    every person: Text {
      not (groups.is_inside(state, person, grant.holder, grant.made.at)
        and conflicts.is_barred(state, person, grant.entitlement, grant.made.at))
    }
  }

  claim if succeeds and is_ready(old state, grant.made) {
    is_sound_change(state, old state, grant.made)
  }

  state.check_entitlement(grant.entitlement)
  state.check_party(grant.holder)
  state.check_has_not_left(grant.holder)
  if grant.expires_at <= grant.made.at {
    fail error.new(422, "the expiry has already passed", code: "already_expired")
  }

  check_source(state, grant)
  check_room(state, grant)
  state.grants.insert(id, grant)
  offenders = conflicts.offenders(state, [grant.holder], [grant.entitlement], grant.made.at)
  conflicts.refuse_if_any(state, offenders, grant.made.at)
  prove if is_ready(old state, grant.made) { is_sound_change(state, old state, grant.made) } by {
    invariants.after_grant(state, old state, id, grant)
  }
}
