// Takes random steps in both the service and the model, and compares all of their answers.
import random { Rng }
import server/saved_state { Tx }
import ./conflicts { Refused }
import ./cuts { Fallout }
import ./departures { Departure, Report }
import ./personnel
import ./grants
import ./groups
import ./history { Stamp }
import ./losses { Losses }
import ./model { duties, Given, Lost, Model, Move, Outcome, people, Step, Summary, group_names }
import ./access
import ./paths
import ./reasons { Period, Reason }
import ./reserve { Reading }
import ./revocation
import ./samples { pick }
import ./state { Entitlement, Grant, Group, Person, State }

fn new_company() -> State {
  var state = State()
  created = Stamp { by: "admin:root", at: Moment.epoch() }
  for name in people {
    state.people.insert(name, Person { is_auditor: false, token_hash: none })
  }

  for name in group_names { state.groups.insert(name, Group { created }) }
  for name in duties {
    state.entitlements.insert(name, Entitlement { description: "", created })
  }

  state
}

// Each run starts with owners, nested groups and a rule, since chance is slow to set those up.
pub const opening: List<Step> = [
  :add_owner("ann", "pay"),
  :add_owner("ann", "order"),
  :add_owner("bo", "audit"),
  :join("red", "green"),
  :join("blue", "red"),
  :separate("order", "audit"),
]

// Expiries are often the same, or a microsecond apart.
pub const beat = 700_300us

fn random_end(edit rng: Rng, now: Moment) -> Moment {
  now.round_down(beat) + beat * rng.below(9) + if rng.below(4) == 0 { 1us } else { 0s }
}

// It's mostly someone who has made a grant. At most two leave, so that the rest stay busy.
fn random_move(edit rng: Rng, model: Model, duty: Text) -> Move {
  anyone = pick(edit rng, people)
  person = if rng.below(4) == 0 { anyone } else { rng.choice(model.given)?.from else anyone }
  successor: Text? = pick(edit rng, people)
  if model.leavers.size < 2 and rng.below(4) == 0 {
    // With no successor, an owner would leave nobody who can grant anything.
    has_successor = rng.below(2) == 0 or model.owners.has((person, "pay"))
    return Move {
      person,
      successor: if has_successor { successor } else { none },
      duty: none,
      is_leaving: true,
    }
  }

  Move { person, successor, duty: if rng.below(2) == 0 { duty } else { none }, is_leaving: false }
}

// Most grants are of one duty and may be delegated, so that chains and circles are common.
pub fn random_step(edit rng: Rng, model: Model, id: Str) -> Step {
  duty: Text = if rng.below(2) == 0 { "pay" } else { pick(edit rng, duties) }
  (person, party) = (pick(edit rng, people), pick(edit rng, people + group_names))
  match rng.below(31) {
    0..=11 => {
      (may_delegate, end) = (rng.below(4) > 0, random_end(edit rng, model.now))
      able = people.filter(each => model.may_delegate(each, duty, model.now))
      from = if rng.below(8) == 0 { person } else { rng.choice(able) else person }
      :give(Given { id, duty, from, to: party, may_delegate, end })
    }
    12..=14 => :revoke(rng.choice(model.given)?.id else "missing")
    15..=17 => :join(party, pick(edit rng, group_names))
    18 | 19 => {
      (member, group) = rng.choice(model.members.keys()) else (party, group_names[0])
      :remove_member(member, group)
    }
    20 => :add_owner(person, duty)
    21 => if model.owners.size > 2 { :remove_owner(person, duty) } else { :add_owner(person, duty) }
    22 => :separate(duty, pick(edit rng, duties))
    23..=26 => :join(person, pick(edit rng, group_names))
    27..=29 => :depart(random_move(edit rng, model, duty))
    else => :allow(duty, pick(edit rng, duties))
  }
}

fn edit_for(edit state: State, edit tx: Tx, edit step: Step, stamp: Stamp) -> Outcome {
  match edit step {
    :give(given) => {
      Given { id, duty, to, may_delegate, end, .. } = given
      grant = Grant { entitlement: duty, holder: to, may_delegate, made: stamp, expires_at: end }

      grants.give(edit state, id, grant)
    }
    :revoke(id) => {
      before = copy state
      fallout = revocation.revoke(edit state, id, stamp)
      return revocation_of(fallout, losses.of_revocation(before, state, fallout, stamp.at))
    }
    :join(member, group) => groups.join(edit state, member, group, stamp)
    :remove_member(member, group) =>
      return outcome_of(revocation.remove_member(edit state, member, group, stamp))
    :add_owner(person, duty) => personnel.add_owner(edit state, person, duty, stamp)
    :remove_owner(person, duty) =>
      return outcome_of(revocation.remove_owner(edit state, person, duty, stamp))
    :separate(one, other) => conflicts.declare(edit state, one, other, stamp)
    :allow(one, other) => conflicts.withdraw(edit state, one, other, stamp)
    :depart(move) => {
      Move { person, successor, duty, is_leaving, .. } = move
      (before, departure) =
        (copy state, Departure { person, successor, entitlement: duty, is_leaving })
      unlimited = Reading { room: none, grant_count: 0, directory_size: 0 }
      report = departures.carry_out(edit state, edit tx, departure, unlimited, stamp)
      move.new_ids = new_ids(report)
      return :departed(
        summary_of(report, losses.of_departure(before, state, report, person, stamp.at))
      )
    }
  }

  outcome_of(Fallout {})
}

pub fn new_ids(report: Report) -> Map<Text, Text> {
  Map.of(report.replaced, each => (each.old, each.new))
}

pub fn summary_of(report: Report, found: Losses) -> Summary {
  Report { replaced, ended, shortened, ownerships, groups, ownerless } = report
  Summary {
    replaced: replaced.map(each => (each.old, each.ends_at)),
    ended,
    shortened,
    ownerships,
    groups,
    ownerless,
    lost: lost_of(found),
  }
}

fn lost_of(found: Losses) -> Lost {
  Lost {
    people_affected: found.people_affected,
    losses: found.shown.map(loss => (loss.person, loss.entitlement, loss.until)),
  }
}

pub fn revocation_of(fallout: Fallout, found: Losses) -> Outcome {
  :done(ended, shortened) = outcome_of(fallout) else panic("it has no other case")
  :revoked(ended, shortened, lost_of(found))
}

pub fn outcome_of(fallout: Fallout) -> Outcome {
  (ended, shortened) = (Set.of(fallout.ended), Set.of(fallout.shortened))
  expect ended.size == fallout.ended.size and shortened.size == fallout.shortened.size
  :done(ended, shortened)
}

// As in the store, a step that fails is undone, and one that doesn't has to pass the rules. A
// departure is given its replacements' ids. They come from `namer`, since fake changes in the same
// millisecond would repeat them.
fn apply(edit state: State, edit namer: Tx, edit step: Step, now: Moment) -> Outcome {
  var after = copy state
  var tx = if step is :give(given) {
    saved_state.fake_tx(given.from, now)
  } else {
    saved_state.fake_tx("admin:root", now, access.administrator_role)
  }

  stamp = after.begin_change(tx, now - 1us)
  expect stamp.at == now
  outcome = edit_for(edit after, edit namer, edit step, stamp) catch e {
    return match e {
      Refused(why) => :conflict(why.clashes.map(clash => clash.person))
      else => :refused
    }
  }

  saved_state.run_rules(state, after, edit tx)
  expect tx.broken_rule is none
  state = after
  outcome
}

// The chain has to be one that the model has too: unbroken, from an owner to the person.
pub fn check_reason(reason: Reason, model: Model, person: Text, duty: Text) {
  expect model.owners.has((reason.owner.person, duty))
  var party = reason.owner.person
  for at, hop in reason.chain {
    given = model.given.first_where(each => each.id == hop.grant) else panic("it isn't in force")
    expect (given.duty, given.from, given.to) == (duty, party, hop.to)
    expect given.may_delegate or at == reason.chain.size - 1
    expect hop.ends_at == given.end and hop.ends_at >= reason.chain[reason.chain.size - 1].ends_at
    party = hop.to
    for membership in hop.through {
      expect membership.group == party and model.members.has((membership.member, party))
      party = membership.member
    }
  }

  expect party == person
}

fn check_moment(state: State, model: Model, at: Moment) {
  for person in people {
    holdings = paths.holdings(state, person, at)
    for duty in duties {
      expected = model.reaching(person, duty)
      until = holdings.first_where(holding => holding.entitlement == duty)?.until
      expect until == expected.map(each => each.end).max()

      findings = reasons.findings(state, person, duty, Period { first: at, last: at })
      expect findings.map(each => each.id) == expected.map(each => each.id).sorted()
      for each in findings {
        check_reason(reasons.reason(state, person, each), model, person, duty)
      }
    }
  }
}

fn check_period(state: State, past: [(Moment, Model)]) {
  period = Period { first: past[0].0, last: past[past.size - 1].0 }
  for person in people {
    for duty in duties {
      var first_held = Map<Text, Moment>()
      for (at, model) in past {
        for each in model.reaching(person, duty) { _ = first_held.get_or_insert(each.id, at) }
      }

      findings = reasons.findings(state, person, duty, period)
      expect Map.of(findings, each => (each.id, each.at)) == first_held
    }
  }
}

// Changes come a microsecond apart, and now and then just before an expiry or right on it.
fn next_moment(edit rng: Rng, model: Model) -> Moment {
  end = model.next_end(model.now + 1us) else return model.now + 1us
  if rng.below(12) == 0 { end - 1us * rng.below(2) } else { model.now + 1us }
}

fn check_history(seed: u64, step_count: Int, next_step: fn(edit Rng, Model, Str) -> Step) {
  var rng = random.new(seed), state = new_company()
  var model = Model { now: Moment.from_seconds(1_800_000_000) }, past = List<(Moment, Model)>()
  var namer = saved_state.fake_tx("admin:root", model.now, access.administrator_role)
  for number in 0..step_count {
    model.pass_to(next_moment(edit rng, model))
    var step = opening.get(number) else next_step(edit rng, model, number.zero_pad(3))

    outcome = apply(edit state, edit namer, edit step, model.now)
    expect outcome == model.apply(step)
    past.push((model.now, model))
    if number % 10 == 0 { check_moment(state, model, model.now) }
  }

  for (at, then) in past { check_moment(state, then, at) }
  for period in past.chunks(25) { check_period(state, period) }
}

test "the service agrees with the model, now and about every past moment" (seed: u64) {
  set_time_limit(120s)
  check_history(seed, 110, (rng, model, id) => random_step(edit rng, model, id))
}

// `random_step` seldom builds a web of delegation in which a successor's right ends before the
// person's grants do. These steps delegate one duty, often for as long as the grantor may.
fn delegating_step(edit rng: Rng, model: Model, id: Str) -> Step {
  if rng.below(5) == 0 { return :depart(random_move(edit rng, model, "pay")) }
  if rng.below(12) == 0 {
    return :join(pick(edit rng, people), pick(edit rng, group_names))
  }

  able = people.filter(each => model.may_delegate(each, "pay", model.now))
  from = rng.choice(able) else return :add_owner(pick(edit rng, people), "pay")
  to = pick(edit rng, people + people + group_names)
  wanted = Given {
    id,
    duty: "pay",
    from,
    to,
    may_delegate: rng.below(6) > 0,
    end: model.now + beat * (1 + rng.below(40)),
  }

  :give(Given { ..wanted, end: model.supported_end(wanted) })
}

test "so it does when people depart from a web of delegation" (seed: u64) {
  set_time_limit(120s)
  check_history(seed, 45, (rng, model, id) => delegating_step(edit rng, model, id))
}

test "and when grants in such a web are revoked" (seed: u64) {
  set_time_limit(120s)
  check_history(seed, 45, (rng, model, id) => {
    if rng.below(5) == 0 and rng.choice(model.given) is some(given) { return :revoke(given.id) }
    delegating_step(edit rng, model, id)
  })
}
