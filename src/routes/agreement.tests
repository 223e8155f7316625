// Takes the model's random steps through the routes of the real server, while its clock moves both
// ways and its power fails.
import json { Json }
import random { Rng }
import server/scenarios { Reply, TestClient, move_clock, power_loss, start, wait }
import ../agreement {
  beat, check_reason, new_ids, opening, outcome_of, random_step, revocation_of, summary_of,
}
import ../company {
  add_entitlement, add_group, administrator, hand_over, hire, join, remove_from_group,
  record_leaving, offer, preview_revoking, revoke, separate, with_server,
}
import ../conflicts { Clash }
import ../cuts { Fallout }
import ../departures { Report }
import ../losses { Loss, Losses }
import ../model { duties, Given, Model, Move, Outcome, people, Step, group_names }
import ../paths { Holding }
import ../reasons { Reason }
import ../samples { pick }

with scenarios

data Run {
  clients: Map<Text, TestClient>,
  model: Model,
  answers: List<(Text, Text)> = [],  // each question about a moment, and its first answer
}

fn Run.client(self, person: Str) -> TestClient { @clients.get(person) else panic("not hired") }

fn Run.send(self, step: Step) -> Reply {
  match step {
    :give(Given { duty, from, to, may_delegate, end, .. }) => {
      offer(@client(from), duty, to, "{end}", may_delegate)
    }
    :revoke(id) => revoke(administrator(), id)
    :join(member, group) => join(member, group)
    :remove_member(member, group) => remove_from_group(member, group)
    :add_owner(person, duty) => administrator().put("/entitlements/{duty}/owners/{person}", "")
    :remove_owner(person, duty) => administrator().delete("/entitlements/{duty}/owners/{person}")
    :separate(one, other) => separate(one, other)
    :allow(one, other) => administrator().delete("/conflicts/{one}/{other}")
    :depart(move) => send_move(move, preview: false)
  }
}

data MoveBody is Json { successor: Text?, entitlement: Text?, preview: Bool }

fn send_move(move: Move, preview: Bool) -> Reply {
  body = json.encode(MoveBody { successor: move.successor, entitlement: move.duty, preview })
  if move.is_leaving { record_leaving(move.person, body) } else { hand_over(move.person, body) }
}

// Asks for a preview first, which has to say all that the real call does.
fn Run.depart(edit self, move: Move) {
  preview = send_move(move, preview: true)
  reply = @send(:depart(move))
  if reply.status() != 200 {
    expect preview.body == reply.body and outcome(reply) == @model.apply(:depart(move))
    return
  }

  report = json.decode<Report>(reply.body)
  var unnamed = copy reply.body
  for each in report.replaced { unnamed = unnamed.replace("\"new\":\"{each.new}\",", "") }
  expect preview.body.starts_with(unnamed.trim_suffix("}"))

  summary = summary_of(report, losses_of(preview))
  expect @model.apply(:depart(Move { ..move, new_ids: new_ids(report) })) == :departed(summary)
}

// So does a revocation's.
fn Run.revoke(edit self, id: Text) {
  preview = preview_revoking(administrator(), id)
  reply = @send(:revoke(id))
  if reply.status() != 200 {
    expect preview.body == reply.body and outcome(reply) == @model.apply(:revoke(id))
    return
  }

  expect preview.body.starts_with(reply.body.trim_suffix("}"))
  expect @model.apply(:revoke(id))
    == revocation_of(json.decode<Fallout>(reply.body), losses_of(preview))
}

fn losses_of(preview: Reply) -> Losses {
  shown = json.decode<List<Loss>>(preview.json_at("losses"))
  Losses { people_affected: preview.int_at("people_affected"), shown }
}

fn outcome(reply: Reply) -> Outcome {
  if reply.status() == 200 { return outcome_of(json.decode<Fallout>(reply.body)) }
  if reply.status() is 201 | 204 { return outcome_of(Fallout {}) }
  expect reply.status() is 403 | 404 | 409 | 422
  if reply.text_at("error") != "conflicting_duties" { return :refused }
  :conflict(json.decode<List<Clash>>(reply.json_at("conflicts")).map(clash => clash.person))
}

fn Run.take_step(edit self, step: Step) {
  if step is :depart(move) { return @depart(move) }
  if step is :revoke(id) { return @revoke(id) }
  reply = @send(step)
  if step is :give(given) and @model.leavers.has(given.from) {
    expect reply.status() == 401
    return
  }

  named: Step = match step {
    :give(given) if reply.status() == 201 => :give(Given { ..given, id: reply.text_at("id") })
    else => step
  }

  expect outcome(reply) == @model.apply(named)
}

// Compares what the person holds, and why, with the model. `query` is empty for the present.
fn Run.check(edit self, person: Text, query: Str) {
  access = if @model.leavers.has(person) {
    administrator().get("/people/{person}/access{query}")
  } else {
    @client(person).get("/me/access{query}")
  }

  at = "?at={access.text_at("at")}"
  @answers.push(("/people/{person}/access{at}", access.body))

  holdings = json.decode<List<Holding>>(access.json_at("holds"))
  for duty in duties {
    expected = @model.reaching(person, duty)
    holding = holdings.first_where(each => each.entitlement == duty)
    expect holding?.until == expected.map(each => each.end).max()
    expect (holding?.path_count else 0) == expected.size
    expect holding?.may_delegate_until
      == expected.filter(each => each.may_delegate).map(each => each.end).max()
    if expected.is_empty() { continue }

    question = "/people/{person}/why/{duty}{at}"
    why = administrator().get(question)
    @answers.push((question, why.body))
    reasons = json.decode<List<Reason>>(why.json_at("reasons"))
    expect reasons.filter_map(reason => reason.chain.last()?.grant) == expected.map(each => each.id)
    for reason in reasons { check_reason(reason, @model, person, duty) }
  }
}

// Every expiry is on a beat, or a microsecond after one. A request takes a few milliseconds, so the
// model couldn't tell which side of a near beat it came on. This waits until none is near, and asks
// about both sides of each expiry on the way.
fn Run.pass_near_beats(edit self) {
  loop {
    last = (max(@model.now, Clock.now()) + 150ms).round_down(beat) + 1us
    if last <= @model.now { break }
    while Clock.now() < last + 1ms { wait(max(last - Clock.now(), 1ms)) }
    while @model.next_end(@model.now) is some(end) and end <= last {
      person = people[end.ms() % people.size]
      @check(person, "?at={end - 1us}")
      @model.pass_to(end)
      @check(person, "?at={end}")
    }

    @model.pass_to(last)
  }
}

fn disturb(edit rng: Rng) {
  match rng.below(40) {
    0 | 1 => move_clock(1ms * rng.below(1_000))
    2 => move_clock(-1ms * rng.below(300))
    3 => {
      wait(1100ms)
      power_loss()
      start([])
    }
    else => {}
  }
}

test "the routes agree with the model, and never change a word about the past" (seed: u64) {
  set_time_limit(120s)
  with_server(() => {
    var rng = random.new(seed)
    clients = Map.of_pairs(people.map(name => (name, hire(name))))
    for group in group_names { add_group(group) }
    for duty in duties { add_entitlement(duty, []) }

    var run = Run { clients, model: Model { now: Clock.now() } }
    for number in 0..66 {
      disturb(edit rng)
      run.pass_near_beats()
      run.take_step(opening.get(number) else random_step(edit rng, run.model, "unknown"))
      run.check(pick(edit rng, people), "")
    }

    for (question, answer) in run.answers { expect administrator().get(question).body == answer }
  })
}
