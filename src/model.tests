// A slow, plain model of SPEC.md, which shares no code with the service. The past is a list of
// copies, and support is worked out again for each moment at which a grant ends.

pub const people: List<Text> = ["ann", "bo", "cy", "di", "ed"]
pub const group_names: List<Text> = ["red", "green", "blue"]
pub const duties: List<Text> = ["order", "pay", "audit"]

pub data Given { id: Text, duty: Text, from: Text, to: Text, may_delegate: Bool, end: Moment }

// The service chooses the replacements' ids, so the model is told them, by the old ones.
pub data Move {
  person: Text,
  successor: Text?,
  duty: Text?,
  is_leaving: Bool,
  new_ids: Map<Text, Text> = Map(),
}

// A loss is a person, a duty and when their access would end.
pub data Lost { people_affected: Int, losses: List<(Text, Text, Moment?)> }

// All that a departure's preview says.
pub data Summary {
  replaced: List<(Text, Moment)>,
  ended: List<Text>,
  shortened: List<Text>,
  ownerships: List<Text>,
  groups: List<Text>,
  ownerless: List<Text>,
  lost: Lost,
}

pub type Step =
  | give(Given)
  | revoke(Text)
  | join(member: Text, group: Text)
  | remove_member(member: Text, group: Text)
  | add_owner(person: Text, duty: Text)
  | remove_owner(person: Text, duty: Text)
  | separate(Text, Text)
  | allow(Text, Text)
  | depart(Move)

pub type Outcome =
  | done(ended: Set<Text>, shortened: Set<Text>)
  | revoked(ended: Set<Text>, shortened: Set<Text>, lost: Lost)
  | departed(Summary)
  | refused
  | conflict(people: List<Text>)

pub data Model {
  now: Moment,
  given: List<Given> = [],  // only those that are in force
  members: Set<(Text, Text)> = Set(),
  owners: Set<(Text, Text)> = Set(),
  separated: Set<(Text, Text)> = Set(),
  leavers: Set<Text> = Set(),
}

fn Model.is_in(self, party: Text, holder: Text) -> Bool {
  party == holder
    or group_names.any(group => @members.has((party, group)) and @is_in(group, holder))
}

pub fn Model.reaching(self, person: Text, duty: Text) -> List<Given> {
  @given.filter(each => each.duty == duty and @is_in(person, each.to))
}

fn Model.holds(self, person: Text, duty: Text) -> Bool { not @reaching(person, duty).is_empty() }

// Whether a chain that starts at an owner will still let the person delegate at that moment.
pub fn Model.may_delegate(self, person: Text, duty: Text, at: Moment) -> Bool {
  var able = people.filter(each => @owners.has((each, duty)))
  for _ in people {
    for each in people {
      is_fed =
        @reaching(each, duty).any(it => it.may_delegate and at < it.end and able.has(it.from))
      if is_fed { _ = able.push_unique(each) }
    }
  }

  able.has(person)
}

pub fn Model.next_end(self, after: Moment) -> Moment? {
  @given.map(each => each.end).filter(end => end > after).min()
}

pub fn Model.supported_end(self, given: Given) -> Moment {
  var end = @now
  while end < given.end and @may_delegate(given.from, given.duty, end) {
    end = min(@next_end(end) else given.end, given.end)
  }

  end
}

pub fn Model.pass_to(edit self, now: Moment) {
  @now = now
  @given = @given.filter(each => each.end > now)
}

// Returns false if it's refused.
fn Model.depart(edit self, move: Move) -> Bool {
  Move { person, successor, is_leaving, .. } = move
  if @leavers.has(person) or successor == person { return false }
  if successor is some(name) and @leavers.has(name) { return false }

  handed = duties.filter(duty => move.duty is none or move.duty == duty)
  for duty in handed {
    if @owners.swap_remove((person, duty)) and successor is some(name) { @owners.add((name, duty)) }
  }

  if is_leaving {
    @leavers.add(person)
    @members.retain(((member, _)) => member != person)
    @given.retain(each => each.to != person)
  }

  theirs = @given.filter(each => each.from == person and handed.has(each.duty))
  @given.retain(each => not theirs.has(each))
  from = successor else return true
  replacements = theirs.map(each => Given {
    ..each,
    id: move.new_ids.get(each.id) else "none was made",
    from,
    end: @supported_end(Given { ..each, from }),
  })

  @given.extend(replacements.filter(each => each.end > @now))
  true
}

fn Model.until(self, person: Text, duty: Text) -> Moment? {
  @reaching(person, duty).map(each => each.end).max()
}

fn Model.lost(self, next: Model, among: [Text]) -> Lost {
  var losses = List<(Text, Text, Moment?)>()
  for person in among {
    for duty in duties.sorted() {
      (was, until) = (@until(person, duty), next.until(person, duty))
      expect (until else @now) <= (was else @now)  // Nobody gains any access.
      if until != was { losses.push((person, duty, until)) }
    }
  }

  Lost { people_affected: people.count(person => losses.any(loss => loss.0 == person)), losses }
}

fn Model.summary(self, next: Model, move: Move, ended: Set<Text>, shortened: Set<Text>) -> Summary {
  replaced = ended.keys().sorted().filter_map(id => {
    next.given.first_where(each => move.new_ids.get(id) == each.id).map(each => (id, each.end))
  })

  ownerships = @owners.difference(next.owners).map(((_, duty)) => duty).sorted()
  Summary {
    replaced,
    ended: ended.filter(id => not replaced.any(((old, _)) => old == id)).keys().sorted(),
    shortened: shortened.keys().sorted(),
    ownerships,
    groups: @members.difference(next.members).map(((_, group)) => group).sorted(),
    ownerless: ownerships.filter(duty => not people.any(each => next.owners.has((each, duty)))),
    lost: @lost(next, people.filter(person => person != move.person)),
  }
}

// Returns false if the step makes no sense, or has no source.
fn Model.edit_for(edit self, step: Step) -> Bool {
  match step {
    :give(given) => {
      if @leavers.has(given.to) { return false }
      if given.end <= @now or @supported_end(given) < given.end { return false }
      @given.push(given)
    }
    :revoke(id) => _ = @given.remove(@given.find_where(each => each.id == id) else return false)
    :join(member, group) => {
      if @is_in(group, member) or @leavers.has(member) { return false }
      @members.add((member, group))
    }
    :remove_member(member, group) => return @members.swap_remove((member, group))
    :add_owner(person, duty) => {
      if @leavers.has(person) { return false }
      @owners.add((person, duty))
    }
    :remove_owner(person, duty) => return @owners.swap_remove((person, duty))
    :separate(one, other) => {
      if one == other { return false }
      @separated.extend([(one, other), (other, one)])
    }
    :allow(one, other) => {
      return @separated.swap_remove((one, other)) and @separated.swap_remove((other, one))
    }
    :depart(move) => return @depart(move)
  }

  true
}

pub fn Model.apply(edit self, step: Step) -> Outcome {
  var next = copy self
  if not next.edit_for(step) { return :refused }
  trimmed = next.given.map(each => Given { ..each, end: next.supported_end(each) })
  next.given = trimmed.filter(each => each.end > @now)

  in_conflict = people.filter(person => {
    next.separated.any(((one, other)) => next.holds(person, one) and next.holds(person, other))
  })

  if not in_conflict.is_empty() { return :conflict(in_conflict) }
  var ended = Set<Text>(), shortened = Set<Text>()
  for was in @given {
    match next.given.first_where(each => each.id == was.id) {
      none => ended.add(was.id)
      some(kept) => if kept.end != was.end { shortened.add(was.id) }
    }
  }

  outcome: Outcome = match step {
    :revoke(_) => :revoked(ended, shortened, @lost(next, people))
    :depart(move) => :departed(@summary(next, move, ended, shortened))
    else => :done(ended, shortened)
  }

  self = next
  outcome
}
