// A slow, plain model of SPEC.md, which shares no code with the service. The past is a list of
// copies, and support is worked out again for each moment at which a grant ends.

pub const people: List<Text> = ["ann", "bo", "cy", "di"]
pub const teams: List<Text> = ["red", "green", "blue"]
pub const duties: List<Text> = ["order", "pay", "audit"]

pub data Given { id: Text, duty: Text, from: Text, to: Text, may_delegate: Bool, end: Moment }

pub type Step =
  | give(Given)
  | revoke(Text)
  | join(member: Text, team: Text)
  | leave(member: Text, team: Text)
  | add_owner(person: Text, duty: Text)
  | remove_owner(person: Text, duty: Text)
  | separate(Text, Text)
  | allow(Text, Text)

pub type Outcome =
  | done(ended: Set<Text>, shortened: Set<Text>)
  | refused
  | conflict(people: List<Text>)

pub data Model {
  now: Moment,
  given: List<Given> = [],  // only those that are in force
  members: Set<(Text, Text)> = Set(),
  owners: Set<(Text, Text)> = Set(),
  separated: Set<(Text, Text)> = Set(),
}

fn Model.is_in(self, party: Text, holder: Text) -> Bool {
  party == holder or teams.any(team => @members.has((party, team)) and @is_in(team, holder))
}

pub fn Model.reaching(self, person: Text, duty: Text) -> List<Given> {
  @given.filter(each => each.duty == duty and @is_in(person, each.to))
}

fn Model.holds(self, person: Text, duty: Text) -> Bool { not @reaching(person, duty).is_empty() }

// Whether a chain that starts at an owner will still let the person delegate at that moment.
pub fn Model.may_delegate(self, person: Text, duty: Text, at: Moment) -> Bool {
  var able = people.filter(each => @owners.has((each, duty)))
  for _ in people {
    for each in people {
      is_fed =
        @reaching(each, duty).any(it => it.may_delegate and at < it.end and able.has(it.from))
      if is_fed { _ = able.push_unique(each) }
    }
  }

  able.has(person)
}

pub fn Model.next_end(self, after: Moment) -> Moment? {
  @given.map(each => each.end).filter(end => end > after).min()
}

fn Model.supported_end(self, given: Given) -> Moment {
  var end = @now
  while end < given.end and @may_delegate(given.from, given.duty, end) {
    end = min(@next_end(end) else given.end, given.end)
  }

  end
}

pub fn Model.pass_to(edit self, now: Moment) {
  @now = now
  @given = @given.filter(each => each.end > now)
}

// Returns false if the step makes no sense, or has no source.
fn Model.edit_for(edit self, step: Step) -> Bool {
  match step {
    :give(given) => {
      if given.end <= @now or @supported_end(given) < given.end { return false }
      @given.push(given)
    }
    :revoke(id) => _ = @given.remove(@given.find_where(each => each.id == id) else return false)
    :join(member, team) => {
      if @is_in(team, member) { return false }
      @members.add((member, team))
    }
    :leave(member, team) => return @members.swap_remove((member, team))
    :add_owner(person, duty) => @owners.add((person, duty))
    :remove_owner(person, duty) => return @owners.swap_remove((person, duty))
    :separate(one, other) => {
      if one == other { return false }
      @separated.extend([(one, other), (other, one)])
    }
    :allow(one, other) => {
      return @separated.swap_remove((one, other)) and @separated.swap_remove((other, one))
    }
  }

  true
}

pub fn Model.apply(edit self, step: Step) -> Outcome {
  var next = copy self
  if not next.edit_for(step) { return :refused }
  trimmed = next.given.map(each => Given { ..each, end: next.supported_end(each) })
  next.given = trimmed.filter(each => each.end > @now)

  in_conflict = people.filter(person => {
    next.separated.any(((one, other)) => next.holds(person, one) and next.holds(person, other))
  })

  if not in_conflict.is_empty() { return :conflict(in_conflict) }
  var ended = Set<Text>(), shortened = Set<Text>()
  for was in @given {
    match next.given.first_where(each => each.id == was.id) {
      none => ended.add(was.id)
      some(kept) => if kept.end != was.end { shortened.add(was.id) }
    }
  }

  self = next
  :done(ended, shortened)
}
