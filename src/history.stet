// How the past is kept. Nothing is deleted: each row says when it began and ended, so a question
// about the past runs the same code as one about the present.
import server/store

// Who made a change, and when.
pub data Stamp { by: Text, at: Moment }

// One unbroken spell as a member, an owner or a conflict rule.
pub data Tenure { start: Stamp, end: Stamp? = none }

pub fn Tenure.covers(self, at: Moment) -> Bool {
  @start.at <= at and not (@end is some(end) and end.at <= at)
}

// Who has a seat, where, and how many spells they'd had there before. A seat is a membership of a
// group, or the ownership of an entitlement. A conflict rule uses the same key for its two duties.
pub type TenureKey = (Text, Text, Int)

pub data TenureIndexes { place: store.Index<Text> }

pub TenureIndexes is store.Indexes<TenureKey, Tenure> {
  fn add_keys(edit self, key: TenureKey, _tenure: Tenure) { @place.add(key.1) }
}

pub type Tenures = store.Table<TenureKey, Tenure, store.InMemory, TenureIndexes>

pub fn places_of(tenures: Tenures, who: Str, at: Moment) -> List<Text> {
  var places = List<Text>()
  for (key, tenure) in tenures.all().under(who).to_list() {
    if tenure.covers(at) { places.push(key.1) }
  }

  places
}

pub fn seated_in(tenures: Tenures, place: Str, at: Moment) -> List<Text> {
  var seated = List<Text>()
  for (key, tenure) in tenures.all_with_key(it => it.place, place).to_list() {
    if tenure.covers(at) { seated.push(key.0) }
  }

  seated
}

pub fn tenure_at(tenures: Tenures, who: Str, place: Str, at: Moment) -> Tenure? {
  tenures.all().under((who, place)).values().first_where(tenure => tenure.covers(at))
}

// Does nothing if they have the seat already.
pub fn begin_tenure(edit tenures: Tenures, who: Str, place: Str, stamp: Stamp) {
  if tenure_at(tenures, who, place, stamp.at) is not none { return }
  tenures.insert((who, place, tenures.count_under((who, place))), Tenure { start: stamp })
}

// Returns false if they don't have the seat.
pub fn end_tenure(edit tenures: Tenures, who: Str, place: Str, stamp: Stamp) -> Bool {
  latest: TenureKey = (who, place, tenures.count_under((who, place)) - 1)
  tenure = tenures.get(latest) else return false
  if tenure.end is not none { return false }
  tenures.put(latest, Tenure { start: tenure.start, end: stamp })
  true
}

// Whether a change made with `stamp` may edit a tenure like this. It may begin one or end one, as
// of that moment, and nothing else.
pub fn is_tenure_step(before: Tenure?, after: Tenure?, stamp: Stamp) -> Bool {
  // No such step alters the answer about any earlier moment.
  claim every at: Moment {
    if result and at < stamp.at {
      (before is some(was) and was.covers(at)) == (after is some(now) and now.covers(at))
    }
  }

  match before {
    none => after == Tenure { start: stamp }
    some(was) => was.end is none and after == Tenure { start: was.start, end: stamp }
  }
}
