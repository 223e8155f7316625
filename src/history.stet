// How the past is kept. Nothing is deleted: each row says when it began and ended, so a question
// about the past runs the same code as one about the present.
import server/store

// Who made a change, and when.
pub data Stamp { by: Text, at: Moment }

// One unbroken stretch of time as a member, an owner or a conflict rule.
pub data Tenure { start: Stamp, end: Stamp? = none }

pub fn Tenure.covers(self, at: Moment) -> Bool {
  @start.at <= at and not (@end is some(end) and end.at <= at)
}

// Who has a seat, where, and how many tenures they'd had there before. A seat is a membership of a
// group, or the ownership of an entitlement. A conflict rule uses the same key for its two duties.
pub type TenureKey = (Text, Text, Int)

pub data TenureIndexes { place: store.Index<Text> }

pub TenureIndexes is store.Indexes<TenureKey, Tenure> {
  fn add_keys(edit self, key: TenureKey, _tenure: Tenure) { @place.add(key.1) }
}

pub type Tenures = store.Table<TenureKey, Tenure, store.InMemory, TenureIndexes>

pub spec fn is_in_force(tenures: Tenures, key: TenureKey, at: Moment) -> Bool {
  tenures.row(key) is some(tenure)
    and tenure.start.at <= at
    and (tenure.end is none or (tenure.end is some(end) and at < end.at))
}

pub spec fn is_seated(tenures: Tenures, who: Text, place: Text, at: Moment) -> Bool {
  any key: TenureKey {
    key.0 == who and key.1 == place and is_in_force(tenures, key, at)
  }
}

// Whether no tenure begins or ends after `now`.
pub spec fn is_dated_by(tenures: Tenures, now: Moment) -> Bool {
  every key: TenureKey {
    if tenures.row(key) is some(tenure) {
      tenure.start.at <= now and not (tenure.end is some(end) and end.at > now)
    }
  }
}

pub fn places_of(tenures: Tenures, who: Text, at: Moment) -> List<Text> {
  claim every place in result { is_seated(tenures, who, place, at) }
  claim every key: TenureKey {
    if key.0 == who and is_in_force(tenures, key, at) { result.has(key.1) }
  }

  var places = List<Text>()
  for row in tenures.all().under(who) {
    invariant every key: TenureKey {
      if key.0 == who and is_in_force(tenures, key, at) {
        places.has(key.1) or _rest.rows_left().has(key)
      }
    }

    if row.value().covers(at) { places.push(row.key().1) }
  }

  places
}

pub fn seated_in(tenures: Tenures, place: Text, at: Moment) -> List<Text> {
  claim every who in result { is_seated(tenures, who, place, at) }
  claim every key: TenureKey {
    if key.1 == place and is_in_force(tenures, key, at) { result.has(key.0) }
  }

  var seated = List<Text>()
  for row in tenures.all_with_key(it => it.place, place) {
    if row.value().covers(at) { seated.push(row.key().0) }
  }

  seated
}

pub fn tenure_at(tenures: Tenures, who: Text, place: Text, at: Moment) -> Tenure? {
  claim (result is not none) == is_seated(tenures, who, place, at)

  tenures.get(try current_tenures(tenures, who, place, at).first())
}

// Does nothing if they have the seat already.
pub fn begin_tenure(edit tenures: Tenures, who: Text, place: Text, stamp: Stamp) {
  claim is_seated(tenures, who, place, stamp.at)
  claim is_begun(tenures, old tenures, who, place, stamp)

  if tenure_at(tenures, who, place, stamp.at) is not none { return }
  key: TenureKey = (who, place, tenures.count_under((who, place)))
  tenures.insert(key, Tenure { start: stamp })
}

// Whether the only difference is a tenure in that seat, which begins with the stamp.
pub spec fn is_begun(
  after: Tenures,
  before: Tenures,
  who: Text,
  place: Text,
  stamp: Stamp,
) -> Bool {
  every key: TenureKey {
    after.row(key) == before.row(key)
      or (before.row(key) is none
        and key.0 == who
        and key.1 == place
        and after.row(key) == Tenure { start: stamp })
  }
}

// Returns false if they don't have the seat.
pub fn end_tenure(edit tenures: Tenures, who: Text, place: Text, stamp: Stamp) -> Bool {
  claim result == is_seated(old tenures, who, place, stamp.at)
  claim is_ended(tenures, old tenures, who, place, stamp)

  keys = current_tenures(tenures, who, place, stamp.at)
  for done, key in keys {
    invariant every each: TenureKey {
      tenures.row(each)
        == if keys[..done].has(each) {
          ended((old tenures).row(each), stamp)
        } else {
          (old tenures).row(each)
        }
    }

    _ = tenures.update(key, tenure => { tenure.end = stamp })
  }

  not keys.is_empty()
}

pub fn end_tenures(edit tenures: Tenures, who: Text, places: [Text], stamp: Stamp) {
  claim are_ended(tenures, old tenures, who, places, stamp)

  for place in places { _ = end_tenure(edit tenures, who, place, stamp) }
}

// Whether the only difference is that they've lost these seats, as of the stamp.
pub spec fn are_ended(
  after: Tenures,
  before: Tenures,
  who: Text,
  places: [Text],
  stamp: Stamp,
) -> Bool {
  every key: TenureKey {
    is_theirs = key.0 == who and places.has(key.1) and is_in_force(before, key, stamp.at)
    after.row(key) == if is_theirs { ended(before.row(key), stamp) } else { before.row(key) }
  }
}

pub spec fn ended(row: Tenure?, stamp: Stamp) -> Tenure? {
  row.map(tenure => Tenure { start: tenure.start, end: stamp })
}

// Whether the only difference is that they've lost the seat, as of the stamp.
pub spec fn is_ended(
  after: Tenures,
  before: Tenures,
  who: Text,
  place: Text,
  stamp: Stamp,
) -> Bool {
  every key: TenureKey {
    is_theirs = key.0 == who and key.1 == place and is_in_force(before, key, stamp.at)
    after.row(key) == if is_theirs { ended(before.row(key), stamp) } else { before.row(key) }
  }
}

// There's never more than one, since `begin_tenure` adds none beside another. It's a list for the
// proofs' sake: they aren't told that, so to prove a seat lost, `end_tenure` has to end them all.
fn current_tenures(tenures: Tenures, who: Text, place: Text, at: Moment) -> List<TenureKey> {
  claim every key in result {
    key.0 == who and key.1 == place and is_in_force(tenures, key, at)
  }

  claim every key: TenureKey {
    if key.0 == who and key.1 == place and is_in_force(tenures, key, at) { result.has(key) }
  }

  var keys = List<TenureKey>()
  for row in tenures.all().under((who, place)) {
    invariant every key: TenureKey {
      if key.0 == who and key.1 == place and is_in_force(tenures, key, at) {
        keys.has(key) or _rest.rows_left().has(key)
      }
    }

    if row.value().covers(at) { keys.push(row.key()) }
  }

  keys
}

// Whether a change made with `stamp` may edit a tenure like this. It may begin one or end one, as
// of that moment, and nothing else.
pub fn is_tenure_step(before: Tenure?, after: Tenure?, stamp: Stamp) -> Bool {
  // No such step alters the answer about any earlier moment.
  claim every at: Moment {
    if result and at < stamp.at {
      (before is some(was) and was.covers(at)) == (after is some(now) and now.covers(at))
    }
  }

  match before {
    none => after == Tenure { start: stamp }
    some(was) => was.end is none and after == Tenure { start: was.start, end: stamp }
  }
}
