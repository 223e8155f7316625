// How the past is kept. Nothing is deleted: each row says when it began and ended, so a question
// about the past runs the same code as one about the present.

// Who made a change, and when.
pub data Stamp { by: Text, at: Moment }

// One unbroken spell as a member or an owner.
pub data Tenure { start: Stamp, end: Stamp? = none }

pub fn Tenure.covers(self, at: Moment) -> Bool {
  @start.at <= at and not (@end is some(end) and end.at <= at)
}

// Whether a change made with `stamp` may edit a tenure like this. It may begin one or end one, as
// of that moment, and nothing else.
pub fn is_tenure_step(before: Tenure?, after: Tenure?, stamp: Stamp) -> Bool {
  // No such step alters the answer about any earlier moment.
  claim every at: Moment {
    if result and at < stamp.at {
      (before is some(was) and was.covers(at)) == (after is some(now) and now.covers(at))
    }
  }

  match before {
    none => after == Tenure { start: stamp }
    some(was) => was.end is none and after == Tenure { start: was.start, end: stamp }
  }
}
