// Changes that take access away, and can be previewed. A preview makes the real change, and the
// store checks that and then discards it. So it says what the real call would do, or is refused as
// that would be.
import error
import format { Flat }
import json { Json }
import server/http { Response }
import server/saved_state { Tx }
import ../losses { Loss, Losses }
import ../state { State }

// What the change would do, and who would lose by it. The last two fields are left out for a caller
// who may not see them.
pub data Preview<T> { outcome: Flat<T>, people_affected: Int? = none, losses: List<Loss>? = none }
pub Preview<T: Json> is Json

pub fn with_losses<T: Owned>(take outcome: T, take found: Losses) -> Preview<T> {
  Preview { outcome: Flat(outcome), people_affected: found.people_affected, losses: found.shown }
}

// Answers with what `make_edits` did. For a preview it discards that, and answers with what
// `preview_of` makes of the states before and after.
pub inline fn make_or_preview<T: Json + Owned, P: Json + Owned>(
  edit state: State,
  edit tx: Tx,
  is_preview: Bool,
  make_edits: fn(edit State, edit Tx) -> T fails error.Error,
  preview_of: fn(State, State, Tx, T) -> Preview<P>,
) -> Response {
  tx.allow_when_full()
  before = copy state
  outcome = make_edits(edit state, edit tx)
  if not is_preview { return http.json_of(200, outcome) }

  tx.dry_run()
  http.json_of(200, preview_of(before, state, tx, outcome))
}
