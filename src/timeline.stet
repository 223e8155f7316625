// The service's time. Reads take the present from here, and changes take their dates, so that no
// change is dated at or before a moment that a read has already answered about.
//
// The machine's clock can't promise that. A change only gets it in whole milliseconds, a read and a
// change may see the same time, and it can be set back.
import error
import tasks
import server/http { Request, Response }
import server/rules
import server/saved_state { Tx }
import ./history { Stamp }
import ./state { database, State }

// The latest moment that a read has taken for the present.
pub type Watermark { moment: Moment = Moment.epoch() }

pub fn Watermark.new() -> Watermark { Watermark {} }

fn Watermark.latest(self) -> Moment { @moment }

fn Watermark.raise(edit self, clock: Moment) -> Moment {
  claim result == @moment and result >= clock and result >= old @moment

  @moment = max(@moment, clock)
  @moment
}

pub locked port Answered = Watermark { latest, raise }

// Runs `answer` on the saved state and the present moment, which never goes back.
pub inline fn read<T: Copy + Owned>(
  request: Request,
  answer: pure fn(State, Moment) -> T fails error.Error,
) -> T {
  // This has to come first. Any change that the read then misses is either under way already, or
  // will be dated later.
  clock = Answered.raise(Clock.now())
  database.read(request, state => answer(state, max(clock, state.last_change_at)))
}

// Makes a route's change, which `make_edits` dates with the stamp that it's given.
pub inline fn write(
  request: Request,
  caller: any saved_state.Author,
  make_edits: pure fn(edit State, edit Tx, Stamp) -> Response fails error.Error,
) -> Response {
  answered = Answered.latest()
  database.write(request, caller, (state, tx) => {
    stamp = state.begin_change(tx, answered)
    make_edits(edit state, edit tx, stamp)
  })
}

// Carries the watermark over a restart. It's saved beside the reads and not by them, so they
// neither wait for the disk nor fail with it.
pub fn keep_watermark_saved() {
  while tasks.sleep(1s) is :woke { save_watermark() }
  tasks.uncanceled(5s, save_watermark)
}

fn save_watermark() {
  answered = Answered.latest()
  if answered <= database.state().last_change_at { return }
  database.change(rules.no_caller(), (state, tx) => { _ = state.begin_change(tx, answered) })
}
