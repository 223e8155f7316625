// The service's time. Reads take the present from here, and changes take their dates, so that no
// change is dated at or before a moment that a read has already answered about.
//
// The machine's clock can't promise that. A change only gets it in whole milliseconds, a read and a
// change may see the same time, and it can be set back. A change is also dated before it's saved.
import error
import tasks
import server/http { Request, Response }
import server/rules
import server/saved_state { Tx }
import ./access { Caller }
import ./finality { change_doubted, change_settled, Finality }
import ./history { Stamp }
import ./reserve { Reading }
import ./state { database, State }

// This is longer than a change may compute, and shorter than a request may take.
const max_read_wait = 25s

// Runs `answer` on the saved state and the present moment, which never goes back. It first waits
// for the changes that are under way, since they may be dated before that moment.
pub inline fn read<T: Copy + Owned>(
  request: Request,
  caller: Caller,
  answer: pure fn(State, Moment) -> T fails error.Error,
) -> T {
  clock = final_present()
  database.read(request, state => {
    access.check_still_here(state, caller)
    answer(state, max(clock, state.last_change_at))
  })
}

fn becomes_final(at: Moment) -> Bool {
  change_settled.wait_until(max_read_wait, () => Finality.is_final(at))
}

fn final_present() -> Moment {
  clock = Finality.raise(Clock.now())
  if not becomes_final(clock) {
    fail error.with_client_message(
      error.unavailable(code: "change_under_way"),
      "a change that could alter the answer isn't saved yet, so ask again",
    )
  }

  clock
}

// Makes a route's change, which `make_edits` dates with the stamp that it's given. It goes through
// `reserve.write`, and is given that reading too.
pub inline fn write(
  request: Request,
  caller: any saved_state.Author,
  make_edits: pure fn(edit State, edit Tx, Stamp, Reading) -> Response fails error.Error,
) -> Response {
  // The store could put this change ahead of those that a read is waiting for. So let such reads go
  // first. If this times out, they've given up.
  _ = becomes_final(Finality.latest())

  pending = Finality.begin()
  floor = pending.floor
  response = reserve.write(request, caller, (state, tx, memory) => {
    stamp = state.begin_change(tx, floor)
    make_edits(edit state, edit tx, stamp, memory)
  }) catch failure {
    if failure.had_no_effect() { Finality.settle(pending.number) }
    fail failure
  }

  Finality.settle(pending.number)
  response
}

// A change that's in doubt may still be saved. Any change after it ends only once all that it saw
// is on the disk, so an empty one settles that, and needs no room.
pub fn keep_settling_doubts() {
  while change_doubted.wait_until(forever, () => not Finality.doubts().is_empty()) {
    doubts = Finality.doubts()
    database.change(rules.no_caller(), (_, tx) => tx.rollback()) catch _ {
      if tasks.sleep(100ms) is :woke { continue } else { return }
    }

    for number in doubts { Finality.settle(number) }
  }
}

// Carries the watermark over a restart. It's saved beside the reads and not by them, so they
// neither wait for that nor fail with it.
pub fn keep_watermark_saved() {
  // The store logs why a save failed. Failing here too could leave this task paused at shutdown.
  while tasks.sleep(1s) is :woke {
    save_watermark(is_last: false) catch _ {}
  }

  tasks.uncanceled(5s, () => save_watermark(is_last: true))
}

fn save_watermark(is_last: Bool) {
  answered = Finality.latest()
  if answered <= database.state().last_change_at { return }
  database.change(rules.no_caller(), (state, tx) => {
    if is_last { tx.allow_when_full() }
    _ = state.begin_change(tx, answered)
  })
}
