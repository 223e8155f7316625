// Which moments are final, so that no change can still be dated at or before them.
//
// Each change is dated later than its *floor*, which is the latest moment that a read had taken for
// the present when the change came in.
import tasks

pub const change_settled = tasks.Notify.new()
pub const change_doubted = tasks.Notify.new()

pub type Ledger {
  watermark: Moment = Moment.epoch(),  // the latest moment that a read has taken for the present
  change_count: Int = 0,
  floors: Map<Int, Moment> = Map(),  // of the changes that may yet be saved, by number
  in_doubt: Set<Int> = Set(),        // those of them whose requests have ended
}
  // A moment that's final stays so, and no change that comes in later holds it up.
  claim every method {
    every at: Moment {
      if (old self).is_final(at) { @is_final(at) }
    }
  }

pub fn Ledger.new() -> Ledger { Ledger {} }

pub locked port Finality = Ledger { latest, raise, is_final, begin, doubt, doubts, settle }

// A change that's under way. If this is dropped before the change is settled, as when its request
// is stopped, the change is in doubt.
pub unique type Pending { pub readonly number: Int, pub readonly floor: Moment }
  cleanup Finality.doubt(number)

fn Ledger.latest(self) -> Moment { @watermark }

fn Ledger.raise(edit self, clock: Moment) -> Moment {
  claim result == @watermark and result >= clock and result >= old @watermark

  @watermark = max(@watermark, clock)
  @watermark
}

fn Ledger.is_final(self, at: Moment) -> Bool {
  claim result
    == (at <= @watermark and every number: Int {
      if @floors.get(number) is some(floor) { at <= floor }
    })

  at <= @watermark and @floors.all((_, floor) => at <= floor)
}

fn Ledger.begin(edit self) -> Pending {
  claim result.floor == @watermark and @floors.get(result.number) == result.floor

  @change_count += 1
  @floors[@change_count] = @watermark
  Pending { number: @change_count, floor: @watermark }
}

fn Ledger.doubt(edit self, number: Int) {
  if @floors.has(number) and @in_doubt.add(number) { change_doubted.wake_all() }
}

fn Ledger.doubts(self) -> List<Int> { @in_doubt.keys() }

// Call this once reads see the change, or it's certain that they never will.
fn Ledger.settle(edit self, number: Int) {
  _ = @floors.swap_remove(number)
  @in_doubt.swap_remove(number)
  change_settled.wake_all()
}
