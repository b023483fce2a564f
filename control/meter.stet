// Watches for a signal meter that has stuck. A working one has noise in its last digit, so a long
// run of equal readings gives a failed one away.
import ./scan { Level }

// How many equal readings in a row make a meter stuck.
pub type StuckRun = Int where it >= 50

// The last `run` readings were all `level`. The count stops once it's long enough.
pub type Meter { pub readonly level: Level = 0, pub readonly run: Int = 0 }

pub fn Meter.new() -> Meter { Meter {} }

pub fn Meter.read(edit self, signal: Level, stuck_run: StuckRun) {
  @run = if signal == @level { min(@run, stuck_run - 1) + 1 } else { 1 }
  @level = signal
}

// Equal readings under the lock level are ordinary silence.
pub fn Meter.is_stuck(self, stuck_run: StuckRun, lock_level: Level) -> Bool {
  @run >= stuck_run and @level >= lock_level
}
