// A signal that the dish is following, but that the modem hasn't confirmed. It has an aim of its
// own, so that the driver goes on expecting our satellite where it did.
import ./aim { Aim, Offset }

pub data Trial {
  aim: Aim,
  // Where the dish waits while it isn't scanning, from that aim.
  resting_place: Offset = Offset {},
  // How long the modem has had to confirm it.
  identifying_ticks: Size = 0,
  // How long it has taken to home in, or to wait for a signal that was lost.
  homing_ticks: Size = 0,
}

// A signal that's lost may be ours, so the dish waits for it, but a neighbour that comes and goes
// mustn't hold up the search. One that's being heard gets longer, so that a scan can finish.
pub fn Trial.has_taken_too_long(self, is_heard: Bool) -> Bool {
  @homing_ticks >= if is_heard { 600 } else { 400 }
}
