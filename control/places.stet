// Places in the sky that the search passes over for a while. They're kept on the aim's axes, so the
// gyros hold them still however the ship moves, and a lock corrects them for the gyros' drift.
import ./aim { Aim, Offset }
import ./scan { BeamWidth }

const capacity = 8

// A slot with no ticks left is empty.
data Slot { place: Offset = Offset {}, ticks_left: Size = 0 }

pub type Places { slots: [Slot; capacity] = [Slot {}; capacity] }

pub fn Places.new() -> Places { Places {} }

// If there's no room, it replaces the place that has the least time left.
pub fn Places.add(edit self, place: Offset, ticks: Size) {
  var soonest = 0
  for at in 1..capacity {
    if @slots[at].ticks_left < @slots[soonest].ticks_left { soonest = at }
  }

  @slots[soonest] = Slot { place, ticks_left: ticks }
}

pub fn Places.count_tick(edit self) {
  for edit slot in @slots { slot.ticks_left = max(slot.ticks_left - 1, 0) }
}

// Whether a direction is within a beam of any of the places. That's as far as a search can hear a
// satellite that's up to about 5 dB stronger than ours.
pub fn Places.covers(self, direction: Offset, beam: BeamWidth) -> Bool {
  @slots.any(slot => slot.is_within(beam, direction))
}

// Whether a signal that's been homed in on is one of these. If so, its place is corrected, since
// the gyros may have drifted, and its time runs on.
pub fn Places.recognize(edit self, signal: Offset, beam: BeamWidth) -> Bool {
  for edit slot in @slots {
    if slot.is_within(beam * 3 / 4, signal) {
      slot.place = signal
      return true
    }
  }

  false
}

// Keeps the places where they are in the sky as the aim moves to our satellite, and forgets any
// that cover that.
pub fn Places.move_aim(edit self, from: Aim, to: Aim, beam: BeamWidth) {
  for edit slot in @slots {
    if slot.ticks_left == 0 { continue }
    slot.place = to.miss_of(from.pose_at(slot.place)).offset
    if slot.is_within(beam, Offset {}) { slot.ticks_left = 0 }
  }
}

fn Slot.is_within(self, distance: Int, direction: Offset) -> Bool {
  right = direction.right - @place.right
  up = direction.up - @place.up
  ahead = direction.ahead - @place.ahead
  @ticks_left > 0 and right * right + up * up + ahead * ahead <= distance * distance
}
