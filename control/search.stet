// A search is a spiral, and a bookmark that keeps its place when the host gives a new direction.
//
// A host with a compass does that every half minute, and the search usually starts afresh. But
// trying other signals can take all of that time. So can waiting for the motors, since overhead
// every loop takes a whole turn of the azimuth. A search that either has held up would never get
// any further, so it goes on from its bookmark.
import ./aim { Offset }
import ./scan { BeamWidth }
import ./spiral { Spiral }

// Half a minute is about this much more than the spiral needs.
const spare_ticks = 400

type Bookmark =
  | unset           // Nothing has held the search up.
  | moving          // Something has, so it goes on from wherever it has got to.
  | fixed(Spiral?)  // It was set aside, and this is what it would have gone on with then.

pub type Search {
  spiral: Spiral = Spiral(),
  bookmark: Bookmark = :unset,
  // How long this spiral has waited for the motors, up to `spare_ticks`.
  held_ticks: Size = 0,
}

pub fn Search.new() -> Search { Search {} }

// Where to send the dish, from the line of sight.
pub fn Search.offset(self, beam: BeamWidth) -> Offset { @spiral.offset(beam) }

pub fn Search.advance(edit self, beam: BeamWidth) { @spiral.advance(beam) }

pub fn Search.wait_for_motors(edit self) {
  @spiral.wait_for_motors()
  if @held_ticks < spare_ticks { @held_ticks += 1 }
  if @is_behind() { @keep_place() }
}

// Stops for a signal that's on trial, and will go on from here if that isn't ours. The trial takes
// the place of any wait.
pub fn Search.pause(edit self) {
  @spiral.skip_wait()
  @keep_place()
}

// Stops for a signal that's taken for ours, so a new spiral starts from there if it's lost. But a
// new direction takes the aim off that signal, and the old spiral has to be able to reach it again.
pub fn Search.set_aside(edit self) { self = Search { bookmark: :fixed(@kept_place()) } }

// Starts the spiral again round the same direction. A place that was set aside is kept.
pub fn Search.rewind(edit self) {
  self = Search { bookmark: if @bookmark is :moving { :unset } else { @bookmark } }
}

// Goes on from the bookmark if that keeps a place, and otherwise starts afresh.
pub fn Search.take_new_direction(edit self) {
  if @kept_place() is some(spiral) {
    @spiral = spiral
    @bookmark = :moving
  } else {
    self = Search()
  }
}

// The spiral that a new direction would go on with.
fn Search.kept_place(self) -> Spiral? {
  match @bookmark {
    :unset => none
    :moving => @spiral.resumed(must_catch_up: @is_behind())
    :fixed(place) => place
  }
}

fn Search.keep_place(edit self) {
  if @bookmark is :unset { @bookmark = :moving }
}

fn Search.is_behind(self) -> Bool { @held_ticks >= spare_ticks }
