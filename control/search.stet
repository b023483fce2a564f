// The search after a loss: a wait on the line of sight, and then a spiral round it.
//
// The satellite is nearly always close to where the gyros say, and only hidden for a while. One
// wide spiral would take minutes to come back and look there again. So the middle of the spiral is
// swept over and over, and between those sweeps the outer part gets the same time to carry on.
// In the end it covers the whole sky, since gyros that drift for hours could be wrong by anything.
import ./aim { Offset }
import ./angle { cos, half_turn, one, radian, sin, turn }
import ./scan { BeamWidth }

// Most losses are brief shadows, and a dish that stays put sees the end of one soonest.
const wait_ticks = 300
const outer_ticks = 400

// The middle of the spiral reaches three beam widths.
const inner_end = 4 * turn
const ticks_per_beam = 10

// A place on the spiral, as the angle that it has turned through. The narrowest beam takes 960
// turns to cover the sky.
type Phase = Int where 0 <= it <= 1024 * turn

type Stage = waiting | inner | outer

pub type Search {
  stage: Stage = :waiting,
  ticks: Int = 0,
  inner: Phase = 0,
  outer: Phase = inner_end,
} where 0 <= ticks < outer_ticks

pub fn Search.new() -> Search { Search {} }

pub fn Search.offset(self, beam: BeamWidth) -> Offset {
  phase = if @stage is :outer { @outer } else { @inner }
  distance = distance_at(phase, beam)
  radius = radian * sin(distance) / one
  Offset {
    right: radius * cos(phase) / one,
    up: radius * sin(phase) / one,
    ahead: radian * cos(distance) / one,
  }
}

pub fn Search.advance(edit self, beam: BeamWidth) {
  match @stage {
    :waiting => if @ticks + 1 < wait_ticks { @ticks += 1 } else { @begin(:inner) }
    :inner => {
      next = after(@inner, beam)
      @inner = if next < inner_end { next } else { 0 }
      if next >= inner_end { @begin(:outer) }
    }
    :outer => {
      next = after(@outer, beam)
      @outer = if distance_at(next, beam) <= half_turn { next } else { inner_end }
      if @ticks + 1 < outer_ticks { @ticks += 1 } else { @begin(:inner) }
    }
  }
}

fn Search.begin(edit self, stage: Stage) {
  @stage = stage
  @ticks = 0
}

// The angle from the line of sight. Loops are three quarters of a beam apart, so that they overlap.
fn distance_at(phase: Int, beam: BeamWidth) -> Int {
  require 0 <= phase <= 1025 * turn

  phase * beam * 3 / (4 * turn)
}

// The dish keeps one speed along the spiral, so it turns through less as the radius grows.
fn after(phase: Phase, beam: BeamWidth) -> Int {
  radius = radian * sin(distance_at(phase, beam)) / one
  phase + beam * radian / (ticks_per_beam * max(radius, beam / 2))
}
