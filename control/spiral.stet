// The path of a search: a wait on the line of sight, and then a spiral round it.
//
// The satellite may come into view at any moment, so no place can be crossed off, and the likelier
// a place is, the more often it's tried again. The satellite is nearly always where the gyros say,
// so the dish goes back to a small inner spiral every few seconds. In between, an outer spiral
// carries on with a longer sweep.
import ./aim { Offset }
import ./angle { Angle, cos, degrees, half_turn, one, radian, sin, turn }
import ./scan { BeamWidth }

type Stage = waiting | inner | outer

// The first sweep is made once. Most losses are over by its end, so it can go slowly, and stop for
// a fainter signal. Then the others take turns. The wide and narrow ones start from the middle. The
// far one carries on from where it stopped, until it has covered the sky, since gyros that drift
// for hours could be wrong by anything.
//
// A sweep ends once it has had its time and reached its distance, so motors that are held up make
// it longer and not smaller. Spare time takes it further out, which allows for the gyros' drift.
table Sweep | ticks_per_beam: Size | min_ticks: Size | min_distance: Angle {
  first     | 10                   | 6000            | 0
  wide      | 4                    | 24_000          | wide_distance
  narrow    | 4                    | 6000            | narrow_distance
  far       | 4                    | 16_000          | 0
}

// Most losses are brief shadows, and a dish that stays put sees the end of one soonest. After that
// wait, the inner spiral starts about every eight seconds, at either speed.
table max_stage_ticks(stage: Stage, sweep: Sweep) -> Size {
  :waiting | _      => 300
  _        | :first => 400
  :inner   | _      => 230
  :outer   | _      => outer_ticks
}

const outer_ticks = 550

const narrow_distance = degrees(15)
const wide_distance = degrees(30)

// The inner spiral reaches three beam widths.
const inner_end = 4 * turn

// A search that's left alone for half a minute reaches six.
const half_minute_end = 8 * turn

// A place on the spiral, as the angle that it has turned through. The narrowest beam takes 960
// turns to cover the sky.
type Phase = Int where 0 <= it <= 1024 * turn

pub type Spiral {
  stage: Stage = :waiting,
  after_wait: Stage = :inner,
  // These are counted from when the dish gets to the stage's start.
  stage_ticks: Size = 0,
  sweep: Sweep = :first,
  sweep_ticks: Size = 0,
  inner: Phase = 0,
  outer: Phase = inner_end,
  // Where the last far sweep stopped.
  far: Phase = 0,
  // Whether it's behind, and so stays on the outer spiral until `half_minute_end`.
  is_catching_up: Bool = false,
} where stage_ticks < outer_ticks

pub fn Spiral.new() -> Spiral { Spiral {} }

// The same spiral, which will go on from here after another wait on the line of sight. It's none
// once it has got as far as half a minute usually takes it.
pub fn Spiral.resumed(self, must_catch_up: Bool) -> Spiral? {
  if not @is_in_first_half_minute() { return none }
  Spiral {
    ..self,
    stage: :waiting,
    after_wait: if @stage is :waiting { @after_wait } else { @stage },
    stage_ticks: 0,
    sweep_ticks: 0,
    is_catching_up: @is_catching_up or must_catch_up,
  }
}

fn Spiral.is_in_first_half_minute(self) -> Bool { @sweep is :first and @outer < half_minute_end }

pub fn Spiral.offset(self, beam: BeamWidth) -> Offset {
  phase = match @stage {
    :waiting => 0
    :inner => @inner
    :outer => @outer
  }

  distance = distance_at(phase, beam)
  radius = radian * sin(distance) / one
  Offset {
    right: radius * cos(phase) / one,
    up: radius * sin(phase) / one,
    ahead: radian * cos(distance) / one,
  }
}

pub fn Spiral.skip_wait(edit self) {
  if @stage is :waiting { @end_stage() }
}

// Takes a step along the spiral.
pub fn Spiral.advance(edit self, beam: BeamWidth) {
  @count_sweep_tick()
  match @stage {
    :waiting => {}
    :inner => {
      next = after(@inner, beam, @sweep)
      if next >= inner_end { return @end_stage() }
      @inner = next
    }
    :outer => @advance_outer(beam)
  }

  @count_stage_tick()
}

// Lets a tick pass while the motors catch up. The fast sweeps often outrun them, so there the time
// counts toward the stage, or the dish would be late back to the middle.
pub fn Spiral.wait_for_motors(edit self) {
  @count_sweep_tick()
  if @stage_ticks > 0 and @sweep is not :first { @count_stage_tick() }
}

fn Spiral.count_sweep_tick(edit self) {
  if @sweep_ticks < @sweep.min_ticks { @sweep_ticks += 1 }
}

fn Spiral.count_stage_tick(edit self) {
  if @is_catching_up and @stage is :outer and @is_in_first_half_minute() { return }
  if @stage_ticks + 1 < max_stage_ticks(@stage, @sweep) { @stage_ticks += 1 } else { @end_stage() }
}

fn Spiral.end_stage(edit self) {
  if @stage is :inner { @inner = 0 }
  @stage = match @stage {
    :waiting => @after_wait
    :inner => :outer
    :outer => :inner
  }

  @stage_ticks = 0
}

fn Spiral.advance_outer(edit self, beam: BeamWidth) {
  next = after(@outer, beam, @sweep)
  distance = distance_at(next, beam)
  @outer = if distance <= half_turn { next } else { start_of(@sweep, beam) }

  // This much past a distance, the spiral has been within half a beam of it on every side.
  if @sweep_ticks < @sweep.min_ticks or distance < @sweep.min_distance + beam / 4 { return }

  if @sweep is :far { @far = @outer }
  @sweep = next_sweep(@sweep)
  @sweep_ticks = 0
  @outer = if @sweep is :far { max(@far, start_of(:far, beam)) } else { 0 }
}

table next_sweep(sweep: Sweep) -> Sweep {
  :wide          => :narrow
  :narrow        => :far
  :first or :far => :wide
}

fn start_of(sweep: Sweep, beam: BeamWidth) -> Phase {
  if sweep is :far { wide_distance * 4 * turn / (3 * beam) } else { 0 }
}

// The angle from the line of sight. Loops are three quarters of a beam apart, so that they overlap.
fn distance_at(phase: Int, beam: BeamWidth) -> Int {
  require 0 <= phase <= 1025 * turn

  phase * beam * 3 / (4 * turn)
}

// The dish keeps one speed along the spiral, so it turns through less as the radius grows.
fn after(phase: Phase, beam: BeamWidth, sweep: Sweep) -> Int {
  radius = radian * sin(distance_at(phase, beam)) / one
  phase + beam * radian / (sweep.ticks_per_beam * max(radius, beam / 2))
}
