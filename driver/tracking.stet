// Gaining, keeping and losing a lock.
part of dish

// A search ends when the signal has been this far over the lock level for this many ticks. The
// margin lets the scan circle at the beam's edge, and the wait ignores a burst of noise.
const capture_margin = 200
const capture_ticks = 10

fn Link.is_scanning(self) -> Bool { self is :acquiring | :identifying | :locked }

fn Link.is_looking(self) -> Bool { self is :searching | :blocked }

fn Driver.listen(edit self, sensors: Sensors) {
  proved require @link is not :parked
  claim skyline.has_learned_nothing(@skyline, old @skyline)
  claim if @settings.checks_network and @link is not :locked { @aim == old @aim }
  claim @ticks_identifying() == (old self).ticks_identifying()
    or (@link is :acquiring and @ticks_identifying() == 0)

  is_blocked = @skyline.blocks(sensors.dish)
  if @link.is_scanning() { @network.choose_resting_place(sensors.dish, is_blocked) }
  if is_blocked {
    @drop_lock(:blocked)
    if not skyline.blocks_permanently(@skyline, sensors.dish) {
      skyline.recheck(edit @skyline, sensors.dish, @is_strong(sensors.signal))
    }
  } else if sensors.gyros.is_saturated() or @is_meter_stuck() {
    // A gyro at full scale has missed some of the ship's motion, so the aim can't be trusted. A
    // stuck meter would confirm any aim.
    @drop_lock(:searching)
  } else if not @link.is_scanning() {
    @try_capture(sensors)
  } else if sensors.signal < @settings.lock_level {
    @drop_lock(:searching)
  } else if @is_denied(sensors) and @network.denied_ticks >= @settings.restart_wait - 1 {
    // No restart takes this long, so another signal may have carried the dish off.
    @drop_lock(:searching)
    @network.note_denied_lock()
  } else if @is_keeping_up {
    dish = @followed_aim().miss_of(sensors.dish).offset
    waited = @scan.waited
    if @scan.add(sensors.signal, dish, @settings.beam_width) is some(fix) {
      @apply_fix(fix, waited)
    }
  } else {
    // Like the spiral, the circle waits for the motors. Near the zenith, it takes a wide swing.
    @scan.wait_for_motors()
  }
}

// This leaves the search alone. One that's under way has to carry on, or repeated unwinds could
// keep it from ever finishing.
fn Driver.drop_lock(edit self, link: Link) {
  proved require link is :searching | :blocked | :unwinding

  @link = link
  @scan = Scan()
  @heard_ticks = 0
}

fn Driver.is_meter_stuck(self) -> Bool {
  @meter.is_stuck(@settings.stuck_run, @settings.lock_level)
}

fn Driver.is_strong(self, signal: Level) -> Bool {
  Int(signal) - capture_margin >= @settings.lock_level and not @is_meter_stuck()
}

// A scan needs room. One that circled into a permanent mark would only start the search again, to
// end in the same place.
fn Driver.is_worth_stopping(self, sensors: Sensors) -> Bool {
  @is_strong(sensors.signal)
    and not @is_returning
    and not skyline.is_near_permanent(@skyline, sensors.dish, @settings.beam_width / 4)
    and not (@settings.checks_network
      and @network.passes_over(sensors.dish, @aim, @settings.beam_width))
}

fn Driver.try_capture(edit self, sensors: Sensors) {
  proved require @link is not :parked

  @heard_ticks = if @is_worth_stopping(sensors) { min(@heard_ticks + 1, capture_ticks) } else { 0 }
  if @heard_ticks < capture_ticks { return }

  if not @settings.checks_network { @search.set_aside() }
  @start_acquiring()

  // If it was the spiral that found the satellite, the scan has to circle there.
  beam = @settings.beam_width
  edit followed = @followed_aim()
  if followed.miss_of(sensors.dish).distance > beam / 8 { followed.face(sensors.dish) }
}

// With the network check on, whatever the scan finds is on trial.
fn Driver.start_acquiring(edit self) {
  proved require not @is_returning

  @link = :acquiring
  if not @settings.checks_network or @network.trial is not none { return }
  @network.start_trial(@aim)
  @search.pause()
}

// The aim that the dish is steered by, and that fixes move.
fn Driver.followed_aim(self) -> edit Aim {
  if edit @network.trial_aim() is some(tried) { tried } else { @aim }
}

// `waited` is how long the motors held the fix up.
fn Driver.apply_fix(edit self, fix: Offset, waited: Size) {
  spec size = angle.hypot(fix.right, fix.up)

  proved require not @is_returning
  require fix.right.abs() <= @settings.beam_width, fix.up.abs() <= @settings.beam_width
  claim @uncertainty == (old @uncertainty).after_fix(size, waited, old @link is :acquiring)
  claim @link
    == if 4 * size > @settings.beam_width {
      :acquiring
    } else if old @network.trial is none {
      :locked
    } else {
      :identifying
    }

  error = angle.hypot(fix.right, fix.up)
  @uncertainty = @uncertainty.after_fix(error, waited, is_homing: @link is :acquiring)
  is_close = error <= @settings.beam_width / 4
  if @link is :acquiring {
    @followed_aim().nudge(fix)
    if not is_close { @network.wait_for_modem_afresh() }
  } else if is_close {
    // Taking half of each fix averages out the noise.
    @followed_aim().nudge(Offset { right: fix.right / 2, up: fix.up / 2 })
    if @link is :locked { @aim.learn_bias(fix) }
  }

  // A large error under lock is likelier to be a passing shadow than a real jump. So it costs the
  // lock, and only moves the aim if the next fix finds it too.
  if not is_close {
    @start_acquiring()
  } else if @network.trial is not none {
    @link = :identifying
  } else {
    @link = :locked
    @search = Search()
  }
}

fn Driver.pointing_error(self, sensors: Sensors, next: Pose, wanted: Pose) -> Int? {
  if @link is not :locked { return none }

  // A command lasts for a tick, in which motors that can't keep up, or are held at a stop, will
  // fall further behind.
  shortfall = if next == wanted { 0 } else { @aim.carried(sensors.gyros).miss_of(next).distance }
  @aim.miss_of(sensors.dish).distance + @uncertainty.distance + shortfall
}
