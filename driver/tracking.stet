// Gaining, keeping and losing a lock.
part of dish

// A search ends when the signal has been this far over the lock level for this many ticks. The
// margin lets the scan circle at the beam's edge, and the wait ignores a burst of noise.
const capture_margin = 200
const capture_ticks = 10

fn Link.is_scanning(self) -> Bool { self is :acquiring | :identifying | :locked }

fn Link.is_looking(self) -> Bool { self is :searching | :blocked }

// Passes the reading to whatever can use it: a blocked sector, the scan or the search.
fn Driver.listen(edit self, sensors: Sensors) {
  proved require @link is not :parked
  claim skyline.has_learned_nothing(@skyline, old @skyline)
  claim if @settings.checks_network and @link is not :locked { @aim == old @aim }
  claim @ticks_identifying() == (old self).ticks_identifying()
    or (@link is :acquiring and @ticks_identifying() == 0)

  if @skyline.blocks(sensors.dish) {
    @stop_in_blocked_sector(sensors)
  } else if @link.is_scanning() {
    @continue_scan(sensors)
  } else {
    @try_capture(sensors)
  }
}

// The reading steers nothing, but it may help to reopen the sector.
fn Driver.stop_in_blocked_sector(edit self, sensors: Sensors) {
  proved require @link is not :parked

  if @link.is_scanning() { @network.rest_at(sensors.dish) }
  @drop_lock(:blocked)
  if not skyline.blocks_permanently(@skyline, sensors.dish) {
    skyline.recheck(edit @skyline, sensors.dish, @is_strong(sensors.signal))
  }
}

fn Driver.continue_scan(edit self, sensors: Sensors) {
  proved require @link.is_scanning()

  @network.rest_in_middle()
  if @is_faulty(sensors) or sensors.signal < @settings.lock_level {
    @drop_lock(:searching)
  } else if @network.count_denial(@is_denied(sensors), @settings.restart_wait) {
    @drop_lock(:searching)
  } else {
    @feed_scan(sensors)
  }
}

fn Driver.feed_scan(edit self, sensors: Sensors) {
  proved require @link.is_scanning()

  // Like the spiral, the circle waits for the motors. Near the zenith, it takes a wide swing.
  if not @is_keeping_up { return @scan.wait_for_motors() }
  dish = @followed_aim().miss_of(sensors.dish).offset
  if @scan.add(sensors.signal, dish, @settings.beam_width) is some(fix) { @apply_fix(fix) }
}

// This leaves the search alone. One that's under way has to carry on, or repeated unwinds could
// keep it from ever finishing.
fn Driver.drop_lock(edit self, link: Link) {
  proved require link is :searching | :blocked | :unwinding

  @link = link
  @discard_readings()
}

// Throws away the readings that were kept toward a fix, or toward ending a search.
fn Driver.discard_readings(edit self) {
  @scan = Scan()
  @heard_ticks = 0
}

// A gyro at full scale has missed some of the ship's motion, so the aim can't be trusted. A stuck
// meter would confirm any aim.
fn Driver.is_faulty(self, sensors: Sensors) -> Bool {
  sensors.gyros.is_saturated() or @is_meter_stuck()
}

fn Driver.is_meter_stuck(self) -> Bool {
  @meter.is_stuck(@settings.stuck_run, @settings.lock_level)
}

fn Driver.is_strong(self, signal: Level) -> Bool {
  Int(signal) - capture_margin >= @settings.lock_level and not @is_meter_stuck()
}

// A scan needs room. One that circled into a permanent mark would only start the search again, to
// end in the same place.
fn Driver.is_worth_stopping(self, sensors: Sensors) -> Bool {
  @is_strong(sensors.signal)
    and not @is_returning
    and not skyline.is_near_permanent(@skyline, sensors.dish, @settings.beam_width / 4)
    and not (@settings.checks_network
      and @network.passes_over(sensors.dish, @aim, @settings.beam_width))
}

fn Driver.try_capture(edit self, sensors: Sensors) {
  proved require @link is not :parked

  if @is_faulty(sensors) { return @drop_lock(:searching) }
  @heard_ticks = if @is_worth_stopping(sensors) { min(@heard_ticks + 1, capture_ticks) } else { 0 }
  if @heard_ticks < capture_ticks { return }

  if not @settings.checks_network { @search.set_aside() }
  @start_acquiring()

  // If it was the spiral that found the satellite, the scan has to circle there.
  beam = @settings.beam_width
  edit followed = @followed_aim()
  if followed.miss_of(sensors.dish).distance > beam / 8 { followed.face(sensors.dish) }
}

// With the network check on, whatever the scan finds is on trial.
fn Driver.start_acquiring(edit self) {
  proved require not @is_returning

  @link = :acquiring
  if not @settings.checks_network or @network.trial is not none { return }
  @network.start_trial(@aim)
  @search.pause()
}

// The aim that the dish is steered by, and that fixes move.
fn Driver.followed_aim(self) -> edit Aim {
  if edit @network.trial_aim() is some(tried) { tried } else { @aim }
}

fn Driver.apply_fix(edit self, fix: Fix) {
  spec size = angle.hypot(fix.offset.right, fix.offset.up)

  proved require not @is_returning
  require fix.offset.right.abs() <= @settings.beam_width,
    fix.offset.up.abs() <= @settings.beam_width
  claim @uncertainty == (old @uncertainty).after_fix(size, fix.waited, old @link is :acquiring)
  claim @link
    == if 4 * size > @settings.beam_width {
      :acquiring
    } else if old @network.trial is none {
      :locked
    } else {
      :identifying
    }

  off = fix.offset
  error = angle.hypot(off.right, off.up)
  @uncertainty = @uncertainty.after_fix(error, fix.waited, is_homing: @link is :acquiring)
  is_close = error <= @settings.beam_width / 4
  if @link is :acquiring {
    @followed_aim().nudge(off)
    if not is_close { @network.wait_for_modem_afresh() }
  } else if is_close {
    // Taking half of each fix averages out the noise.
    @followed_aim().nudge(Offset { right: off.right / 2, up: off.up / 2 })
    if @link is :locked { @aim.learn_bias(off) }
  }

  // A large error under lock is likelier to be a passing shadow than a real jump. So it costs the
  // lock, and only moves the aim if the next fix finds it too.
  if not is_close {
    @start_acquiring()
  } else if @network.trial is not none {
    @link = :identifying
  } else {
    @link = :locked
    @search = Search()
  }
}

fn Driver.pointing_error(self, sensors: Sensors, next: Pose, wanted: Pose) -> Int? {
  if @link is not :locked { return none }

  // A command lasts for a tick, in which motors that can't keep up, or are held at a stop, will
  // fall further behind.
  shortfall = if next == wanted { 0 } else { @aim.carried(sensors.gyros).miss_of(next).distance }
  @aim.miss_of(sensors.dish).distance + @uncertainty.distance + shortfall
}
