// What an outage teaches the skyline, and the chance that it gives to unwind the cable.
part of dish

// For this long after a lock, the gyros alone are trusted to say which sector the satellite is in.
const max_coast_ticks = 5 * 60 * ticks_per_second

// An outage that has lasted this long is likely to outlast an unwind.
const long_outage_ticks = 2 * ticks_per_second

// Times each outage, and tells the skyline where it's dark and when it ends.
fn Driver.track_outage(edit self, sensors: Sensors, sight: Pose) {
  require sight.elevation.abs() <= turn / 4

  // Silence says nothing about the ship while the dish is on its way somewhere.
  claim if @coast_ticks >= max_coast_ticks
      or sensors.signal >= @settings.lock_level
      or not @is_keeping_up
      or @is_returning
      or @link is :unwinding {
    skyline.has_learned_nothing(@skyline, old @skyline)
  }

  // It reopens nothing, and only a lock ends an outage.
  claim every pose: Pose {
    if (old @skyline).blocks(pose) { @skyline.blocks(pose) }
  }

  claim every pose: Pose {
    @link is :locked
      or skyline.was_dark_before(@skyline, pose) == skyline.was_dark_before(old @skyline, pose)
  }

  claim @outage_ticks
    == if @link is :locked { 0 } else { min(old @outage_ticks + 1, long_outage_ticks) }
  claim @coast_ticks
    == if @link is :locked {
      0
    } else if is_at_full_scale(sensors.gyros) {
      max_coast_ticks
    } else {
      min(old @coast_ticks + 1, max_coast_ticks)
    }

  if @link is :locked {
    if @coast_ticks > 0 { skyline.end_outage(edit @skyline) }
    skyline.note_lock(edit @skyline, sensors.dish)
    @outage_ticks = 0
    @coast_ticks = 0
  } else {
    @count_outage_tick(sensors.gyros)
    if @suspects_obstruction(sensors.signal) { skyline.note_dark(edit @skyline, sight) }
  }
}

fn Driver.count_outage_tick(edit self, gyros: Gyros) {
  @outage_ticks = min(@outage_ticks + 1, long_outage_ticks)
  @coast_ticks = if gyros.is_saturated() {
    max_coast_ticks
  } else {
    min(@coast_ticks + 1, max_coast_ticks)
  }
}

// Silence only says something about the ship if the aim is good and the motors are keeping up.
fn Driver.suspects_obstruction(self, signal: Level) -> Bool {
  signal < @settings.lock_level
    and @link.is_looking()
    and @coast_ticks < max_coast_ticks
    and @is_keeping_up
    and not @is_returning
    and not (@settings.checks_network and @network.doubts_modem(@settings.beam_width))
}

// Chooses between `searching` and `blocked`, by where our satellite is expected. There's no use in
// searching behind an obstruction, so the spiral is held at its start until the gyros may have
// drifted.
fn Driver.search_or_wait(edit self, sight: Pose) {
  proved require @link.is_looking()
  claim @link is :searching | :blocked

  @link = if @skyline.blocks(sight) { :blocked } else { :searching }
  if @link is :blocked and @coast_ticks < max_coast_ticks { @search.rewind() }
}

fn Driver.unwinding_cost(self, sensors: Sensors, sight: Pose) -> Cost {
  proved require @link is not :parked
  claim if @link is :locked { result is not :nothing }
  claim if @link is :locked and sensors.has_traffic { result is :high }

  // A signal that isn't confirmed doesn't put off an unwind.
  claim if @settings.checks_network
      and @link is not :locked | :unwinding
      and @outage_ticks >= 2 * ticks_per_second {
    result is :nothing
  }

  is_down = @link.is_looking() or @network.trial is not none
  if is_down and @outage_ticks >= long_outage_ticks { return :nothing }
  if sensors.has_traffic or @cable.winding.abs() <= cable.worth_unwinding { return :high }

  // If there's an obstruction before the limit, it's cheaper still to wait and unwind behind that.
  from = Pose { ..sight, azimuth: @cable.winding }
  limit = Pose { ..sight, azimuth: @cable.limit * @cable.winding.sign() }
  if skyline.blocks_on_the_way(@skyline, from, limit) { :high } else { :low }
}
