// The terms that the driver's claims are written in. None of this is built. Some of it looks like
// the code that it judges, and is kept apart so that one slip can't change both.
part of dish

spec fn is_within_travel(pose: Pose, settings: Settings) -> Bool {
  -settings.cable_limit <= pose.azimuth <= settings.cable_limit
    and motors.min_elevation <= pose.elevation <= motors.max_elevation
}

spec fn is_within_a_step(from: Pose, to: Pose, settings: Settings) -> Bool {
  -settings.max_step <= to.azimuth - from.azimuth <= settings.max_step
    and -settings.max_step <= to.elevation - from.elevation <= settings.max_step
}

// Each motor has gone a whole step toward the end, or has reached it.
spec fn is_a_full_step(from: Pose, to: Pose, end: Pose, settings: Settings) -> Bool {
  step = settings.max_step
  to.azimuth - from.azimuth == max(-step, min(end.azimuth - from.azimuth, step))
    and to.elevation - from.elevation == max(-step, min(end.elevation - from.elevation, step))
}

spec fn Driver.starting_pose(self, sensors: Sensors) -> Pose {
  @last_sent else motors.within_travel(sensors.dish, @settings.cable_limit)
}

// The dish goes the shorter way round, or clockwise on a tie, unless that passes the cable's limit.
spec fn parking_pose(place: Pose, from: Pose, settings: Settings) -> Pose {
  require is_within_travel(from, settings)

  ahead = (place.azimuth - from.azimuth).floor_mod(turn)
  (clockwise, anticlockwise) = (from.azimuth + ahead, from.azimuth + ahead - turn)
  goes_clockwise = clockwise <= settings.cable_limit
    and (2 * ahead <= turn or anticlockwise < -settings.cable_limit)
  Pose {
    azimuth: if goes_clockwise { clockwise } else { anticlockwise },
    elevation: max(degrees(-25), min(place.elevation, degrees(90))),
  }
}

// The further of the two motors' distances. A whole turn of the cable counts.
spec fn gap(from: Pose, to: Pose) -> Int {
  max((from.azimuth - to.azimuth).abs(), (from.elevation - to.elevation).abs())
}

// The pose is this close to a place's bearing, on some turn, and to its elevation or the stop.
spec fn is_at(pose: Pose, place: Pose, distance: Int) -> Bool {
  (pose.azimuth - place.azimuth + distance).floor_mod(turn) <= 2 * distance
    and (pose.elevation - max(degrees(-25), min(place.elevation, degrees(90)))).abs() <= distance
}

spec fn Driver.has_kept_what_it_knows_since(self, before: Driver) -> Bool {
  @settings == before.settings
    and @last_sent == before.last_sent
    and @aim == before.aim
    and @skyline == before.skyline
    and @meter == before.meter
    and @network.rejected == before.network.rejected
    and @network.rejections == before.network.rejections
    and @coast_ticks == before.coast_ticks
    and @outage_ticks == before.outage_ticks
}

spec fn is_at_full_scale(gyros: Gyros) -> Bool {
  not (-32_767 < gyros.roll < 32_767
    and -32_767 < gyros.pitch < 32_767
    and -32_767 < gyros.yaw < 32_767)
}

// The run of equal readings that ends with this one, up to the length that makes the meter stuck.
spec fn Driver.equal_readings(self, sensors: Sensors) -> Int {
  if sensors.signal == @meter.level { min(@meter.run + 1, @settings.stuck_run) } else { 1 }
}

// This reading is at or above the lock level, and makes a long enough run of equal ones.
spec fn Driver.finds_meter_stuck(self, sensors: Sensors) -> Bool {
  sensors.signal >= @settings.lock_level
    and sensors.signal == @meter.level
    and @meter.run + 1 >= @settings.stuck_run
}

spec fn Driver.can_trust(self, sensors: Sensors) -> Bool {
  not @skyline.blocks(sensors.dish)
    and not is_at_full_scale(sensors.gyros)
    and not @finds_meter_stuck(sensors)
}

spec fn Driver.can_scan(self, sensors: Sensors) -> Bool {
  @link is :acquiring | :identifying | :locked
    and @can_trust(sensors)
    and sensors.signal >= @settings.lock_level
}

spec fn Driver.hears_last_no(self, sensors: Sensors) -> Bool {
  @settings.checks_network
    and @link is :locked
    and not sensors.hears_network
    and @network.denied_ticks + 1 >= @settings.restart_wait
}

// A search needs 2 dB more than a scan does, and to be a quarter of a beam from any permanent mark.
// Unless a trial is under way, it has to be clear of the places that are passed over too. A
// released dish hears nothing until it's back.
spec fn Driver.hears_satellite(self, sensors: Sensors) -> Bool {
  @link is :searching | :blocked
    and not @is_returning
    and @can_trust(sensors)
    and sensors.signal >= Int(@settings.lock_level) + 200
    and not skyline.is_near_permanent(@skyline, sensors.dish, @settings.beam_width / 4)
    and not (@settings.checks_network and @network.trial is none and @is_passed_over(sensors))
}

spec fn Driver.is_passed_over(self, sensors: Sensors) -> Bool {
  direction = @aim.carried(sensors.gyros).miss_of(sensors.dish).offset
  @network.rejected.covers(direction, @settings.beam_width)
    or @network.given_up.covers(direction, @settings.beam_width)
}

spec fn Driver.ticks_identifying(self) -> Int {
  if @network.trial is some(trial) { trial.identifying_ticks } else { 0 }
}

spec fn Driver.has_ended_trial_since(self, before: Driver) -> Bool {
  before.network.trial is not none and @network.trial is none
}

spec fn Driver.has_confirmed_since(self, before: Driver) -> Bool {
  @settings.checks_network and @link is :locked and before.link is not :locked
}

// Confirming a signal moves the winding to where the dish is already, which takes no swing.
spec fn Driver.has_unwound_since(self, before: Driver) -> Bool {
  @cable.has_lost_a_turn_since(before.cable) and not @has_confirmed_since(before)
}

// Only the gyros have moved the aim, and that of any trial.
spec fn Driver.has_only_coasted_since(self, before: Driver, gyros: Gyros) -> Bool {
  @aim == before.aim.carried(gyros)
    and if @network.trial is some(trial) {
      before.network.trial is some(earlier) and trial.aim == earlier.aim.carried(gyros)
    } else {
      true
    }
}

// There's no scan, only the gyros have moved the aim, and no reading is kept for a later fix or
// counts toward ending a search.
spec fn Driver.has_ignored_signal_since(self, before: Driver, gyros: Gyros) -> Bool {
  @link is not :acquiring | :identifying | :locked
    and @has_only_coasted_since(before, gyros)
    and @scan == Scan()
    and @heard_ticks == 0
}

// Where the fix that this tick's readings would complete puts the satellite, if there is one.
spec fn Driver.fix_from(self, sensors: Sensors) -> Offset? {
  if not @is_keeping_up { return none }
  var rest = copy @scan
  dish = @followed_aim().carried(sensors.gyros).miss_of(sensors.dish).offset
  fix = rest.add(sensors.signal, dish, @settings.beam_width)
  fix?.offset
}

// A command falls short unless it's just where the scan needs the dish a tick from now.
spec fn Driver.estimated_error(self, sensors: Sensors, command: Pose) -> Int {
  later = @aim.carried(sensors.gyros)
  goal = later.pose_at(@scan.offset(@settings.beam_width))
  is_short = command != Pose { ..goal, azimuth: @cable.azimuth_for(goal.azimuth) }
  @aim.miss_of(sensors.dish).distance
    + @uncertainty.distance
    + if is_short { later.miss_of(command).distance } else { 0 }
}

// The command has reached the bearing that the search or trial will go on from, and the counters
// are within a beam of it. It's on the cable's new turn, unless the limit puts that out of reach.
spec fn Driver.has_come_round(self, sensors: Sensors, command: Pose) -> Bool {
  goal = if @network.trial is some(trial) {
    trial.aim.carried(sensors.gyros).pose_at(trial.resting_place)
  } else {
    @aim.carried(sensors.gyros).pose_at(@search.offset(@settings.beam_width))
  }

  on_new_turn = @cable.azimuth_for(goal.azimuth)
  (command.azimuth - goal.azimuth) % turn == 0
    and (command.azimuth == on_new_turn or on_new_turn.abs() > @settings.cable_limit)
    and (sensors.dish.azimuth - command.azimuth).abs() <= @settings.beam_width
}

spec fn Driver.meter_after(self, sensors: Sensors) -> Meter {
  var after = copy @meter
  after.read(sensors.signal, @settings.stuck_run)
  after
}

spec fn Driver.after_following(self, sensors: Sensors) -> Driver {
  var after = copy self
  _ = after.follow_signal(sensors)
  after
}

spec fn Driver.after_readings(self, sensors: Sensors) -> Driver {
  var after = copy self
  after.take_readings(sensors)
  after
}

spec fn Driver.has_only_steered_since(self, before: Driver) -> Bool {
  @has_same_correction_as(before)
    and @network == before.network
    and @cable == before.cable
    and @meter == before.meter
    and @skyline == before.skyline
    and @coast_ticks == before.coast_ticks
    and @outage_ticks == before.outage_ticks
    and (@link == before.link or (before.link is :unwinding and @link is :searching))
}

// Any search has gone on just as it does in silence.
spec fn Driver.has_searched_on_since(self, before: Driver) -> Bool {
  if before.link is not :searching | :blocked { return true }
  var moved = copy before.search
  if @is_keeping_up { moved.advance(@settings.beam_width) } else { moved.wait_for_motors() }
  @search == moved
}

// The pointing correction is the aim, with its gyro biases, its uncertainty, and the readings that
// are kept toward the next fix or toward ending a search. A trial is a part of the search, which
// may drop it, but its aim counts while it lasts.
pub spec fn Driver.has_same_correction_as(self, other: Driver) -> Bool {
  @aim == other.aim
    and (@network.trial is none
      or other.network.trial is none
      or @followed_aim() == other.followed_aim())
    and @uncertainty == other.uncertainty
    and @scan == other.scan
    and @heard_ticks == other.heard_ticks
}
