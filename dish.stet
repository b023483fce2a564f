// A driver for a ship's satellite dish. Call `Driver.tick` from a timer, `ticks_per_second` times a
// second, and send each command to the motors and the transmitter.

pub module

import ./control/aim { Aim, Offset }
import ./control/angle
import ./control/cable { Cable, Cost }
import ./control/meter { Meter }
import ./control/motors
import ./control/places { Places }
import ./control/scan { Scan }
import ./control/search { Search }
import ./control/skyline
import ./control/trial { Trial }
import ./control/uncertainty { Uncertainty }

pub const ticks_per_second = 100

// Angles are in motor counts, and this many make a turn.
pub const turn = angle.turn

pub type Angle = angle.Angle
pub type Millidegrees = angle.Millidegrees
pub type Pose = aim.Pose
pub type Gyros = aim.Gyros
pub type CableLimit = cable.CableLimit
pub type Step = motors.Step
pub type BeamWidth = scan.BeamWidth
pub type Level = scan.Level
pub type StuckRun = meter.StuckRun
pub type Skyline = skyline.Skyline
pub type IdentifyWait = Int where ticks_per_second <= it <= 2 * 60 * ticks_per_second
pub type RestartWait = Int where 10 * ticks_per_second <= it <= 60 * 60 * ticks_per_second

// A search ends when the signal has been this far over the lock level for this many ticks. The
// margin lets the scan circle at the beam's edge, and the wait ignores a burst of noise.
const capture_margin = 200
const capture_ticks = 10

// For this long after a lock, the gyros alone are trusted to say which sector the satellite is in.
const max_coast_ticks = 5 * 60 * ticks_per_second

// An outage that has lasted this long is likely to outlast an unwind.
const long_outage_ticks = 2 * ticks_per_second

// A rejected signal is passed over for this long. Then it's tried again, in case it's ours after
// all.
const rejection_ticks = 2 * 60 * ticks_per_second

// A signal that's given up without a verdict is passed over for just under the minute between the
// search's first two sweeps. Where ours is expected, it's only until the spiral is clear of it.
const given_up_ticks = 55 * ticks_per_second
const given_up_at_aim_ticks = 2 * ticks_per_second

// A parked dish hasn't arrived until each counter is this close to its place.
const arrival_tolerance = millidegrees(100)

pub fn degrees(whole: i16) -> Angle { angle.degrees(whole) }

pub fn millidegrees(thousandths: Millidegrees) -> Angle { angle.millidegrees(thousandths) }

pub data Settings {
  // How far the dish may turn each way from azimuth 0, where it faces the bow on a slack cable.
  cable_limit: CableLimit = degrees(270),
  // The most that a motor turns in one tick. The default is 90 degrees a second.
  max_step: Step = millidegrees(900),
  // The angle across the beam, between the places where it has lost 3 dB.
  beam_width: BeamWidth = degrees(2),
  // Lock is lost below this, and takes 2 dB more to regain. Set it about 8 dB under the clear
  // signal, and above the side lobes.
  lock_level: Level = 700,
  // The transmitter is muted when the estimated pointing error is more than this. Keep it over an
  // eighth of the beam, since the scan's circle alone takes a sixteenth.
  error_limit: Angle = millidegrees(500),
  // The signal meter is stuck after this many equal readings in a row, at or above the lock level.
  // Raise it for a coarse or very quiet meter.
  stuck_run: StuckRun = 50,
  // Whether a signal is only locked on once the modem has heard our network in it.
  checks_network: Bool = false,
  // The ticks that the modem has to confirm a signal, before that's rejected.
  identify_wait: IdentifyWait = 5 * ticks_per_second,
  // A lock ends when the modem has said no for this many ticks in a row. Keep it over the time that
  // the modem takes to restart.
  restart_wait: RestartWait = 5 * 60 * ticks_per_second,
}

// One tick's readings, all taken at the same moment.
pub data Sensors {
  gyros: Gyros,
  // The motors' counters. Azimuth counts the turns on the cable, and doesn't wrap.
  dish: Pose,
  // In hundredths of a decibel, from the same reference as `lock_level`.
  signal: Level,
  // Pass false while the modem is idle, and the driver may take that chance to unwind the cable.
  has_traffic: Bool = true,
  // Whether the modem is decoding our own network. It's ignored unless `checks_network` is set.
  hears_network: Bool = false,
}

pub type Link =
  | searching  // Nothing is heard, so the dish waits and then spirals.
  | acquiring  // The satellite is heard, and the scan is homing in on it.
  | locked
  | blocked      // The satellite is behind a known obstruction.
  | unwinding    // The dish is swinging a whole turn back.
  | identifying  // The dish is tracking a signal, and the modem has yet to confirm it.
  | parked       // The host has sent the dish to a fixed place on the deck.

fn Link.is_scanning(self) -> Bool { self is :acquiring | :identifying | :locked }

fn Link.is_looking(self) -> Bool { self is :searching | :blocked }

pub data Command {
  // Where the motors should be by the next tick.
  motors: Pose,
  link: Link,
  // How far the dish is estimated to be from the satellite. There's no estimate without a lock.
  pointing_error: Int?,
  may_transmit: Bool,
  // While the signal meter is stuck, its readings are ignored, so there's no lock.
  is_meter_stuck: Bool,
  // How many signals have been rejected since ours was last confirmed, or `point_at` was called.
  rejections: Int,
  // Whether the dish is parked, this command sends it just to its place, and both counters show it
  // within 0.1 degrees of there.
  has_arrived: Bool,
}

pub type Driver {
  pub readonly settings: Settings,
  // Where our satellite is expected.
  aim: Aim,
  // With the network check on, any signal that's being followed until the modem confirms it. The
  // search stands still meanwhile.
  trial: Trial? = none,
  rejected: Places = Places(),
  rejections: Int = 0,
  given_up: Places = Places(),
  // With the check on, the ticks of this lock since the modem last said yes.
  denied_ticks: Size = 0,
  // Whether this outage began with the modem's noes.
  was_lock_denied: Bool = false,
  cable: Cable,
  meter: Meter = Meter(),
  scan: Scan = Scan(),
  search: Search = Search(),
  // With the check off, the search as it was when it stopped for a signal, until that gives a lock.
  stopped_search: Search? = none,
  pub readonly skyline: Skyline,
  // How long the gyros alone have kept the aim, up to `max_coast_ticks`. An aim that's a guess
  // starts there.
  coast_ticks: Size = max_coast_ticks,
  // The ticks since the last lock, up to `long_outage_ticks`.
  outage_ticks: Size = long_outage_ticks,
  // How long a search has been hearing the satellite.
  heard_ticks: Size = 0,
  pub readonly link: Link = :searching,
  uncertainty: Uncertainty = Uncertainty(),
  // Where the motors were last sent, or none before the first tick.
  pub readonly last_sent: Pose? = none,
  // Whether that was as near to their target as they can get, and not just a step on the way.
  is_keeping_up: Bool = false,
  // Where the dish belongs while the link is `parked`, as the host gave it.
  parking_place: Pose = Pose { azimuth: 0, elevation: 0 },
  // Whether a released dish has yet to get back to where our satellite is expected. Until then,
  // the search hasn't begun, and neither a signal nor silence says anything about ours.
  is_returning: Bool = false,
}
  claim @cable.limit == @settings.cable_limit
  claim if @last_sent is some(pose) { is_within_travel(pose, @settings) }
  claim if @trial is not none { @settings.checks_network and @link is not :locked | :parked }
  claim if @link is :identifying or (@link is :acquiring and @settings.checks_network) {
    @trial is not none
  }
  claim if @link is :parked { @scan == Scan() and @heard_ticks == 0 }
  claim if @is_returning {
    @link is :searching | :blocked | :unwinding and @trial is none
  }

// `satellite` is roughly where to look, from the deck as it lies now. `known` has any
// obstructions that are known already.
pub fn Driver.new(settings: Settings, satellite: Pose, known: Skyline = Skyline()) -> Driver {
  claim result.settings == settings and result.skyline == known
  claim result.link is :searching and result.coast_ticks == max_coast_ticks
  claim result.last_sent is none and result.heard_ticks == 0 and result.meter.run == 0
  claim result.trial is none and result.rejections == 0 and not result.is_returning
  claim never panics

  Driver { settings, aim: Aim(satellite), cable: Cable(settings.cable_limit), skyline: known }
}

// Drops any lock, and searches round a new direction, such as one from the ship's compass. It
// forgets the rejected signals, since the host may have changed satellites. A parked dish stays
// parked.
pub fn Driver.point_at(edit self, satellite: Pose) {
  claim @settings == old @settings and @last_sent == old @last_sent
  claim @cable == old @cable and @skyline == old @skyline and @meter == old @meter
  claim @coast_ticks == max_coast_ticks and @outage_ticks == old @outage_ticks
  claim @link == if old @link is :unwinding | :parked { old @link } else { :searching }
  claim @parking_place == old @parking_place and @is_returning == old @is_returning
  claim if @link is :searching { @heard_ticks == 0 and @scan == Scan() }
  claim @trial is none and @rejected == Places() and @given_up == Places() and @rejections == 0
  claim never panics

  @aim.face(satellite)
  @coast_ticks = max_coast_ticks
  if @link is not :unwinding | :parked { @drop_lock(:searching) }

  // If this cuts short the homing in on a signal, the search has to be able to go back there.
  @search = @stopped_search.take() else @search
  @search.restart()
  @trial = none
  @rejected = Places()
  @given_up = Places()
  @rejections = 0
}

// Drops any lock, and sends the dish to a place on the deck, where it stays until it's released.
// Any bearing will do, and an elevation past a stop means that stop.
pub fn Driver.park(edit self, place: Pose) {
  claim @link is :parked and @parking_place == place
  claim @has_kept_what_it_knows_since(old self)
  claim never panics

  @drop_lock(:searching)
  @trial = none
  @is_returning = false
  @link = :parked
  @parking_place = place
}

// Sends a parked dish back to where our satellite is expected, to start a fresh search. It does
// nothing unless the dish is parked.
pub fn Driver.release(edit self) {
  claim if old @link is :parked {
    @link is :searching and @is_returning and @search == Search() and @heard_ticks == 0
  } else {
    self == old self
  }

  claim @has_kept_what_it_knows_since(old self)
  claim never panics

  if @link is not :parked { return }
  @link = :searching
  @search = Search()
  @stopped_search = none
  @is_returning = true

  // The dish sets out from the turn of the cable that it was parked on, and is free to unwind.
  @cable = Cable(@settings.cable_limit)
  if @last_sent is some(sent) { @cable.take_up(sent.azimuth) }
}

pub fn Driver.tick(edit self, sensors: Sensors) -> Command {
  claim @settings == old @settings

  // The cable's limit holds whatever the sensors say, and so does the motors' speed.
  claim is_within_travel(result.motors, @settings)
  claim @last_sent == result.motors
  claim if old @last_sent is some(last) { is_within_a_step(last, result.motors, @settings) }
  claim if old @last_sent is none and is_within_travel(sensors.dish, @settings) {
    is_within_a_step(sensors.dish, result.motors, @settings)
  }

  // The transmitter is on exactly when there's a lock, its error is within the limit, the modem
  // hears our network if that's checked, and no known obstruction is on the dish's way to this
  // command.
  claim result.link == @link
  claim (result.pointing_error is not none) == (@link is :locked)
  claim result.may_transmit
    == (result.pointing_error is some(e)
      and e <= @settings.error_limit
      and (sensors.hears_network or not @settings.checks_network)
      and skyline.is_open_between(@skyline, sensors.dish, result.motors))
  claim if @skyline.blocks(sensors.dish) or @skyline.blocks(result.motors) {
    not result.may_transmit
  }

  // With the check on, nothing is transmitted without a yes, each lock begins with one, and no
  // signal moves the aim until then.
  claim if @settings.checks_network {
    (sensors.hears_network or not result.may_transmit)
      and (sensors.hears_network or old @link is :locked or @link is not :locked)
      and (@link is :locked or @aim == (old @aim).carried(sensors.gyros))
  } else {
    @link is not :identifying and @rejections == old @rejections
  }

  // Nor is the link ever locked once the modem has said no for the whole of `restart_wait`. A lock
  // begins with a yes, so this count misses none of the noes.
  claim @denied_ticks
    == if @settings.checks_network and @link is :locked and not sensors.hears_network {
      old @denied_ticks + 1
    } else {
      0
    }

  claim @denied_ticks < @settings.restart_wait

  claim result.rejections == @rejections

  // Whatever the sensors say, a permanent obstruction stays, and nothing is transmitted into it.
  claim skyline.has_same_permanent_marks(@skyline, old @skyline)
  claim if skyline.blocks_permanently(old @skyline, sensors.dish)
      or skyline.blocks_permanently(old @skyline, result.motors) {
    not result.may_transmit
  }

  // Every reading counts toward a run of equal ones, and the host is told when that's too long.
  claim @meter.level == sensors.signal
  claim @meter.run
    == if sensors.signal == old @meter.level {
      min(old @meter.run + 1, @settings.stuck_run)
    } else {
      1
    }

  claim result.is_meter_stuck == (old self).finds_meter_stuck(sensors)

  // A stuck meter gives no lock, steers nothing, and neither teaches nor reopens anything.
  claim if result.is_meter_stuck {
    not result.may_transmit
      and @link is not :acquiring | :identifying | :locked
      and @has_only_coasted_since(old self, sensors.gyros)
      and @scan == Scan()
      and @heard_ticks == 0
      and skyline.has_learned_nothing(@skyline, old @skyline)
      and every pose: Pose { @skyline.blocks(pose) == (old @skyline).blocks(pose) }
  }

  // Neither a stuck meter nor a signal from inside a permanent obstruction holds up a search that
  // has begun.
  claim if (result.is_meter_stuck or skyline.blocks_permanently(old @skyline, sensors.dish))
      and not old @is_returning {
    @has_searched_on_since((old self).after_readings(sensors))
  }

  // A lock needs a signal. Its estimate adds up what the counters show, the aim's uncertainty, and
  // how far the command falls short.
  claim if @link is :locked { sensors.signal >= @settings.lock_level }
  claim if result.pointing_error is some(error) { error >= @aim.miss_of(sensors.dish).distance }
  claim if result.pointing_error is some(error) {
    error == @estimated_error(sensors, result.motors)
  }

  // From the tick that takes a turn off the cable until the swing is over, the link is `unwinding`
  // and muted. It's never `unwinding` otherwise.
  claim if old @link is :unwinding or @has_unwound_since(old self) {
    not result.may_transmit
      and (@link is :unwinding or (@link is :searching and @has_come_round(sensors, result.motors)))
  } else {
    @link is not :unwinding
  }

  // In a blocked sector, only the gyros move the aim, no reading is kept for a later fix or counts
  // toward ending a search, and nothing is transmitted.
  claim if (old @skyline).blocks(sensors.dish) {
    @has_only_coasted_since(old self, sensors.gyros)
      and @scan == Scan()
      and @heard_ticks == 0
      and not result.may_transmit
  }

  // Only the host parks or releases the dish. While it's parked, it's muted, it goes to its place
  // at full speed, only the gyros move the aim, and nothing is learned or reopened.
  spec start = (old self).starting_pose(sensors)
  spec end = parking_pose(old @parking_place, start, old @settings)
  claim (@link is :parked) == (old @link is :parked) and @parking_place == old @parking_place
  claim if @link is :parked {
    not result.may_transmit
      and is_a_full_step(start, result.motors, end, @settings)
      and @aim == (old @aim).carried(sensors.gyros)
      and @skyline == old @skyline
  }

  claim result.has_arrived
    == (@link is :parked
      and result.motors == end
      and 3600 * (sensors.dish.azimuth - end.azimuth).abs() <= turn
      and 3600 * (sensors.dish.elevation - end.elevation).abs() <= turn)

  // The crew may have their hands on a dish that's said to have arrived. So it's at its place, it
  // has been sent just there, and no later tick sends it anywhere else.
  claim if result.has_arrived { is_at(sensors.dish, @parking_place, turn / 3600) }
  claim if result.has_arrived { is_at(result.motors, @parking_place, 0) }
  claim if @link is :parked and old @last_sent is some(last) and is_at(last, @parking_place, 0) {
    result.motors == last
  }

  // On its way back, a released dish is muted, its search waits, and it learns nothing.
  claim if old @is_returning {
    not result.may_transmit
      and @aim == (old @aim).carried(sensors.gyros)
      and (@search == old @search or @search == Search())
      and skyline.has_learned_nothing(@skyline, old @skyline)
  }

  claim @is_returning
    == (old @is_returning
      and not (@is_keeping_up
        and 2 * (sensors.dish.azimuth - result.motors.azimuth).abs() <= @settings.beam_width
        and 2 * (sensors.dish.elevation - result.motors.elevation).abs() <= @settings.beam_width))

  // Steering undoes nothing that `take_readings` claims.
  claim @has_only_steered_since((old self).after_readings(sensors))

  claim never panics
  claim never allocates
  claim terminates

  @take_readings(sensors)

  beam = @settings.beam_width
  from = @last_sent else motors.within_travel(sensors.dish, @settings.cable_limit)
  wanted = if @link is :parked {
    @parked_pose(from)
  } else {
    @wanted_pose(sensors.gyros, @offset(), from)
  }

  next = @steer(from, wanted)

  if @is_returning {
    @is_returning = not (@is_keeping_up and motors.is_near(sensors.dish, next, beam / 2))
  } else if @link.is_looking() and @trial is none and not @is_worth_stopping(sensors) {
    // The spiral waits for the motors, and stands still while it hears something.
    if @is_keeping_up { @search.advance(beam) } else { @search.wait_for_motors() }
  }

  // A motor that's slow or jammed can still have far to go when its command has come round.
  if @link is :unwinding
      and @is_keeping_up
      and (sensors.dish.azimuth - next.azimuth).abs() <= beam {
    @link = :searching
  }

  pointing_error = @pointing_error(sensors, next, wanted)
  may_transmit = pointing_error is some(error)
    and error <= @settings.error_limit
    and (sensors.hears_network or not @settings.checks_network)
    and not skyline.blocks_on_the_way(@skyline, sensors.dish, next)
  Command {
    motors: next,
    link: @link,
    pointing_error,
    may_transmit,
    is_meter_stuck: @is_meter_stuck(),
    rejections: @rejections,
    has_arrived: @link is :parked
      and next == wanted
      and motors.is_near(sensors.dish, wanted, arrival_tolerance),
  }
}

// Brings the meter, the aim, the cable, the link and the skyline up to date.
fn Driver.take_readings(edit self, sensors: Sensors) {
  spec heard = (old self).after_following(sensors)
  spec five_minutes = 5 * 60 * ticks_per_second

  claim (@link is :unwinding) == (old @link is :unwinding or @has_unwound_since(old self))
  claim @outage_ticks
    == if @link is :locked { 0 } else { min(old @outage_ticks + 1, 2 * ticks_per_second) }

  // No signal steers a dish that's parked or on its way back.
  claim (@link is :parked) == (old @link is :parked)
  claim if @link is :parked { @skyline == old @skyline }
  claim if @link is :parked or @is_returning { @aim == (old @aim).carried(sensors.gyros) }
  claim if @is_returning { @search == heard.search or @search == Search() }

  // The modem has its say only on a signal that's being identified. A yes locks it, on the turn of
  // the cable that the dish is on. It's rejected just when the wait is over. Only one that's been
  // rejected already is left sooner, and that's before its wait begins.
  spec is_confirmed = heard.link is :identifying and sensors.hears_network
  spec is_unconfirmed = heard.link is :identifying and not sensors.hears_network
  spec waited = heard.ticks_identifying()
  spec is_rejected = is_unconfirmed and waited >= heard.settings.identify_wait
  claim (@link is :locked) == (heard.link is :locked or is_confirmed)
  claim @has_confirmed_since(old self) == is_confirmed
  claim if @link is :locked { sensors.signal >= @settings.lock_level }
  claim if @settings.checks_network and @link is not :locked {
    @aim == (old @aim).carried(sensors.gyros)
  }

  claim if @link is :identifying {
    is_unconfirmed and not is_rejected and @ticks_identifying() == waited + 1
  } else if is_unconfirmed {
    @trial is none and @link is :searching | :blocked and (is_rejected or waited == 0)
  } else {
    @trial is none or @ticks_identifying() == waited
  }

  claim @rejections
    == if is_confirmed {
      0
    } else if is_rejected {
      (old @rejections).saturating_add(1)
    } else {
      old @rejections
    }

  claim if is_confirmed and @last_sent is some(sent) { @cable.winding == sent.azimuth }
  claim @denied_ticks == if @is_denied(sensors) { old @denied_ticks + 1 } else { 0 }
  claim @denied_ticks < @settings.restart_wait

  // Otherwise it undoes nothing that `follow_signal` claims, except that a trial may be dropped.
  claim is_confirmed or (@aim == heard.aim and @cable == heard.cable)
  claim @uncertainty == heard.uncertainty and @meter == (old self).meter_after(sensors)
  claim if heard.trial is not none and @trial is none and not is_confirmed {
    @link is :searching | :blocked and (@heard_ticks == 0 or @heard_ticks == heard.heard_ticks)
  } else {
    (@link is :acquiring) == (heard.link is :acquiring)
      and @scan == heard.scan
      and @heard_ticks == heard.heard_ticks
  }

  claim if (old @skyline).blocks(sensors.dish) or (old self).finds_meter_stuck(sensors) {
    @link is not :acquiring | :identifying | :locked
      and @has_only_coasted_since(old self, sensors.gyros)
      and @scan == Scan()
      and @heard_ticks == 0
  }

  // A trial can't hold the search on a stuck meter, or inside a permanent obstruction.
  claim if (old self).finds_meter_stuck(sensors)
      or skyline.blocks_permanently(old @skyline, sensors.dish) {
    @trial is none or @link is :unwinding
  }

  // Only silence in the first 5 minutes after a lock teaches the skyline anything, and a gyro at
  // full scale ends those early.
  claim @coast_ticks
    == if @link is :locked {
      0
    } else if is_at_full_scale(sensors.gyros) {
      five_minutes
    } else {
      min(old @coast_ticks + 1, five_minutes)
    }

  claim if @coast_ticks >= five_minutes or sensors.signal >= @settings.lock_level or @is_returning {
    skyline.has_learned_nothing(@skyline, old @skyline)
  }

  // One outage blocks nothing. A place has to have been dark in an earlier one too.
  claim every pose: Pose {
    if @skyline.blocks(pose) and not (old @skyline).blocks(pose) {
      skyline.was_dark_before(old @skyline, pose)
    }
  }

  // It takes a lock to end an outage, and make it an earlier one.
  claim every pose: Pose {
    if skyline.was_dark_before(@skyline, pose) and not skyline.was_dark_before(old @skyline, pose) {
      @link is :locked
    }
  }

  // Nothing is forgotten but what `follow_signal` forgets.
  claim skyline.has_same_permanent_marks(@skyline, old @skyline)
  claim every pose: Pose {
    if heard.skyline.blocks(pose) { @skyline.blocks(pose) }
  }

  sight = @follow_signal(sensors)
  if @settings.checks_network { @check_network(sensors) }
  @denied_ticks = if @is_denied(sensors) { @denied_ticks + 1 } else { 0 }
  @outage_ticks = if @link is :locked { 0 } else { min(@outage_ticks + 1, long_outage_ticks) }
  @update_skyline(sensors, sight)
  if @link.is_looking() { @check_shadow(sight) }
}

// Does all that the gyros, the counters and the signal call for, before the modem is asked. Returns
// where our satellite is expected.
fn Driver.follow_signal(edit self, sensors: Sensors) -> Pose {
  spec fix = (old self).fix_from(sensors)

  claim result.elevation.abs() <= turn / 4
  claim @meter == (old self).meter_after(sensors)
  claim (@link is :unwinding)
    == (old @link is :unwinding or @cable.has_lost_a_turn_since(old @cable))

  claim (@link is :parked) == (old @link is :parked)
  claim if @link is :parked { @skyline == old @skyline and @cable == old @cable }
  claim if @link is :parked or @is_returning {
    @aim == (old @aim).carried(sensors.gyros) and @search == old @search
  }

  // With traffic, only the cable's limit starts an unwind, until there's been no lock for 2
  // seconds.
  claim if sensors.has_traffic
      and old @outage_ticks < 2 * ticks_per_second
      and @cable.has_lost_a_turn_since(old @cable) {
    (old @cable).azimuth_for(@cable.winding).abs() > @settings.cable_limit - degrees(1)
  }

  // Only a close fix gives a lock. It's kept until there's an unwind, a reading that can't be
  // trusted, the last no of the modem's wait, or a fix that's over a quarter of a beam out. With
  // the check on, the link is identifying instead, unless it was locked already, and nothing moves
  // the aim meanwhile.
  spec is_scanned = (old self).can_scan(sensors) and not (old self).hears_last_no(sensors)
  claim (@link is :identifying | :locked)
    == (is_scanned
      and @link is not :unwinding
      and if fix is some(off) {
        4 * angle.hypot(off.right, off.up) <= @settings.beam_width
      } else {
        old @link is :identifying | :locked
      })

  claim if @settings.checks_network and old @link is not :locked {
    @link is not :locked
  } else {
    @link is not :identifying
  }

  claim if @settings.checks_network and @link is not :locked {
    @aim == (old @aim).carried(sensors.gyros)
  }

  claim @ticks_identifying() == (old self).ticks_identifying()
    or (@link is :acquiring and @ticks_identifying() == 0)

  // The uncertainty starts again from each fix, and grows on every other tick.
  claim @uncertainty
    == if is_scanned and @link is not :unwinding and fix is some(off) {
      (old @uncertainty).after_fix(
        angle.hypot(off.right, off.up),
        old @scan.waited,
        old @link is :acquiring,
      )
    } else {
      (old @uncertainty).after_tick()
    }

  // A search ends on the tenth strong reading in a row, and never sooner.
  spec is_heard = (old self).hears_satellite(sensors)
  claim if @link is :searching | :blocked | :unwinding {
    @heard_ticks == if is_heard and @link is not :unwinding { old @heard_ticks + 1 } else { 0 }
  }

  claim if old @link is :searching | :blocked and @link is not :unwinding {
    (@link is :acquiring) == (is_heard and old @heard_ticks >= 9)
  }

  claim if (old @skyline).blocks(sensors.dish) or (old self).finds_meter_stuck(sensors) {
    @link is not :acquiring | :identifying | :locked
      and @has_only_coasted_since(old self, sensors.gyros)
      and @scan == Scan()
  }

  claim skyline.has_learned_nothing(@skyline, old @skyline)
  claim every pose: Pose {
    if skyline.was_dark_before(@skyline, pose) { skyline.was_dark_before(old @skyline, pose) }
  }

  // An obstruction is only forgotten on a strong reading from behind it, and over any permanent
  // part. A reading from near its top takes it down to 3 degrees below the dish, and no further.
  claim skyline.has_same_permanent_marks(@skyline, old @skyline)
  claim every pose: Pose {
    if (old @skyline).blocks(pose) and not @skyline.blocks(pose) {
      (old @skyline).blocks(sensors.dish)
        and not skyline.blocks_permanently(old @skyline, sensors.dish)
        and skyline.is_same_sector(pose, sensors.dish)
        and (pose.elevation >= sensors.dish.elevation - degrees(3)
          or skyline.is_far_below_top(old @skyline, sensors.dish))
        and sensors.signal >= Int(@settings.lock_level) + 200
        and not (old self).finds_meter_stuck(sensors)
    }
  }

  @meter.read(sensors.signal, @settings.stuck_run)
  @aim = @aim.carried(sensors.gyros)
  if edit @trial is some(trial) { trial.aim = trial.aim.carried(sensors.gyros) }
  @uncertainty = @uncertainty.after_tick()
  sight = @aim.pose_at(Offset {})
  if @link is :parked { return sight }
  if @cable.follow(sight.azimuth, @unwinding_cost(sensors, sight)) or @link is :unwinding {
    @drop_lock(:unwinding)
  } else {
    @listen(sensors)
  }

  sight
}

fn Driver.unwinding_cost(self, sensors: Sensors, sight: Pose) -> Cost {
  proved require @link is not :parked
  claim if @link is :locked { result is not :nothing }
  claim if @link is :locked and sensors.has_traffic { result is :high }

  // A signal that isn't confirmed doesn't put off an unwind.
  claim if @settings.checks_network
      and @link is not :locked | :unwinding
      and @outage_ticks >= 2 * ticks_per_second {
    result is :nothing
  }

  is_down = @link.is_looking() or @trial is not none
  if is_down and @outage_ticks >= long_outage_ticks { return :nothing }
  if sensors.has_traffic or @cable.winding.abs() <= cable.worth_unwinding { return :high }

  // If there's an obstruction before the limit, it's cheaper still to wait and unwind behind that.
  from = Pose { ..sight, azimuth: @cable.winding }
  limit = Pose { ..sight, azimuth: @cable.limit * @cable.winding.sign() }
  if skyline.blocks_on_the_way(@skyline, from, limit) { :high } else { :low }
}

fn Driver.listen(edit self, sensors: Sensors) {
  proved require @link is not :parked
  claim skyline.has_learned_nothing(@skyline, old @skyline)
  claim if @settings.checks_network and @link is not :locked { @aim == old @aim }
  claim @ticks_identifying() == (old self).ticks_identifying()
    or (@link is :acquiring and @ticks_identifying() == 0)

  // A trial whose circle meets a blocked sector stops there, so that a strong signal can reopen it.
  // A few readings on each circle would take longer than the trial has.
  is_blocked = @skyline.blocks(sensors.dish)
  if @link.is_scanning() and edit @trial is some(trial) {
    trial.resting_place = if is_blocked {
      trial.aim.miss_of(sensors.dish).offset
    } else {
      Offset {}
    }
  }

  if is_blocked {
    @drop_lock(:blocked)
    if not skyline.blocks_permanently(@skyline, sensors.dish) {
      skyline.recheck(edit @skyline, sensors.dish, @is_strong(sensors.signal))
    }
  } else if sensors.gyros.is_saturated() or @is_meter_stuck() {
    // A gyro at full scale has missed some of the ship's motion, so the aim can't be trusted. A
    // stuck meter would confirm any aim.
    @drop_lock(:searching)
  } else if not @link.is_scanning() {
    @try_capture(sensors)
  } else if sensors.signal < @settings.lock_level {
    @drop_lock(:searching)
  } else if @is_denied(sensors) and @denied_ticks >= @settings.restart_wait - 1 {
    // No restart takes this long, so another signal may have carried the dish off.
    @drop_lock(:searching)
    @was_lock_denied = true
  } else if @is_keeping_up {
    dish = @followed_aim().miss_of(sensors.dish).offset
    waited = @scan.waited
    if @scan.add(sensors.signal, dish, @settings.beam_width) is some(fix) {
      @apply_fix(fix, waited)
    }
  } else {
    // Like the spiral, the circle waits for the motors. Near the zenith, it takes a wide swing.
    @scan.wait_for_motors()
  }
}

// The modem doesn't hear our network in the signal that the dish is locked on.
fn Driver.is_denied(self, sensors: Sensors) -> Bool {
  @settings.checks_network and @link is :locked and not sensors.hears_network
}

fn Driver.drop_lock(edit self, link: Link) {
  proved require link is :searching | :blocked | :unwinding

  // A search that's under way carries on, or repeated unwinds could keep it from ever finishing.
  if @link.is_scanning() and @trial is none { @search = Search() }
  @link = link
  @scan = Scan()
  @heard_ticks = 0
}

// The aim that the dish is steered by, and that fixes move.
fn Driver.followed_aim(self) -> edit Aim {
  if edit @trial is some(trial) { trial.aim } else { @aim }
}

// With the network check on, whatever the scan finds is on trial.
fn Driver.start_acquiring(edit self) {
  proved require not @is_returning

  @link = :acquiring
  if not @settings.checks_network or @trial is not none { return }
  @trial = Trial { aim: @aim }
  @search.pause()
}

fn Driver.check_network(edit self, sensors: Sensors) {
  spec is_confirmed = old @link is :identifying and sensors.hears_network
  spec is_unconfirmed = old @link is :identifying and not sensors.hears_network
  spec waited = (old self).ticks_identifying()
  spec is_rejected = is_unconfirmed and waited >= (old @settings).identify_wait

  claim @link
    == if is_confirmed {
      :locked
    } else if @trial is none and old @trial is not none and (old @link).is_scanning() {
      :searching
    } else {
      old @link
    }

  claim @rejections
    == if is_confirmed {
      0
    } else if is_rejected {
      (old @rejections).saturating_add(1)
    } else {
      old @rejections
    }

  claim if is_confirmed {
    if @last_sent is some(sent) { @cable.winding == sent.azimuth } else { true }
  } else {
    @aim == old @aim and @cable == old @cable
  }

  claim if @trial is not none {
    old @trial is not none
      and not is_rejected
      and @followed_aim() == (old self).followed_aim()
      and @ticks_identifying() == waited + Int(is_unconfirmed)
  } else {
    not is_unconfirmed or is_rejected or waited == 0
  }

  claim if is_confirmed or @link == old @link {
    @scan == old @scan and @heard_ticks == old @heard_ticks
  } else {
    @scan == Scan() and @heard_ticks == 0
  }

  claim if old @trial is none { @search == old @search }
  claim if (old @link).is_looking()
      and (@is_meter_stuck() or skyline.blocks_permanently(@skyline, sensors.dish)) {
    @trial is none
  }

  @rejected.count_tick()
  @given_up.count_tick()
  trial = @trial else return
  if @link is :identifying and sensors.hears_network {
    @confirm(trial.aim)
  } else if @link is :identifying {
    @wait_for_modem(trial)
  } else if @link is not :unwinding {
    @wait_for_fix(trial, sensors)
  }
}

fn Driver.wait_for_modem(edit self, trial: Trial) {
  proved require @trial == trial

  if trial.identifying_ticks >= @settings.identify_wait { return @reject(trial) }

  // A rejected signal can stop the search from outside its place, if it's strong or the gyros
  // drift.
  is_new = trial.identifying_ticks == 0
  if is_new and @rejected.recognize(@place_of(trial), @settings.beam_width) { return @end_trial() }
  @trial = Trial { ..trial, identifying_ticks: trial.identifying_ticks + 1 }
}

fn Driver.wait_for_fix(edit self, trial: Trial, sensors: Sensors) {
  proved require @trial == trial

  if @is_meter_stuck() { return @end_trial() }
  if trial.has_taken_too_long(is_heard: @link is :acquiring)
      or skyline.blocks_permanently(@skyline, sensors.dish) {
    return @give_up(trial)
  }

  // Like the spiral, a trial waits for the motors, and for a strong signal to reopen a sector.
  if @is_keeping_up and (@link is :acquiring or not @is_worth_stopping(sensors)) {
    @trial = Trial { ..trial, homing_ticks: trial.homing_ticks + 1 }
  }
}

fn Driver.reject(edit self, trial: Trial) {
  @rejected.add(@place_of(trial), rejection_ticks)
  @rejections = @rejections.saturating_add(1)
  @end_trial()
}

fn Driver.give_up(edit self, trial: Trial) {
  is_at_aim = @aim.miss_of(trial.aim.pose_at(Offset {})).distance <= @settings.beam_width
  @given_up.add(@place_of(trial), if is_at_aim { given_up_at_aim_ticks } else { given_up_ticks })
  @end_trial()
}

fn Driver.place_of(self, trial: Trial) -> Offset {
  @aim.miss_of(trial.aim.pose_at(Offset {})).offset
}

// The search takes a step, so that nothing can stop it at the same point again and again.
fn Driver.end_trial(edit self) {
  if @link.is_scanning() { @drop_lock(:searching) }
  @trial = none
  @search.advance(@settings.beam_width)
}

fn Driver.confirm(edit self, found: Aim) {
  proved require not @is_returning

  @link = :locked
  @rejected.move_aim(@aim, found, @settings.beam_width)
  @given_up = Places()
  @rejections = 0
  @was_lock_denied = false
  @aim = found
  @trial = none
  @search = Search()

  // The search may have reached the signal on another turn of the cable than the expected place's.
  if @last_sent is some(sent) { @cable.take_up(sent.azimuth) }
}

fn Driver.update_skyline(edit self, sensors: Sensors, sight: Pose) {
  require sight.elevation.abs() <= turn / 4

  // Silence says nothing about the ship while the dish is on its way somewhere.
  claim if @coast_ticks >= max_coast_ticks
      or sensors.signal >= @settings.lock_level
      or not @is_keeping_up
      or @is_returning
      or @link is :unwinding {
    skyline.has_learned_nothing(@skyline, old @skyline)
  }

  // It reopens nothing, and only a lock ends an outage.
  claim every pose: Pose {
    if (old @skyline).blocks(pose) { @skyline.blocks(pose) }
  }

  claim every pose: Pose {
    @link is :locked
      or skyline.was_dark_before(@skyline, pose) == skyline.was_dark_before(old @skyline, pose)
  }

  claim @coast_ticks
    == if @link is :locked {
      0
    } else if is_at_full_scale(sensors.gyros) {
      max_coast_ticks
    } else {
      min(old @coast_ticks + 1, max_coast_ticks)
    }

  if @link is :locked {
    if @coast_ticks > 0 { skyline.end_outage(edit @skyline) }
    skyline.note_lock(edit @skyline, sensors.dish)
    @coast_ticks = 0
    return
  }

  @coast_ticks = if sensors.gyros.is_saturated() {
    max_coast_ticks
  } else {
    min(@coast_ticks + 1, max_coast_ticks)
  }

  // Silence only says something about the ship if the aim is good and the motors are keeping up.
  is_telling =
    @link.is_looking() and @coast_ticks < max_coast_ticks and @is_keeping_up and not @is_returning
  if is_telling and sensors.signal < @settings.lock_level and not @doubts_modem() {
    skyline.note_dark(edit @skyline, sight)
  }
}

// Ours may be in clear view at the aim, and only be passed over because the modem is at fault.
fn Driver.doubts_modem(self) -> Bool {
  @settings.checks_network
    and (@was_lock_denied or @rejected.covers(Offset {}, @settings.beam_width))
}

// There's no use in searching behind an obstruction, until the gyros may have drifted.
fn Driver.check_shadow(edit self, sight: Pose) {
  @link = if @skyline.blocks(sight) { :blocked } else { :searching }
  if @link is :blocked and @coast_ticks < max_coast_ticks { @search = Search() }
}

fn Driver.is_meter_stuck(self) -> Bool {
  @meter.is_stuck(@settings.stuck_run, @settings.lock_level)
}

fn Driver.is_strong(self, signal: Level) -> Bool {
  Int(signal) - capture_margin >= @settings.lock_level and not @is_meter_stuck()
}

// A scan needs room. One that circled into a permanent mark would only start the search again, to
// end in the same place.
fn Driver.is_worth_stopping(self, sensors: Sensors) -> Bool {
  @is_strong(sensors.signal)
    and not @is_returning
    and not skyline.is_near_permanent(@skyline, sensors.dish, @settings.beam_width / 4)
    and not @passes_over(sensors.dish)
}

fn Driver.passes_over(self, dish: Pose) -> Bool {
  if not @settings.checks_network or @trial is not none { return false }
  direction = @aim.miss_of(dish).offset
  @rejected.covers(direction, @settings.beam_width)
    or @given_up.covers(direction, @settings.beam_width)
}

fn Driver.try_capture(edit self, sensors: Sensors) {
  proved require @link is not :parked

  @heard_ticks = if @is_worth_stopping(sensors) { min(@heard_ticks + 1, capture_ticks) } else { 0 }
  if @heard_ticks < capture_ticks { return }

  if not @settings.checks_network and @stopped_search is none { @stopped_search = @search }
  @start_acquiring()

  // If it was the spiral that found the satellite, the scan has to circle there.
  beam = @settings.beam_width
  edit followed = @followed_aim()
  if followed.miss_of(sensors.dish).distance > beam / 8 { followed.face(sensors.dish) }
}

// `waited` is how long the motors held the fix up.
fn Driver.apply_fix(edit self, fix: Offset, waited: Size) {
  spec size = angle.hypot(fix.right, fix.up)

  proved require not @is_returning
  require fix.right.abs() <= @settings.beam_width, fix.up.abs() <= @settings.beam_width
  claim @uncertainty == (old @uncertainty).after_fix(size, waited, old @link is :acquiring)
  claim @link
    == if 4 * size > @settings.beam_width {
      :acquiring
    } else if old @trial is none {
      :locked
    } else {
      :identifying
    }

  error = angle.hypot(fix.right, fix.up)
  @uncertainty = @uncertainty.after_fix(error, waited, is_homing: @link is :acquiring)
  is_close = error <= @settings.beam_width / 4
  if @link is :acquiring {
    @followed_aim().nudge(fix)

    // Between two satellites the signal is level, and the modem's wait may have begun there.
    if not is_close and edit @trial is some(trial) { trial.identifying_ticks = 0 }
  } else if is_close {
    // Taking half of each fix averages out the noise.
    @followed_aim().nudge(Offset { right: fix.right / 2, up: fix.up / 2 })
    if @link is :locked { @aim.learn_bias(fix) }
  }

  // A large error under lock is likelier to be a passing shadow than a real jump. So it costs the
  // lock, and only moves the aim if the next fix finds it too.
  if not is_close { return @start_acquiring() }
  @link = if @trial is none { :locked } else { :identifying }
  @stopped_search = none
}

fn Driver.pointing_error(self, sensors: Sensors, next: Pose, wanted: Pose) -> Int? {
  if @link is not :locked { return none }

  // A command lasts for a tick, in which motors that can't keep up, or are held at a stop, will
  // fall further behind.
  shortfall = if next == wanted { 0 } else { @aim.carried(sensors.gyros).miss_of(next).distance }
  @aim.miss_of(sensors.dish).distance + @uncertainty.distance + shortfall
}

// Where the dish should be, from the line of sight that it's following.
fn Driver.offset(self) -> Offset {
  beam = @settings.beam_width
  if @link.is_scanning() { return @scan.offset(beam) }
  if @trial is some(trial) { trial.resting_place } else { @search.offset(beam) }
}

// The motor angles that point at an offset from the line of sight. They may be out of reach.
fn Driver.wanted_pose(self, gyros: Gyros, offset: Offset, from: Pose) -> Pose {
  spec goal = @followed_aim().carried(gyros).pose_at(offset)
  spec on_this_turn = @cable.azimuth_for(goal.azimuth)

  require from.azimuth.abs() <= @cable.limit
  claim result.elevation == goal.elevation
  claim if @link is :locked { result.azimuth == on_this_turn }
  claim if @link is :unwinding {
    (result.azimuth - goal.azimuth) % turn == 0
      and result.azimuth.abs() <= @cable.limit
      and (result.azimuth == on_this_turn or on_this_turn.abs() > @cable.limit)
  }

  // The motors arrive a tick from now, when the deck will have turned about as far again.
  ahead = @followed_aim().carried(gyros).pose_at(offset)

  // A search has the whole sky to reach, but a scan would rather be cut short than swing round.
  // The cable doesn't follow a trial, so that counts as part of the search.
  azimuth = if @link.is_scanning() and @trial is none {
    @cable.azimuth_for(ahead.azimuth)
  } else if @link is :unwinding or (offset == Offset {} and @trial is none) {
    @cable.reachable_azimuth_for(ahead.azimuth, @cable.winding)
  } else {
    // Away from the line of sight, the dish goes whichever way is shorter from where it is. If the
    // place alone decided, each roll could turn the dish back before it got there.
    @cable.reachable_azimuth_for(ahead.azimuth, from.azimuth)
  }

  Pose { azimuth, elevation: ahead.elevation }
}

// The motor angles of the parking place, the shorter way round unless the cable's limit is there.
fn Driver.parked_pose(self, from: Pose) -> Pose {
  proved require is_within_travel(from, @settings)
  claim result == parking_pose(@parking_place, from, @settings)

  azimuth = @cable.reachable_azimuth_for(@parking_place.azimuth, from.azimuth)
  motors.within_travel(Pose { ..@parking_place, azimuth }, @settings.cable_limit)
}

// Moves the motors as far toward a pose as their speed and travel allow, and returns their command.
fn Driver.steer(edit self, from: Pose, wanted: Pose) -> Pose {
  proved require is_within_travel(from, @settings)

  target = motors.within_travel(wanted, @settings.cable_limit)
  next = motors.step_toward(from, target, @settings.max_step)
  @last_sent = next
  @is_keeping_up = next == target
  next
}

spec fn is_within_travel(pose: Pose, settings: Settings) -> Bool {
  -settings.cable_limit <= pose.azimuth <= settings.cable_limit
    and motors.min_elevation <= pose.elevation <= motors.max_elevation
}

spec fn is_within_a_step(from: Pose, to: Pose, settings: Settings) -> Bool {
  -settings.max_step <= to.azimuth - from.azimuth <= settings.max_step
    and -settings.max_step <= to.elevation - from.elevation <= settings.max_step
}

// Each motor has gone a whole step toward the end, or has reached it.
spec fn is_a_full_step(from: Pose, to: Pose, end: Pose, settings: Settings) -> Bool {
  step = settings.max_step
  to.azimuth - from.azimuth == max(-step, min(end.azimuth - from.azimuth, step))
    and to.elevation - from.elevation == max(-step, min(end.elevation - from.elevation, step))
}

spec fn Driver.starting_pose(self, sensors: Sensors) -> Pose {
  @last_sent else motors.within_travel(sensors.dish, @settings.cable_limit)
}

// The dish goes the shorter way round, or clockwise on a tie, unless that passes the cable's limit.
spec fn parking_pose(place: Pose, from: Pose, settings: Settings) -> Pose {
  require is_within_travel(from, settings)

  ahead = (place.azimuth - from.azimuth).floor_mod(turn)
  (clockwise, anticlockwise) = (from.azimuth + ahead, from.azimuth + ahead - turn)
  goes_clockwise = clockwise <= settings.cable_limit
    and (2 * ahead <= turn or anticlockwise < -settings.cable_limit)
  Pose {
    azimuth: if goes_clockwise { clockwise } else { anticlockwise },
    elevation: max(degrees(-25), min(place.elevation, degrees(90))),
  }
}

// The pose is this close to a place's bearing, on some turn, and to its elevation or the stop.
spec fn is_at(pose: Pose, place: Pose, distance: Int) -> Bool {
  (pose.azimuth - place.azimuth + distance).floor_mod(turn) <= 2 * distance
    and (pose.elevation - max(degrees(-25), min(place.elevation, degrees(90)))).abs() <= distance
}

spec fn Driver.has_kept_what_it_knows_since(self, before: Driver) -> Bool {
  @settings == before.settings
    and @last_sent == before.last_sent
    and @aim == before.aim
    and @skyline == before.skyline
    and @meter == before.meter
    and @rejected == before.rejected
    and @rejections == before.rejections
    and @coast_ticks == before.coast_ticks
    and @outage_ticks == before.outage_ticks
}

spec fn is_at_full_scale(gyros: Gyros) -> Bool {
  not (-32_767 < gyros.roll < 32_767
    and -32_767 < gyros.pitch < 32_767
    and -32_767 < gyros.yaw < 32_767)
}

// This reading is at or above the lock level, and makes a long enough run of equal ones.
spec fn Driver.finds_meter_stuck(self, sensors: Sensors) -> Bool {
  sensors.signal >= @settings.lock_level
    and sensors.signal == @meter.level
    and @meter.run + 1 >= @settings.stuck_run
}

spec fn Driver.can_trust(self, sensors: Sensors) -> Bool {
  not @skyline.blocks(sensors.dish)
    and not is_at_full_scale(sensors.gyros)
    and not @finds_meter_stuck(sensors)
}

spec fn Driver.can_scan(self, sensors: Sensors) -> Bool {
  @link is :acquiring | :identifying | :locked
    and @can_trust(sensors)
    and sensors.signal >= @settings.lock_level
}

spec fn Driver.hears_last_no(self, sensors: Sensors) -> Bool {
  @settings.checks_network
    and @link is :locked
    and not sensors.hears_network
    and @denied_ticks + 1 >= @settings.restart_wait
}

// A search needs 2 dB more than a scan does, and to be a quarter of a beam from any permanent mark.
// Unless a trial is under way, it has to be clear of the places that are passed over too. A
// released dish hears nothing until it's back.
spec fn Driver.hears_satellite(self, sensors: Sensors) -> Bool {
  @link is :searching | :blocked
    and not @is_returning
    and @can_trust(sensors)
    and sensors.signal >= Int(@settings.lock_level) + 200
    and not skyline.is_near_permanent(@skyline, sensors.dish, @settings.beam_width / 4)
    and not (@settings.checks_network and @trial is none and @is_passed_over(sensors))
}

spec fn Driver.is_passed_over(self, sensors: Sensors) -> Bool {
  direction = @aim.carried(sensors.gyros).miss_of(sensors.dish).offset
  @rejected.covers(direction, @settings.beam_width)
    or @given_up.covers(direction, @settings.beam_width)
}

spec fn Driver.ticks_identifying(self) -> Int {
  if @trial is some(trial) { trial.identifying_ticks } else { 0 }
}

spec fn Driver.has_confirmed_since(self, before: Driver) -> Bool {
  @settings.checks_network and @link is :locked and before.link is not :locked
}

// Confirming a signal moves the winding to where the dish is already, which takes no swing.
spec fn Driver.has_unwound_since(self, before: Driver) -> Bool {
  @cable.has_lost_a_turn_since(before.cable) and not @has_confirmed_since(before)
}

// Only the gyros have moved the aim, and that of any trial.
spec fn Driver.has_only_coasted_since(self, before: Driver, gyros: Gyros) -> Bool {
  @aim == before.aim.carried(gyros)
    and if @trial is some(trial) {
      before.trial is some(earlier) and trial.aim == earlier.aim.carried(gyros)
    } else {
      true
    }
}

// The fix that this tick's readings would complete, if any.
spec fn Driver.fix_from(self, sensors: Sensors) -> Offset? {
  if not @is_keeping_up { return none }
  var rest = copy @scan
  rest.add(
    sensors.signal,
    @followed_aim().carried(sensors.gyros).miss_of(sensors.dish).offset,
    @settings.beam_width,
  )
}

// A command falls short unless it's just where the scan needs the dish a tick from now.
spec fn Driver.estimated_error(self, sensors: Sensors, command: Pose) -> Int {
  later = @aim.carried(sensors.gyros)
  goal = later.pose_at(@scan.offset(@settings.beam_width))
  is_short = command != Pose { ..goal, azimuth: @cable.azimuth_for(goal.azimuth) }
  @aim.miss_of(sensors.dish).distance
    + @uncertainty.distance
    + if is_short { later.miss_of(command).distance } else { 0 }
}

// The command has reached the bearing that the search or trial will go on from, and the counters
// are within a beam of it. It's on the cable's new turn, unless the limit puts that out of reach.
spec fn Driver.has_come_round(self, sensors: Sensors, command: Pose) -> Bool {
  goal = if @trial is some(trial) {
    trial.aim.carried(sensors.gyros).pose_at(trial.resting_place)
  } else {
    @aim.carried(sensors.gyros).pose_at(@search.offset(@settings.beam_width))
  }

  on_new_turn = @cable.azimuth_for(goal.azimuth)
  (command.azimuth - goal.azimuth) % turn == 0
    and (command.azimuth == on_new_turn or on_new_turn.abs() > @settings.cable_limit)
    and (sensors.dish.azimuth - command.azimuth).abs() <= @settings.beam_width
}

spec fn Driver.meter_after(self, sensors: Sensors) -> Meter {
  var after = copy @meter
  after.read(sensors.signal, @settings.stuck_run)
  after
}

spec fn Driver.after_following(self, sensors: Sensors) -> Driver {
  var after = copy self
  _ = after.follow_signal(sensors)
  after
}

spec fn Driver.after_readings(self, sensors: Sensors) -> Driver {
  var after = copy self
  after.take_readings(sensors)
  after
}

spec fn Driver.has_only_steered_since(self, before: Driver) -> Bool {
  @has_same_correction_as(before)
    and @trial == before.trial
    and @rejected == before.rejected
    and @given_up == before.given_up
    and @rejections == before.rejections
    and @cable == before.cable
    and @meter == before.meter
    and @skyline == before.skyline
    and @coast_ticks == before.coast_ticks
    and @outage_ticks == before.outage_ticks
    and (@link == before.link or (before.link is :unwinding and @link is :searching))
}

// Any search has gone on just as it does in silence.
spec fn Driver.has_searched_on_since(self, before: Driver) -> Bool {
  if before.link is not :searching | :blocked { return true }
  var moved = copy before.search
  if @is_keeping_up { moved.advance(@settings.beam_width) } else { moved.wait_for_motors() }
  @search == moved
}

// The pointing correction is the aim, with its gyro biases, its uncertainty, and the readings that
// are kept toward the next fix or toward ending a search. A trial is a part of the search, which
// may drop it, but its aim counts while it lasts.
pub spec fn Driver.has_same_correction_as(self, other: Driver) -> Bool {
  @aim == other.aim
    and (@trial is none or other.trial is none or @followed_aim() == other.followed_aim())
    and @uncertainty == other.uncertainty
    and @scan == other.scan
    and @heard_ticks == other.heard_ticks
}
