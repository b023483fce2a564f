// A driver for a ship's satellite dish. Call `Driver.tick` from a timer, `ticks_per_second` times a
// second, and send each command to the motors and the transmitter.
//
// This file has all that a host calls. The rest of the driver is in driver/, with a file for each
// concern, and the pieces that it's built from are in control/.

pub module

part driver/readings, driver/tracking, driver/identifying, driver/outages
part driver/steering, driver/parking, driver/specs

import ./control/aim { Aim, Offset }
import ./control/angle
import ./control/cable { Cable, Cost }
import ./control/meter { Meter }
import ./control/motors
import ./control/network { NetworkCheck, Verdict }
import ./control/places { Places }
import ./control/scan { Fix, Scan }
import ./control/search { Search }
import ./control/skyline
import ./control/uncertainty { Uncertainty }

pub const ticks_per_second = 100

// Angles are in motor counts, and this many make a turn.
pub const turn = angle.turn

pub type Angle = angle.Angle
pub type Millidegrees = angle.Millidegrees
pub type Pose = aim.Pose
pub type Gyros = aim.Gyros
pub type CableLimit = cable.CableLimit
pub type Step = motors.Step
pub type BeamWidth = scan.BeamWidth
pub type Level = scan.Level
pub type StuckRun = meter.StuckRun
pub type Skyline = skyline.Skyline
pub type IdentifyWait = Int where ticks_per_second <= it <= 2 * 60 * ticks_per_second
pub type RestartWait = Int where 10 * ticks_per_second <= it <= 60 * 60 * ticks_per_second

pub fn degrees(whole: i16) -> Angle { angle.degrees(whole) }

pub fn millidegrees(thousandths: Millidegrees) -> Angle { angle.millidegrees(thousandths) }

pub data Settings {
  // How far the dish may turn each way from azimuth 0, where it faces the bow on a slack cable.
  cable_limit: CableLimit = degrees(270),
  // The most that a motor turns in one tick. The default is 90 degrees a second.
  max_step: Step = millidegrees(900),
  // The angle across the beam, between the places where it has lost 3 dB.
  beam_width: BeamWidth = degrees(2),
  // Lock is lost below this, and takes 2 dB more to regain. Set it about 8 dB under the clear
  // signal, and above the side lobes.
  lock_level: Level = 700,
  // The transmitter is muted when the estimated pointing error is more than this. Keep it over an
  // eighth of the beam, since the scan's circle alone takes a sixteenth.
  error_limit: Angle = millidegrees(500),
  // The signal meter is stuck after this many equal readings in a row, at or above the lock level.
  // Raise it for a coarse or very quiet meter.
  stuck_run: StuckRun = 50,
  // Whether a signal is only locked on once the modem has heard our network in it.
  checks_network: Bool = false,
  // The ticks that the modem has to confirm a signal, before that's rejected.
  identify_wait: IdentifyWait = 5 * ticks_per_second,
  // A lock ends when the modem has said no for this many ticks in a row. Keep it over the time that
  // the modem takes to restart.
  restart_wait: RestartWait = 5 * 60 * ticks_per_second,
}

// One tick's readings, all taken at the same moment.
pub data Sensors {
  gyros: Gyros,
  // The motors' counters. Azimuth counts the turns on the cable, and doesn't wrap.
  dish: Pose,
  // In hundredths of a decibel, from the same reference as `lock_level`.
  signal: Level,
  // Pass false while the modem is idle, and the driver may take that chance to unwind the cable.
  has_traffic: Bool = true,
  // Whether the modem is decoding our own network. It's ignored unless `checks_network` is set.
  hears_network: Bool = false,
}

pub type Link =
  | searching  // No signal is being followed. The dish waits, spirals, or comes back from parking.
  | acquiring  // A signal is heard, and the scan is homing in on it.
  | locked
  | blocked      // The satellite is expected behind a known obstruction.
  | unwinding    // The dish is swinging a whole turn back.
  | identifying  // The dish is tracking a signal, and the modem has yet to confirm it.
  | parked       // The host has sent the dish to a fixed place on the deck.

pub data Command {
  // Where the motors should be by the next tick.
  motors: Pose,
  link: Link,
  // How far the dish is estimated to be from the satellite. There's no estimate without a lock.
  pointing_error: Int?,
  may_transmit: Bool,
  // While the signal meter is stuck, its readings are ignored, so there's no lock.
  is_meter_stuck: Bool,
  // How many signals have been rejected since ours was last confirmed, or `point_at` was called.
  rejections: Int,
  // Whether the dish is parked, this command sends it just to its place, and both counters show it
  // within 0.1 degrees of there.
  has_arrived: Bool,
}

pub type Driver {
  pub readonly settings: Settings,
  // Where our satellite is expected.
  aim: Aim,
  // This is only used if `checks_network` is set. The search stands still during its trials.
  network: NetworkCheck = NetworkCheck(),
  cable: Cable,
  meter: Meter = Meter(),
  scan: Scan = Scan(),
  search: Search = Search(),
  pub readonly skyline: Skyline,
  // How long the gyros alone have kept the aim, up to `max_coast_ticks`. An aim that's a guess
  // starts there.
  coast_ticks: Size = max_coast_ticks,
  // The ticks since the last lock, up to `long_outage_ticks`.
  outage_ticks: Size = long_outage_ticks,
  // How long a search has been hearing the satellite.
  heard_ticks: Size = 0,
  pub readonly link: Link = :searching,
  uncertainty: Uncertainty = Uncertainty(),
  // Where the motors were last sent, or none before the first tick.
  pub readonly last_sent: Pose? = none,
  // Whether that was as near to their target as they can get, and not just a step on the way.
  is_keeping_up: Bool = false,
  // Where the dish belongs while the link is `parked`, as the host gave it.
  parking_place: Pose = Pose { azimuth: 0, elevation: 0 },
  // Whether a released dish has yet to get back to where our satellite is expected. Until then,
  // the search hasn't begun, and neither a signal nor silence says anything about ours.
  is_returning: Bool = false,
}
  claim @cable.limit == @settings.cable_limit
  claim if @last_sent is some(pose) { is_within_travel(pose, @settings) }
  claim if @network.trial is not none {
    @settings.checks_network and @link is not :locked | :parked
  }
  claim if @link is :identifying or (@link is :acquiring and @settings.checks_network) {
    @network.trial is not none
  }
  claim if @link is :parked { @scan == Scan() and @heard_ticks == 0 }
  claim if @is_returning {
    @link is :searching | :blocked | :unwinding and @network.trial is none and @search == Search()
  }

// `satellite` is roughly where to look, from the deck as it lies now. `known` has any
// obstructions that are known already.
pub fn Driver.new(settings: Settings, satellite: Pose, known: Skyline = Skyline()) -> Driver {
  claim result.settings == settings and result.skyline == known
  claim result.link is :searching and result.coast_ticks == max_coast_ticks
  claim result.last_sent is none and result.heard_ticks == 0 and result.meter.run == 0
  claim result.network == NetworkCheck() and not result.is_returning
  claim never panics

  Driver { settings, aim: Aim(satellite), cable: Cable(settings.cable_limit), skyline: known }
}

// Drops any lock, and searches round a new direction, such as one from the ship's compass. It
// forgets the rejected signals, since the host may have changed satellites. A parked dish stays
// parked.
pub fn Driver.point_at(edit self, satellite: Pose) {
  claim @settings == old @settings and @last_sent == old @last_sent
  claim @cable == old @cable and @skyline == old @skyline and @meter == old @meter
  claim @coast_ticks == max_coast_ticks and @outage_ticks == old @outage_ticks
  claim @link == if old @link is :unwinding | :parked { old @link } else { :searching }
  claim @parking_place == old @parking_place and @is_returning == old @is_returning
  claim if @link is :searching { @heard_ticks == 0 and @scan == Scan() }
  claim @network.trial is none
    and @network.rejected == Places()
    and @network.given_up == Places()
    and @network.rejections == 0
  claim never panics

  @aim.face(satellite)
  @coast_ticks = max_coast_ticks
  if @link is not :unwinding | :parked { @drop_lock(:searching) }
  @search.take_new_direction()
  @network.forget_signals()
}

// Drops any lock, and sends the dish to a place on the deck, where it stays until it's released.
// Any bearing will do, and an elevation past a stop means that stop.
pub fn Driver.park(edit self, place: Pose) {
  claim @link is :parked and @parking_place == place
  claim @has_kept_what_it_knows_since(old self)
  claim never panics

  @hold_at(place)
}

// Sends a parked dish back to where our satellite is expected, to start a fresh search. It does
// nothing unless the dish is parked.
pub fn Driver.release(edit self) {
  claim if old @link is :parked {
    @link is :searching and @is_returning and @search == Search() and @heard_ticks == 0
  } else {
    self == old self
  }

  claim @has_kept_what_it_knows_since(old self)
  claim never panics

  if @link is :parked { @start_returning() }
}

// Takes one tick's readings, and says where to send the motors and whether the ship may transmit.
pub fn Driver.tick(edit self, sensors: Sensors) -> Command {
  spec is_checked = old @settings.checks_network
  spec was_blocked = (old @skyline).blocks(sensors.dish)

  claim @settings == old @settings
  claim result.link == @link and result.rejections == @network.rejections
  claim @last_sent == result.motors

  // The motors. The cable's limit holds whatever the sensors say, and so does their speed.
  claim is_within_travel(result.motors, @settings)
  claim if old @last_sent is some(last) { is_within_a_step(last, result.motors, @settings) }
  claim if old @last_sent is none and is_within_travel(sensors.dish, @settings) {
    is_within_a_step(sensors.dish, result.motors, @settings)
  }

  // Muting. The transmitter is on exactly when there's a lock, its error is within the limit, the
  // modem hears our network if that's checked, and no known obstruction is on the dish's way to
  // this command. The second claim lists the moments at which transmitting would do harm.
  claim result.may_transmit
    == (result.pointing_error is some(error)
      and error <= @settings.error_limit
      and (sensors.hears_network or not is_checked)
      and skyline.is_open_between(@skyline, sensors.dish, result.motors))
  claim if was_blocked
      or @skyline.blocks(sensors.dish)
      or @skyline.blocks(result.motors)
      or skyline.blocks_permanently(old @skyline, result.motors)
      or result.is_meter_stuck
      or old @link is :unwinding | :parked
      or @has_unwound_since(old self)
      or old @is_returning {
    not result.may_transmit
  }

  // The estimate. There's one just when there's a lock, which needs a signal. It adds up what the
  // counters show, the aim's uncertainty, and how far the command falls short.
  claim (result.pointing_error is not none) == (@link is :locked)
  claim if result.pointing_error is some(error) {
    sensors.signal >= @settings.lock_level and error == @estimated_error(sensors, result.motors)
  }

  // The aim. No reading from a blocked sector or a stuck meter is used or kept. Nor does one move
  // the aim while the dish is parked or on its way back, or before the modem has confirmed it.
  claim if was_blocked or result.is_meter_stuck {
    @has_ignored_signal_since(old self, sensors.gyros)
  }

  claim if @link is :parked or old @is_returning or (is_checked and @link is not :locked) {
    @aim == (old @aim).carried(sensors.gyros)
  }

  // The skyline. A permanent obstruction stays. Nothing is learned on the way back from parking,
  // and nothing is learned or reopened with a stuck meter or while the dish is parked.
  claim skyline.has_same_permanent_marks(@skyline, old @skyline)
  claim if result.is_meter_stuck or old @is_returning {
    skyline.has_learned_nothing(@skyline, old @skyline)
  }

  claim if result.is_meter_stuck {
    every pose: Pose { @skyline.blocks(pose) == (old @skyline).blocks(pose) }
  }

  claim if @link is :parked { @skyline == old @skyline }

  // The search. It waits until a released dish is back. Then neither a stuck meter nor a signal
  // from inside a permanent obstruction holds it up.
  claim if old @is_returning {
    @search == Search()
  } else if result.is_meter_stuck or skyline.blocks_permanently(old @skyline, sensors.dish) {
    @has_searched_on_since((old self).after_readings(sensors))
  }

  // The meter. Every reading counts toward a run of equal ones, and the host is told when that's
  // too long.
  claim @meter.level == sensors.signal and @meter.run == (old self).equal_readings(sensors)
  claim result.is_meter_stuck == (old self).finds_meter_stuck(sensors)

  // The network check. With it on, each lock begins with a yes, so the count misses none of its
  // noes. The link is never locked once they've lasted for the whole of `restart_wait`.
  claim if is_checked {
    sensors.hears_network or old @link is :locked or @link is not :locked
  } else {
    @link is not :identifying and @network.rejections == old @network.rejections
  }

  claim @network.denied_ticks < @settings.restart_wait
  claim @network.denied_ticks
    == if is_checked and @link is :locked and not sensors.hears_network {
      old @network.denied_ticks + 1
    } else {
      0
    }

  // Unwinding. The link is `unwinding` just from the tick that takes a turn off the cable until the
  // swing is over.
  claim if old @link is :unwinding or @has_unwound_since(old self) {
    @link is :unwinding or (@link is :searching and @has_come_round(sensors, result.motors))
  } else {
    @link is not :unwinding
  }

  // Parking. Only the host parks or releases the dish, and it goes to its place at full speed.
  spec start = (old self).starting_pose(sensors)
  spec end = parking_pose(old @parking_place, start, old @settings)
  claim (@link is :parked) == (old @link is :parked) and @parking_place == old @parking_place
  claim if @link is :parked { is_a_full_step(start, result.motors, end, @settings) }
  claim result.has_arrived
    == (@link is :parked and result.motors == end and 3600 * gap(sensors.dish, end) <= turn)

  // The crew may have their hands on a dish that's said to have arrived. So it's at its place, it
  // has been sent just there, and no later tick sends it anywhere else.
  claim if result.has_arrived {
    is_at(sensors.dish, @parking_place, turn / 3600) and is_at(result.motors, @parking_place, 0)
  }

  claim if @link is :parked and old @last_sent is some(last) and is_at(last, @parking_place, 0) {
    result.motors == last
  }

  // Releasing. The dish is back once the motors keep up, with both counters within half a beam.
  claim @is_returning
    == (old @is_returning
      and not (@is_keeping_up and 2 * gap(sensors.dish, result.motors) <= @settings.beam_width))

  // Steering undoes nothing that `take_readings` claims.
  claim @has_only_steered_since((old self).after_readings(sensors))

  claim never panics
  claim never allocates
  claim terminates

  @take_readings(sensors)
  (next, wanted) = @steer(sensors)
  pointing_error = @pointing_error(sensors, next, wanted)
  may_transmit = pointing_error is some(error)
    and error <= @settings.error_limit
    and (sensors.hears_network or not @settings.checks_network)
    and not skyline.blocks_on_the_way(@skyline, sensors.dish, next)
  Command {
    motors: next,
    link: @link,
    pointing_error,
    may_transmit,
    is_meter_stuck: @is_meter_stuck(),
    rejections: @network.rejections,
    has_arrived: @has_arrived(sensors.dish, next, wanted),
  }
}
