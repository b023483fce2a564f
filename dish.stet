// A driver for a ship's satellite dish. Call `Driver.tick` from a timer, `ticks_per_second` times a
// second, and send each command to the motors and the transmitter.

pub module

import ./control/aim { Aim, Offset }
import ./control/angle
import ./control/cable { Cable }
import ./control/motors

pub const ticks_per_second = 100

// Angles are in motor counts, and this many make a turn.
pub const turn = angle.turn

pub type Angle = angle.Angle
pub type Pose = aim.Pose
pub type Gyros = aim.Gyros
pub type CableLimit = cable.CableLimit
pub type Step = motors.Step

pub fn degrees(whole: i16) -> Angle { angle.degrees(whole) }

pub fn millidegrees(thousandths: i16) -> Angle { angle.millidegrees(thousandths) }

pub data Settings {
  // How far the dish may turn each way from azimuth 0, where it faces the bow on a slack cable.
  cable_limit: CableLimit = degrees(270),
  // The most that a motor turns in one tick. The default is 90 degrees a second.
  max_step: Step = millidegrees(900),
}

// One tick's readings, all taken at the same moment.
pub data Sensors {
  gyros: Gyros,
  // The motors' counters. Azimuth counts the turns on the cable, and doesn't wrap.
  dish: Pose,
}

pub data Command {
  // Where the motors should be by the next tick.
  motors: Pose,
}

pub type Driver {
  pub readonly settings: Settings,
  aim: Aim,
  cable: Cable,
  // Where the motors were last sent, or none before the first tick.
  pub readonly last_sent: Pose? = none,
}
  claim if @last_sent is some(pose) { is_within_travel(pose, @settings) }

// `satellite` is roughly where to look, from the deck as it lies now.
pub fn Driver.new(settings: Settings, satellite: Pose) -> Driver {
  claim result.settings == settings

  Driver { settings, aim: Aim(satellite), cable: Cable(settings.cable_limit) }
}

pub fn Driver.tick(edit self, sensors: Sensors) -> Command {
  claim @settings == old @settings

  // The cable's limit holds whatever the sensors say, and so does the motors' speed.
  claim is_within_travel(result.motors, @settings)
  claim @last_sent == result.motors
  claim if old @last_sent is some(last) {
    (result.motors.azimuth - last.azimuth).abs() <= @settings.max_step
      and (result.motors.elevation - last.elevation).abs() <= @settings.max_step
  }

  claim never allocates
  claim terminates

  @aim = @aim.carried(sensors.gyros)
  _ = @cable.follow(@aim.pose_at(Offset {}).azimuth)
  Command { motors: @steer(sensors, Offset {}) }
}

// Moves the motors toward a place near the line of sight.
fn Driver.steer(edit self, sensors: Sensors, offset: Offset) -> Pose {
  // The motors arrive a tick from now, when the deck will have turned about as far again.
  ahead = @aim.carried(sensors.gyros).pose_at(offset)
  wanted = Pose { azimuth: @cable.azimuth_for(ahead.azimuth), elevation: ahead.elevation }
  target = motors.within_travel(wanted, @settings.cable_limit)
  from = @last_sent else motors.within_travel(sensors.dish, @settings.cable_limit)
  next = motors.step_toward(from, target, @settings.max_step)
  @last_sent = next
  next
}

spec fn is_within_travel(pose: Pose, settings: Settings) -> Bool {
  -settings.cable_limit <= pose.azimuth <= settings.cable_limit
    and motors.min_elevation <= pose.elevation <= motors.max_elevation
}
