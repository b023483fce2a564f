// A rolling ship with a dish on it, to try the driver against. It works in floats and degrees, and
// shares none of the driver's arithmetic, so that it can judge where the dish really points.

pub module

import math { tau }
import random
import ./dish { Angle, Gyros, Pose, Sensors, ticks_per_second, turn }

// Any of these may be changed during a voyage. Angles are in degrees, and rates are per second.
pub data Conditions {
  // The satellite's bearing is from north, and its elevation is from the horizon.
  satellite_bearing: F64 = 90.0,
  satellite_elevation: F64 = 35.0,
  // A positive rate turns the ship to starboard. It starts out heading north.
  turn_rate: F64 = 0.0,
  roll: Swing = Swing { degrees: 15.0, seconds: 14.0 },
  pitch: Swing = Swing { degrees: 3.0, seconds: 8.3 },
  // The errors of the roll, pitch and yaw gyros, and the standard deviation of their noise.
  gyro_bias: [F64; 3] = [0.03, -0.02, 0.04],
  gyro_noise: F64 = 0.03,
  // The share of the way to its command that a motor covers in one tick, and its top speed.
  motor_response: F64 = 0.7,
  motor_speed: F64 = 100.0,
  beam_width: F64 = 2.0,
  // These are in decibels. The clear signal is measured from the receiver's own noise.
  clear_signal: F64 = 15.0,
  signal_noise: F64 = 0.1,
  // Rain fades every satellite, and `own_fade` only ours.
  rain_fade: F64 = 0.0,
  own_fade: F64 = 0.0,
  obstructions: List<Obstruction> = [],
  // A source on the ship that's as strong as the clear satellite. Nothing fades or hides it.
  interference: Direction? = none,
  neighbours: List<Neighbour> = [],
  // The modem hears our network once the dish has been within half a beam of our satellite, in
  // clear view, for this many seconds.
  modem_delay: F64 = 1.0,
}

// Someone else's satellite, which is `stronger_by` decibels stronger than ours.
pub data Neighbour { bearing: F64, elevation: F64, stronger_by: F64 = 0.0 }

// The modem's view is clear while fades and shadows take less than this many decibels.
const modem_margin = 8.0

// Something on deck that hides the sky, such as a funnel. `bearing` is to its middle.
pub data Obstruction { bearing: F64, width: F64, height: F64 }

// A shadow deepens over this many degrees, as an obstruction's edge crosses the dish.
const shadow_edge = 1.5
const full_shadow = 30.0

// A rocking motion, by how far it goes each way and how long it takes to come back.
pub data Swing { degrees: F64, seconds: F64 }

// A direction from the deck, in degrees.
pub data Direction { azimuth: F64, elevation: F64 }

data Attitude { roll: F64 = 0.0, pitch: F64 = 0.0, heading: F64 = 0.0 }

pub type Ship {
  pub conditions: Conditions,
  pub readonly ticks: Int = 0,
  pub readonly dish: Direction = Direction { azimuth: 0.0, elevation: 0.0 },
  attitude: Attitude = Attitude {},
  previous: Attitude = Attitude {},
  noise: random.Rng,
  // The tick since which the modem has had our satellite.
  in_view_since: Int? = none,
}

// The same seed gives the same noise.
pub fn Ship.new(conditions: Conditions, seed: Int = 0) -> Ship {
  Ship { conditions, noise: random.new(seed) }
}

pub fn Ship.read_sensors(edit self) -> Sensors {
  // The gyros feel the changes in roll, pitch and heading about the deck's own tilted axes.
  roll = ((@attitude.roll + @previous.roll) / 2.0).to_radians()
  pitch = ((@attitude.pitch + @previous.pitch) / 2.0).to_radians()
  rolled = @attitude.roll - @previous.roll
  pitched = @attitude.pitch - @previous.pitch
  turned = @attitude.heading - @previous.heading
  gyros = Gyros {
    roll: @read_gyro(0, rolled - turned * pitch.sin()),
    pitch: @read_gyro(1, pitched * roll.cos() + turned * pitch.cos() * roll.sin()),
    yaw: @read_gyro(2, turned * pitch.cos() * roll.cos() - pitched * roll.sin()),
  }

  satellite = @satellite()
  error = @dish.degrees_to(satellite)
  loss = @conditions.rain_fade + @conditions.own_fade + @shadow_on(satellite)
  Sensors {
    gyros,
    dish: @dish.pose(),
    signal: @read_signal(@signal_at(error) - loss),
    hears_network: @read_modem(error <= @conditions.beam_width / 2.0 and loss < modem_margin),
  }
}

// Lets one tick pass, in which the ship moves and the motors turn toward `motors`.
pub fn Ship.advance(edit self, motors: Pose) {
  @ticks += 1
  @previous = @attitude
  @attitude = Attitude {
    roll: @conditions.roll.at(@seconds()),
    pitch: @conditions.pitch.at(@seconds()),
    heading: @previous.heading + per_tick(@conditions.turn_rate),
  }

  @dish = Direction {
    azimuth: @run_motor(@dish.azimuth, motors.azimuth),
    elevation: @run_motor(@dish.elevation, motors.elevation),
  }
}

pub fn Ship.seconds(self) -> F64 { F64(@ticks) / F64(ticks_per_second) }

pub fn Ship.heading(self) -> F64 { @attitude.heading.floor_mod(360.0) }

// Where the satellite really is.
pub fn Ship.satellite(self) -> Direction {
  @direction_to(@conditions.satellite_bearing, @conditions.satellite_elevation)
}

// The direction from the deck to a place in the sky.
pub fn Ship.direction_to(self, bearing: F64, elevation: F64) -> Direction {
  (ahead, abeam, up) = Direction { azimuth: bearing - @attitude.heading, elevation }.vector()
  pitch = @attitude.pitch.to_radians()
  roll = @attitude.roll.to_radians()
  forward = ahead * pitch.cos() + up * pitch.sin()
  pitched_up = up * pitch.cos() - ahead * pitch.sin()
  starboard = abeam * roll.cos() - pitched_up * roll.sin()
  above = pitched_up * roll.cos() + abeam * roll.sin()
  Direction {
    azimuth: starboard.atan2(forward).to_degrees(),
    elevation: above.atan2(forward.hypot(starboard)).to_degrees(),
  }
}

// The real angle between the dish and the satellite, in degrees.
pub fn Ship.pointing_error(self) -> F64 { @dish.degrees_to(@satellite()) }

// How many decibels the obstructions take from the signal.
pub fn Ship.shadow(self) -> F64 { @shadow_on(@satellite()) }

fn Ship.shadow_on(self, satellite: Direction) -> F64 {
  var depth = 0.0
  for obstruction in @conditions.obstructions {
    off_middle = ((satellite.azimuth - obstruction.bearing + 180.0).floor_mod(360.0) - 180.0).abs()
    inside = min(obstruction.width / 2.0 - off_middle, obstruction.height - satellite.elevation)
    depth = max(depth, (inside / shadow_edge + 0.5).clamp(0.0, 1.0))
  }

  full_shadow * depth * depth
}

// Panics on an angle that isn't a number, or is over 2048 turns.
pub fn Direction.pose(self) -> Pose {
  Pose { azimuth: to_counts(@azimuth), elevation: to_counts(@elevation) }
}

pub fn to_degrees(counts: Int) -> F64 { F64(counts) * 360.0 / F64(turn) }

fn to_counts(degrees: F64) -> Angle {
  (degrees / 360.0 * F64(turn)).round().to_int(-(1 << 31), (1 << 31) - 1)
    else panic("a counter can't hold {degrees} degrees")
}

// Like a real gyro, it reads its full scale when the ship turns faster than that.
fn Ship.read_gyro(edit self, axis: Int, degrees: F64) -> i16 {
  require 0 <= axis < 3

  error = per_tick(@conditions.gyro_bias[axis] + @conditions.gyro_noise * @noise.normal())
  i16(((degrees + error) / 360.0 * F64(16 * turn)).round().to_int_clamped(-32_768, 32_767))
}

fn Ship.read_signal(edit self, ours: F64) -> i16 {
  var power = to_power(ours)
  if @conditions.interference is some(source) {
    power += to_power(@signal_at(@dish.degrees_to(source)))
  }

  for neighbour in @conditions.neighbours {
    source = @direction_to(neighbour.bearing, neighbour.elevation)
    loss = @conditions.rain_fade + @shadow_on(source)
    power += to_power(@signal_at(@dish.degrees_to(source)) + neighbour.stronger_by - loss)
  }

  with_floor = 10.0 * (power + 1.0).log10()
  decibels = with_floor + @conditions.signal_noise * @noise.normal()
  i16((100.0 * decibels).round().to_int_clamped(-32_768, 32_767))
}

// The main lobe falls away to side lobes that are 20 dB down.
fn Ship.signal_at(self, degrees_off: F64) -> F64 {
  @conditions.clear_signal - min(12.0 * (degrees_off / @conditions.beam_width).powi(2), 20.0)
}

fn to_power(decibels: F64) -> F64 { F64(10).pow(decibels / 10.0) }

fn Ship.read_modem(edit self, is_in_view: Bool) -> Bool {
  @in_view_since = if is_in_view { @in_view_since else @ticks } else { none }
  @in_view_since is some(tick)
    and F64(@ticks - tick) / F64(ticks_per_second) >= @conditions.modem_delay
}

fn Ship.run_motor(self, from: F64, command: Angle) -> F64 {
  most = per_tick(@conditions.motor_speed)
  from + ((to_degrees(command) - from) * @conditions.motor_response).clamp(-most, most)
}

fn Swing.at(self, time: F64) -> F64 { @degrees * (tau * (time / @seconds).floor_mod(1.0)).sin() }

fn Direction.degrees_to(self, other: Direction) -> F64 {
  (x, y, z) = @vector()
  (u, v, w) = other.vector()
  apart = (x - u).hypot(y - v).hypot(z - w)
  together = (x + u).hypot(y + v).hypot(z + w)
  2.0 * apart.atan2(together).to_degrees()
}

// Forward, to starboard and up.
fn Direction.vector(self) -> (F64, F64, F64) {
  azimuth = @azimuth.floor_mod(360.0).to_radians()
  elevation = @elevation.to_radians()
  (elevation.cos() * azimuth.cos(), elevation.cos() * azimuth.sin(), elevation.sin())
}

fn per_tick(rate: F64) -> F64 { rate / F64(ticks_per_second) }
