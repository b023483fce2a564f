import dish {
  Command, Driver, Level, Link, Pose, Sensors, Settings, Skyline, degrees, ticks_per_second,
}
import math { tau }
import random
import dish/simulator { Conditions, Direction, Neighbour, Obstruction, Ship, Swing }

pub fn pose(azimuth: i16, elevation: i16) -> Pose {
  Pose { azimuth: degrees(azimuth), elevation: degrees(elevation) }
}

pub fn degrees_between(a: Direction, b: Direction) -> F64 {
  (from, to) = (a.elevation.to_radians(), b.elevation.to_radians())
  across = (a.azimuth - b.azimuth).to_radians()

  // Rounding can take the cosine of a tiny angle just over 1.
  min(from.sin() * to.sin() + from.cos() * to.cos() * across.cos(), 1.0).acos().to_degrees()
}

// A skyline with one mark, of the kind that a signal can reopen.
pub fn marked(from: i16, to: i16, below: i16) -> Skyline {
  var known = Skyline()
  known.block(degrees(from), degrees(to), degrees(below))
  known
}

// A skyline with one permanent mark.
pub fn surveyed(from: i16, to: i16, below: i16) -> Skyline {
  var known = Skyline()
  known.block_permanently(degrees(from), degrees(to), degrees(below))
  known
}

pub const stowed = pose(0, 90)

pub const calm = Swing { degrees: 0.0, seconds: 1.0 }

// A level ship whose gyros don't drift.
pub const flat_calm = Conditions { roll: calm, pitch: calm, gyro_bias: [0.0; 3] }

// A meter that's `silent_under` a level reads exactly 0 there.
pub type Meter = working | stuck_at(Level) | silent_under(Level) | in_steps_of(Level)

pub data Voyage {
  ship: Ship,
  driver: Driver,
  has_traffic: Bool = true,
  meter: Meter = :working,
  // What a faulty modem always says.
  modem: Bool? = none,
}

pub const checked = Settings { checks_network: true }

// A rolling ship whose gyros don't drift, by itself or with a neighbour 3 degrees to each side.
pub const alone = Conditions { gyro_bias: [0.0; 3] }

pub const flanked = Conditions {
  ..alone,
  neighbours: [
    Neighbour { bearing: 86.3, elevation: 35.0 },
    Neighbour { bearing: 93.7, elevation: 35.0 },
  ],
}

// Four strong neighbours round the place where ours is expected, one of them right on it.
pub const crowd = [(90.0, 35.0), (86.3, 35.0), (93.7, 35.0), (90.0, 31.9)].map(
  ((bearing, elevation)) => Neighbour { bearing, elevation, stronger_by: 3.0 }
)

pub const funnel = Obstruction { bearing: 60.0, width: 20.0, height: 60.0 }

// The driver is told to look `too_high` degrees above `told`, or above where the satellite is.
pub fn Voyage.new(
  conditions: Conditions,
  settings: Settings = Settings {},
  known: Skyline = Skyline(),
  told: Direction? = none,
  too_high: F64 = 0.0,
  seed: Int = 0,
) -> Voyage {
  ship = Ship(conditions, seed)
  place = told else ship.satellite()
  guess = Direction { ..place, elevation: place.elevation + too_high }
  Voyage { ship, driver: Driver(settings, guess.pose(), known) }
}

// The network check is on, and the driver is told to look at this bearing, 35 degrees up.
pub fn Voyage.checking(
  conditions: Conditions,
  bearing: F64 = 90.0,
  settings: Settings = checked,
) -> Voyage {
  Voyage(conditions, settings, told: Direction { azimuth: bearing, elevation: 35.0 })
}

// The driver is told just where the satellite is, and has had a minute on it.
pub fn Voyage.settled(conditions: Conditions, settings: Settings = Settings {}) -> Voyage {
  var voyage = Voyage(conditions, settings)
  expect voyage.sail(60).links.last() == :locked
  voyage
}

// What happened during part of a voyage. Angles are in degrees.
pub data Leg {
  worst_error: F64 = 0.0,
  most_wound: F64 = 0.0,
  muted_ticks: Int = 0,
  stuck_ticks: Int = 0,
  // The ticks of unwinding in which the satellite was in view.
  wasted_ticks: Int = 0,
  // The states that the link went through, in order.
  links: List<Link> = [],
  // The count on the last tick.
  rejections: Int = 0,
}

pub fn Voyage.read_sensors(edit self) -> Sensors {
  real = @ship.read_sensors()
  signal = match @meter {
    :working => real.signal
    :stuck_at(level) => level
    :silent_under(level) => if real.signal < level { 0 } else { real.signal }
    :in_steps_of(step) => real.signal / step * step
  }

  hears_network = @modem else real.hears_network
  Sensors { ..real, signal, has_traffic: @has_traffic, hears_network }
}

// On every tick of every voyage, this checks against the truth that no harm is done.
pub fn Voyage.tick(edit self) -> Command {
  sensors = @read_sensors()
  command = @driver.tick(sensors)
  @ship.advance(command.motors)
  expect @ship.dish.azimuth.abs() <= 270.0
  if command.may_transmit {
    expect @ship.pointing_error() <= 0.5
    expect not @driver.skyline.blocks(command.motors)
    expect not @driver.skyline.blocks(@ship.dish.pose())
    expect sensors.hears_network or not @driver.settings.checks_network
  }

  command
}

pub fn Voyage.sail(edit self, seconds: Int) -> Leg {
  var leg = Leg {}
  for _ in 0..seconds * ticks_per_second {
    command = @tick()
    leg.worst_error = max(leg.worst_error, @ship.pointing_error())
    leg.most_wound = max(leg.most_wound, @ship.dish.azimuth.abs())
    leg.muted_ticks += Int(not command.may_transmit)
    leg.rejections = command.rejections
    leg.stuck_ticks += Int(command.is_meter_stuck)
    leg.wasted_ticks += Int(command.link is :unwinding and @ship.shadow() < 8.0)
    if leg.links.last() != command.link { leg.links.push(command.link) }
  }

  leg
}

// Sails through the first tick with this link, which has to come within some seconds of the start.
pub fn Voyage.sail_until(edit self, link: Link, by_second: F64) {
  while @tick().link != link { expect @ship.seconds() < by_second }
}

// Sails until transmitting is allowed, for three hours at most. The time is rounded up.
pub fn Voyage.seconds_to_transmit(edit self) -> Int {
  var seconds = 1
  while @sail(1).muted_ticks == ticks_per_second and seconds < 3 * 3600 { seconds += 1 }
  seconds
}

pub fn Voyage.sail_through_rain(edit self, seconds: Int) {
  @ship.conditions.rain_fade = 20.0
  _ = @sail(seconds)
  @ship.conditions.rain_fade = 0.0
}

// The skyline's height at each whole degree of bearing.
pub fn heights(skyline: Skyline) -> List<Int?> {
  List.filled_by(360, bearing => skyline.height_at(degrees(i16(bearing))))
}

pub fn Voyage.blocked_bearings(self) -> List<Int> {
  tops = heights(@driver.skyline)
  List.filled_by(360, bearing => bearing).filter(bearing => tops[bearing] is not none)
}

// Takes a satellite that's at 90 degrees behind the funnel and out of its other side, four times.
pub fn Voyage.weave_past_funnel(edit self) {
  for rate in [0.5, -0.5, 0.5, -0.5] {
    @ship.conditions.turn_rate = rate
    _ = @sail(130)
  }
}

// The funnel's bearings are blocked and no others are, give or take 2 degrees at each edge.
pub fn Voyage.expect_funnel_learned(self) {
  learned = @blocked_bearings()
  for bearing in 52..=68 { expect learned.has(bearing) }
  expect learned.all(bearing => 48 <= bearing <= 72)
}

// The satellite is moved this many degrees, in any direction that leaves it within the dish's reach
// on every roll.
pub fn Voyage.with_satellite_moved(self, degrees: F64, edit rng: random.Rng) -> Voyage {
  from = @ship.conditions.satellite_elevation.to_radians()
  distance = degrees.to_radians()
  loop {
    toward = tau * rng.float()
    ahead = from.cos() * distance.cos() - from.sin() * distance.sin() * toward.cos()
    right = distance.sin() * toward.sin()
    up = from.sin() * distance.cos() + from.cos() * distance.sin() * toward.cos()
    elevation = up.atan2(ahead.hypot(right)).to_degrees()
    if elevation < @lowest_in_reach() { continue }

    var moved = copy self
    moved.ship.conditions.satellite_bearing += right.atan2(ahead).to_degrees()
    moved.ship.conditions.satellite_elevation = elevation
    return moved
  }
}

pub fn Voyage.lowest_in_reach(self) -> F64 {
  @ship.conditions.roll.degrees + @ship.conditions.pitch.degrees - 25.0
}
