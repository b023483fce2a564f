// A container ship weaves past its own funnel, sails through a squall and then turns right round.
// This prints each change in the link, and the bearings that the driver has learned are blocked.
import dish { Driver, Link, Sensors, Settings, Skyline, degrees, ticks_per_second }
import dish/simulator { Conditions, Direction, Obstruction, Ship, Swing }

data Leg {
  title: Str,
  seconds: Int,
  turn_rate: F64 = 0.0,
  rain_fade: F64 = 0.0,
  has_traffic: Bool = true,
}

const voyage = [
  Leg { title: "Leaving port, with the dish four degrees out", seconds: 90 },
  Leg {
    title: "A turn to port takes the satellite behind the funnel",
    seconds: 110,
    turn_rate: -0.5,
  },
  Leg { title: "Turning back, the same bearings go dark again", seconds: 110, turn_rate: 0.5 },
  Leg { title: "A squall", seconds: 40, rain_fade: 20.0 },
  Leg { title: "Clear sky", seconds: 30 },
  Leg { title: "A long turn, and the funnel is known this time", seconds: 200, turn_rate: -0.5 },
  Leg { title: "The modem goes idle", seconds: 40, has_traffic: false },
]

fn main() {
  var ship = Ship(Conditions {
    satellite_bearing: 150.0,
    roll: Swing { degrees: 8.0, seconds: 18.0 },
    obstructions: [Obstruction { bearing: 180.0, width: 20.0, height: 55.0 }],
  })

  var driver = Driver(Settings {}, Direction { azimuth: 147.0, elevation: 38.0 }.pose())
  var transmitting_ticks = 0, worst_error = 0.0, shown: Link? = none
  for leg in voyage {
    Console.print(leg.title)
    ship.conditions.turn_rate = leg.turn_rate
    ship.conditions.rain_fade = leg.rain_fade
    for _ in 0..leg.seconds * ticks_per_second {
      command = driver.tick(Sensors { ..ship.read_sensors(), has_traffic: leg.has_traffic })
      ship.advance(command.motors)
      if shown != command.link { Console.print(describe(ship, command.link)) }
      shown = command.link
      if command.may_transmit {
        transmitting_ticks += 1
        worst_error = max(worst_error, ship.pointing_error())
      }
    }
  }

  Console.print("")
  Console.print("The funnel stands from 170° to 190°. Learned: {blocked_arcs(driver.skyline)}.")
  Console.print(
    "Free to transmit for {transmitting_ticks / ticks_per_second} of {ship.ticks / ticks_per_second} s, and never more than {worst_error.to_fixed(2)}° off."
  )
}

fn describe(ship: Ship, link: Link) -> Text {
  time = ship.seconds().to_fixed(1).pad_start(7)
  cable = ship.dish.azimuth.to_fixed(0).pad_start(4)
  "{time} s  cable {cable}°  {link.name}"
}

fn blocked_arcs(skyline: Skyline) -> Text {
  var arcs = List<Text>(), start: Int? = none
  for bearing in 0..=360 {
    is_blocked = bearing < 360 and skyline.height_at(degrees(i16(bearing))) is not none
    if is_blocked and start is none { start = bearing }
    if not is_blocked and start.take() is some(first) { arcs.push("{first}° to {bearing - 1}°") }
  }

  if arcs.is_empty() { "nothing" } else { arcs.join(", ") }
}
