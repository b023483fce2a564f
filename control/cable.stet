// Tracks how far the cable is wound, and decides when to swing the dish a whole turn back.
import ./angle { Angle, Bearing, degrees, half_turn, shortest, turn }

// How far the dish may turn each way from where the cable is slack. It has to be well over half a
// turn, or a rolling ship with the satellite astern would unwind on every roll.
pub type CableLimit = Int where min_cable_limit <= it <= max_cable_limit
const min_cable_limit = degrees(210)
const max_cable_limit = 8 * turn

// The scan's circle needs this much room inside the limit.
const end_margin = degrees(1)

// Until the cable is wound this far, a turn back would leave about as much on it the other way.
pub const worth_unwinding = degrees(200)

// After an unwind, only the limit can start another for this many ticks. Otherwise a heavy roll
// behind a funnel that's astern would swing the dish to and fro.
const rest_ticks = 12_000

// What the seconds without a link would cost, if the dish were to unwind now.
pub type Cost = nothing | low | high

// `winding` is the azimuth that the motor needs in order to face the satellite.
pub type Cable { pub readonly limit: CableLimit, pub readonly winding: Angle = 0, rest: Size = 0 }
  where -limit <= winding <= limit

pub fn Cable.new(limit: CableLimit) -> Cable { Cable { limit } }

// The more an unwind costs, the longer it's put off, in case a cheaper moment comes or the ship
// turns back.
fn Cable.tolerated_winding(self, cost: Cost) -> Angle {
  match cost {
    :nothing => worth_unwinding
    :low => (worth_unwinding + @limit) / 2
    :high => @limit - end_margin
  }
}

// Follows the satellite to its bearing at this tick. Returns true if that took a turn off the
// cable.
pub fn Cable.follow(edit self, bearing: Angle, cost: Cost) -> Bool {
  spec followed = (old self).azimuth_for(bearing)

  claim @limit == old @limit

  // Wound or unwound, it's the same bearing, and unwinding always leaves less on the cable.
  claim (@winding - bearing) % turn == 0
  claim if result { @winding.abs() < followed.abs() } else { @winding == followed }
  claim result == @has_lost_a_turn_since(old self)

  // A costly unwind waits until a degree from the limit, and a free chance is taken.
  claim if cost is :high { result == (followed.abs() > @limit - degrees(1)) }
  claim if cost is :nothing and old @rest == 0 { result == (followed.abs() > degrees(200)) }

  wound = @azimuth_for(bearing)
  unwinds = wound.abs() > @tolerated_winding(if @rest > 0 { :high } else { cost })
  @winding = if unwinds { unwound(wound) } else { wound }
  @rest = if unwinds { rest_ticks } else { max(@rest - 1, 0) }
  unwinds
}

// Takes up a satellite on the turn where the dish has found it.
pub fn Cable.take_up(edit self, azimuth: Angle) {
  require azimuth.abs() <= @limit

  @winding = azimuth
}

// Whether the winding has gone the long way round from an earlier one.
pub spec fn Cable.has_lost_a_turn_since(self, before: Cable) -> Bool {
  not (-half_turn < @winding - before.winding <= half_turn)
}

// The azimuth that reaches a bearing without changing the number of turns on the cable.
pub fn Cable.azimuth_for(self, bearing: Angle) -> Angle {
  claim (result - bearing) % turn == 0 and -half_turn < result - @winding <= half_turn

  @winding + shortest(bearing - @winding)
}

// The azimuth that reaches a bearing the short way from another, or the long way if the limit is in
// between.
pub fn Cable.reachable_azimuth_for(self, bearing: Angle, from: Angle) -> Angle {
  require from.abs() <= @limit
  claim result.abs() <= @limit and (result - bearing) % turn == 0

  wound = from + shortest(bearing - from)
  if wound.abs() <= @limit { wound } else { unwound(wound) }
}

fn unwound(azimuth: Angle) -> Angle {
  if azimuth > 0 { azimuth - turn } else { azimuth + turn }
}
