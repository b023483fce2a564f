// Rules about more than one call. The package's users can't import this file.
import ./dish { Driver, Level, Sensors }

// Two copies of a driver hear different things from a blocked sector, and their pointing
// corrections stay the same.
pub fn blocked_signal_is_ignored(
  driver: Driver,
  sensors: Sensors,
  other: Level,
) -> ProofOnly<Bool> {
  claim if driver.skyline.blocks(sensors.dish) { result }

  var first = copy driver, second = copy driver
  _ = first.tick(sensors)
  _ = second.tick(Sensors { ..sensors, signal: other })
  proof_only(first.has_same_correction_as(second))
}
