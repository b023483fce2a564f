// How far the aim may be from the satellite: the last fix's error, and the drift since.
//
// Fixes that come at a steady pace show the gyros' drift themselves, since each finds what the last
// left over, so a small allowance is enough between them. That stops being so when one is late,
// because the motors held it up or an unsteady signal spoiled it.
import ./angle { half_turn }
import ./scan { fix_ticks }

// How far the aim is assumed to wander in a tick. That's a tenth of a degree a second, or a third
// while a fix is late, which covers the worst drift and a last fix that was skewed.
const drift_allowance = 3
const late_allowance = 10

// Near the zenith of a calm ship, every fix waits for the motors. A long wait takes this many fixes
// to become the usual pace, which gives the drift time to show. A short one takes fewer, since each
// fix can add at least a few ticks.
const fixes_to_settle = 12
const min_settling_ticks = 4

pub type Uncertainty {
  pub readonly distance: Size = 0,
  // How long a fix may wait for the motors without being late.
  pub readonly usual_wait: Size = 0,
  // The ticks until the next fix is late.
  pub readonly due_in: Int = 0,
}

pub fn Uncertainty.new() -> Uncertainty { Uncertainty {} }

pub fn Uncertainty.after_tick(self) -> Uncertainty {
  spec rate = angle.millidegrees(if @due_in > 0 { 100 } else { 333 }).ceil_div(100)

  claim result.distance == min(@distance + rate, half_turn)
  claim result.due_in == max(@due_in - 1, 0) and result.usual_wait == @usual_wait

  allowance = if @due_in > 0 { drift_allowance } else { late_allowance }
  Uncertainty {
    ..self,
    distance: min(@distance + allowance, half_turn),
    due_in: max(@due_in, 1) - 1,
  }
}

// The fix found this error, and waited this many ticks for the motors. One that's homing in sets no
// pace.
pub fn Uncertainty.after_fix(self, error: Size, waited: Size, is_homing: Bool) -> Uncertainty {
  spec late_ticks = waited - result.usual_wait

  claim result.usual_wait
    == if is_homing { 0 } else { min(waited, @usual_wait + max(4, waited / 12)) }
  claim result.distance
    == min(error + late_ticks * angle.millidegrees(333).ceil_div(100), half_turn)
  claim result.due_in == 64 + result.usual_wait

  growth = max(min_settling_ticks, waited / fixes_to_settle)
  usual_wait = if is_homing { 0 } else { min(waited, @usual_wait + growth) }
  Uncertainty {
    distance: min(error + (waited - usual_wait) * late_allowance, half_turn),
    usual_wait,
    due_in: fix_ticks + usual_wait,
  }
}
