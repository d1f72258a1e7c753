// A PI regulator with anti-windup, for one axis.

import ./circle { Demand }

// Gains and integrals have this many fraction bits.
const fraction_bits = 24
pub const unit_gain = 1 << fraction_bits

// The target minus the measured current.
pub type Error = Int where -121_000 <= it <= 121_000

// Any values of these fields are safe, so the caller may change them between cycles.
pub data Regulator {
  // Counts of voltage for each count of error, times `unit_gain`.
  proportional_gain: u32,
  // Counts of voltage that each cycle adds for each count of error, times `unit_gain`.
  integral_gain: u32,
  // The most voltage that the integrator may hold, in either direction.
  clamp: u16,
  // The integrator's voltage, times `unit_gain`. Start it at 0.
  integral: Int = 0,
}

pub spec fn Regulator.is_inside_clamp(self) -> Bool { @integral.abs() <= @clamp * unit_gain }

// Whether this holds no more toward `demand` than `before` did, once that's inside its clamp.
pub spec fn Regulator.has_not_wound_up(self, before: Regulator, demand: Int) -> Bool {
  bound = before.clamp * unit_gain
  start = max(-bound, min(before.integral, bound))
  if demand > 0 { @integral <= start } else if demand < 0 { @integral >= start } else { true }
}

// Returns the voltage that the regulator asks for, which counts this cycle's error in its integral.
pub fn Regulator.demand(self, error: Error) -> Demand {
  (Int(@proportional_gain) * error + @integral_after(error) + unit_gain / 2) >> fraction_bits
}

// Ends the cycle. If the demand couldn't be met, the integrator may only back away from it.
pub fn Regulator.integrate(edit self, error: Error, demand: Demand, is_saturated: Bool) {
  claim @is_inside_clamp()
  claim if is_saturated { @has_not_wound_up(old self, demand) }
  claim self == Regulator { ..old self, integral: @integral }

  is_winding_up = is_saturated and error.sign() == demand.sign()
  @integral = @integral_after(if is_winding_up { 0 } else { error })
}

type Integral = Int where -65_535 * unit_gain <= it <= 65_535 * unit_gain

fn Regulator.integral_after(self, error: Error) -> Integral {
  bound = Int(@clamp) * unit_gain

  // The caller may have lowered the clamp, or preset the integral, since the last cycle.
  start = @integral.clamp(-bound, bound)
  (start + Int(@integral_gain) * error).clamp(-bound, bound)
}
