// A PI regulator with anti-windup, for one axis.

import ./circle { radius }
import ./lemmas
import ./motion { max_induced }

// Gains and integrals have this many fraction bits.
const fraction_bits = 24
pub const unit_gain = 1 << fraction_bits

// The target minus the measured current.
pub type Error = Int where -121_000 <= it <= 121_000

// What a regulator may ask for. This leaves room in a request for the axis's feed-forward.
type Output = Int where -31_100_000 <= it <= 31_100_000

// The regulator's part of a voltage inside the circle, which is that minus the axis's feed-forward.
type OwnVoltage = Int where -radius - max_induced <= it <= radius + max_induced

// Any values of these fields are safe, so the caller may change them between cycles.
pub data Regulator {
  // Counts of voltage for each count of error, times `unit_gain`.
  proportional_gain: u32,
  // Counts of voltage that each cycle adds for each count of error, times `unit_gain`.
  integral_gain: u32,
  // The most voltage that the integrator may hold, in either direction. Set it to `max_voltage`, or
  // to 65535 in a loop that uses the speed.
  clamp: u16,
  // The integrator's voltage, times `unit_gain`. Start it at 0. To preset it, multiply in 64 bits.
  integral: Int = 0,
}

pub spec fn Regulator.is_inside_clamp(self) -> Bool { @integral.abs() <= @clamp * unit_gain }

// The integral, once it's inside its clamp.
spec fn Regulator.start(self) -> Int {
  max(-@clamp * unit_gain, min(@integral, @clamp * unit_gain))
}

// The integral once it has added up one cycle's error, as far as its clamp allows.
pub spec fn Regulator.sum_with(self, error: Int) -> Int {
  max(-@clamp * unit_gain, min(@start() + @integral_gain * error, @clamp * unit_gain))
}

// Whether `voltage` is the proportional part plus that sum, to the nearest count.
pub spec fn Regulator.asks_for(self, voltage: Int, error: Int) -> Bool {
  (voltage * unit_gain - (@proportional_gain * error + @sum_with(error))).abs() <= unit_gain / 2
}

// Whether the integral ended a saturated cycle as it should, when the regulator got `voltage`.
pub spec fn Regulator.has_followed(self, before: Regulator, voltage: Int) -> Bool {
  opaque
  @has_only_neared(before, voltage)
    and @has_closed_share(before, voltage)
    and @integral == before.tracked(voltage)
}

// The exact integral after such a cycle. Proofs that compare two cycles are much quicker for
// knowing that it depends on nothing else.
spec fn Regulator.tracked(self, voltage: Int) -> Int {
  opaque
  gains = @proportional_gain + @integral_gain
  @sum_with(if gains == 0 { 0 } else { (voltage * unit_gain - @start()) / gains })
}

// Whether the integral closed its gain's share of the gap to `voltage`. It may fall short by less
// than one count of error adds, or stop at its clamp.
spec fn Regulator.has_closed_share(self, before: Regulator, voltage: Int) -> Bool {
  gains = @proportional_gain + @integral_gain
  gap = voltage * unit_gain - before.start()
  is_clamped = @integral == gap.sign() * @clamp * unit_gain
  shortfall = gap.abs() * @integral_gain - (@integral - before.start()).abs() * gains
  shortfall >= 0 and (is_clamped or shortfall <= (gains - 1) * @integral_gain)
}

// Whether the integral lies between where `before` had it and `voltage`.
spec fn Regulator.has_only_neared(self, before: Regulator, voltage: Int) -> Bool {
  goal = voltage * unit_gain
  min(before.start(), goal) <= @integral <= max(before.start(), goal)
}

// Whether the integral ended a cycle as it should, when the regulator asked for less than `floor`.
// A negative error only takes it as far as asks for `floor`, which may be nowhere.
pub spec fn Regulator.has_stopped_at(self, before: Regulator, error: Int, floor: Int) -> Bool {
  opaque
  at_floor = floor * unit_gain - @proportional_gain * error
  wanted = if error < 0 { min(before.start(), at_floor) } else { before.sum_with(error) }
  @integral == wanted and @has_only_neared(before, floor)
}

// Whether the integral moved although it has no gain.
pub spec fn Regulator.has_drifted(self, before: Regulator) -> Bool {
  @integral_gain == 0 and @integral != before.start()
}

// Returns the voltage that the regulator asks for, which counts this cycle's error in its integral.
pub fn Regulator.demand(self, error: Error) -> Output {
  claim @asks_for(result, error)

  (Int(@proportional_gain) * error + @integral_after(error) + unit_gain / 2) >> fraction_bits
}

// Ends a cycle by adding up its error.
pub fn Regulator.integrate(edit self, error: Error) {
  claim @is_inside_clamp() and not @has_drifted(old self)
  claim @integral == (old self).sum_with(error)
  claim self == Regulator { ..old self, integral: @integral }

  @integral = @integral_after(error)
}

// Ends a cycle by adding up its error, but none that would take the demand below `floor`.
pub fn Regulator.integrate_down_to(edit self, error: Error, floor: OwnVoltage) {
  claim @is_inside_clamp() and not @has_drifted(old self)
  claim if (old self).demand(error) < floor { @has_stopped_at(old self, error, floor) }
  claim self == Regulator { ..old self, integral: @integral }

  lowest = min(@held(), floor * unit_gain - Int(@proportional_gain) * error)
  @integral = max(@integral_after(error), lowest)
}

// Ends a saturated cycle by adding up the error that would have asked for just what was granted.
// That takes the integral toward the voltage that the regulator really got, and never past it.
pub fn Regulator.track(edit self, granted: OwnVoltage) {
  claim @is_inside_clamp() and not @has_drifted(old self)
  claim @has_followed(old self, granted)
  claim self == Regulator { ..old self, integral: @integral }

  gain = Int(@proportional_gain) + Int(@integral_gain)
  error = if gain == 0 { 0 } else { (granted * unit_gain - @held()) / gain }

  proof if gain > 0 {
    lemmas.share_falls_short_by_little(granted * unit_gain - @start(), @integral_gain, gain)
  }

  @integral = @clamped(@held() + Int(@integral_gain) * error)
}

// The feedback never has the wrong sign, whatever the gains, the clamp and the rounding.
pub proof fn more_error_never_asks_for_less(regulator: Regulator, error: Error, larger: Error) {
  require error <= larger

  claim regulator.demand(error) <= regulator.demand(larger)
}

type Integral = Int where -65_535 * unit_gain <= it <= 65_535 * unit_gain

fn Regulator.integral_after(self, error: Error) -> Integral {
  @clamped(@held() + Int(@integral_gain) * error)
}

// The integral that a cycle starts from. The caller may have lowered the clamp, or preset the
// integral, since the last one.
fn Regulator.held(self) -> Integral { @clamped(@integral) }

fn Regulator.clamped(self, integral: Int) -> Integral {
  bound = Int(@clamp) * unit_gain
  integral.clamp(-bound, bound)
}
