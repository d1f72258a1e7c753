// Allows for the rotor's speed: how far it turns before a voltage is applied, and the voltage that
// its turning induces.

import ./currents { RotorCurrent, RotorCurrents, full_scale }

// A quarter of a turn in each cycle.
pub const max_speed = 16_384

// Counts of angle in each cycle.
pub type Speed = Int where -max_speed <= it <= max_speed

// This is 32 times the bus circle.
pub const max_induced = 1 << 20

pub type Induced = Int where -max_induced <= it <= max_induced

// What each axis asks for besides its regulator's voltage.
pub data FeedForward { d: Induced, q: Induced }

// Fluxes and inductances have 16 fraction bits.
const unit_flux = 1 << 16

// The nearest whole number to a fraction, with halves away from zero.
spec fn nearest(numerator: Int, denominator: Int) -> Int {
  size = (2 * numerator.abs() + denominator).floor_div(2 * denominator)
  if numerator < 0 { -size } else { size }
}

// Where the rotor will be after `delay`, which is in 256ths of a cycle.
pub spec fn angle_after(angle: u16, speed: Int, delay: u16) -> u16 {
  u16((angle + nearest(speed * delay, 256)).floor_mod(65_536))
}

// Returns the angle at which to apply the voltage, since the rotor keeps turning during the delay.
pub fn turn_ahead(angle: u16, speed: Speed, delay: u16) -> u16 {
  claim result == angle_after(angle, speed, delay)

  angle +% u16.wrap(divide_rounding(speed * Int(delay), 256))
}

// Whether these are the voltages that the motor induces, by README.md's formulas.
pub spec fn FeedForward.is_from(
  self,
  speed: Int,
  measured: RotorCurrents,
  flux: Int,
  inductance_d: Int,
  inductance_q: Int,
) -> Bool {
  opaque
  d = nearest(-speed * inductance_q * measured.q, 32_768 * 65_536)
  q = nearest(speed * (flux * 32_768 + inductance_d * measured.d), 32_768 * 65_536)
  @d == max(-1_048_576, min(d, 1_048_576)) and @q == max(-1_048_576, min(q, 1_048_576))
}

// The flux along each axis induces a voltage a quarter turn ahead of it. The magnets' flux lies
// along the direct axis.
pub fn feed_forward(
  speed: Speed,
  measured: RotorCurrents,
  flux: u32,
  inductance_d: u32,
  inductance_q: u32,
) -> FeedForward {
  claim result.is_from(speed, measured, flux, inductance_d, inductance_q)

  // This only saves time, for firmware that gives no speed.
  if speed == 0 { return FeedForward { d: 0, q: 0 } }

  FeedForward {
    d: induced(-speed, 0, inductance_q, measured.q),
    q: induced(speed, flux, inductance_d, measured.d),
  }
}

// The product only just fits in 64 bits, which lets it be rounded once.
fn induced(speed: Speed, flux: u32, inductance: u32, current: RotorCurrent) -> Induced {
  linkage = Int(flux) * full_scale + Int(inductance) * current
  divide_rounding(speed * linkage, full_scale * unit_flux).clamp(-max_induced, max_induced)
}

// Halves go away from zero, so that the loop is the same in both directions of turning.
inline fn divide_rounding(numerator: Int, denominator: Int) -> Int {
  half = if numerator < 0 { -denominator / 2 } else { denominator / 2 }
  (numerator + half) / denominator
}
