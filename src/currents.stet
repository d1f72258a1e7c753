// Turns three phase currents into the two that the regulators control.

import ./lemmas { billion, root_3 }
import ./rotation { Rotation, one }

// The sensor's full scale, in either direction.
pub const full_scale = 32_768

pub type Sensed = Int where -full_scale <= it <= full_scale

// Phases at full scale can add up to more than that on an axis, so these ranges are wider.
type StatorCurrent = Int where -44_000 <= it <= 44_000
pub type RotorCurrent = Int where -88_000 <= it <= 88_000

// A current on the stator's axes. Alpha lies along phase A, and beta is a quarter turn toward B.
pub data StatorCurrents { alpha: StatorCurrent, beta: StatorCurrent }

// A current on the rotor's direct and quadrature axes.
pub data RotorCurrents { d: RotorCurrent, q: RotorCurrent }

// These have 24 fraction bits.
const one_third = 5_592_405
const one_over_root_3 = 9_686_330

// The Clarke transform, which keeps amplitudes. It reads all three phases, so an offset that the
// sensors share cancels out.
pub fn clarke(a: Sensed, b: Sensed, c: Sensed) -> StatorCurrents {
  // These are (2a - b - c) / 3 and (b - c) / sqrt(3), to within 0.34 and 0.51 of a count.
  claim (3 * result.alpha - (2 * a - b - c)).abs() <= 1
  claim (3 * billion * result.beta - (b - c) * root_3).abs() <= 3 * billion * 51 / 100

  StatorCurrents {
    alpha: ((2 * a - b - c) * one_third + (1 << 23)) >> 24,
    beta: ((b - c) * one_over_root_3 + (1 << 23)) >> 24,
  }
}

// The Park transform. Like `clarke`, it rounds to nearest, since the integrators would add up a
// bias.
pub fn park(current: StatorCurrents, rotor: Rotation) -> RotorCurrents {
  spec alpha = current.alpha
  spec beta = current.beta
  claim (result.d * one - (alpha * rotor.cosine + beta * rotor.sine)).abs() <= one / 2
  claim (result.q * one - (beta * rotor.cosine - alpha * rotor.sine)).abs() <= one / 2

  RotorCurrents {
    d: (current.alpha * rotor.cosine + current.beta * rotor.sine + (1 << 14)) >> 15,
    q: (current.beta * rotor.cosine - current.alpha * rotor.sine + (1 << 14)) >> 15,
  }
}

// Whether both currents are within 1.5 counts of the exact transforms of the three phases.
pub spec fn RotorCurrents.are_from(self, a: Int, b: Int, c: Int, rotor: Rotation) -> Bool {
  opaque
  count = 3 * billion * one
  (alpha, beta) = ((2 * a - b - c) * billion, (b - c) * root_3)
  miss_d = @d * count - (alpha * rotor.cosine + beta * rotor.sine)
  miss_q = @q * count - (beta * rotor.cosine - alpha * rotor.sine)
  2 * miss_d.abs() <= 3 * count and 2 * miss_q.abs() <= 3 * count
}

pub proof fn transforms_are_accurate(a: Sensed, b: Sensed, c: Sensed, rotor: Rotation) {
  claim park(clarke(a, b, c), rotor).are_from(a, b, c, rotor)

  // The Park transform multiplies what Clarke's rounding lost by at most 1.
  stator = clarke(a, b, c)
  lost_alpha = 3 * stator.alpha - (2 * a - b - c)
  lost_beta = 3 * billion * stator.beta - (b - c) * root_3
  lemmas.product_is_bounded(lost_alpha, rotor.cosine, 1, one)
  lemmas.product_is_bounded(lost_alpha, rotor.sine, 1, one)
  lemmas.product_is_bounded(lost_beta, rotor.cosine, 2 * billion, one)
  lemmas.product_is_bounded(lost_beta, rotor.sine, 2 * billion, one)
}

pub proof fn shared_offset_is_ignored(a: Sensed, b: Sensed, c: Sensed, offset: Int) {
  require every current in [a, b, c] { (current + offset).abs() <= full_scale }

  claim clarke(a + offset, b + offset, c + offset) == clarke(a, b, c)
}
