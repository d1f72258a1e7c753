// Turns three phase currents into the two that the regulators control.

import ./rotation { Rotation }

// The sensor's full scale, in either direction.
pub const full_scale = 32_768

pub type Sensed = Int where -full_scale <= it <= full_scale

// Phases at full scale can add up to more than that on an axis, so these ranges are wider.
type StatorCurrent = Int where -44_000 <= it <= 44_000
pub type RotorCurrent = Int where -88_000 <= it <= 88_000

// A current on the stator's axes. Alpha lies along phase A, and beta is a quarter turn toward B.
pub data StatorCurrents { alpha: StatorCurrent, beta: StatorCurrent }

// A current on the rotor's direct and quadrature axes.
pub data RotorCurrents { d: RotorCurrent, q: RotorCurrent }

// These have 24 fraction bits.
const one_third = 5_592_405
const one_over_root_3 = 9_686_330

// The Clarke transform, which keeps amplitudes. It reads all three phases, so an offset that the
// sensors share cancels out.
pub fn clarke(a: Sensed, b: Sensed, c: Sensed) -> StatorCurrents {
  StatorCurrents {
    alpha: ((2 * a - b - c) * one_third + (1 << 23)) >> 24,
    beta: ((b - c) * one_over_root_3 + (1 << 23)) >> 24,
  }
}

// The Park transform. Like `clarke`, it rounds to nearest, since the integrators would add up a
// bias.
pub fn park(current: StatorCurrents, rotor: Rotation) -> RotorCurrents {
  RotorCurrents {
    d: (current.alpha * rotor.cosine + current.beta * rotor.sine + (1 << 14)) >> 15,
    q: (current.beta * rotor.cosine - current.alpha * rotor.sine + (1 << 14)) >> 15,
  }
}
