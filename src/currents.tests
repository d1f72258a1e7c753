import math { tau }

import ./helpers { good_sines, radians }

// Projects each phase straight onto an axis, with no Clarke transform in between.
fn along(axis: F64, a: Int, b: Int, c: Int) -> F64 {
  third = tau / 3.0
  (F64(a) * axis.cos() + F64(b) * (axis - third).cos() + F64(c) * (axis + third).cos()) * 2.0 / 3.0
}

fn expect_exact_within_7_counts(a: Sensed, b: Sensed, c: Sensed, angle: u16) {
  rotor = Rotation.at(angle, good_sines()) else panic("the table is good")
  current = park(clarke(a, b, c), rotor)
  expect (F64(current.d) - along(radians(angle), a, b, c)).abs() < 7.0
  expect (F64(current.q) - along(radians(angle) + tau / 4.0, a, b, c)).abs() < 7.0
}

expect clarke(1000, -500, -500) == StatorCurrents { alpha: 1000, beta: 0 }
expect clarke(0, 866, -866) == StatorCurrents { alpha: 0, beta: 1000 }
expect clarke(700, 700, 700) == StatorCurrents { alpha: 0, beta: 0 }

test "the transforms agree with floating point" (a: Sensed, b: Sensed, c: Sensed, angle: u16) {
  expect_exact_within_7_counts(a, b, c, angle)
}

test "they agree with every phase at full scale" {
  a = each(-full_scale, full_scale)
  b = each(-full_scale, full_scale)
  c = each(-full_scale, full_scale)
  for angle in 0..65_536 by 97 { expect_exact_within_7_counts(a, b, c, u16(angle)) }
}
