import ./circle { Request, limit }
import ./helpers { good_sines, radians }

fn duties_for(voltage: Voltage, angle: u16, period: u32) -> Duties {
  rotor = Rotation.at(angle, good_sines()) else panic("the table is good")
  modulate(inverse_park(voltage, rotor), period)
}

// The direct and quadrature voltages that a motor would see, in the library's units.
fn applied(duties: Duties, angle: u16, period: u32) -> (F64, F64) {
  (a, b, c) = (F64(duties.a), F64(duties.b), F64(duties.c))
  alpha = (2.0 * a - b - c) / F64(3).sqrt() * 32_768.0 / F64(period)
  beta = (b - c) * 32_768.0 / F64(period)
  (sine, cosine) = (radians(angle).sin(), radians(angle).cos())
  (alpha * cosine + beta * sine, beta * cosine - alpha * sine)
}

expect modulate(StatorVoltage { alpha: 0, beta: 0 }, 1000) == Duties { a: 500, b: 500, c: 500 }
expect modulate(StatorVoltage { alpha: 0, beta: one }, 1000) == Duties { a: 500, b: 1000, c: 0 }
expect modulate(StatorVoltage { alpha: 0, beta: one }, 0) == Duties { a: 0, b: 0, c: 0 }

// A is 866.03 ticks above the others, which the rounded `alpha_weight` takes to just under 866.
expect modulate(StatorVoltage { alpha: one, beta: 0 }, 1000) == Duties { a: 932, b: 67, c: 67 }

test "the motor sees the voltage that was granted" (d: i16, q: i16, angle: u16) {
  period = each(u32(100), 2100, 65_535, u32.max_value())
  voltage = limit(Request { d, q }, cuts_quadrature_first: false)
  (seen_d, seen_q) = applied(duties_for(voltage, angle, period), angle, period)

  // Losing a tick from both active states moves the vector by two ticks' worth.
  tolerance = 7.0 + 2.0 * 32_768.0 / F64(period)
  expect (seen_d - F64(voltage.d)).abs() < tolerance
  expect (seen_q - F64(voltage.q)).abs() < tolerance
}

test "the pulses are centered in the period" (d: i16, q: i16, angle: u16, period: u32) {
  duties = duties_for(limit(Request { d, q }, cuts_quadrature_first: false), angle, period)
  all_on = Int(min(duties.a, min(duties.b, duties.c)))
  all_off = Int(period) - max(duties.a, max(duties.b, duties.c))
  expect 0 <= all_off - all_on <= 1
}

test "full voltage stays inside the circle all the way around" {
  period = each(u32(1), 2, 7, 2100, u32.max_value())
  voltage = limit(Request { d: -50_000, q: 90_000 }, cuts_quadrature_first: false)
  for angle in 0..65_536 by 61 {
    (d, q) = applied(duties_for(voltage, u16(angle), period), u16(angle), period)
    expect (d * d + q * q).sqrt() <= 32_768.0
  }
}
