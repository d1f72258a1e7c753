// Tests of whole cycles, by topic. Each stage's own tests are beside it in src/.

import ./src/helpers { good_sines }

const ordinary_axis = Regulator {
  proportional_gain: 2 * unit_gain,
  integral_gain: unit_gain / 8,
  clamp: max_voltage,
}

// A test starts from this state, and changes just the fields that it's about.
const ordinary = State { d: ordinary_axis, q: ordinary_axis, period: 2000, trip_level: 28_800 }

const with_motor_data = State {
  ..ordinary,
  flux: 20 * 65_536,
  inductance_d: 16 * 65_536,
  inductance_q: 32 * 65_536,
}

const idle = Inputs { current_a: 0, current_b: 0, current_c: 0, angle: 0, target_d: 0, target_q: 0 }

fn reading(current_a: i32, current_b: i32, current_c: i32) -> Inputs {
  Inputs { ..idle, current_a, current_b, current_c }
}

fn Inputs.asking(self, target_d: i32, target_q: i32) -> Inputs {
  Inputs { ..self, target_d, target_q }
}

fn integrals(state: State) -> (Int, Int) {
  (state.d.integral / unit_gain, state.q.integral / unit_gain)
}

fn exact_integrals(state: State) -> (F64, F64) {
  (F64(state.d.integral) / F64(unit_gain), F64(state.q.integral) / F64(unit_gain))
}

fn has_integrals_near(state: State, d: F64, q: F64) -> Bool {
  (exact_d, exact_q) = exact_integrals(state)
  (exact_d - d).abs() <= 1.0 and (exact_q - q).abs() <= 1.0
}

// One cycle from rest, in which the regulators ask for exactly this voltage.
fn duties_of_request(d: i32, q: i32, cuts_quadrature_first: Bool) -> Duties {
  axis = Regulator { proportional_gain: unit_gain, integral_gain: 0, clamp: 30_000 }
  var state = State { d: axis, q: axis, period: 2000, cuts_quadrature_first }
  step(edit state, idle.asking(d, q), good_sines())
}

// ---- The regulators ----

test "with no error, every phase is at half the period" {
  var state = ordinary
  expect step(edit state, idle, good_sines()) == Duties { a: 1000, b: 1000, c: 1000 }
  expect state == ordinary
}

test "torque is asked of the phases a quarter turn ahead of the rotor" {
  // 8,000 counts of error ask for 17,000 of voltage, which is 1,037.6 ticks from B to C.
  var state = ordinary
  duties = step(edit state, idle.asking(0, 8000), good_sines())
  expect duties == Duties { a: 1000, b: 1518, c: 482 }
  expect integrals(state) == (0, 1000)
}

test "each axis uses its own regulator, and adds up its own error" {
  var state = State {
    d: Regulator { proportional_gain: unit_gain, integral_gain: unit_gain / 2, clamp: 30_000 },
    q: Regulator { proportional_gain: 3 * unit_gain, integral_gain: unit_gain / 4, clamp: 700 },
    period: 2000,
  }

  // The errors are (3000, 4000), so the request is (3000 + 1500, 12,000 + 700).
  inputs = reading(1000, -500, -500).asking(4000, 4000)
  expect step(edit state, inputs, good_sines()) == duties_of_request(4500, 12_700, false)
  expect integrals(state) == (1500, 700)
}

test "a current that's on target leaves the integrators alone" {
  var state = ordinary
  inputs = Inputs { ..reading(-8000, 4000, 4000).asking(0, 8000), angle: 16_384 }
  _ = step(edit state, inputs, good_sines())
  expect state == ordinary
}

test "an odd or tiny period changes the duty cycles, and not the integrals" {
  (period, duties) = each(
    (2001, Duties { a: 1000, b: 1519, c: 481 }),
    (1, Duties { a: 0, b: 0, c: 0 }),
    (0, Duties { a: 0, b: 0, c: 0 }),
  )

  var state = State { ..ordinary, period: u32(period) }
  expect step(edit state, idle.asking(0, 8000), good_sines()) == duties
  expect exact_integrals(state) == (0.0, 1000.0)
}

test "a cycle starts from a clamp that was lowered under its integral" {
  (clamp, target_q, duties, integral) = each(
    (500, -800, Duties { a: 1000, b: 964, c: 1036 }, 400.0),
    (0, 8000, Duties { a: 1000, b: 1488, c: 512 }, 0.0),
  )

  var state = ordinary
  state.q = Regulator { ..state.q, clamp: u16(clamp), integral: 10_000 * unit_gain }
  expect step(edit state, idle.asking(0, i32(target_q)), good_sines()) == duties
  expect exact_integrals(state) == (0.0, integral)
}

// ---- Saturation ----

test "a request exactly on the circle fits, and one that's a count beyond it doesn't" {
  // The error asks for 17,000 counts more than the integral holds.
  (before, after) = each((15_764, 16_764.0), (15_765, 16_764.875))
  var state = ordinary
  state.q.integral = before * unit_gain
  expect step(edit state, idle.asking(0, 8000), good_sines()) == Duties { a: 1000, b: 1999, c: 1 }
  expect exact_integrals(state) == (0.0, after)
}

test "a positive direct voltage keeps its angle, whichever axis is cut first" {
  expect duties_of_request(24_000, 32_000, each(false, true)) == Duties { a: 1919, b: 1680, c: 81 }
}

test "with the quadrature axis cut first, a negative direct voltage is served first" {
  expect duties_of_request(-24_000, 32_000, true) == Duties { a: 26, b: 1974, c: 613 }
}

test "in saturation, a negative direct integrator goes on, and the other follows its voltage" {
  var state = State { ..ordinary, cuts_quadrature_first: each(false, true) }
  for _ in 0..10 {
    _ = step(edit state, idle.asking(-800, 30_000), good_sines())
  }

  // Each cycle closes 1/17 of the gap to about 32,700, which makes 45.5% in ten.
  expect integrals(state).0 == -1000
  expect 14_850 <= integrals(state).1 <= 14_900
}

test "the direct integrator goes on while it asks for the whole circle, but not for a count more" {
  (cuts_quadrature_first, before, after, duties) = each(
    (false, -15_764, (-16_764.0, 887.5), Duties { a: 2, b: 1998, c: 1078 }),
    (false, -15_765, (-16_548.25, 887.5), Duties { a: 2, b: 1998, c: 1078 }),
    (true, -15_764, (-16_764.0, 0.0), Duties { a: 134, b: 1865, c: 1865 }),
    (true, -15_765, (-16_764.0, 0.0), Duties { a: 134, b: 1865, c: 1865 }),
  )

  var state = State { ..ordinary, cuts_quadrature_first }
  state.d.integral = before * unit_gain
  expect step(edit state, idle.asking(-8000, 8000), good_sines()) == duties
  expect exact_integrals(state) == after
}

test "with no integral gain, saturation moves neither integral" {
  axis = Regulator {
    proportional_gain: unit_gain,
    integral_gain: 0,
    clamp: max_voltage,
    integral: 1000 * unit_gain,
  }

  var state = State { d: axis, q: axis, period: 2000, cuts_quadrature_first: each(false, true) }
  duties = step(edit state, idle.asking(23_000, 31_000), good_sines())
  expect duties == Duties { a: 1919, b: 1680, c: 81 }
  expect state.d == axis and state.q == axis
}

test "a long saturation leaves the integrators with just the voltage that was applied" {
  (cuts_quadrature_first, target_d, applied) = each(
    (false, 18_000, (19_658, -26_211)),
    (true, 18_000, (19_658, -26_211)),
    (false, -18_000, (-19_658, -26_211)),
  )

  var state = State { ..ordinary, cuts_quadrature_first }
  sines = good_sines()
  for _ in 0..10_000 {
    _ = step(edit state, idle.asking(i32(target_d), -24_000), sines)
  }

  // They stop within one count of error, which asks for 2.125 counts of voltage.
  (d, q) = integrals(state)
  expect (d - applied.0).abs() <= 3 and (q - applied.1).abs() <= 3
}

test "a direct integrator that's served first stops once it asks for the whole circle" {
  // The proportional part asks for twice the error, which may be more than the circle by itself.
  (target_d, stopped_at) = each((-18_000, 0), (-8000, 16_000 - max_voltage))
  var state = State { ..ordinary, cuts_quadrature_first: true }
  sines = good_sines()
  for _ in 0..10_000 {
    _ = step(edit state, idle.asking(i32(target_d), -24_000), sines)
  }

  expect integrals(state).0 == stopped_at and integrals(state).1.abs() <= 3
}

test "a direct integral that was preset beyond the circle still adds up a positive error" {
  var state = State { ..ordinary, cuts_quadrature_first: true }
  state.d = Regulator { ..state.d, clamp: 60_000, integral: -60_000 * unit_gain }
  sines = good_sines()
  for _ in 0..100 { _ = step(edit state, idle.asking(100, 0), sines) }

  expect integrals(state).0 == -60_000 + 100 * 100 / 8
}

test "the largest gains and errors use the whole bus" {
  most = u32.max_value()
  axis = Regulator { proportional_gain: most, integral_gain: most, clamp: u16.max_value() }
  var state = State { d: axis, q: axis, period: most, cuts_quadrature_first: each(false, true) }
  (high, low) = each((i32(full_scale), i32(-full_scale)), (-full_scale, full_scale))
  sines = good_sines()
  for angle in 0..65_536 by 251 {
    inputs = Inputs { ..reading(high, low, low).asking(low, high), angle: u16(angle) }
    duties = step(edit state, inputs, sines)
    widest = max(duties.a, max(duties.b, duties.c)) - min(duties.a, min(duties.b, duties.c))

    // On the circle, the widest line-to-line voltage is at least sqrt(3) / 2 of the bus.
    expect F64(widest) / F64(most) > 0.865
  }
}

// ---- Faults ----

test "a fault says what's wrong, and changes nothing" {
  bad = each(i32(full_scale + 1), -full_scale - 1, i32.max_value(), i32.min_value())
  busy = idle.asking(500, 500)
  sines = good_sines()
  before = State { ..ordinary, trip_level: 0 }
  var state = copy before
  expect step(edit state, Inputs { ..busy, current_a: bad }, sines) fails :current_out_of_range
  expect step(edit state, Inputs { ..busy, current_b: bad }, sines) fails :current_out_of_range
  expect step(edit state, Inputs { ..busy, current_c: bad }, sines) fails :current_out_of_range
  expect step(edit state, Inputs { ..busy, target_d: bad }, sines) fails :target_out_of_range
  expect step(edit state, Inputs { ..busy, target_q: bad }, sines) fails :target_out_of_range
  expect step(edit state, busy, [0; sine_table_size]) fails :bad_sine_table
  expect state == before
}

test "a current is reported before a target, and a target before the table" {
  var state = State { ..ordinary, trip_level: 0 }
  empty = [i16(0); sine_table_size]
  inputs = idle.asking(40_000, 0)
  expect step(edit state, Inputs { ..inputs, current_c: 40_000 }, empty) fails :current_out_of_range
  expect step(edit state, inputs, empty) fails :target_out_of_range
}

test "a speed beyond a quarter turn is refused, after a target and before the table" {
  inputs = Inputs { ..idle.asking(0, 8000), speed: each(i32(16_385), -16_385, i32.min_value()) }
  sines = each(good_sines(), [i16(0); sine_table_size])
  before = State { ..ordinary, trip_level: 0 }
  var state = copy before
  expect step(edit state, inputs, sines) fails :speed_out_of_range
  expect step(edit state, Inputs { ..inputs, target_q: 40_000 }, sines) fails :target_out_of_range
  expect step(edit state, Inputs { ..inputs, current_a: 40_000 }, sines) fails :current_out_of_range
  expect state == before
}

test "the table has to pass its check at both angles" {
  // This is the sine at an angle of 8192.
  var sines = good_sines()
  sines[32] = 0
  inputs = Inputs { ..idle.asking(0, 8000), speed: 8192 }
  var state = ordinary
  expect step(edit state, inputs, sines) == Duties { a: 1000, b: 1518, c: 482 }

  state.delay = 256
  before = state
  expect step(edit state, inputs, sines) fails :bad_sine_table
  expect step(edit state, Inputs { ..inputs, angle: 8192 }, sines) fails :bad_sine_table
  expect state == before
}

// ---- The trip level ----

test "a current just under the trip level is driven" {
  var state = State { ..ordinary, trip_level: 30_000 }
  duties = step(edit state, reading(29_999, -15_000, -14_999).asking(0, 8000), good_sines())
  expect duties == Duties { a: 35, b: 1965, c: 1450 }
}

test "any phase at the trip level is refused, in either direction, even by a shared offset" {
  inputs = each(
    reading(30_000, -15_000, -15_000),
    reading(15_000, -30_000, 15_000),
    reading(-15_000, -15_000, 30_000),
    reading(30_000, 30_000, 30_000),
  ).asking(0, 8000)

  var state = State { ..ordinary, trip_level: 30_000 }
  expect step(edit state, inputs, good_sines()) fails :current_out_of_range
}

test "a trip changes nothing, and is reported before a target or the table" {
  var state = State { ..ordinary, trip_level: 30_000 }
  state.d.integral = 1000 * unit_gain
  state.q.integral = 1000 * unit_gain
  before = state
  inputs = reading(30_000, -15_000, -15_000).asking(0, 8000)
  expect step(edit state, inputs, good_sines()) fails :current_out_of_range
  expect state == before

  empty = [i16(0); sine_table_size]
  expect step(edit state, Inputs { ..inputs, target_q: 40_000 }, empty) fails :current_out_of_range
  expect state == before
}

test "a trip isn't latched" {
  var state = State { ..ordinary, trip_level: 30_000 }
  sines = good_sines()
  tripping = reading(30_000, -15_000, -15_000).asking(0, 8000)
  expect step(edit state, tripping, sines) fails :current_out_of_range
  expect step(edit state, idle.asking(0, 8000), sines) == Duties { a: 1000, b: 1518, c: 482 }
}

test "targets aren't compared with the trip level" {
  var state = State { ..ordinary, trip_level: 1 }
  sines = good_sines()
  duties = step(edit state, idle.asking(0, 32_768), sines)
  expect duties == Duties { a: 1000, b: 1999, c: 1 }
  expect step(edit state, reading(0, 0, -1).asking(0, 8000), sines) fails :current_out_of_range
}

test "full scale is driven with no trip level, or one above it" {
  var state = State { ..ordinary, trip_level: each(u16(0), 32_769, 65_535) }
  duties = step(edit state, reading(32_768, -16_384, -16_384).asking(0, 8000), good_sines())
  expect duties == Duties { a: 40, b: 1959, c: 1485 }
}

test "a trip level of full scale refuses full scale" {
  var state = State { ..ordinary, trip_level: 32_768 }
  inputs = reading(32_768, -16_384, -16_384).asking(0, 8000)
  expect step(edit state, inputs, good_sines()) fails :current_out_of_range
}

test "a current beyond full scale is refused whatever the trip level" {
  var state = State { ..ordinary, trip_level: each(u16(0), 32_768, 32_769, 65_535) }
  inputs = reading(32_769, -16_384, -16_385).asking(0, 8000)
  expect step(edit state, inputs, good_sines()) fails :current_out_of_range
}

test "the trip level may change between cycles" {
  var state = State { ..ordinary, trip_level: 30_000 }
  inputs = reading(20_000, -10_000, -10_000).asking(0, 8000)
  sines = good_sines()
  _ = step(edit state, inputs, sines)
  state.trip_level = 20_000
  expect step(edit state, inputs, sines) fails :current_out_of_range
  state.trip_level = 0
  _ = step(edit state, inputs, sines)
}

// ---- The speed ----

test "with no delay or motor data, a speed in range changes nothing" {
  inputs = Inputs { ..idle.asking(0, 8000), speed: each(i32(16_384), -16_384, 1) }
  var state = ordinary
  expect step(edit state, inputs, good_sines()) == Duties { a: 1000, b: 1518, c: 482 }
  expect integrals(state) == (0, 1000)
}

test "the voltage is applied as far ahead as the rotor turns in the delay" {
  (speed, delay, duties) = each(
    (4000, 384, Duties { a: 420, b: 1579, c: 991 }),
    (-4000, 384, Duties { a: 1112, b: 1576, c: 424 }),
    (4000, 0, Duties { a: 551, b: 1518, c: 482 }),
    (-4000, 0, Duties { a: 551, b: 1518, c: 482 }),
  )

  var state = State { ..ordinary, delay: u16(delay) }
  inputs = Inputs { ..reading(4000, -2000, -2000).asking(0, 8000), speed: i32(speed) }
  expect step(edit state, inputs, good_sines()) == duties
  expect integrals(state) == (-500, 1000)
}

test "turning ahead goes across the end of a turn, in either direction" {
  (angle, speed, ahead, duties) = each(
    (64_000, 4000, 4464, Duties { a: 627, b: 1471, c: 528 }),
    (1000, -4000, 60_536, Duties { a: 1414, b: 1459, c: 540 }),
  )

  inputs = each(
    Inputs { ..idle, angle: u16(angle), speed: i32(speed) },
    Inputs { ..idle, angle: u16(ahead) },
  )

  var state = State { ..ordinary, delay: 384 }
  expect step(edit state, inputs.asking(0, 8000), good_sines()) == duties
}

test "each axis asks for its regulator's voltage plus its feed-forward" {
  (speed, delay, duties) = each(
    (500, 0, Duties { a: 503, b: 1497, c: 851 }),
    (500, 384, Duties { a: 498, b: 1501, c: 913 }),  // B to C is 588.9 ticks, rounded toward zero.
    (-500, 0, Duties { a: 751, b: 652, c: 1347 }),
    (0, 0, Duties { a: 764, b: 1211, c: 1235 }),
  )

  var state = State { ..with_motor_data, delay: u16(delay) }
  inputs = Inputs { ..reading(4096, 5047, -9143).asking(0, 8000), speed: i32(speed) }
  expect step(edit state, inputs, good_sines()) == duties
  expect has_integrals_near(state, -512.0, -24.0)
}

test "a saturated integrator follows its voltage minus its feed-forward, up to its clamp" {
  (speed, clamp, integral) =
    each((1500, max_voltage, 162.6), (3000, max_voltage, -1602.0), (3000, 1000, -1000.0))

  var state = with_motor_data
  state.q.clamp = u16(clamp)
  inputs = Inputs { ..idle.asking(0, 8000), speed: i32(speed) }
  expect step(edit state, inputs, good_sines()) == Duties { a: 1000, b: 1999, c: 1 }
  expect has_integrals_near(state, 0.0, integral)
}

test "a direct integrator that's served first stops once the sum asks for the whole circle" {
  var state = State { ..with_motor_data, cuts_quadrature_first: true }
  inputs = Inputs { ..reading(0, 7094, -7094).asking(-12_000, 8192), speed: 1000 }
  expect step(edit state, inputs, good_sines()) == Duties { a: 134, b: 1865, c: 1865 }
  expect has_integrals_near(state, -765.0, -1176.5)
}

test "the largest speed and settings use the whole bus, and take the integrals to their clamps" {
  (sign, duties) =
    each((1, Duties { a: 33, b: 1966, c: 560 }), (-1, Duties { a: 1964, b: 36, c: 1456 }))

  most = u32.max_value()
  var state = State {
    ..ordinary,
    delay: 65_535,
    flux: most,
    inductance_d: most,
    inductance_q: most,
  }

  inputs = Inputs { ..reading(0, 16_384, -16_384).asking(0, 8000), speed: i32(sign * 16_384) }
  expect step(edit state, inputs, good_sines()) == duties
  expect integrals(state) == (sign * 32_764, sign * -32_764)
}

// ---- The dead time ----

// One cycle from this state with a dead time, which has to leave the same integrals as with none.
fn step_with_dead_time(dead_time: u16, inputs: Inputs, state: State = ordinary) -> Duties {
  var plain = state, given = State { ..state, dead_time }
  _ = step(edit plain, inputs, good_sines())
  duties = step(edit given, inputs, good_sines())
  expect given == State { ..plain, dead_time }
  duties
}

test "the dead time moves each duty cycle with its current, whatever offset the sensors share" {
  inputs = each(reading(4000, -2000, -2000), reading(4300, -1700, -1700)).asking(0, 8000)
  expect step_with_dead_time(0, inputs) == Duties { a: 551, b: 1518, c: 482 }
  expect step_with_dead_time(20, inputs) == Duties { a: 591, b: 1518, c: 482 }

  var state = State { ..ordinary, dead_time: 20 }
  _ = step(edit state, inputs, good_sines())
  expect integrals(state) == (-500, 1000)
}

test "a phase whose current flows out is moved down" {
  inputs = reading(-4000, 2000, 2000).asking(0, 8000)
  expect step_with_dead_time(0, inputs) == Duties { a: 1449, b: 1518, c: 482 }
  expect step_with_dead_time(20, inputs) == Duties { a: 1409, b: 1518, c: 482 }
}

test "a phase whose reading is the mean isn't moved" {
  into_b = reading(0, 2000, -2000).asking(0, 8000)
  expect step_with_dead_time(0, into_b) == Duties { a: 1000, b: 1369, c: 631 }
  expect step_with_dead_time(20, into_b) == Duties { a: 1000, b: 1389, c: 611 }

  into_c = reading(0, -2000, 2000).asking(0, 8000)
  expect step_with_dead_time(0, into_c) == Duties { a: 1000, b: 1668, c: 332 }
  expect step_with_dead_time(20, into_c) == Duties { a: 1000, b: 1648, c: 352 }
}

test "equal readings move nothing, whatever the dead time" {
  inputs = each(idle, reading(300, 300, 300)).asking(0, 8000)
  dead_time = each(u16(0), 20, 65_535)
  expect step_with_dead_time(dead_time, inputs) == Duties { a: 1000, b: 1518, c: 482 }
}

test "a reading that's less than a count from the mean gets the whole dead time" {
  above = reading(1, 0, 0).asking(0, 8000)
  below = reading(300, 301, 301).asking(0, 8000)
  expect step_with_dead_time(20, above) == Duties { a: 1040, b: 1518, c: 482 }
  expect step_with_dead_time(20, below) == Duties { a: 960, b: 1518, c: 482 }
}

test "the speed and the delay have no part in the dead time's direction" {
  inputs = Inputs { ..reading(4000, -2000, -2000).asking(0, 8000), speed: 4000 }
  state = State { ..ordinary, delay: 384 }
  expect step_with_dead_time(0, inputs, state) == Duties { a: 420, b: 1579, c: 991 }
  expect step_with_dead_time(20, inputs, state) == Duties { a: 440, b: 1559, c: 971 }
}

test "after the dead time's move, an odd tick still goes above the highest" {
  inputs = reading(4000, -2000, -2000).asking(8000, 0)
  expect step_with_dead_time(0, inputs) == Duties { a: 1224, b: 775, c: 775 }
  expect step_with_dead_time(21, inputs) == Duties { a: 1245, b: 754, c: 754 }
}

test "on the bus circle, the dead time moves the duty cycles inward but not outward" {
  driving = reading(0, 2000, -2000).asking(0, 32_768)
  expect step_with_dead_time(0, driving) == Duties { a: 1000, b: 1999, c: 1 }
  expect step_with_dead_time(20, driving) == Duties { a: 1000, b: 2000, c: 0 }

  braking = reading(0, -2000, 2000).asking(0, 32_768)
  expect step_with_dead_time(0, braking) == Duties { a: 1000, b: 1999, c: 1 }
  expect step_with_dead_time(20, braking) == Duties { a: 1000, b: 1979, c: 21 }
}

test "the largest dead time stops at the bus circle" {
  // With B 1,036 ticks above C, A can be 1,481 above their mean. Each tick of the move adds two.
  inputs = reading(1, 0, 0).asking(0, 8000)
  expect step_with_dead_time(65_535, inputs) == Duties { a: 1999, b: 1037, c: 1 }
}

test "with a dead time, a cycle is refused as before, and changes nothing" {
  before = State { ..ordinary, dead_time: 20 }
  var state = copy before
  sines = good_sines()
  tripping = reading(28_800, -14_400, -14_400).asking(0, 8000)
  expect step(edit state, tripping, sines) fails :current_out_of_range
  inputs = reading(4000, -2000, -2000).asking(0, 40_000)
  expect step(edit state, inputs, sines) fails :target_out_of_range
  expect state == before
}

test "the dead time may change between cycles" {
  var state = ordinary
  inputs = reading(1, 0, 0)
  for dead_time in [u16(20), 5, 0] {
    state.dead_time = dead_time
    (high, low) = (1000 + u32(dead_time), 1000 - u32(dead_time))
    expect step(edit state, inputs, good_sines()) == Duties { a: high, b: low, c: low }
  }
}

// ---- Everything at once ----

test "a saturated cycle uses every field of the state" {
  (dead_time, duties) =
    each((20, Duties { a: 68, b: 1932, c: 453 }), (0, Duties { a: 58, b: 1942, c: 423 }))

  var state = State {
    ..with_motor_data,
    cuts_quadrature_first: true,
    delay: 384,
    dead_time: u16(dead_time),
  }

  inputs = Inputs { ..reading(0, -7094, 7094).asking(-12_000, 8000), speed: 1000 }
  expect step(edit state, inputs, good_sines()) == duties
  expect exact_integrals(state) == (-1500.0, 452.75)
}
