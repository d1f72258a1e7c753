// Why a voltage at the limiter's edge is still near the bus circle when it reaches the motor.

part of bridge

// The sine table may shorten a vector by 1%, and rounding by a little more.
proof fn full_voltage_stays_long(voltage: Voltage, rotor: Rotation) {
  require voltage.fills_circle()

  spec stator = inverse_park(voltage, rotor)
  claim stator.alpha * stator.alpha + stator.beta * stator.beta >= 32_400 * 32_400

  alpha = voltage.d * rotor.cosine - voltage.q * rotor.sine
  beta = voltage.d * rotor.sine + voltage.q * rotor.cosine

  // The lengths multiply, and 32,761 * 32,440 / `one` is just over 32,433.
  voltage_squared = voltage.d * voltage.d + voltage.q * voltage.q
  rotor_squared = rotor.sine * rotor.sine + rotor.cosine * rotor.cosine
  prove alpha * alpha + beta * beta == voltage_squared * rotor_squared
  lemmas.division_loses_little(alpha, beta, one, 32_433)
}

proof fn long_voltage_reaches_bus(duties: Duties, stator: StatorVoltage, period: u32) {
  spec length_squared = stator.alpha * stator.alpha + stator.beta * stator.beta

  require length_squared >= 32_400 * 32_400, period >= 1000
  require duties.apply_on_stator(stator.alpha * one, stator.beta * one, period, 1)

  claim duties.reach(98, period)

  // Twice the spread is x * x + 3 * y * y. In a period this long, 2 ticks and a count come to at
  // most 67 counts. The error in x is twice that, and 68 more for taking sqrt(3) as 1.73.
  (x, y) = (2 * duties.a - duties.b - duties.c, duties.b - duties.c)
  lemmas.product_is_bounded(stator.alpha, period, one, period)
  lemmas.square_loses_little(100 * x * one, 173 * stator.alpha * period, 100 * 202 * period)
  lemmas.square_loses_little(y * one, stator.beta * period, 67 * period)
}
