// Its gains are 2 and 1/4.
fn holding(voltage: Int) -> Regulator {
  Regulator {
    proportional_gain: 2 * unit_gain,
    integral_gain: unit_gain / 4,
    clamp: 1000,
    integral: voltage * unit_gain,
  }
}

fn after_cycle(take regulator: Regulator, error: Error) -> Regulator {
  regulator.integrate(error)
  regulator
}

fn after_saturation(take regulator: Regulator, granted: OwnVoltage) -> Regulator {
  regulator.track(granted)
  regulator
}

test "the demand is the proportional part plus the new integral" {
  sign = each(1, -1)
  expect holding(sign * 100).demand(sign * 40) == sign * (80 + 110)
  expect after_cycle(holding(sign * 100), sign * 40) == holding(sign * 110)
}

test "errors too small to show in one cycle add up" {
  var regulator = Regulator { proportional_gain: 0, integral_gain: unit_gain / 4096, clamp: 1000 }
  for _ in 0..4096 { regulator = after_cycle(regulator, 3) }
  expect regulator.demand(0) == 3
}

test "the integrator stops at its clamp" {
  sign = each(1, -1)
  expect holding(sign * 990).demand(sign * 400) == sign * (800 + 1000)
  expect after_cycle(holding(sign * 990), sign * 400) == holding(sign * 1000)
}

test "a saturated integrator moves toward the voltage that was granted" {
  // With gains of 2 and 1/4, an error of 40 asks for 90 counts more, and adds 10 to the integral.
  sign = each(1, -1)
  expect after_saturation(holding(sign * 900), sign * 990) == holding(sign * 910)
  expect after_saturation(holding(sign * 900), sign * 810) == holding(sign * 890)
  expect after_saturation(holding(sign * 900), sign * 900) == holding(sign * 900)
  expect after_saturation(holding(sign * 900), sign * 30_000) == holding(sign * 1000)
}

test "with no proportional gain, a saturated integrator goes straight to what was granted" {
  regulator = Regulator { ..holding(900), proportional_gain: 0 }
  expect after_saturation(regulator, -300).integral == -300 * unit_gain
}

test "with no gains at all, a saturated integrator stays" {
  regulator = Regulator { ..holding(900), proportional_gain: 0, integral_gain: 0 }
  expect after_saturation(regulator, -300) == regulator
}

test "an integral that was left outside the clamp starts from the clamp" {
  (integral, sign) = each((Int.max_value(), 1), (Int.min_value(), -1))
  regulator = Regulator { ..holding(0), integral }
  expect after_cycle(regulator, sign * -40) == holding(sign * 990)
  expect after_saturation(regulator, sign * 1090) == holding(sign * 1000)
  expect after_saturation(regulator, sign * 910) == holding(sign * 990)
}
