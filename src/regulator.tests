// Its gains are 2 and 1/4.
fn holding(voltage: Int) -> Regulator {
  Regulator {
    proportional_gain: 2 * unit_gain,
    integral_gain: unit_gain / 4,
    clamp: 1000,
    integral: voltage * unit_gain,
  }
}

fn after_cycle(take regulator: Regulator, error: Error, is_saturated: Bool) -> Regulator {
  regulator.integrate(error, regulator.demand(error), is_saturated)
  regulator
}

test "the demand is the proportional part plus the new integral" {
  sign = each(1, -1)
  expect holding(sign * 100).demand(sign * 40) == sign * (80 + 110)
  expect after_cycle(holding(sign * 100), sign * 40, false) == holding(sign * 110)
}

test "errors too small to show in one cycle add up" {
  var regulator = Regulator { proportional_gain: 0, integral_gain: unit_gain / 4096, clamp: 1000 }
  for _ in 0..4096 { regulator = after_cycle(regulator, 3, false) }
  expect regulator.demand(0) == 3
}

test "the integrator stops at its clamp" {
  sign = each(1, -1)
  expect holding(sign * 990).demand(sign * 400) == sign * (800 + 1000)
  expect after_cycle(holding(sign * 990), sign * 400, false) == holding(sign * 1000)
}

test "a saturated integrator holds still, but can unwind" {
  sign = each(1, -1)
  expect after_cycle(holding(sign * 900), sign * 40, true) == holding(sign * 900)
  expect after_cycle(holding(sign * 900), sign * -40, true) == holding(sign * 890)
}

test "an integral that was left outside the clamp starts from the clamp" {
  (integral, sign) = each((Int.max_value(), 1), (Int.min_value(), -1))
  regulator = Regulator { ..holding(0), integral }
  expect after_cycle(regulator, sign * -40, false) == holding(sign * 990)
  expect after_cycle(regulator, sign * 40, true) == holding(sign * 1000)
}
