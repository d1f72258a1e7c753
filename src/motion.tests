expect turn_ahead(1000, 4000, 384) == 7000
expect turn_ahead(1000, -4000, 384) == 60_536
expect turn_ahead(65_000, 4000, 128) == 1464

// The longest delay at the top speed is 64 counts short of 64 turns.
expect turn_ahead(0, max_speed, 65_535) == 65_472
expect turn_ahead(0, -max_speed, 65_535) == 64

test "the turn ahead is rounded to the nearest count, with halves away from zero" {
  sign = each(1, -1)
  (speed, delay, counts) = each((1, 127, 0), (1, 128, 1), (3, 128, 2), (5, 128, 3), (1, 383, 1))
  expect Int(turn_ahead(1000, sign * speed, u16(delay))) == 1000 + sign * counts
}

fn fed(speed: Speed, d: RotorCurrent, q: RotorCurrent, flux: u32, inductance: u32) -> (Int, Int) {
  voltage = feed_forward(speed, RotorCurrents { d, q }, flux, inductance, inductance)
  (voltage.d, voltage.q)
}

test "each axis gets the voltage that the other's flux induces" {
  measured = RotorCurrents { d: 4096, q: 8192 }
  sign = each(1, -1)
  voltage = feed_forward(sign * 500, measured, 20 * 65_536, 16 * 65_536, 32 * 65_536)
  expect voltage == FeedForward { d: sign * -4000, q: sign * 11_000 }
}

test "a feed-forward is rounded to the nearest count, with halves away from zero" {
  sign = each(1, -1)
  expect fed(sign, 16_384, 16_384, 0, 65_536) == (-sign, sign)
  expect fed(sign, 16_383, 16_383, 0, 65_536) == (0, 0)
  expect fed(5, sign * 16_384, sign * 16_384, 0, 65_536) == (sign * -3, sign * 3)
}

test "a feed-forward is rounded only once" {
  // The magnets and the current each induce a quarter of a count.
  expect fed(1, 8192, 0, 16_384, 65_536) == (0, 1)

  // The current takes a hair off half a count. Rounding the flux first would lose that.
  expect fed(max_speed, 0, 0, 2, 1) == (0, 1)
  expect fed(max_speed, -1, 0, 2, 1) == (0, 0)
}

test "the largest speed, settings and currents give the limit" {
  (sign, most) = (each(1, -1), u32.max_value())
  expect fed(sign * max_speed, 88_000, 88_000, most, most) == (sign * -1_048_576, sign * 1_048_576)
  expect fed(sign * max_speed, -88_000, -88_000, most, most)
    == (sign * 1_048_576, sign * -1_048_576)

  // The flux and the current cancel before anything is limited.
  expect fed(sign * max_speed, -32_768, 0, most, most) == (0, 0)
}
