expect turn_ahead(1000, 4000, 384) == 7000
expect turn_ahead(1000, -4000, 384) == 60_536
expect turn_ahead(65_000, 4000, 128) == 1464

// The longest delay at the top speed is 64 counts short of 64 turns.
expect turn_ahead(0, max_speed, 65_535) == 65_472
expect turn_ahead(0, -max_speed, 65_535) == 64

test "the turn ahead is rounded to the nearest count, with halves away from zero" {
  sign = each(1, -1)
  (speed, delay, counts) = each((1, 127, 0), (1, 128, 1), (3, 128, 2), (5, 128, 3), (1, 383, 1))
  expect Int(turn_ahead(1000, sign * speed, u16(delay))) == 1000 + sign * counts
}
