// Makes up for the bridge's dead time. A phase whose current flows into the motor loses that time
// from its duty cycle, and one whose current flows out gains it.

import ./bridge { Duties, spread }
import ./currents { Sensed }

// Which way each phase's current flows, where 1 is into the motor.
type Direction = Int where -1 <= it <= 1
pub data Flows { a: Direction, b: Direction, c: Direction }

// Whether each flow is the side of the readings' exact mean that its own reading is on.
pub spec fn Flows.are_from(self, a: Int, b: Int, c: Int) -> Bool {
  @a == side_of_mean(a, b, c) and @b == side_of_mean(b, c, a) and @c == side_of_mean(c, a, b)
}

spec fn side_of_mean(own: Int, second: Int, third: Int) -> Int {
  if 2 * own > second + third { 1 } else if 2 * own < second + third { -1 } else { 0 }
}

// Compares each reading with the mean of the three, so an offset that they share cancels out.
pub fn Flows.of(a: Sensed, b: Sensed, c: Sensed) -> Flows {
  claim result.are_from(a, b, c)

  sum = a + b + c
  Flows { a: (3 * a - sum).sign(), b: (3 * b - sum).sign(), c: (3 * c - sum).sign() }
}

// Whether `after` is `before` with each phase moved along its flow, and all three shifted together.
// The move is the whole dead time, or else the most ticks that stay inside the bus circle.
pub spec fn is_made_up(
  after: Duties,
  before: Duties,
  flows: Flows,
  dead_time: Int,
  period: Int,
) -> Bool {
  opaque
  ticks = most_ticks(before, flows, dead_time, period)
  shift = after.a - (before.a + flows.a * ticks)
  after.b == before.b + flows.b * ticks + shift and after.c == before.c + flows.c * ticks + shift
}

spec fn most_ticks(duties: Duties, flows: Flows, ticks: Int, period: Int) -> Int {
  if ticks <= 0 or has_room(duties, flows, ticks, period) { return ticks }
  most_ticks(duties, flows, ticks - 1, period)
}

spec fn has_room(duties: Duties, flows: Flows, ticks: Int, period: Int) -> Bool {
  2 * spread_after(duties, flows, ticks) <= 3 * period * period
}

spec fn spread_after(duties: Duties, flows: Flows, ticks: Int) -> Int {
  spread(duties.a + flows.a * ticks, duties.b + flows.b * ticks, duties.c + flows.c * ticks)
}

// Moves each duty cycle with its current, by as much of the dead time as the bus circle has room
// for, and centers the three again.
pub fn make_up(duties: Duties, flows: Flows, dead_time: u16, period: u32) -> Duties {
  proved require duties.are_in_bus_circle(period)

  claim is_made_up(result, duties, flows, dead_time, period)
  claim result.are_within(period)
  claim result.are_in_bus_circle(period)
  claim result.are_centered(period)

  moved(duties, flows, ticks_that_fit(duties, flows, dead_time, period)).centered(period)
}

// Returns the most ticks, up to the dead time, that leave the voltage inside the bus circle.
fn ticks_that_fit(duties: Duties, flows: Flows, dead_time: u16, period: u32) -> u16 {
  proved require duties.are_in_bus_circle(period)

  claim result == most_ticks(duties, flows, dead_time, period)
  claim has_room(duties, flows, result, period)

  if moved(duties, flows, dead_time).fit(period) { return dead_time }

  var inside: u16 = 0, outside = dead_time
  while outside - inside > 1 {
    invariant has_room(duties, flows, inside, period), not has_room(duties, flows, outside, period)
    decreases outside - inside

    middle = inside + (outside - inside) / 2
    if moved(duties, flows, middle).fit(period) { inside = middle } else { outside = middle }
  }

  proof circle_is_left_once(duties, flows, inside, dead_time, period)
  inside
}

// The voltage starts inside the circle and moves in a straight line, so it never comes back in.
proof fn circle_is_left_once(duties: Duties, flows: Flows, last: Int, ticks: Int, period: Int) {
  require 0 <= last <= ticks
  require has_room(duties, flows, last, period), not has_room(duties, flows, last + 1, period)

  claim most_ticks(duties, flows, ticks, period) == last
  claim if ticks > last {
    not has_room(duties, flows, ticks, period)
      and spread_after(duties, flows, ticks) > spread_after(duties, flows, ticks - 1)
  }

  // Each tick adds at least as much to the spread as the one before, so once it rises, it goes on.
  if ticks > last { circle_is_left_once(duties, flows, last, ticks - 1, period) }
}

// Inside the bus circle, no line-to-line voltage is more than the bus.
proof fn line_fits_period(a: Int, b: Int, c: Int, period: Int) {
  require period >= 0, 2 * spread(a, b, c) <= 3 * period * period

  claim (a - b).abs() <= period

  prove 2 * spread(a, b, c) == 3 * (a - b) * (a - b) + (a + b - 2 * c) * (a + b - 2 * c)
}

// Duty cycles that have been moved, and so may be outside the period.
type Ticks = Int where -(1 << 16) <= it <= 1 << 33
data Moved { a: Ticks, b: Ticks, c: Ticks }

fn moved(duties: Duties, flows: Flows, ticks: u16) -> Moved {
  Moved {
    a: Int(duties.a) + flows.a * ticks,
    b: Int(duties.b) + flows.b * ticks,
    c: Int(duties.c) + flows.c * ticks,
  }
}

// Whether their voltage is inside the bus circle.
fn Moved.fit(self, period: u32) -> Bool {
  claim result == (2 * spread(@a, @b, @c) <= 3 * period * period)

  (x, y) = (2 * @a - @b - @c, @b - @c)
  i128(x) * x + i128(3 * y) * y <= i128(3 * Int(period)) * period
}

// An odd tick that's left over goes above the highest.
fn Moved.centered(self, period: u32) -> Duties {
  proved require @fit(period)

  claim result.a - result.b == @a - @b, result.b - result.c == @b - @c
  claim result.are_within(period), result.are_centered(period)

  proof line_fits_period(@a, @b, @c, period)
  proof line_fits_period(@b, @c, @a, period)
  proof line_fits_period(@c, @a, @b, period)

  (high, low) = (max(@a, max(@b, @c)), min(@a, min(@b, @c)))
  shift = (Int(period) - (high - low)) / 2 - low
  Duties { a: u32(@a + shift), b: u32(@b + shift), c: u32(@c + shift) }
}
