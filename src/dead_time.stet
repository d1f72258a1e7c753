// Makes up for the bridge's dead time. A phase whose current flows into the motor loses that time
// from its duty cycle, and one whose current flows out gains it.

import ./bridge { Duties }
import ./currents { Sensed }

// Which way each phase's current flows, where 1 is into the motor.
type Direction = Int where -1 <= it <= 1
pub data Flows { a: Direction, b: Direction, c: Direction }

// Compares each reading with the mean of the three, so an offset that they share cancels out.
pub fn Flows.of(a: Sensed, b: Sensed, c: Sensed) -> Flows {
  sum = a + b + c
  Flows { a: (3 * a - sum).sign(), b: (3 * b - sum).sign(), c: (3 * c - sum).sign() }
}

// Moves each duty cycle with its current, by as much of the dead time as the bus circle has room
// for, and centers the three again.
pub fn make_up(duties: Duties, flows: Flows, dead_time: u16, period: u32) -> Duties {
  moved(duties, flows, ticks_that_fit(duties, flows, dead_time, period)).centered(period)
}

// The duty cycles start inside the circle and move in a straight line, so they leave it only once.
fn ticks_that_fit(duties: Duties, flows: Flows, dead_time: u16, period: u32) -> u16 {
  if moved(duties, flows, dead_time).fit(period) { return dead_time }

  var inside: u16 = 0, outside = dead_time
  while outside - inside > 1 {
    middle = inside + (outside - inside) / 2
    if moved(duties, flows, middle).fit(period) { inside = middle } else { outside = middle }
  }

  inside
}

// Duty cycles that have been moved, and so may be outside the period.
type Ticks = Int where -(1 << 16) <= it <= 1 << 33
data Moved { a: Ticks, b: Ticks, c: Ticks }

fn moved(duties: Duties, flows: Flows, ticks: u16) -> Moved {
  Moved {
    a: Int(duties.a) + flows.a * ticks,
    b: Int(duties.b) + flows.b * ticks,
    c: Int(duties.c) + flows.c * ticks,
  }
}

// Whether their voltage is inside the bus circle.
fn Moved.fit(self, period: u32) -> Bool {
  (x, y) = (2 * @a - @b - @c, @b - @c)
  i128(x) * x + i128(3 * y) * y <= i128(3 * Int(period)) * period
}

// An odd tick that's left over goes above the highest.
fn Moved.centered(self, period: u32) -> Duties {
  (high, low) = (max(@a, max(@b, @c)), min(@a, min(@b, @c)))
  shift = (Int(period) - (high - low)) / 2 - low
  Duties { a: u32(@a + shift), b: u32(@b + shift), c: u32(@c + shift) }
}
