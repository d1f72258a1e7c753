import ./bridge { inverse_park, modulate }
import ./circle { Request, limit }
import ./helpers { good_sines }
import ./rotation { Rotation }

// The mean isn't rounded.
expect Flows.of(1, 0, 0) == Flows { a: 1, b: -1, c: -1 }
expect Flows.of(-300, -301, -300) == Flows { a: 1, b: -1, c: 1 }
expect Flows.of(7, 5, 6) == Flows { a: 1, b: -1, c: 0 }

const into_a = Flows { a: 1, b: -1, c: -1 }

test "a move is cut short just where it would leave the bus circle" {
  // The circle lets A be 866 ticks above the others.
  (dead_time, duties) = each(
    (432, Duties { a: 932, b: 68, c: 68 }),
    (433, Duties { a: 933, b: 67, c: 67 }),
    (434, Duties { a: 933, b: 67, c: 67 }),
    (65_535, Duties { a: 933, b: 67, c: 67 }),
  )

  expect make_up(Duties { a: 500, b: 500, c: 500 }, into_a, u16(dead_time), 1000) == duties
}

test "a move may end exactly on the circle" {
  flows = Flows { a: 0, b: 1, c: -1 }
  duties = make_up(Duties { a: 500, b: 990, c: 10 }, flows, each(u16(10), 11), 1000)
  expect duties == Duties { a: 500, b: 1000, c: 0 }
}

test "a move that starts inward can cross the circle, and stops at its far side" {
  duties = make_up(Duties { a: 67, b: 933, c: 933 }, into_a, 65_535, 1000)
  expect duties == Duties { a: 933, b: 67, c: 67 }
}

// Tries the whole dead time, and then one tick less each time, until the voltage is in the circle.
fn plain_make_up(duties: Duties, flows: Flows, dead_time: u16, period: u32) -> (Int, Int, Int) {
  for ticks in reverse 0..=Int(dead_time) {
    a = duties.a + flows.a * ticks
    b = duties.b + flows.b * ticks
    c = duties.c + flows.c * ticks
    spread = [a - b, b - c, c - a].sum(line => i128(line) * line)
    if 2 * spread <= 3 * i128(period) * period {
      shift = (period - max(a, max(b, c)) - min(a, min(b, c))).floor_div(2)
      return (a + shift, b + shift, c + shift)
    }
  }

  panic("the duty cycles start inside the circle")
}

test "it agrees with a plain search" (d: i16, q: i16, angle: u16, flows: Flows, dead_time: u16) {
  period = each(u32(0), 1, 7, 2100, 65_535, u32.max_value())
  rotor = Rotation.at(angle, good_sines()) else panic("the table is good")
  duties =
    modulate(inverse_park(limit(Request { d, q }, cuts_quadrature_first: false), rotor), period)
  Duties { a, b, c } = make_up(duties, flows, dead_time, period)
  expect (Int(a), Int(b), Int(c)) == plain_make_up(duties, flows, dead_time, period)
}
