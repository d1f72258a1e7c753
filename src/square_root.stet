// An integer square root. `Int.isqrt` uses floating point, whose registers an interrupt handler
// often isn't allowed to touch.

pub type Square = Int where 0 <= it < 1 << 52
pub type Root = Int where 0 <= it < 1 << 26

// Returns the square root, rounded down. It settles one bit at a time, from the highest.
pub fn square_root(square: Square) -> Root {
  claim result * result <= square < (result + 1) * (result + 1)

  var root = 0, step = 1 << 26
  while step > 1 {
    invariant root >= 0, step >= 1, step.is_power_of_two(), root + step <= 1 << 26
    invariant root * root <= square < (root + step) * (root + step)

    step /= 2
    trial = root + step
    if trial * trial <= square { root = trial }
  }

  root
}
