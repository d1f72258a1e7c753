// Allows for the rotor's speed.

// A quarter of a turn in each cycle.
pub const max_speed = 16_384

// Counts of angle in each cycle.
pub type Speed = Int where -max_speed <= it <= max_speed

// The nearest whole number to a fraction, with halves away from zero.
spec fn nearest(numerator: Int, denominator: Int) -> Int {
  size = (2 * numerator.abs() + denominator).floor_div(2 * denominator)
  if numerator < 0 { -size } else { size }
}

// Where the rotor will be after `delay`, which is in 256ths of a cycle.
pub spec fn angle_after(angle: u16, speed: Int, delay: u16) -> u16 {
  u16((angle + nearest(speed * delay, 256)).floor_mod(65_536))
}

// Returns the angle at which to apply the voltage, since the rotor keeps turning during the delay.
pub fn turn_ahead(angle: u16, speed: Speed, delay: u16) -> u16 {
  claim result == angle_after(angle, speed, delay)

  angle +% u16.wrap(divide_rounding(speed * Int(delay), 256))
}

// Halves go away from zero, so that the loop is the same in both directions of turning.
inline fn divide_rounding(numerator: Int, denominator: Int) -> Int {
  half = if numerator < 0 { -denominator / 2 } else { denominator / 2 }
  (numerator + half) / denominator
}
