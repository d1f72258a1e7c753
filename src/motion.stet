// Allows for the rotor's speed.

// A quarter of a turn in each cycle.
pub const max_speed = 16_384

// Counts of angle in each cycle.
pub type Speed = Int where -max_speed <= it <= max_speed
