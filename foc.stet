// The current loop of a field-oriented motor drive, in fixed point, for C to call from an
// interrupt.

must not panic

import ./src/bridge
import ./src/circle
import ./src/currents
import ./src/regulator
import ./src/rotation

// One turn of a sine wave. Entry i is 32767 * sin(2 * pi * i / 256), rounded.
pub type SineTable = rotation.SineTable

export const sine_table_size = rotation.table_size

// The largest current that the sensor can report, in either direction.
export const full_scale = currents.full_scale

// The largest voltage that the loop applies, where 32768 is the bus voltage divided by sqrt(3).
export const max_voltage = circle.radius

pub type Duties = bridge.Duties

pub type Regulator = regulator.Regulator

// A gain of 1, which asks for one count of voltage for each count of error.
export const unit_gain = regulator.unit_gain
