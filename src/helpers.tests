// Sine tables and angles for the other tests.

import math { tau }

import ./rotation { SineTable, table_size }

pub fn radians(angle: u16) -> F64 { F64(angle) * tau / 65_536.0 }

// Builds a table whose entries are `to_entry` of each exact sine.
pub fn sine_table(to_entry: fn(F64) -> F64) -> SineTable {
  var sines = [i16(0); table_size]
  for i in 0..table_size {
    entry = to_entry((F64(i) * tau / F64(table_size)).sin())
    sines[i] = i16(entry.to_int_clamped(-32_768, 32_767))
  }

  sines
}

pub fn good_sines() -> SineTable { sine_table(sine => (32_767.0 * sine).round()) }
