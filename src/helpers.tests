// Sine tables and angles for the other tests.

import math { tau }

import ./rotation { SineTable, table_size }

pub fn radians(angle: u16) -> F64 { F64(angle) * tau / 65_536.0 }

// Builds a table from each entry's angle, in radians.
pub fn table_of(entry_at: fn(F64) -> F64) -> SineTable {
  var sines = [i16(0); table_size]
  for i in 0..table_size {
    sines[i] = i16(entry_at(F64(i) * tau / F64(table_size)).to_int_clamped(-32_768, 32_767))
  }

  sines
}

// Builds a table whose entries are `to_entry` of each exact sine.
pub fn sine_table(to_entry: fn(F64) -> F64) -> SineTable {
  table_of(angle => to_entry(angle.sin()))
}

pub fn good_sines() -> SineTable { sine_table(sine => (32_767.0 * sine).round()) }
