import ./helpers { good_sines, radians, sine_table }

test "every angle's sine and cosine are within 5 counts" {
  sines = good_sines()
  for angle in 0..65_536 {
    rotation = Rotation.at(u16(angle), sines) else panic("refused at {angle}")
    expect (F64(rotation.sine) - 32_768.0 * radians(u16(angle)).sin()).abs() < 5.0
    expect (F64(rotation.cosine) - 32_768.0 * radians(u16(angle)).cos()).abs() < 5.0
  }
}

test "a table is accepted at every angle, however its entries were rounded" {
  peak = each(32_767.0, 32_768.0)
  sines = each(
    sine_table(sine => (peak * sine).round()),
    sine_table(sine => (peak * sine).floor()),
    sine_table(sine => (peak * sine).ceil()),
    sine_table(sine => (peak * sine).trunc()),
  )

  for angle in 0..65_536 { expect Rotation.at(u16(angle), sines) is not none }
}

test "an empty table, or one with 14 fraction bits, is refused" (angle: u16) {
  expect Rotation.at(angle, [0; table_size]) is none
  expect Rotation.at(angle, sine_table(sine => 16_384.0 * sine)) is none
}

test "a table that would stretch the voltage is refused" (angle: u16) {
  expect Rotation.at(angle, [23_174; table_size]) is none
  expect Rotation.at(angle, [-32_768; table_size]) is none
}
