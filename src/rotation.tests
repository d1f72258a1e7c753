import math { pi }

import ./helpers { good_sines, radians, sine_table, table_of }

test "every angle's sine and cosine are within 5 counts" {
  sines = good_sines()
  for angle in 0..65_536 {
    rotation = Rotation.at(u16(angle), sines) else panic("refused at {angle}")
    expect (F64(rotation.sine) - 32_768.0 * radians(u16(angle)).sin()).abs() < 5.0
    expect (F64(rotation.cosine) - 32_768.0 * radians(u16(angle)).cos()).abs() < 5.0
  }
}

test "a table is accepted at every angle, however its entries were rounded" {
  peak = each(32_500.0, 32_767.0, 32_768.0)
  sines = each(
    sine_table(sine => (peak * sine).round()),
    sine_table(sine => (peak * sine).floor()),
    sine_table(sine => (peak * sine).ceil()),
    sine_table(sine => (peak * sine).trunc()),
  )

  for angle in 0..65_536 { expect Rotation.at(u16(angle), sines) is not none }
}

test "an empty table, or one with 14 fraction bits, is refused" (angle: u16) {
  expect Rotation.at(angle, [0; table_size]) is none
  expect Rotation.at(angle, sine_table(sine => 16_384.0 * sine)) is none
}

test "a table that would stretch the voltage is refused" (angle: u16) {
  expect Rotation.at(angle, [23_174; table_size]) is none
  expect Rotation.at(angle, [-32_768; table_size]) is none
}

fn accepted_angles(sines: SineTable) -> Int {
  var accepted = 0
  for angle in 0..65_536 {
    if Rotation.at(u16(angle), sines) is not none { accepted += 1 }
  }

  accepted
}

fn wave(shape: fn(F64) -> F64) -> SineTable { table_of(angle => (32_767.0 * shape(angle)).round()) }

test "a cosine table, a negated one or a shifted one is refused at every angle" {
  shift = each(pi / 2.0, pi, -pi / 2.0, pi / 256.0, -pi / 128.0)
  expect accepted_angles(wave(angle => (angle + shift).sin())) == 0
}

test "a table whose turn isn't 256 steps is refused at every angle" {
  steps = each(255.0, 257.0, 360.0, 512.0, 1024.0, 128.0, 256.0 / 5.0, -256.0 / 3.0)
  expect accepted_angles(wave(angle => (angle * 256.0 / steps).sin())) == 0
}

test "a table that's only right in its first half is refused at every angle" {
  expect accepted_angles(wave(angle => angle.sin().abs())) == 0
  expect accepted_angles(wave(angle => max(angle.sin(), 0.0))) == 0
}

test "a table whose peak wrapped around is refused at every angle" {
  var sines = good_sines()
  sines[64] = -32_768
  expect accepted_angles(sines) == 0
}

test "one damaged entry is refused where it's used, and nowhere else" {
  var sines = good_sines()
  sines[32] = each(i16(0), 22_000, 23_200)

  // It's the sine at an eighth of a turn, and the cosine at seven eighths.
  expect Rotation.at(8192, sines) is none and Rotation.at(57_344, sines) is none
  expect accepted_angles(sines) >= 65_536 - 2 * 511
}
