// Runs a minute of cycles at 50 kHz on hostile inputs and settings, and checks the rules on what C
// gets back. Then it times the cycle.
#include <assert.h>
#include <stdio.h>
#include <stdlib.h>
#include <time.h>

#include "bench.h"

#ifndef foc_stet_finishes_step
#error "foc_step is no longer known to return from every call."
#endif

_Static_assert(foc_Fault_current_out_of_range == 0 && foc_Fault_target_out_of_range == 1 &&
                   foc_Fault_bad_sine_table == 2 && foc_Fault_speed_out_of_range == 3,
               "Firmware relies on the faults' numbers.");

#define CYCLES 3000000

static foc_I16Array256 sines;

static uint64_t random_bits(void) {
  static uint64_t bits = 1;
  bits ^= bits << 13;
  bits ^= bits >> 7;
  bits ^= bits << 17;
  return bits;
}

// Returns 0, `most` or a number of any magnitude between them. `most` has to be all ones.
static uint32_t up_to(uint32_t most) {
  return random_bits() % 4 == 0 ? most : (random_bits() & most) >> random_bits() % 33;
}

static int32_t any_current(void) {
  if (random_bits() % 2) return random_bits() % 2 ? foc_full_scale : -foc_full_scale;
  return (int32_t)(random_bits() % (2 * foc_full_scale + 1)) - foc_full_scale;
}

static int32_t any_speed(void) {
  int32_t size = random_bits() % 4 == 0 ? foc_max_speed : up_to(foc_max_speed - 1);
  return random_bits() % 2 ? size : -size;
}

static foc_Regulator any_regulator(void) {
  int64_t integral = (int64_t)random_bits() >> random_bits() % 64;
  return (foc_Regulator){up_to(UINT32_MAX), up_to(UINT32_MAX), up_to(UINT16_MAX), integral};
}

static __int128 squared(__int128 n) { return n * n; }

static void expect_inside_circle(foc_DutiesOrFault result, uint32_t period) {
  assert(result.kind == foc_DutiesOrFault_ok);

  int64_t a = result.ok.a, b = result.ok.b, c = result.ok.c;
  assert(a <= period && b <= period && c <= period);

  // This is alpha^2 + beta^2 <= bus^2 / 3, times 9.
  assert(squared(2 * a - b - c) + 3 * squared(b - c) <= 3 * squared(period));
}

static void test_rules_hold(void) {
  foc_State state;
  for (int cycle = 0; cycle < CYCLES; cycle++) {
    if (cycle % 10 == 0) {
      state = (foc_State){any_regulator(), any_regulator(), up_to(UINT32_MAX), random_bits() % 2, 0,
                          up_to(UINT16_MAX), up_to(UINT32_MAX), up_to(UINT32_MAX), up_to(UINT32_MAX),
                          up_to(UINT16_MAX)};
    }
    foc_Inputs inputs = {any_current(), any_current(), any_current(), (uint16_t)random_bits(),
                         any_current(), any_current(), any_speed()};
    foc_State plain = state;
    plain.dead_time = 0;
    expect_inside_circle(foc_step(&plain, &inputs, &sines), state.period);
    expect_inside_circle(foc_step(&state, &inputs, &sines), state.period);

    assert(state.d.integral == plain.d.integral && state.q.integral == plain.q.integral);
    assert(llabs(state.d.integral) <= (int64_t)state.d.clamp * foc_unit_gain);
    assert(llabs(state.q.integral) <= (int64_t)state.q.clamp * foc_unit_gain);
  }
}

// Tries each phase on both sides of every level, in both directions.
static void test_every_trip_level(void) {
  for (int32_t level = 0; level <= UINT16_MAX; level++) {
    int32_t most = level == 0 || level > foc_full_scale ? foc_full_scale : level - 1;
    int32_t edges[] = {most, -most, most + 1, -most - 1, INT32_MAX, INT32_MIN};
    for (int edge = 0; edge < 6; edge++) {
      for (int phase = 0; phase < 3; phase++) {
        int32_t currents[3] = {0};
        currents[phase] = edges[edge];
        foc_Inputs inputs = {currents[0], currents[1], currents[2], 0, any_current(), any_current(), 0};
        foc_State state = tuned_state(&fan);
        state.trip_level = level;
        foc_DutiesOrFault result = foc_step(&state, &inputs, &sines);
        assert((result.kind == foc_DutiesOrFault_ok) == (edge < 2));
        assert(edge < 2 || result.failed == foc_Fault_current_out_of_range);
      }
    }
  }
}

static void expect_fault(foc_Inputs inputs, const foc_I16Array256 *table, foc_Fault fault) {
  foc_State state = tuned_state(&fan);
  foc_DutiesOrFault result = foc_step(&state, &inputs, table);
  assert(result.kind == foc_DutiesOrFault_failed && result.failed == fault);
}

static void test_faults_reach_c(void) {
  static const foc_I16Array256 empty;
  expect_fault((foc_Inputs){.current_b = INT32_MIN}, &sines, foc_Fault_current_out_of_range);
  expect_fault((foc_Inputs){.target_q = foc_full_scale + 1}, &sines, foc_Fault_target_out_of_range);
  expect_fault((foc_Inputs){.speed = INT32_MIN}, &sines, foc_Fault_speed_out_of_range);
  expect_fault((foc_Inputs){0}, &empty, foc_Fault_bad_sine_table);
}

// Fills a table with a wave that starts at `phase`, and has `steps` entries in a turn.
static void test_wrong_wave_is_refused(double phase, int steps) {
  foc_I16Array256 table;
  for (int i = 0; i < foc_sine_table_size; i++) {
    table.data[i] = (int16_t)lround(32767 * sin(phase + TAU * i / steps));
  }
  for (int angle = 0; angle < 65536; angle++) {
    expect_fault((foc_Inputs){.angle = (uint16_t)angle}, &table, foc_Fault_bad_sine_table);
  }
}

static void time_cycles(const char *name, int32_t target_q) {
  foc_State state = tuned_state(&fan);
  clock_t began = clock();
  for (int cycle = 0; cycle < CYCLES; cycle++) {
    foc_Inputs inputs = {.current_a = cycle % 999, .angle = (uint16_t)(cycle * 331), .target_q = target_q};
    foc_step(&state, &inputs, &sines);
  }
  printf("%s: %.0f ns a cycle\n", name, (double)(clock() - began) / CLOCKS_PER_SEC / CYCLES * 1e9);
}

int main(void) {
  fill_sine_table(&sines);
  test_rules_hold();
  test_every_trip_level();
  test_faults_reach_c();
  test_wrong_wave_is_refused(TAU / 4, 256);
  test_wrong_wave_is_refused(TAU / 2, 256);
  test_wrong_wave_is_refused(0, 255);
  time_cycles("inside the circle", 0);
  time_cycles("saturated", foc_full_scale);
}
