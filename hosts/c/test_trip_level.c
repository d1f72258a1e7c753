// Drives the simulated motor through sensors that clip, and checks that the trip level stops it
// before the current runs away, and does nothing else.
#include <assert.h>
#include <stdio.h>
#include <stdlib.h>
#include <string.h>

#include "bench.h"

#define DRAWS 2000

static const Ends amplifier = {-28800, 28800};
static const Ends converter = {-32768, 32752};

typedef struct {
  foc_State state;
  Motor motor;
  Ends ends;
  double peak_amps;
} Rig;

static foc_I16Array256 sines;

static Rig start_fan(Ends ends, uint16_t trip_level, double speed, bool is_late) {
  Rig rig = {tuned_state(&fan), {.drive = &fan, .speed = speed, .is_late = is_late}, ends, 0};
  rig.state.trip_level = trip_level;
  return rig;
}

static foc_DutiesOrFault run_cycle(Rig *rig, Amps target) {
  foc_Inputs actual = motor_sense(&rig->motor, target.d, target.q);
  foc_Inputs inputs = through_two_sensors(actual, rig->ends, rig->ends);
  foc_DutiesOrFault result = foc_step(&rig->state, &inputs, &sines);
  if (result.kind == foc_DutiesOrFault_ok) {
    motor_drive(&rig->motor, result.ok.a, result.ok.b, result.ok.c);
    rig->peak_amps = fmax(rig->peak_amps, hypot(rig->motor.amps_d, rig->motor.amps_q));
  }
  return result;
}

static bool is_refused_within(Rig *rig, int cycles, Amps target) {
  for (int cycle = 0; cycle < cycles; cycle++) {
    foc_DutiesOrFault result = run_cycle(rig, target);
    if (result.kind == foc_DutiesOrFault_ok) continue;
    assert(result.failed == foc_Fault_current_out_of_range);
    return true;
  }
  return false;
}

static void test_amplifiers_end(double amps_d, bool is_late) {
  Rig unguarded = start_fan(amplifier, 0, 0, is_late);
  assert(!is_refused_within(&unguarded, 20000, (Amps){amps_d, 0}));
  assert(fabs(hypot(unguarded.motor.amps_d, unguarded.motor.amps_q) - 34.6) < 0.05);

  Rig rig = start_fan(amplifier, 28800, 0, is_late);
  assert(is_refused_within(&rig, 30, (Amps){amps_d, 0}));
  assert(rig.peak_amps <= 17.7);
}

static void test_converters_end(bool is_late) {
  Rig unguarded = start_fan(converter, 0, 0, is_late);
  assert(!is_refused_within(&unguarded, 20000, (Amps){20, 0}));
  assert(unguarded.peak_amps > 33);

  Rig rig = start_fan(converter, 32752, 0, is_late);
  assert(is_refused_within(&rig, 60, (Amps){20, 0}));
  assert(rig.peak_amps <= 20.1);
}

static void test_ordinary_run_is_unchanged(bool is_late) {
  Rig rig = start_fan(amplifier, 28800, 500, is_late), unguarded = start_fan(amplifier, 0, 500, is_late);
  for (int cycle = 0; cycle < 4000; cycle++) {
    foc_DutiesOrFault result = run_cycle(&rig, (Amps){0, 15});
    foc_DutiesOrFault expected = run_cycle(&unguarded, (Amps){0, 15});
    assert(result.kind == foc_DutiesOrFault_ok && expected.kind == foc_DutiesOrFault_ok);
    assert(memcmp(&result.ok, &expected.ok, sizeof result.ok) == 0);
  }
}

static double between(double low, double high) { return low + (high - low) * drand48(); }

static int32_t largest_current(foc_Inputs inputs) {
  return fmax(abs(inputs.current_a), fmax(abs(inputs.current_b), abs(inputs.current_c)));
}

// Draws two or three sensors that each have ends of their own, a level that README.md allows for
// them, and three targets of any size. Each cycle is judged by the motor's currents, and not by what
// the sensors made of them. Returns whether one was refused.
static bool test_drawn_sensors(const Drive *drive, double top_speed) {
  int sensors = drand48() < 0.5 ? 2 : 3;
  Ends ends[3];
  int32_t nearest_end = foc_full_scale;
  for (int i = 0; i < sensors; i++) {
    ends[i] = (Ends){-between(20000, foc_full_scale), between(20000, foc_full_scale)};
    nearest_end = fmin(nearest_end, fmin(-ends[i].low, ends[i].high));
  }

  foc_State unguarded = tuned_state(drive);
  unguarded.cuts_quadrature_first = drand48() < 0.5;
  foc_State state = unguarded;
  state.trip_level = drand48() < 0.5 ? nearest_end : between(1, nearest_end);
  Motor motor = {.drive = drive, .angle = between(0, TAU), .is_late = drand48() < 0.5};
  if (drand48() < 0.75) motor.speed = between(-top_speed, top_speed);

  Amps target = {0, 0};
  for (int cycle = 0; cycle < 300; cycle++) {
    if (cycle % 100 == 0) {
      double amps = between(0, drive->full_scale_amps), angle = between(0, TAU);
      target = (Amps){amps * cos(angle), amps * sin(angle)};
    }

    foc_Inputs actual = motor_sense(&motor, target.d, target.q);
    actual.current_c = -actual.current_a - actual.current_b;  // The bench rounds each by itself.
    foc_Inputs inputs = through_two_sensors(actual, ends[0], ends[1]);
    if (sensors == 3) inputs.current_c = clip(actual.current_c, ends[2]);

    foc_DutiesOrFault result = foc_step(&state, &inputs, &sines);
    bool is_refused = result.kind != foc_DutiesOrFault_ok;
    if (is_refused != (largest_current(actual) >= state.trip_level)) {
      fprintf(stderr, "%s, %d sensors, level %d: a phase of %d counts was %s\n", drive->name, sensors,
              state.trip_level, largest_current(actual), is_refused ? "refused" : "driven");
      exit(1);
    }
    if (is_refused) return true;

    // Until then, the cycle is the one that perfect sensors would get with no level.
    foc_DutiesOrFault expected = foc_step(&unguarded, &actual, &sines);
    assert(expected.kind == foc_DutiesOrFault_ok);
    assert(memcmp(&result.ok, &expected.ok, sizeof result.ok) == 0);
    assert(state.d.integral == unguarded.d.integral && state.q.integral == unguarded.q.integral);
    motor_drive(&motor, result.ok.a, result.ok.b, result.ok.c);
  }
  return false;
}

static void test_clipping_hides_no_current(const Drive *drive, double top_speed) {
  int refused = 0;
  for (int draw = 0; draw < DRAWS; draw++) refused += test_drawn_sensors(drive, top_speed);

  // The draws have to try both outcomes.
  assert(DRAWS * 0.2 < refused && refused < DRAWS * 0.8);
}

int main(void) {
  fill_sine_table(&sines);
  srand48(1);
  test_clipping_hides_no_current(&fan, 3000);
  test_clipping_hides_no_current(&pump, 1500);
  test_clipping_hides_no_current(&joint, 6000);
  for (int is_late = 0; is_late <= 1; is_late++) {
    test_amplifiers_end(18, is_late);
    test_amplifiers_end(-18, is_late);
    test_converters_end(is_late);
    test_ordinary_run_is_unchanged(is_late);
  }
  puts("trip level: passed");
}
