// Drives the simulated motor through sensors that clip, and checks that the trip level stops it
// before the current runs away, and does nothing else.
#include <assert.h>
#include <stdio.h>
#include <string.h>

#include "bench.h"

static const Ends amplifier = {-28800, 28800};
static const Ends converter = {-32768, 32752};

typedef struct {
  foc_State state;
  Motor motor;
  Ends ends;
  double peak_amps;
} Rig;

static foc_I16Array256 sines;

static Rig start_fan(Ends ends, uint16_t trip_level, double speed, bool is_late) {
  Rig rig = {tuned_state(&fan), {.drive = &fan, .speed = speed, .is_late = is_late}, ends, 0};
  rig.state.trip_level = trip_level;
  return rig;
}

static foc_DutiesOrFault run_cycle(Rig *rig, Amps target) {
  foc_Inputs actual = motor_sense(&rig->motor, target.d, target.q);
  foc_Inputs inputs = through_two_sensors(actual, rig->ends, rig->ends);
  foc_DutiesOrFault result = foc_step(&rig->state, &inputs, &sines);
  if (result.kind == foc_DutiesOrFault_ok) {
    motor_drive(&rig->motor, result.ok.a, result.ok.b, result.ok.c);
    rig->peak_amps = fmax(rig->peak_amps, hypot(rig->motor.amps_d, rig->motor.amps_q));
  }
  return result;
}

static bool is_refused_within(Rig *rig, int cycles, Amps target) {
  for (int cycle = 0; cycle < cycles; cycle++) {
    foc_DutiesOrFault result = run_cycle(rig, target);
    if (result.kind == foc_DutiesOrFault_ok) continue;
    assert(result.failed == foc_Fault_current_out_of_range);
    return true;
  }
  return false;
}

static void test_amplifiers_end(double amps_d, bool is_late) {
  Rig unguarded = start_fan(amplifier, 0, 0, is_late);
  assert(!is_refused_within(&unguarded, 20000, (Amps){amps_d, 0}));
  assert(fabs(hypot(unguarded.motor.amps_d, unguarded.motor.amps_q) - 34.6) < 0.05);

  Rig rig = start_fan(amplifier, 28800, 0, is_late);
  assert(is_refused_within(&rig, 30, (Amps){amps_d, 0}));
  assert(rig.peak_amps <= 17.7);
}

static void test_converters_end(bool is_late) {
  Rig unguarded = start_fan(converter, 0, 0, is_late);
  assert(!is_refused_within(&unguarded, 20000, (Amps){20, 0}));
  assert(unguarded.peak_amps > 33);

  Rig rig = start_fan(converter, 32752, 0, is_late);
  assert(is_refused_within(&rig, 60, (Amps){20, 0}));
  assert(rig.peak_amps <= 20.1);
}

static void test_ordinary_run_is_unchanged(bool is_late) {
  Rig rig = start_fan(amplifier, 28800, 500, is_late), unguarded = start_fan(amplifier, 0, 500, is_late);
  for (int cycle = 0; cycle < 4000; cycle++) {
    foc_DutiesOrFault result = run_cycle(&rig, (Amps){0, 15});
    foc_DutiesOrFault expected = run_cycle(&unguarded, (Amps){0, 15});
    assert(result.kind == foc_DutiesOrFault_ok && expected.kind == foc_DutiesOrFault_ok);
    assert(memcmp(&result.ok, &expected.ok, sizeof result.ok) == 0);
  }
}

int main(void) {
  fill_sine_table(&sines);
  for (int is_late = 0; is_late <= 1; is_late++) {
    test_amplifiers_end(18, is_late);
    test_amplifiers_end(-18, is_late);
    test_converters_end(is_late);
    test_ordinary_run_is_unchanged(is_late);
  }
  puts("trip level: passed");
}
