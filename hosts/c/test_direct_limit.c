// Checks that README.md's advice on the direct target keeps a motor from sticking. Users work that
// limit out for motors of their own, so it has to hold for more than the fan.
#include <assert.h>
#include <stdio.h>
#include <stdlib.h>

#include "bench.h"

typedef struct {
  const Drive *drive;
  bool is_late, cuts_quadrature_first;
  double speed;
  Amps first, then;
} Trial;

static foc_I16Array256 sines;

// This is README.md's formula.
static double lowest_direct_amps(const Drive *drive, bool is_late) {
  return -drive->webers / drive->henries_d * (is_late ? 0.9 : 1);
}

// Returns false if a cycle is refused.
static bool run(foc_State *state, Motor *motor, int cycles, Amps target) {
  for (int cycle = 0; cycle < cycles; cycle++) {
    foc_Inputs inputs = motor_sense(motor, target.d, target.q);
    foc_DutiesOrFault result = foc_step(state, &inputs, &sines);
    if (result.kind != foc_DutiesOrFault_ok) return false;
    motor_drive(motor, result.ok.a, result.ok.b, result.ok.c);
  }
  return true;
}

// The motor has 3,000 cycles to come within 0.5% of full scale. Returns false if one is refused.
static bool test_returns(Trial trial) {
  const Drive *drive = trial.drive;
  foc_State state = tuned_state(drive);
  state.cuts_quadrature_first = trial.cuts_quadrature_first;
  Motor motor = {.drive = drive, .angle = 1, .speed = trial.speed, .is_late = trial.is_late};
  if (!run(&state, &motor, 500, trial.first) || !run(&state, &motor, 3000, trial.then)) return false;

  double miss = hypot(motor.amps_d - trial.then.d, motor.amps_q - trial.then.q);
  if (miss < 0.005 * drive->full_scale_amps) return true;

  fprintf(stderr, "%s motor, %s timer, %s, %.0f rad/s: asked for (%.1f, %.1f), it stuck at (%.1f, %.1f)\n",
          drive->name, trial.is_late ? "late" : "prompt",
          trial.cuts_quadrature_first ? "quadrature cut" : "angle kept", trial.speed, trial.then.d,
          trial.then.q, motor.amps_d, motor.amps_q);
  exit(1);
}

static void test_pump_eases_off(void) {
  double lowest = lowest_direct_amps(&pump, false) + 0.1;
  assert(test_returns((Trial){&pump, false, true, 2400, {lowest, 10}, {lowest, 2}}));
}

int main(void) {
  fill_sine_table(&sines);
  test_pump_eases_off();
  puts("direct limit: passed");
}
