// Checks that README.md's limits 2 and 3 alone keep ordinary motors from sticking. These need less
// caution than those of test_limits.c, so they're tried beyond limits 1 and 6.
#include <assert.h>
#include <stdio.h>
#include <stdlib.h>

#include "bench.h"

#define DRAWS 1500

typedef struct {
  const Drive *drive;
  bool is_late, cuts_quadrature_first;
  double speed;
  Amps first, then;
  bool uses_speed;
} Trial;

static foc_I16Array256 sines;

// These three are README.md's formulas, without limit 3's margin of 2%. A loop that uses the speed makes
// up for its delay.
static double delay_seconds(Trial trial) {
  return trial.uses_speed ? 0 : (trial.is_late ? 1.5 : 0.5) * trial.drive->cycle_seconds;
}

static double lowest_direct_amps(Trial trial) {
  const Drive *drive = trial.drive;
  return -(drive->webers - drive->bus_volts / sqrt(3) * delay_seconds(trial)) / drive->henries_d;
}

static double most_share(Trial trial) { return 0.98 * cos(trial.speed * delay_seconds(trial)); }

static double between(double low, double high) { return low + (high - low) * drand48(); }

// Returns false if a cycle is refused.
static bool run(foc_State *state, Motor *motor, int cycles, Amps target) {
  for (int cycle = 0; cycle < cycles; cycle++) {
    foc_Inputs inputs = motor_sense(motor, target.d, target.q);
    foc_DutiesOrFault result = foc_step(state, &inputs, &sines);
    if (result.kind != foc_DutiesOrFault_ok) return false;
    motor_drive(motor, result.ok.a, result.ok.b, result.ok.c);
  }
  return true;
}

// The motor has 3,000 cycles to come within 0.5% of full scale. Returns false if one is refused.
static bool test_returns(Trial trial) {
  const Drive *drive = trial.drive;
  foc_State state = tuned_state(drive);
  state.cuts_quadrature_first = trial.cuts_quadrature_first;
  if (trial.uses_speed) use_speed(&state, drive, trial.is_late);
  Motor motor = {.drive = drive, .angle = 1, .speed = trial.speed, .is_late = trial.is_late};
  if (!run(&state, &motor, 500, trial.first) || !run(&state, &motor, 3000, trial.then)) return false;

  double miss = hypot(motor.amps_d - trial.then.d, motor.amps_q - trial.then.q);
  if (miss < 0.005 * drive->full_scale_amps) return true;

  fprintf(stderr, "%s, ", trial.uses_speed ? "with speed" : "no speed");
  fprintf(stderr, "%s motor, %s timer, %s, %.0f rad/s: asked for (%.1f, %.1f), it stuck at (%.1f, %.1f)\n",
          drive->name, trial.is_late ? "late" : "prompt",
          trial.cuts_quadrature_first ? "quadrature cut" : "angle kept", trial.speed, trial.then.d,
          trial.then.q, motor.amps_d, motor.amps_q);
  exit(1);
}

static void test_pump_eases_off(void) {
  double lowest = lowest_direct_amps((Trial){.drive = &pump}) + 0.1;
  assert(test_returns((Trial){&pump, false, true, 2400, {lowest, 10}, {lowest, 2}, false}));
}

// The sensor can read enough current to cancel this motor's magnets.
static Drive any_drive(void) {
  Drive drive = {.name = "drawn", .bus_volts = between(12, 48), .full_scale_amps = between(10, 40)};
  drive.cycle_seconds = between(25e-6, 100e-6);
  drive.period_ticks = 8400;
  drive.bandwidth_hertz = 0.04 / drive.cycle_seconds;
  drive.ohms = between(0.2, 0.6) * drive.bus_volts / sqrt(3) / drive.full_scale_amps;
  drive.henries_d = between(10, 50) * drive.cycle_seconds * drive.ohms;
  drive.henries_q = between(1, 2) * drive.henries_d;
  drive.webers = between(0.4, 0.85) * drive.full_scale_amps * drive.henries_d;
  return drive;
}

// Drives too hard with a weakened field, and then asks for currents that README.md allows. Half of
// those have the lowest direct target. The rotor turns by up to a quarter of a radian in each cycle.
static Trial any_trial(const Drive *drive, bool uses_speed) {
  double full_scale = drive->full_scale_amps;
  Trial trial = {drive, .is_late = drand48() < 0.5, .cuts_quadrature_first = drand48() < 0.5};
  trial.uses_speed = uses_speed;
  double lowest = lowest_direct_amps(trial);
  do {
    trial.speed = between(-0.25, 0.25) / drive->cycle_seconds;
    trial.then = (Amps){fmax(lowest, between(2 * lowest, 0)), between(-full_scale, full_scale)};
  } while (hypot(trial.then.d, trial.then.q) > 0.9 * full_scale ||
           bus_share(drive, trial.speed, trial.then) > most_share(trial));
  trial.first = (Amps){lowest - between(0, 0.1) * full_scale, copysign(full_scale / 2, trial.speed)};
  return trial;
}

static void test_drawn_motors_return(bool uses_speed) {
  int finished = 0;
  for (int draw = 0; draw < DRAWS; draw++) {
    Drive drive = any_drive();
    finished += test_returns(any_trial(&drive, uses_speed));
  }

  // Refusing is no way to pass.
  assert(finished > DRAWS * 0.8);
}

int main(void) {
  fill_sine_table(&sines);
  srand48(1);
  test_drawn_motors_return(false);
  test_drawn_motors_return(true);
  test_pump_eases_off();
  puts("direct limit: passed");
}
