// Turns the bridge off, and starts the motor again as README.md advises.
#include <assert.h>
#include <stdio.h>
#include <stdlib.h>

#include "bench.h"

#define DRAWS 2000
#define QUIET_AMPS 0.05

static foc_I16Array256 sines;

static double between(double low, double high) { return low + (high - low) * drand48(); }

// Returns false if the cycle is refused.
static bool run_cycle(foc_State *state, Motor *motor, Amps target) {
  foc_Inputs inputs = motor_sense(motor, target.d, target.q);
  foc_DutiesOrFault result = foc_step(state, &inputs, &sines);
  if (result.kind != foc_DutiesOrFault_ok) return false;
  motor_drive(motor, result.ok.a, result.ok.b, result.ok.c);
  return true;
}

// The most current that a motor draws when it's asked for none.
static double peak_amps(foc_State state, Motor motor) {
  double peak = 0;
  for (int cycle = 0; cycle < 500; cycle++) {
    bool has_run = run_cycle(&state, &motor, (Amps){0, 0});
    peak = fmax(peak, hypot(motor.amps_d, motor.amps_q));
    if (!has_run) break;
  }
  return peak;
}

static void expect_quiet_start(foc_State state, Motor motor) {
  clear_integrals(&state);
  double amps = peak_amps(state, motor);
  if (amps < QUIET_AMPS) return;
  fprintf(stderr, "%s motor: started again at rest, and asked for nothing, it drew %.2f A\n",
          motor.drive->name, amps);
  exit(1);
}

static Motor turning_at(double speed) {
  return (Motor){.drive = &small_motor, .angle = 1, .speed = speed, .is_late = true};
}

// Takes the small motor up to 7000 rad/s, and has a cycle refused there.
static foc_State state_after_fault(bool uses_speed) {
  foc_State state = tuned_state(&small_motor);
  if (uses_speed) use_speed(&state, &small_motor, true);
  Motor motor = turning_at(0);
  for (int cycle = 1; cycle <= 22000; cycle++) {
    motor.speed = 7000 * fmin(cycle / 20000.0, 1);
    assert(run_cycle(&state, &motor, (Amps){0, 2}));
  }

  foc_Inputs glitch = {.current_a = foc_full_scale + 1};
  assert(foc_step(&state, &glitch, &sines).kind != foc_DutiesOrFault_ok);
  return state;
}

static void test_starting_at_rest(void) {
  foc_State state = state_after_fault(false);
  assert(fabs(peak_amps(state, turning_at(0)) - 23) < 0.5);
  expect_quiet_start(state, turning_at(0));
}

// README.md warns of this surge, which shrinks with the speed.
static void test_starting_while_turning(bool uses_speed, double speed, double amps) {
  foc_State state = state_after_fault(uses_speed);
  clear_integrals(&state);
  assert(fabs(peak_amps(state, turning_at(speed)) - amps) < 0.03 * amps);
}

// The motor runs until a cycle is refused, or the firmware turns the bridge off. Half of the time, the
// loop then goes on running while no current can flow.
static void test_starting_after_any_run(const Drive *drive) {
  Motor still = {.drive = drive, .angle = between(0, TAU), .is_late = drand48() < 0.5}, motor = still;
  foc_State state = tuned_state(drive);
  state.cuts_quadrature_first = drand48() < 0.5;
  if (drand48() < 0.5) use_speed(&state, drive, motor.is_late);

  motor.speed = between(-0.4, 0.4) / drive->cycle_seconds;
  Amps target = {between(-1, 1) * drive->full_scale_amps, between(-1, 1) * drive->full_scale_amps};
  int cycles = (int)between(1, 500);
  while (cycles > 0 && run_cycle(&state, &motor, target)) cycles--;

  foc_Inputs no_current = motor_sense(&still, target.d, target.q);
  for (int cycle = drand48() < 0.5 ? 0 : 100; cycle > 0; cycle--) foc_step(&state, &no_current, &sines);
  expect_quiet_start(state, still);
}

int main(void) {
  fill_sine_table(&sines);
  srand48(1);
  const Drive *drives[] = {&fan, &pump, &joint, &small_motor};
  for (int draw = 0; draw < DRAWS; draw++) test_starting_after_any_run(drives[draw % 4]);
  test_starting_at_rest();
  test_starting_while_turning(false, 7000, 21);
  test_starting_while_turning(false, 700, 2.3);
  test_starting_while_turning(true, 7000, 8.4);
  puts("restart: passed");
}
