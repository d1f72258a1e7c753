// Turns the bridge off, and starts the motor again as README.md advises.
#include <assert.h>

#include "rig.h"

#define DRAWS 2000
#define QUIET_AMPS 0.05

// The most current that a motor draws when it's started from this state, and asked for none.
static double surge_amps(Rig *rig, foc_State state) {
  rig->state = state;
  return try_run(rig, 500, (Amps){0, 0}).peak_amps;
}

static void expect_quiet_start(Rig still, foc_State state) {
  clear_integrals(&state);
  double amps = surge_amps(&still, state);
  if (!(amps < QUIET_AMPS)) fail(&still, "started again at rest, it drew %.2f A", amps);
}

// Takes the motor up to 7000 rad/s, and has a cycle refused there.
static foc_State state_after_fault(Setup setup) {
  Amps target = {0, 2};
  Rig rig = spin_up(setup, 7000, 20000, target);
  run(&rig, 2000, target);

  foc_Inputs glitch = {.current_a = foc_full_scale + 1};
  assert(foc_step(&rig.state, &glitch, &sines).kind != foc_DutiesOrFault_ok);
  return rig.state;
}

static void test_starting_at_rest(void) {
  Setup setup = {&small_motor, .is_late = true};
  foc_State state = state_after_fault(setup);
  Rig uncleared = start(setup, 0);
  assert(fabs(surge_amps(&uncleared, state) - 23) < 0.5);
  expect_quiet_start(start(setup, 0), state);
}

// README.md warns of this surge, which shrinks with the speed.
static void test_starting_while_turning(bool uses_speed, double speed, double amps) {
  Setup setup = {&small_motor, .is_late = true, .uses_speed = uses_speed};
  foc_State state = state_after_fault(setup);
  clear_integrals(&state);
  Rig turning = start(setup, speed);
  assert(fabs(surge_amps(&turning, state) - amps) < 0.03 * amps);
}

// The motor runs until a cycle is refused, or the firmware turns the bridge off. Half of the time, the
// loop then goes on running while no current can flow.
static void test_starting_after_any_run(const Drive *drive) {
  double angle = between(0, TAU);
  Setup setup = {drive, .is_late = drand48() < 0.5, .cuts_quadrature_first = drand48() < 0.5,
                 .uses_speed = drand48() < 0.5};
  Rig rig = start_at(setup, between(-0.4, 0.4) / drive->cycle_seconds, angle);
  Amps target = any_target(drive);
  try_run(&rig, (int)between(1, 500), target);

  Rig still = start_at(setup, 0, angle);
  foc_Inputs no_current = motor_sense(&still.motor, target.d, target.q);
  for (int cycle = drand48() < 0.5 ? 0 : 100; cycle > 0; cycle--) foc_step(&rig.state, &no_current, &sines);
  expect_quiet_start(still, rig.state);
}

int main(void) {
  fill_sine_table(&sines);
  srand48(1);
  const Drive *drives[] = {&fan, &pump, &joint, &small_motor};
  for (int draw = 0; draw < DRAWS; draw++) test_starting_after_any_run(drives[draw % 4]);
  test_starting_at_rest();
  test_starting_while_turning(false, 7000, 21);
  test_starting_while_turning(false, 700, 2.3);
  test_starting_while_turning(true, 7000, 8.4);
  puts("restart: passed");
}
