// Checks that a motor that's set up as README.md advises settles on a target within all of its limits.
#include <assert.h>
#include <stdio.h>
#include <stdlib.h>

#include "advice.h"

typedef struct {
  foc_State state;
  Motor motor;
  bool is_refused;  // No cycles run after that.
} Rig;

static foc_I16Array256 sines;

static Rig start(Setup setup, double speed) {
  Motor motor = {.drive = setup.drive, .angle = 1, .speed = speed, .is_late = setup.is_late};
  return (Rig){advised_state(setup), motor, false};
}

// Returns the rms distance from the target.
static double run(Rig *rig, int cycles, Amps target) {
  Motor *motor = &rig->motor;
  double squares = 0;
  for (int cycle = 0; cycle < cycles && !rig->is_refused; cycle++) {
    foc_Inputs inputs = motor_sense(motor, target.d, target.q);
    foc_DutiesOrFault result = foc_step(&rig->state, &inputs, &sines);
    rig->is_refused = result.kind != foc_DutiesOrFault_ok;
    if (!rig->is_refused) motor_drive(motor, result.ok.a, result.ok.b, result.ok.c);
    squares += pow(motor->amps_d - target.d, 2) + pow(motor->amps_q - target.q, 2);
  }
  return sqrt(squares / cycles);
}

// Starts from rest, and rises evenly to the speed.
static Rig spin_up(Setup setup, double speed, int cycles, Amps target) {
  Rig rig = start(setup, 0);
  for (int cycle = 1; cycle <= cycles; cycle++) {
    rig.motor.speed = speed * cycle / cycles;
    run(&rig, 1, target);
  }
  return rig;
}

// The rms distance from the target, once the motor has had all the time that it could need.
static double lasting_error(Rig *rig, Amps target) {
  run(rig, 20000, target);
  double amps = run(rig, 20000, target);
  assert(!rig->is_refused);
  return amps;
}

// The motor misses this target by about `amps`, so the limits have to rule it out.
static void expect_ruled_out(Setup setup, Rig rig, Amps target, double amps) {
  double error = lasting_error(&rig, target);
  if (fabs(error - amps) < 0.05 * amps && !is_within_limits(setup, rig.motor.speed, target)) return;
  fprintf(stderr, "%s motor, %.0f rad/s: (%.2f, %.2f) A is %s, and missed by %.2f A rms\n", setup.drive->name,
          rig.motor.speed, target.d, target.q,
          is_within_limits(setup, rig.motor.speed, target) ? "allowed" : "ruled out", error);
  exit(1);
}

// The limits allow this target, and the motor comes within `amps` of it.
static void expect_reached(Setup setup, Rig rig, Amps target, double amps) {
  assert(is_within_limits(setup, rig.motor.speed, target));
  double error = lasting_error(&rig, target);
  if (error < amps) return;
  fprintf(stderr, "%s motor, %.0f rad/s: asked for (%.2f, %.2f) A, it ended at (%.2f, %.2f)\n",
          setup.drive->name, rig.motor.speed, target.d, target.q, rig.motor.amps_d, rig.motor.amps_q);
  exit(1);
}

static Setup no_speed(const Drive *drive) { return (Setup){drive, .is_late = true}; }

static void test_swings_with_no_speed(void) {
  Setup setup = no_speed(&fast);
  expect_ruled_out(setup, start(setup, 9000), (Amps){1.5, 2}, 10.8);

  setup = no_speed(&pump);
  Amps target = {-23, 0};
  expect_ruled_out(setup, spin_up(setup, 4500, 20000, target), target, 2.2);

  Drive slow_fan = fan;
  slow_fan.bandwidth_hertz = 150;
  setup = no_speed(&slow_fan);
  target = (Amps){-11, 1};
  expect_ruled_out(setup, spin_up(setup, 5000, 20000, target), target, 1.45);
}

static void test_allowed_speed(Setup setup, double speed, Amps target) {
  expect_reached(setup, spin_up(setup, speed, 20000, target), target, 0.1);
}

int main(void) {
  fill_sine_table(&sines);
  test_swings_with_no_speed();
  test_allowed_speed(no_speed(&fan), 3000, (Amps){-11, 1});
  test_allowed_speed(no_speed(&pump), 1500, (Amps){-15, 2});
  test_allowed_speed(no_speed(&joint), 6000, (Amps){-10, 2});
  puts("limits: passed");
}
