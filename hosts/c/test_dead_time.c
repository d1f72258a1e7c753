// Checks what the dead time does for the robot's joint, on a bridge that has one. Each case also runs
// without the setting, to show that it needs it, and to keep README.md's figures true. The
// floating-point model has to reach the same ripples.
#include <assert.h>
#include <stdio.h>

#include "model.h"

#define ANGLES 64
#define DEAD_TICKS 20

static foc_I16Array256 sines;

typedef enum { LIBRARY, MODEL } Loop;

// Starts from no current, and returns the rms distance from the target over cycles 1,000 to 5,000.
static double ripple_amps(Loop loop, Motor motor, uint16_t dead_time, Amps target) {
  foc_State state = tuned_state(motor.drive);
  use_speed(&state, motor.drive, motor.is_late);
  state.dead_time = dead_time;
  Model model = model_of(state);

  double squares = 0;
  for (int cycle = 1; cycle <= 5000; cycle++) {
    foc_Inputs inputs = motor_sense(&motor, target.d, target.q);
    if (loop == MODEL) {
      ModelOutput output = model_step(&model, inputs);
      motor_drive(&motor, output.duties[0], output.duties[1], output.duties[2]);
    } else {
      foc_DutiesOrFault result = foc_step(&state, &inputs, &sines);
      assert(result.kind == foc_DutiesOrFault_ok);
      motor_drive(&motor, result.ok.a, result.ok.b, result.ok.c);
    }
    if (cycle >= 1000) squares += pow(motor.amps_d - target.d, 2) + pow(motor.amps_q - target.q, 2);
  }
  return sqrt(squares / 4001);
}

static void test_ripple(Loop loop, Motor motor, double speed, double amps_without, double most_amps_with) {
  Amps target = {0, 5};
  motor.speed = speed;
  assert(fabs(ripple_amps(loop, motor, 0, target) - amps_without) < 0.015);
  assert(ripple_amps(loop, motor, DEAD_TICKS, target) < most_amps_with);
}

// README.md warns of this. A small current changes sign before a late timer applies the move.
static void test_ripple_near_zero(Loop loop, Motor motor) {
  Amps target = {0, 0.1};
  motor.speed = 200;
  assert(fabs(ripple_amps(loop, motor, 0, target) - 0.06) < 0.01);
  assert(fabs(ripple_amps(loop, motor, DEAD_TICKS, target) - 0.11) < 0.01);
}

// The duty cycles stay inside the bus circle, so a motor that's driving can't win back what the bridge
// takes from the edge. One that's braking has the whole circle. The model is left out, since nothing
// corrects the library's rounding to ticks here, which is worth 0.05 A.
static void test_edge_of_the_bus(Motor motor) {
  Amps driving = {0, 5}, braking = {0, -5};
  motor.speed = 4900;
  assert(bus_share(&joint, motor.speed, driving) > 0.94);
  assert(ripple_amps(LIBRARY, motor, DEAD_TICKS, driving) < 0.06);

  motor.speed = 5050;
  assert(bus_share(&joint, motor.speed, driving) < 0.975);
  assert(fabs(ripple_amps(LIBRARY, motor, 0, driving) - 0.69) < 0.01);
  assert(fabs(ripple_amps(LIBRARY, motor, DEAD_TICKS, driving) - 0.69) < 0.01);

  motor.speed = 6050;
  assert(bus_share(&joint, motor.speed, braking) > 0.99);
  assert(ripple_amps(LIBRARY, motor, DEAD_TICKS, braking) < 0.06);
}

// README.md warns of this too. The move is cut short in some cycles, and not in others.
static void test_ripple_at_the_very_edge(Motor motor) {
  Amps target = {-5, 0};
  motor.speed = 7200;
  assert(fabs(bus_share(&joint, motor.speed, target) - 0.99) < 0.001);
  assert(fabs(ripple_amps(LIBRARY, motor, 0, target) - 0.06) < 0.01);
  assert(fabs(ripple_amps(LIBRARY, motor, DEAD_TICKS, target) - 0.18) < 0.01);
}

int main(void) {
  fill_sine_table(&sines);
  assert(seconds_to_ticks(&joint, 0.5e-6) == DEAD_TICKS);
  for (int is_late = 0; is_late <= 1; is_late++) {
    for (int i = 0; i < ANGLES; i++) {
      Motor motor = {.drive = &joint, .angle = TAU * i / ANGLES, .is_late = is_late, .dead_ticks = DEAD_TICKS};
      test_edge_of_the_bus(motor);
      if (is_late) test_ripple_at_the_very_edge(motor);
      for (Loop loop = LIBRARY; loop <= MODEL; loop++) {
        test_ripple(loop, motor, 200, 0.10, 0.025);
        test_ripple(loop, motor, 1000, 0.15, 0.05);
        if (is_late) test_ripple_near_zero(loop, motor);
      }
    }
  }
  puts("dead time: passed");
}
