// Checks what the dead time does for the robot's joint, on a bridge that has one. Each case also runs
// with a `dead_time` of 0, to show what it changes. The floating-point model has to reach the same ripples.
#include <assert.h>

#include "rig.h"

#define ANGLES 64
#define DEAD_TICKS 20

typedef enum { LIBRARY, MODEL } Loop;

// Starts from no current, and returns the rms distance from the target over cycles 1,000 to 5,000.
static double ripple_amps(Loop loop, Rig rig, uint16_t dead_time, Amps target) {
  rig.state.dead_time = dead_time;
  if (loop == MODEL) rig = with_model(rig);
  run(&rig, 999, target);
  return run(&rig, 4001, target).rms_error;
}

static void test_ripple(Loop loop, Rig rig, double speed, double amps_without, double most_amps_with) {
  Amps target = {0, 5};
  rig.motor.speed = speed;
  assert(fabs(ripple_amps(loop, rig, 0, target) - amps_without) < 0.015);
  assert(ripple_amps(loop, rig, DEAD_TICKS, target) < most_amps_with);
}

// README.md warns of this. A small current changes sign before a late timer applies the move.
static void test_ripple_near_zero(Loop loop, Rig rig) {
  Amps target = {0, 0.1};
  rig.motor.speed = 200;
  assert(fabs(ripple_amps(loop, rig, 0, target) - 0.06) < 0.01);
  assert(fabs(ripple_amps(loop, rig, DEAD_TICKS, target) - 0.11) < 0.01);
}

// The duty cycles stay inside the bus circle, so a motor that's driving can't win back what the bridge
// takes from the edge. One that's braking has the whole circle. The model is left out, since nothing
// corrects the library's rounding to ticks here, which is worth 0.05 A.
static void test_edge_of_the_bus(Rig rig) {
  Amps driving = {0, 5}, braking = {0, -5};
  rig.motor.speed = 4900;
  assert(bus_share(&joint, rig.motor.speed, driving) > 0.94);
  assert(ripple_amps(LIBRARY, rig, DEAD_TICKS, driving) < 0.06);

  rig.motor.speed = 5050;
  assert(bus_share(&joint, rig.motor.speed, driving) < 0.975);
  assert(fabs(ripple_amps(LIBRARY, rig, 0, driving) - 0.69) < 0.01);
  assert(fabs(ripple_amps(LIBRARY, rig, DEAD_TICKS, driving) - 0.69) < 0.01);

  rig.motor.speed = 6050;
  assert(bus_share(&joint, rig.motor.speed, braking) > 0.99);
  assert(ripple_amps(LIBRARY, rig, DEAD_TICKS, braking) < 0.06);
}

// README.md warns of this too. The move is cut short in some cycles, and not in others.
static void test_ripple_at_the_very_edge(Rig rig) {
  Amps target = {-5, 0};
  rig.motor.speed = 7200;
  assert(fabs(bus_share(&joint, rig.motor.speed, target) - 0.99) < 0.001);
  assert(fabs(ripple_amps(LIBRARY, rig, 0, target) - 0.06) < 0.01);
  assert(fabs(ripple_amps(LIBRARY, rig, DEAD_TICKS, target) - 0.18) < 0.01);
}

// README.md warns of this mistake, which gives the nanoseconds in place of the ticks.
static void test_far_too_high(Rig rig) {
  Amps nothing = {0, 0};
  rig.motor.speed = 200;
  assert(ripple_amps(LIBRARY, rig, DEAD_TICKS, nothing) < 0.2);
  double amps = ripple_amps(LIBRARY, rig, 500, nothing);
  assert(7 <= amps && amps <= 7.7);
}

int main(void) {
  fill_sine_table(&sines);
  assert(seconds_to_ticks(&joint, 0.5e-6) == DEAD_TICKS);
  for (int is_late = 0; is_late <= 1; is_late++) {
    for (int i = 0; i < ANGLES; i++) {
      Rig rig = start_at((Setup){&joint, is_late, .uses_speed = true}, 0, TAU * i / ANGLES);
      rig.motor.dead_ticks = DEAD_TICKS;
      test_edge_of_the_bus(rig);
      if (is_late) test_ripple_at_the_very_edge(rig);
      if (is_late) test_far_too_high(rig);
      for (Loop loop = LIBRARY; loop <= MODEL; loop++) {
        test_ripple(loop, rig, 200, 0.10, 0.025);
        test_ripple(loop, rig, 1000, 0.15, 0.05);
        if (is_late) test_ripple_near_zero(loop, rig);
      }
    }
  }
  puts("dead time: passed");
}
