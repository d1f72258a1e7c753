// Lets the library and the floating-point model each drive a simulated motor. The two motors have
// to behave alike, and the library's has to do what it's asked.
#include <assert.h>

#include "rig.h"

// The sensor's own step is 0.01 A.
#define NEAR_AMPS 0.03
#define ROUGH_AMPS 0.1

// The model doesn't round its duty cycles to ticks, and a late timer damps that difference less.
#define LATE_GAP_AMPS 0.05

typedef struct {
  Rig library, model;
  double allowed_gap_amps;  // Between the two motors.
  double peak_amps;  // Of the library's, since the start.
} Pair;

static const Setup quadrature_cut = {.drive = &fan, .cuts_quadrature_first = true};

static Pair start_pair(Setup setup, double speed) {
  Rig rig = start(setup, speed);
  return (Pair){rig, with_model(rig), setup.is_late ? LATE_GAP_AMPS : NEAR_AMPS, 0};
}

static bool is_near(const Rig *rig, double amps_d, double amps_q, double on_each_axis) {
  return fabs(rig->motor.amps_d - amps_d) < on_each_axis && fabs(rig->motor.amps_q - amps_q) < on_each_axis;
}

static void run_pair(Pair *pair, int cycles, double amps_d, double amps_q) {
  Amps target = {amps_d, amps_q};
  const Motor *modeled = &pair->model.motor;
  for (int cycle = 0; cycle < cycles; cycle++) {
    pair->peak_amps = fmax(pair->peak_amps, run(&pair->library, 1, target).peak_amps);
    run(&pair->model, 1, target);
    if (!is_near(&pair->library, modeled->amps_d, modeled->amps_q, pair->allowed_gap_amps)) {
      fail(&pair->library, "the model's motor is at (%.3f, %.3f)", modeled->amps_d, modeled->amps_q);
    }
  }
}

static void expect_currents(const Pair *pair, double amps_d, double amps_q) {
  assert(is_near(&pair->library, amps_d, amps_q, NEAR_AMPS));
}

static void expect_roughly(const Pair *pair, double amps_d, double amps_q) {
  assert(is_near(&pair->library, amps_d, amps_q, ROUGH_AMPS));
}

static void test_steps_settle(double speed, Setup setup) {
  Pair pair = start_pair(setup, speed);
  run_pair(&pair, 300, 0, 5);
  expect_currents(&pair, 0, 5);
  run_pair(&pair, 300, -4, -3);
  expect_currents(&pair, -4, -3);
}

// At this speed, the bus can drive 5 A of quadrature current.
static void test_saturation(double wanted_amps_q, Setup setup) {
  Pair pair = start_pair(setup, 1400);
  run_pair(&pair, 20000, 0, wanted_amps_q);

  // With the angle kept, the direct axis only holds its current if the excess is moderate.
  if (setup.cuts_quadrature_first || wanted_amps_q <= 8) expect_currents(&pair, 0, 5);

  // After a second of that, it's back on target in 10 ms.
  run_pair(&pair, 200, 0, 2);
  expect_currents(&pair, 0, 2);
}

// Asks for more than the bus can hold for 0.2 s, and then lets go for 20 ms. Returns the largest
// current on the way.
static double test_letting_go(Pair pair, double wanted_d, double wanted_q, double held_d,
                              double held_q) {
  run_pair(&pair, 600, wanted_d, 0);
  run_pair(&pair, 4000, wanted_d, wanted_q);
  expect_roughly(&pair, held_d, held_q);
  run_pair(&pair, 400, wanted_d, 0);
  expect_roughly(&pair, wanted_d, 0);
  return pair.peak_amps;
}

static void test_hard_braking(void) {
  assert(test_letting_go(start_pair(quadrature_cut, 1600), 0, -12, -0.4, -12.3) <= 13);
  assert(test_letting_go(start_pair(quadrature_cut, -1600), 0, 12, -0.4, 12.3) <= 13);
  test_letting_go(start_pair(quadrature_cut, 2200), -6, -14, -10.6, -13.6);
}

static void test_hard_driving(void) {
  test_letting_go(start_pair(quadrature_cut, 1400), 0, 18, 0, 5.0);
  test_letting_go(start_pair(quadrature_cut, 2200), -6, 10, -6.0, 4.2);
}

// At this speed, the magnets alone make more voltage than the bus has.
static void test_too_fast_to_hold_no_current(void) {
  Pair pair = start_pair(quadrature_cut, 1900);
  run_pair(&pair, 5000, 0, 0);
  expect_roughly(&pair, -0.5, -2.8);
  assert(pair.peak_amps <= 7);
}

// Holds one pair of targets for 0.2 s, and then gives the motor 50 ms to reach another.
static void test_follows(Pair pair, double first_d, double first_q, double then_d, double then_q) {
  run_pair(&pair, 4000, first_d, first_q);
  run_pair(&pair, 1000, then_d, then_q);
  expect_currents(&pair, then_d, then_q);
}

static void test_leaving_saturation(Setup setup) {
  test_follows(start_pair(setup, 1600), 0, -12, 0, -10);
  test_follows(start_pair(setup, -1600), 0, 12, 0, 10);
  test_follows(start_pair(setup, 3000), -14, -10, -6, 0);
  test_follows(start_pair(setup, 1900), -3.5, 2, -10, 6.6);

  // A direct target that reverses the magnets' field can stall the motor, but only until it's raised.
  // On the way, serving the direct axis first gives it nearly the whole circle, where the edge
  // magnifies rounding. One step of the sensor there is worth 0.075 A of quadrature current.
  Pair reversed = start_pair(setup, 2200);
  if (setup.cuts_quadrature_first) reversed.allowed_gap_amps = setup.is_late ? 0.15 : ROUGH_AMPS;

  // With the feed-forward and a late timer, each motor ripples by 0.3 A there, out of step with the other.
  if (setup.cuts_quadrature_first && setup.is_late && setup.uses_speed) reversed.allowed_gap_amps = 0.3;
  test_follows(reversed, -15, 10, -6, 0);
}

static void test_direct_axis_wins_while_driving(Setup setup) {
  Pair pair = start_pair(setup, 1400);
  run_pair(&pair, 4000, 0, 12);

  // A late timer takes more direct voltage, unless the loop turns ahead. With the angle kept, winning it
  // here would take a request beyond the whole circle, where the direct integrator stops.
  if (setup.is_late && !setup.cuts_quadrature_first && !setup.uses_speed) {
    expect_currents(&pair, 0.48, 4.45);
  } else {
    expect_currents(&pair, 0, 5);
  }

  run_pair(&pair, 1000, 0, 4.5);
  expect_currents(&pair, 0, 4.5);
}

static void test_weakening_the_field_ends_braking(Setup setup) {
  Pair pair = start_pair(setup, 1900);
  run_pair(&pair, 4000, 0, 0);
  run_pair(&pair, 1000, -2, 0);
  expect_currents(&pair, -2, 0);
  assert(pair.peak_amps <= 7);
}

static void test_fan(Setup setup) {
  test_steps_settle(0, setup);
  test_steps_settle(900, setup);
  test_steps_settle(-900, setup);
  test_saturation(8, setup);
  test_saturation(18, setup);
  test_leaving_saturation(setup);
  test_direct_axis_wins_while_driving(setup);
  test_weakening_the_field_ends_braking(setup);
}

// Steps within the bus, drives beyond it and lets go, on a motor whose gains and period aren't the
// fan's. In saturation nothing corrects the rounding, so the motors may part by the current that
// two ticks drive through the winding.
static void test_other_motor(double speed, Setup setup) {
  const Drive *drive = setup.drive;
  Amps too_much = {0, copysign(15, speed)};
  assert(bus_share(drive, speed, too_much) > 1);

  Pair pair = start_pair(setup, speed);
  pair.allowed_gap_amps += 2 * drive->bus_volts / drive->period_ticks / drive->ohms;
  run_pair(&pair, 1000, 0, 5);
  expect_roughly(&pair, 0, 5);
  run_pair(&pair, 1000, -4, -3);
  expect_roughly(&pair, -4, -3);

  run_pair(&pair, 4000, too_much.d, too_much.q);
  const Motor *motor = &pair.library.motor;
  assert(bus_share(drive, speed, (Amps){motor->amps_d, motor->amps_q}) > 0.98);
  run_pair(&pair, 1000, 0, 0);
  expect_roughly(&pair, 0, 0);
}

static void test_motors(bool is_late, bool cuts_quadrature_first, bool uses_speed) {
  test_fan((Setup){&fan, is_late, cuts_quadrature_first, uses_speed});
  for (int direction = -1; direction <= 1; direction += 2) {
    test_other_motor(direction * 900, (Setup){&pump, is_late, cuts_quadrature_first, uses_speed});
    test_other_motor(direction * 5000, (Setup){&joint, is_late, cuts_quadrature_first, uses_speed});
    if (uses_speed) {
      test_other_motor(direction * 13000, (Setup){&small_motor, is_late, cuts_quadrature_first, uses_speed});
    }
  }
}

int main(void) {
  fill_sine_table(&sines);
  for (int is_late = 0; is_late <= 1; is_late++) {
    for (int cuts_quadrature_first = 0; cuts_quadrature_first <= 1; cuts_quadrature_first++) {
      test_motors(is_late, cuts_quadrature_first, false);
      test_motors(is_late, cuts_quadrature_first, true);
    }
  }
  test_hard_driving();
  test_hard_braking();
  test_too_fast_to_hold_no_current();
  puts("closed loop: passed");
}
