// Lets the library and the floating-point model each drive a simulated motor. The two motors have
// to behave alike, and the library's has to do what it's asked.
#include <assert.h>
#include <stdio.h>

#include "model.h"

// The sensor's own step is 0.01 A.
#define NEAR_AMPS 0.03
#define ROUGH_AMPS 0.1

typedef struct {
  foc_State state;
  Model model;
  Motor motor, model_motor;
  double allowed_gap_amps;  // Between the two motors.
  double peak_amps;
} Pair;

static foc_I16Array256 sines;

static Pair start(double speed, bool cuts_quadrature_first) {
  foc_State state = tuned_state(&fan);
  state.cuts_quadrature_first = cuts_quadrature_first;
  Motor motor = {.drive = &fan, .angle = 1, .speed = speed};
  return (Pair){state, model_of(state), motor, motor, NEAR_AMPS, 0};
}

static bool is_near(double amps, double wanted) { return fabs(amps - wanted) < NEAR_AMPS; }

static void run(Pair *pair, int cycles, double amps_d, double amps_q) {
  for (int cycle = 0; cycle < cycles; cycle++) {
    foc_Inputs inputs = motor_sense(&pair->motor, amps_d, amps_q);
    foc_DutiesOrFault result = foc_step(&pair->state, &inputs, &sines);
    assert(result.kind == foc_DutiesOrFault_ok);
    motor_drive(&pair->motor, result.ok.a, result.ok.b, result.ok.c);
    pair->peak_amps = fmax(pair->peak_amps, hypot(pair->motor.amps_d, pair->motor.amps_q));

    ModelOutput output = model_step(&pair->model, motor_sense(&pair->model_motor, amps_d, amps_q));
    motor_drive(&pair->model_motor, output.duties[0], output.duties[1], output.duties[2]);

    assert(fabs(pair->motor.amps_d - pair->model_motor.amps_d) < pair->allowed_gap_amps);
    assert(fabs(pair->motor.amps_q - pair->model_motor.amps_q) < pair->allowed_gap_amps);
  }
}

static void expect_currents(const Pair *pair, double amps_d, double amps_q) {
  assert(is_near(pair->motor.amps_d, amps_d) && is_near(pair->motor.amps_q, amps_q));
}

static void test_steps_settle(double speed, bool cuts_quadrature_first) {
  Pair pair = start(speed, cuts_quadrature_first);
  run(&pair, 300, 0, 5);
  expect_currents(&pair, 0, 5);
  run(&pair, 300, -4, -3);
  expect_currents(&pair, -4, -3);
}

// At this speed, the bus can drive 5 A of quadrature current.
static void test_saturation(double wanted_amps_q, bool cuts_quadrature_first) {
  Pair pair = start(1400, cuts_quadrature_first);
  run(&pair, 20000, 0, wanted_amps_q);

  // With the angle kept, the direct axis only holds its current if the excess is moderate.
  if (cuts_quadrature_first || wanted_amps_q <= 8) expect_currents(&pair, 0, 5);

  // After a second of that, it's back on target in 10 ms.
  run(&pair, 200, 0, 2);
  expect_currents(&pair, 0, 2);
}

static void expect_roughly(const Pair *pair, double amps_d, double amps_q) {
  assert(fabs(pair->motor.amps_d - amps_d) < ROUGH_AMPS);
  assert(fabs(pair->motor.amps_q - amps_q) < ROUGH_AMPS);
}

// Asks for more than the bus can hold for 0.2 s, and then lets go for 20 ms. Returns the largest
// current on the way.
static double test_letting_go(Pair pair, double wanted_d, double wanted_q, double held_d,
                              double held_q) {
  run(&pair, 600, wanted_d, 0);
  run(&pair, 4000, wanted_d, wanted_q);
  expect_roughly(&pair, held_d, held_q);
  run(&pair, 400, wanted_d, 0);
  expect_roughly(&pair, wanted_d, 0);
  return pair.peak_amps;
}

static void test_hard_braking(void) {
  assert(test_letting_go(start(1600, true), 0, -12, -0.4, -12.3) <= 13);
  assert(test_letting_go(start(-1600, true), 0, 12, -0.4, 12.3) <= 13);
  test_letting_go(start(2200, true), -6, -14, -10.6, -13.6);
}

static void test_hard_driving(void) {
  test_letting_go(start(1400, true), 0, 18, 0, 5.0);
  test_letting_go(start(2200, true), -6, 10, -6.0, 4.2);
}

// At this speed, the magnets alone make more voltage than the bus has.
static void test_too_fast_to_hold_no_current(void) {
  Pair pair = start(1900, true);
  run(&pair, 5000, 0, 0);
  expect_roughly(&pair, -0.5, -2.8);
  assert(pair.peak_amps <= 7);
}

// Holds one pair of targets for 0.2 s, and then gives the motor 50 ms to reach another.
static void test_follows(Pair pair, double first_d, double first_q, double then_d, double then_q) {
  run(&pair, 4000, first_d, first_q);
  run(&pair, 1000, then_d, then_q);
  expect_currents(&pair, then_d, then_q);
}

static void test_leaving_saturation(bool cuts_quadrature_first) {
  test_follows(start(1600, cuts_quadrature_first), 0, -12, 0, -10);
  test_follows(start(-1600, cuts_quadrature_first), 0, 12, 0, 10);
  test_follows(start(3000, cuts_quadrature_first), -14, -10, -6, 0);
  test_follows(start(1900, cuts_quadrature_first), -3.5, 2, -10, 6.6);

  // A direct target that reverses the magnets' field can stall the motor, but only until it's raised.
  // On the way, serving the direct axis first gives it nearly the whole circle, where the edge
  // magnifies rounding.
  Pair reversed = start(2200, cuts_quadrature_first);
  if (cuts_quadrature_first) reversed.allowed_gap_amps = ROUGH_AMPS;
  test_follows(reversed, -15, 10, -6, 0);
}

static void test_direct_axis_wins_while_driving(bool cuts_quadrature_first) {
  Pair pair = start(1400, cuts_quadrature_first);
  run(&pair, 4000, 0, 12);
  expect_currents(&pair, 0, 5);
  run(&pair, 1000, 0, 4.5);
  expect_currents(&pair, 0, 4.5);
}

static void test_weakening_the_field_ends_braking(bool cuts_quadrature_first) {
  Pair pair = start(1900, cuts_quadrature_first);
  run(&pair, 4000, 0, 0);
  run(&pair, 1000, -2, 0);
  expect_currents(&pair, -2, 0);
  assert(pair.peak_amps <= 7);
}

int main(void) {
  fill_sine_table(&sines);
  for (int cuts_quadrature_first = 0; cuts_quadrature_first <= 1; cuts_quadrature_first++) {
    test_steps_settle(0, cuts_quadrature_first);
    test_steps_settle(900, cuts_quadrature_first);
    test_steps_settle(-900, cuts_quadrature_first);
    test_saturation(8, cuts_quadrature_first);
    test_saturation(18, cuts_quadrature_first);
    test_leaving_saturation(cuts_quadrature_first);
    test_direct_axis_wins_while_driving(cuts_quadrature_first);
    test_weakening_the_field_ends_braking(cuts_quadrature_first);
  }
  test_hard_driving();
  test_hard_braking();
  test_too_fast_to_hold_no_current();
  puts("closed loop: passed");
}
