// Lets the library and the floating-point model each drive a simulated motor. The two motors have
// to behave alike, and the library's has to do what it's asked.
#include <assert.h>
#include <stdio.h>

#include "model.h"

typedef struct {
  foc_State state;
  Model model;
  Motor motor, model_motor;
} Pair;

static foc_I16Array256 sines;

static Pair start(double speed, bool cuts_quadrature_first) {
  foc_State state = tuned_state();
  state.cuts_quadrature_first = cuts_quadrature_first;
  Motor motor = {.angle = 1, .speed = speed};
  return (Pair){state, model_of(state), motor, motor};
}

// The sensor's own step is 0.01 A.
static bool is_near(double amps, double wanted) { return fabs(amps - wanted) < 0.03; }

static void run(Pair *pair, int cycles, double amps_d, double amps_q) {
  for (int cycle = 0; cycle < cycles; cycle++) {
    foc_Inputs inputs = motor_sense(&pair->motor, amps_d, amps_q);
    foc_DutiesOrFault result = foc_step(&pair->state, &inputs, &sines);
    assert(result.kind == foc_DutiesOrFault_ok);
    motor_drive(&pair->motor, result.ok.a, result.ok.b, result.ok.c);

    ModelOutput output = model_step(&pair->model, motor_sense(&pair->model_motor, amps_d, amps_q));
    motor_drive(&pair->model_motor, output.duties[0], output.duties[1], output.duties[2]);

    assert(is_near(pair->motor.amps_d, pair->model_motor.amps_d));
    assert(is_near(pair->motor.amps_q, pair->model_motor.amps_q));
  }
}

static void expect_currents(const Pair *pair, double amps_d, double amps_q) {
  assert(is_near(pair->motor.amps_d, amps_d) && is_near(pair->motor.amps_q, amps_q));
}

static void test_steps_settle(double speed, bool cuts_quadrature_first) {
  Pair pair = start(speed, cuts_quadrature_first);
  run(&pair, 300, 0, 5);
  expect_currents(&pair, 0, 5);
  run(&pair, 300, -4, -3);
  expect_currents(&pair, -4, -3);
}

// At this speed, the bus can drive 5 A of quadrature current.
static void test_saturation(double wanted_amps_q, bool cuts_quadrature_first) {
  Pair pair = start(1400, cuts_quadrature_first);
  run(&pair, 20000, 0, wanted_amps_q);

  // With the angle kept, the direct axis only holds its current if the excess is moderate.
  if (cuts_quadrature_first || wanted_amps_q <= 8) expect_currents(&pair, 0, 5);

  // After a second of that, it's back on target in 10 ms.
  run(&pair, 200, 0, 2);
  expect_currents(&pair, 0, 2);
}

int main(void) {
  fill_sine_table(&sines);
  for (int cuts_quadrature_first = 0; cuts_quadrature_first <= 1; cuts_quadrature_first++) {
    test_steps_settle(0, cuts_quadrature_first);
    test_steps_settle(900, cuts_quadrature_first);
    test_steps_settle(-900, cuts_quadrature_first);
    test_saturation(8, cuts_quadrature_first);
    test_saturation(18, cuts_quadrature_first);
  }
  puts("closed loop: passed");
}
