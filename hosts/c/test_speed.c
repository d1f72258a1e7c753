// Checks what the speed does for the simulated motors, with the delay and the motor's data. Each case
// also runs with no speed, to show that it needs it.
#include <assert.h>

#include "rig.h"

#define ANGLES 64

static Setup with_speed(Setup setup) {
  setup.uses_speed = true;
  return setup;
}

// README.md gives these.
static void test_fans_settings(void) {
  foc_State state = tuned_state(&fan);
  use_speed(&state, &fan, true);
  assert(state.delay == 384 && state.flux == 2377383);
  assert(state.inductance_d == 3566075 && state.inductance_q == 3566075);
  assert(state.d.clamp == 65535 && state.q.clamp == 65535);
  assert(speed_to_counts(&fan, 1200) == 626);
}

static Response reverse_torque(Rig rig, double amps) {
  run(&rig, 600, (Amps){0, amps});
  return run(&rig, 600, (Amps){0, -amps});
}

static void test_reversing_the_fan(bool cuts_quadrature_first, double angle) {
  Setup setup = {&fan, .is_late = true, .cuts_quadrature_first = cuts_quadrature_first};
  Response before = reverse_torque(start_at(setup, 1200, angle), 5);
  Response after = reverse_torque(start_at(with_speed(setup), 1200, angle), 5);
  assert(before.peak_amps_d > 1.9 && before.settling_cycles > 80);
  assert(after.peak_amps_d <= 0.55 && after.settling_cycles <= 12);
}

static void test_reversing_the_pump(bool cuts_quadrature_first, double angle) {
  Setup setup = {&pump, .is_late = true, .cuts_quadrature_first = cuts_quadrature_first};
  assert(reverse_torque(start_at(setup, 800, angle), 8).peak_amps_d > 6.8);
  assert(reverse_torque(start_at(with_speed(setup), 800, angle), 8).peak_amps_d <= 1.8);
}

static void test_starting_on_a_spinning_fan(bool is_late, bool cuts_quadrature_first, double angle) {
  Setup setup = {&fan, is_late, .cuts_quadrature_first = cuts_quadrature_first};
  Rig before = start_at(setup, 1500, angle), after = start_at(with_speed(setup), 1500, angle);
  assert(run(&before, 600, (Amps){0, 0}).peak_amps > (is_late ? 3.2 : 2.9));
  assert(run(&after, 600, (Amps){0, 0}).peak_amps < (is_late ? 1.1 : 0.1));
}

static void test_small_motor(bool cuts_quadrature_first, double angle) {
  Setup setup = {&small_motor, .is_late = true, .cuts_quadrature_first = cuts_quadrature_first};
  Rig before = start_at(setup, 12000, angle), after = start_at(with_speed(setup), 12000, angle);
  run(&before, 2000, (Amps){0, 0});
  run(&before, 2000, (Amps){0, 5});
  expect_at(&before, (Amps){-7, -27}, 0.5);

  run(&after, 2000, (Amps){0, 0});
  assert(run(&after, 2000, (Amps){0, 5}).settling_cycles <= 40);
}

// README.md warns of this stall. The weakened field induces far less than the flux alone says, and
// the quadrature integrator reaches its clamp before it has made up for that.
static void test_flux_without_inductances(bool cuts_quadrature_first, double angle, uint16_t clamp,
                                          double speed, double stuck_amps_q) {
  Amps target = {-12, 0};
  Setup setup = {&fan, .is_late = true, .cuts_quadrature_first = cuts_quadrature_first, .uses_speed = true};
  Rig rig = start_at(setup, speed, angle);
  rig.state.d.clamp = rig.state.q.clamp = clamp;
  Rig flux_only = rig;
  flux_only.state.inductance_d = flux_only.state.inductance_q = 0;
  run(&flux_only, 2000, target);
  expect_at(&flux_only, (Amps){-12, stuck_amps_q}, 0.05);
  assert(flux_only.state.q.integral == -(int64_t)clamp * foc_unit_gain);

  run(&rig, 1000, target);
  expect_at(&rig, target, 0.05);
}

static Rig brake_pump_with_data_off(Setup setup, uint16_t clamp, Amps target) {
  Rig rig = start(setup, 0);
  rig.state.d.clamp = rig.state.q.clamp = clamp;
  rig.state.flux *= 1.2;
  rig.state.inductance_d *= 0.8;
  rise_to(&rig, 4000, 20000, target);
  run(&rig, 20000, target);
  return rig;
}

// The integrators make up for data that's off, but only as far as their clamps allow. With the lower
// clamps, the pump drives when it's asked to brake.
static void test_pump_with_data_off(bool is_late, bool cuts_quadrature_first) {
  Setup setup = {&pump, is_late, cuts_quadrature_first, .uses_speed = true};
  Amps target = {-24, -2};
  Rig advised = brake_pump_with_data_off(setup, UINT16_MAX, target);
  expect_at(&advised, target, 0.03);

  Rig clamped = brake_pump_with_data_off(setup, foc_max_voltage, target);
  expect_at(&clamped, (Amps){-24, 0.48}, 0.03);
}

int main(void) {
  fill_sine_table(&sines);
  test_fans_settings();
  for (int cuts_quadrature_first = 0; cuts_quadrature_first <= 1; cuts_quadrature_first++) {
    for (int i = 0; i < ANGLES; i++) {
      double angle = TAU * i / ANGLES;
      test_reversing_the_fan(cuts_quadrature_first, angle);
      test_reversing_the_pump(cuts_quadrature_first, angle);
      test_starting_on_a_spinning_fan(false, cuts_quadrature_first, angle);
      test_starting_on_a_spinning_fan(true, cuts_quadrature_first, angle);
      test_small_motor(cuts_quadrature_first, angle);
      test_flux_without_inductances(cuts_quadrature_first, angle, foc_max_voltage, 3000, 2.25);
      test_flux_without_inductances(cuts_quadrature_first, angle, UINT16_MAX, 5000, 2.39);
    }
    test_pump_with_data_off(false, cuts_quadrature_first);
    test_pump_with_data_off(true, cuts_quadrature_first);
  }
  puts("speed: passed");
}
