// Checks what the speed and its four settings do for the simulated motors. Each case also runs
// without the settings, to show that it needs them, and to keep README.md's figures true.
#include <assert.h>
#include <stdio.h>

#include "bench.h"

#define ANGLES 64
#define NEAR_AMPS 0.2

typedef struct {
  foc_State state;
  Motor motor;
} Rig;

typedef struct {
  bool cuts_quadrature_first;
  double angle;
} Start;

typedef struct {
  double peak_amps, peak_amps_d;
  int settling_cycles;  // From this cycle on, the currents were near their targets.
} Response;

static foc_I16Array256 sines;

static Rig without_speed(const Drive *drive, double speed, bool is_late, Start setup) {
  Rig rig = {tuned_state(drive), {.drive = drive, .angle = setup.angle, .speed = speed, .is_late = is_late}};
  rig.state.cuts_quadrature_first = setup.cuts_quadrature_first;
  return rig;
}

static Rig with_speed(Rig rig) {
  use_speed(&rig.state, rig.motor.drive, rig.motor.is_late);
  return rig;
}

static bool is_at(const Motor *motor, Amps amps, double tolerance) {
  return hypot(motor->amps_d - amps.d, motor->amps_q - amps.q) < tolerance;
}

static Response run(Rig *rig, int cycles, Amps target) {
  Motor *motor = &rig->motor;
  Response response = {0};
  for (int cycle = 1; cycle <= cycles; cycle++) {
    foc_Inputs inputs = motor_sense(motor, target.d, target.q);
    foc_DutiesOrFault result = foc_step(&rig->state, &inputs, &sines);
    assert(result.kind == foc_DutiesOrFault_ok);
    motor_drive(motor, result.ok.a, result.ok.b, result.ok.c);

    response.peak_amps = fmax(response.peak_amps, hypot(motor->amps_d, motor->amps_q));
    response.peak_amps_d = fmax(response.peak_amps_d, fabs(motor->amps_d));
    if (!is_at(motor, target, NEAR_AMPS)) response.settling_cycles = cycle + 1;
  }
  return response;
}

static void test_fans_settings(void) {
  foc_State state = tuned_state(&fan);
  use_speed(&state, &fan, true);
  assert(state.delay == 384 && state.flux == 2377383);
  assert(state.inductance_d == 3566075 && state.inductance_q == 3566075);
  assert(state.d.clamp == 65535 && state.q.clamp == 65535);
  assert(speed_to_counts(&fan, 1200) == 626);
}

static Response reverse_torque(Rig rig, double amps) {
  run(&rig, 600, (Amps){0, amps});
  return run(&rig, 600, (Amps){0, -amps});
}

static void test_reversing_the_fan(Start setup) {
  Rig rig = without_speed(&fan, 1200, true, setup);
  Response before = reverse_torque(rig, 5), after = reverse_torque(with_speed(rig), 5);
  assert(before.peak_amps_d > 1.9 && before.settling_cycles > 80);
  assert(after.peak_amps_d <= 0.55 && after.settling_cycles <= 12);
}

static void test_reversing_the_pump(Start setup) {
  Rig rig = without_speed(&pump, 800, true, setup);
  assert(reverse_torque(rig, 8).peak_amps_d > 6.8);
  assert(reverse_torque(with_speed(rig), 8).peak_amps_d <= 1.8);
}

static void test_starting_on_a_spinning_fan(bool is_late, Start setup) {
  Rig before = without_speed(&fan, 1500, is_late, setup), after = with_speed(before);
  assert(run(&before, 600, (Amps){0, 0}).peak_amps > (is_late ? 3.2 : 2.9));
  assert(run(&after, 600, (Amps){0, 0}).peak_amps < (is_late ? 1.1 : 0.1));
}

static void test_small_motor(Start setup) {
  Rig before = without_speed(&small_motor, 12000, true, setup), after = with_speed(before);
  run(&before, 2000, (Amps){0, 0});
  run(&before, 2000, (Amps){0, 5});
  assert(is_at(&before.motor, (Amps){-7, -27}, 0.5));

  run(&after, 2000, (Amps){0, 0});
  assert(run(&after, 2000, (Amps){0, 5}).settling_cycles <= 40);
}

// README.md warns of this stall. The weakened field induces far less than the flux alone says, and
// the quadrature integrator reaches its clamp before it has made up for that.
static void test_flux_without_inductances(Start setup, uint16_t clamp, double speed, double stuck_amps_q) {
  Amps target = {-12, 0};
  Rig rig = with_speed(without_speed(&fan, speed, true, setup));
  rig.state.d.clamp = rig.state.q.clamp = clamp;
  Rig flux_only = rig;
  flux_only.state.inductance_d = flux_only.state.inductance_q = 0;
  run(&flux_only, 2000, target);
  assert(is_at(&flux_only.motor, (Amps){-12, stuck_amps_q}, 0.05));
  assert(flux_only.state.q.integral == -(int64_t)clamp * foc_unit_gain);

  run(&rig, 1000, target);
  assert(is_at(&rig.motor, target, 0.05));
}

int main(void) {
  fill_sine_table(&sines);
  test_fans_settings();
  for (int cuts_quadrature_first = 0; cuts_quadrature_first <= 1; cuts_quadrature_first++) {
    for (int i = 0; i < ANGLES; i++) {
      Start setup = {cuts_quadrature_first, TAU * i / ANGLES};
      test_reversing_the_fan(setup);
      test_reversing_the_pump(setup);
      test_starting_on_a_spinning_fan(false, setup);
      test_starting_on_a_spinning_fan(true, setup);
      test_small_motor(setup);
      test_flux_without_inductances(setup, foc_max_voltage, 3000, 2.25);
      test_flux_without_inductances(setup, UINT16_MAX, 5000, 2.39);
    }
  }
  puts("speed: passed");
}
