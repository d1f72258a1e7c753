// Drives the simulated motors through sensors that clip, and checks that the trip level stops them
// before the current runs away, and does nothing else.
#include <assert.h>
#include <string.h>

#include "rig.h"

#define DRAWS 2000

static const Ends amplifier = {-28800, 28800};
static const Ends converter = {-32768, 32752};

static Rig start_fan(Ends ends, uint16_t trip_level, double speed, bool is_late) {
  Rig rig = start_at((Setup){&fan, .is_late = is_late}, speed, 0);
  rig.sensors = two_sensors(ends);
  rig.state.trip_level = trip_level;
  return rig;
}

// Returns the most current on the way.
static double run_until_tripped(Rig rig, int most_cycles, Amps target) {
  double peak_amps = try_run(&rig, most_cycles, target).peak_amps;
  assert(rig.is_refused && rig.result.failed == foc_Fault_current_out_of_range);
  return peak_amps;
}

// README.md warns of this runaway.
static void test_amplifiers_end(double amps_d, bool is_late) {
  Rig unguarded = start_fan(amplifier, 0, 0, is_late);
  run(&unguarded, 20000, (Amps){amps_d, 0});
  assert(fabs(amps_from(&unguarded, (Amps){0, 0}) - 34.6) < 0.05);

  assert(run_until_tripped(start_fan(amplifier, 28800, 0, is_late), 30, (Amps){amps_d, 0}) <= 17.7);
}

static void test_converters_end(bool is_late) {
  Rig unguarded = start_fan(converter, 0, 0, is_late);
  assert(run(&unguarded, 20000, (Amps){20, 0}).peak_amps > 33);

  assert(run_until_tripped(start_fan(converter, 32752, 0, is_late), 60, (Amps){20, 0}) <= 20.1);
}

static void test_ordinary_run_is_unchanged(bool is_late) {
  Rig rig = start_fan(amplifier, 28800, 500, is_late), unguarded = start_fan(amplifier, 0, 500, is_late);
  for (int cycle = 0; cycle < 4000; cycle++) {
    run(&rig, 1, (Amps){0, 15});
    run(&unguarded, 1, (Amps){0, 15});
    assert(memcmp(&rig.result.ok, &unguarded.result.ok, sizeof rig.result.ok) == 0);
  }
}

static int32_t largest_current(foc_Inputs inputs) {
  return fmax(abs(inputs.current_a), fmax(abs(inputs.current_b), abs(inputs.current_c)));
}

// Draws two or three sensors that each have ends of their own, a level that README.md allows for
// them, and three targets of any size. Each cycle is judged by the motor's currents, and not by what
// the sensors made of them. Returns whether one was refused.
static bool test_drawn_sensors(const Drive *drive, double top_speed) {
  Sensors sensors = {.count = drand48() < 0.5 ? 2 : 3};
  int32_t nearest_end = foc_full_scale;
  for (int i = 0; i < sensors.count; i++) {
    Ends ends = {-between(20000, foc_full_scale), between(20000, foc_full_scale)};
    sensors.ends[i] = ends;
    nearest_end = fmin(nearest_end, fmin(-ends.low, ends.high));
  }

  Setup setup = {drive, .cuts_quadrature_first = drand48() < 0.5};
  uint16_t level = drand48() < 0.5 ? nearest_end : between(1, nearest_end);
  double rotor_angle = between(0, TAU);
  setup.is_late = drand48() < 0.5;
  Rig rig = start_at(setup, drand48() < 0.75 ? between(-top_speed, top_speed) : 0, rotor_angle);
  foc_State unguarded = rig.state;
  rig.sensors = sensors;
  rig.state.trip_level = level;

  Amps target = {0, 0};
  for (int cycle = 0; cycle < 300; cycle++) {
    if (cycle % 100 == 0) {
      double amps = between(0, drive->full_scale_amps), angle = between(0, TAU);
      target = (Amps){amps * cos(angle), amps * sin(angle)};
    }

    foc_Inputs actual = motor_sense(&rig.motor, target.d, target.q);
    actual.current_c = -actual.current_a - actual.current_b;  // The bench rounds each by itself.
    try_cycle(&rig, target);
    if (rig.is_refused != (largest_current(actual) >= level)) {
      fail(&rig, "with %d sensors and a level of %d, a phase of %d counts was %s", sensors.count, level,
           largest_current(actual), rig.is_refused ? "refused" : "driven");
    }
    if (rig.is_refused) return true;

    // Until then, the cycle is the one that perfect sensors would get with no level.
    foc_DutiesOrFault expected = foc_step(&unguarded, &actual, &sines);
    assert(expected.kind == foc_DutiesOrFault_ok);
    assert(memcmp(&rig.result.ok, &expected.ok, sizeof expected.ok) == 0);
    assert(rig.state.d.integral == unguarded.d.integral && rig.state.q.integral == unguarded.q.integral);
  }
  return false;
}

static void test_clipping_hides_no_current(const Drive *drive, double top_speed) {
  int refused = 0;
  for (int draw = 0; draw < DRAWS; draw++) refused += test_drawn_sensors(drive, top_speed);

  // The draws have to try both outcomes.
  assert(DRAWS * 0.2 < refused && refused < DRAWS * 0.8);
}

int main(void) {
  fill_sine_table(&sines);
  srand48(1);
  test_clipping_hides_no_current(&fan, 3000);
  test_clipping_hides_no_current(&pump, 1500);
  test_clipping_hides_no_current(&joint, 6000);
  for (int is_late = 0; is_late <= 1; is_late++) {
    test_amplifiers_end(18, is_late);
    test_amplifiers_end(-18, is_late);
    test_converters_end(is_late);
    test_ordinary_run_is_unchanged(is_late);
  }
  puts("trip level: passed");
}
