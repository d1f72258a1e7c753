// Checks the fan's part of NOTES.md's rule 7. It drives and brakes a motor at drawn speeds and currents,
// and checks that it returns once it's asked for currents that the bus can hold. The motor's own
// equations say which those are, so this shares no rule with the library or the model.
#include <assert.h>

#include "rig.h"

#define DRAWS 1500

// A target may need this much of the bus. The motor has 50 ms on the fan, or 100 ms on the pump, to
// come this near it.
#define MOST_SHARE 0.98
#define RETURN_CYCLES 1000
#define NEAR_AMPS 0.1

// With the speed, the flux and each inductance may be this far off.
#define DATA_ERROR 0.2

// The speeds and targets to which a setup returns.
typedef struct {
  Setup setup;
  double top_speed, most_amps, lowest_amps_d;
  // The share of trials that must end with no refusal. Their first targets may be beyond full scale.
  double least_finished;
} ReturnRange;

static ReturnRange fans_range(Setup setup) {
  bool stalls_sooner = setup.is_late && setup.cuts_quadrature_first && !setup.uses_speed;
  return (ReturnRange){setup, 3000, 17, stalls_sooner ? -12 : -13, 0.75};
}

// Half of these are as far off as the rule allows.
static uint32_t misjudged(uint32_t setting) {
  return setting * (1 + DATA_ERROR * fmax(-1, fmin(between(-2, 2), 1)));
}

// Draws a speed, and a target that's in the range and needs at least `least_share` of the bus.
static Amps any_target_in(ReturnRange range, double least_share, double *speed) {
  for (;;) {
    *speed = between(-range.top_speed, range.top_speed);
    Amps target = {between(range.lowest_amps_d, range.most_amps), between(-range.most_amps, range.most_amps)};
    double share = bus_share(range.setup.drive, *speed, target);
    if (hypot(target.d, target.q) <= range.most_amps && least_share <= share && share <= MOST_SHARE) {
      return target;
    }
  }
}

// Asks for up to three targets of any size, for 1 to 2,000 cycles each, and then for one in the range.
// Returns false if a cycle is refused, which the rule allows.
static bool test_returns_from_anywhere(ReturnRange range, double least_share) {
  double speed;
  Amps target = any_target_in(range, least_share, &speed);
  Rig rig = start_at(range.setup, speed, between(0, TAU));
  if (range.setup.uses_speed) {
    rig.state.flux = misjudged(rig.state.flux);
    rig.state.inductance_d = misjudged(rig.state.inductance_d);
    rig.state.inductance_q = misjudged(rig.state.inductance_q);
  }

  for (int targets = (int)between(1, 4); targets > 0; targets--) {
    Amps earlier = any_target(range.setup.drive);
    try_run(&rig, (int)pow(2000, between(0, 1)), earlier);
  }

  try_run(&rig, RETURN_CYCLES, target);
  if (!rig.is_refused) expect_at(&rig, target, NEAR_AMPS);
  return !rig.is_refused;
}

static void test_drawn_trials(ReturnRange range, double least_share) {
  int finished = 0;
  for (int draw = 0; draw < DRAWS; draw++) finished += test_returns_from_anywhere(range, least_share);

  // Refusing is no way to pass. Only the largest targets should overshoot full scale.
  assert(finished > DRAWS * range.least_finished);
}

// Stalls gather at the edge of the circle, so half of the targets are drawn there.
static void test_range(ReturnRange range) {
  test_drawn_trials(range, 0);
  test_drawn_trials(range, 0.95);
}

// Tries each corner of the data's errors, at the lowest direct target.
static void test_worst_data_at(Setup setup, uint16_t clamp, double speed, double amps_q) {
  static const double factors[] = {1 - DATA_ERROR, 1 + DATA_ERROR};
  Amps target = {fans_range(setup).lowest_amps_d, amps_q};
  assert(bus_share(&fan, speed, target) <= MOST_SHARE);
  for (int corner = 0; corner < 8; corner++) {
    Rig rig = start_at(setup, speed, between(0, TAU));
    rig.state.d.clamp = rig.state.q.clamp = clamp;
    rig.state.flux *= factors[corner & 1];
    rig.state.inductance_d *= factors[corner >> 1 & 1];
    rig.state.inductance_q *= factors[corner >> 2];
    run(&rig, 4000, (Amps){target.d, 10});
    run(&rig, RETURN_CYCLES, target);
    expect_at(&rig, target, NEAR_AMPS);
  }
}

// The integrators have to make up for data that's off. At the top speed, hard braking takes the
// quadrature one to within 3% of `foc_max_voltage`.
static void test_worst_data(Setup setup, uint16_t clamp) {
  double top_speed = fans_range(setup).top_speed;
  test_worst_data_at(setup, clamp, top_speed, -10.15);
  test_worst_data_at(setup, clamp, top_speed, -4);  // With no speed, test_known_misses.c stalls here.
  test_worst_data_at(setup, clamp, -top_speed, -4.5);
}

int main(void) {
  fill_sine_table(&sines);
  srand48(1);
  for (int cuts_quadrature_first = 0; cuts_quadrature_first <= 1; cuts_quadrature_first++) {
    for (int is_late = 0; is_late <= 1; is_late++) {
      Setup no_speed = {&fan, is_late, cuts_quadrature_first, .uses_speed = false};
      Setup with_speed = {&fan, is_late, cuts_quadrature_first, .uses_speed = true};
      test_range(fans_range(no_speed));
      test_range(fans_range(with_speed));
      test_worst_data(with_speed, UINT16_MAX);
      test_worst_data(with_speed, foc_max_voltage);
    }

    // That part of the rule only speaks of the fan, so these ranges are the test's own.
    Setup late_pump = {&pump, .is_late = true, .cuts_quadrature_first = cuts_quadrature_first};
    test_range((ReturnRange){late_pump, 1500, 25, -25, 0.6});
    Setup late_joint = {&joint, .is_late = true, .cuts_quadrature_first = cuts_quadrature_first};
    test_range((ReturnRange){late_joint, 6000, 21, -21, 0.6});
  }
  puts("recovery: passed");
}
