// Checks NOTES.md's rule 8, that steps between moderate targets never overshoot the sensors' full scale.
// It tries drawn steps, and also searches for the worst ones.
#include "rig.h"

// Each target is held for at least this long, which is 3 ms on the fan.
#define LEAST_HOLD_CYCLES 60

// The speeds and targets at which a setup is never refused.
typedef struct {
  Setup setup;
  double top_speed, most_amps;
} SafeRange;

static SafeRange fans_range(bool is_late, bool cuts_quadrature_first, bool uses_speed) {
  return (SafeRange){{&fan, is_late, cuts_quadrature_first, uses_speed}, 2200, is_late ? 15 : 16};
}

static Amps toward(double radians_from_direct, double amps) {
  return (Amps){amps * cos(radians_from_direct), amps * sin(radians_from_direct)};
}

// ---- Drawn steps ----

#define DRAWS 1500

// Steps between five targets that the bus may or may not hold. Half are as large as the range allows,
// and half of the runs are at its top speed.
static void test_drawn_steps(SafeRange range) {
  for (int draw = 0; draw < DRAWS; draw++) {
    double speed = range.top_speed * fmax(-1, fmin(between(-2, 2), 1));
    Rig rig = start_at(range.setup, speed, between(0, TAU));
    for (int step = 0; step < 5; step++) {
      double amps = range.most_amps * fmin(between(0, 2), 1);
      Amps target = toward(between(0, TAU), amps);
      run(&rig, (int)(LEAST_HOLD_CYCLES * pow(10, between(0, 1))), target);
    }
  }
}

// The direct axis takes the whole circle while the fan is still settling into hard braking. From this
// angle, the peak lines up with a phase.
static void test_weakening_the_field_while_braking(bool cuts_quadrature_first) {
  Rig rig = start_at((Setup){&fan, .cuts_quadrature_first = cuts_quadrature_first}, 1310, 0.5);
  run(&rig, 200, (Amps){-15, 5.5});
  run(&rig, LEAST_HOLD_CYCLES, (Amps){3.4, -15.63});
  run(&rig, 1000, (Amps){-16, 0});
  expect_at(&rig, (Amps){-16, 0}, 0.1);
}

// ---- The search ----
// The peaks are too narrow for draws alone to find, and each band of speeds has its own, so this climbs
// from the best guess in each. Every target is as large as the range allows.

#define SPEED_BAND 100
#define GUESSES 300
#define CLIMBS 500

// The first target is held until it settles, and the others for the least time that's allowed.
#define TARGETS 3
static const int hold_cycles[TARGETS] = {200, LEAST_HOLD_CYCLES, LEAST_HOLD_CYCLES};

typedef struct {
  double speed;
  double directions[TARGETS];
  double peak_amps;
} Steps;

// This counts from target `first`, so that an earlier peak can't hide a later one from the search.
static double peak_amps(SafeRange range, const Steps *steps, int first) {
  Rig rig = start_at(range.setup, steps->speed, 0);
  double peak = 0;
  for (int i = 0; i < TARGETS; i++) {
    Response response = run(&rig, hold_cycles[i], toward(steps->directions[i], range.most_amps));
    if (i >= first) peak = fmax(peak, response.peak_amps);
  }
  return peak;
}

// Returns the worst steps that it finds in the band of speeds that starts at `low`.
static Steps climb(SafeRange range, Steps worst, double low, int first) {
  worst.speed = low;
  worst.peak_amps = 0;
  for (int try = 0; try < GUESSES + CLIMBS; try++) {
    Steps steps = worst;
    double reach = try < GUESSES ? 1 : pow(10, between(-2.5, -0.5));
    steps.speed = fmax(low, fmin(steps.speed + between(-4, 4) * reach * SPEED_BAND, low + SPEED_BAND));
    for (int i = 0; i < TARGETS; i++) {
      if (try < GUESSES || drand48() < 0.5) steps.directions[i] += between(-0.5, 0.5) * reach * TAU;
    }

    steps.peak_amps = peak_amps(range, &steps, first);
    if (steps.peak_amps > worst.peak_amps) worst = steps;
  }
  return worst;
}

static void test_worst_steps(SafeRange range) {
  // The step from rest is worst at the top speed.
  Steps worst = climb(range, (Steps){0}, range.top_speed - SPEED_BAND, 0);
  for (int speed = 0; speed < range.top_speed; speed += SPEED_BAND) {
    // The motor is the same either way round, so each band is searched in one drawn direction.
    Steps steps = climb(range, worst, drand48() < 0.5 ? speed : -speed - SPEED_BAND, TARGETS - 1);
    if (steps.peak_amps > worst.peak_amps) worst = steps;
  }

  print_setup(stdout, range.setup);
  printf(": %.2f A at %.0f rad/s, from", worst.peak_amps, worst.speed);
  for (int i = 0; i < TARGETS; i++) {
    Amps target = toward(worst.directions[i], range.most_amps);
    printf(" (%.1f, %.1f)", target.d, target.q);
  }
  puts("");

  if (worst.peak_amps >= range.setup.drive->full_scale_amps) {
    puts("overshoot: that passes full scale");
    exit(1);
  }
}

int main(void) {
  fill_sine_table(&sines);
  srand48(1);
  for (int uses_speed = 0; uses_speed <= 1; uses_speed++) {
    for (int is_late = 0; is_late <= 1; is_late++) {
      test_worst_steps(fans_range(is_late, false, uses_speed));
      test_worst_steps(fans_range(is_late, true, uses_speed));
    }
  }

  for (int cuts_quadrature_first = 0; cuts_quadrature_first <= 1; cuts_quadrature_first++) {
    for (int is_late = 0; is_late <= 1; is_late++) {
      test_drawn_steps(fans_range(is_late, cuts_quadrature_first, false));
      test_drawn_steps(fans_range(is_late, cuts_quadrature_first, true));
    }

    // The rule only speaks of the fan, so these ranges are the test's own.
    Setup late_pump = {&pump, .is_late = true, .cuts_quadrature_first = cuts_quadrature_first};
    test_drawn_steps((SafeRange){late_pump, 1000, 15});
    Setup late_joint = {&joint, .is_late = true, .cuts_quadrature_first = cuts_quadrature_first};
    test_drawn_steps((SafeRange){late_joint, 5000, 15});
    test_weakening_the_field_while_braking(cuts_quadrature_first);
  }
  puts("overshoot: passed");
}
