// Searches for the targets that drive the simulated motor's current highest, within the limits of
// NOTES.md's rule 8. The peaks are too narrow for draws alone to find, and each range of speeds has
// its own, so this climbs from the best draw in each. Every target is as large as the rule allows.
#include <stdio.h>
#include <stdlib.h>

#include "bench.h"

#define TOP_SPEED 2200
#define SPEED_BAND 100

// The first target is held until it settles, and the others for 3 ms, the least that's allowed.
#define TARGETS 3
static const int hold_cycles[TARGETS] = {200, 60, 60};

#define DRAWS 300
#define CLIMBS 500

typedef struct {
  bool is_late, cuts_quadrature_first, uses_speed;
  double amps, speed;
  double directions[TARGETS];  // Radians from the direct axis.
  double peak_amps;
} Run;

static foc_I16Array256 sines;

static double between(double low, double high) { return low + (high - low) * drand48(); }

static Amps target_of(const Run *run, int i) {
  return (Amps){run->amps * cos(run->directions[i]), run->amps * sin(run->directions[i])};
}

// This is the length of the current's vector, which a phase carries if the rotor's angle is unlucky.
// It counts from target `first`, so that an earlier peak can't hide a later one from the search.
static double peak_amps(const Run *run, int first) {
  foc_State state = tuned_state(&fan);
  state.cuts_quadrature_first = run->cuts_quadrature_first;
  if (run->uses_speed) use_speed(&state, &fan, run->is_late);
  Motor motor = {.drive = &fan, .speed = run->speed, .is_late = run->is_late};
  double peak = 0;
  for (int i = 0; i < TARGETS; i++) {
    Amps target = target_of(run, i);
    for (int cycle = 0; cycle < hold_cycles[i]; cycle++) {
      foc_Inputs inputs = motor_sense(&motor, target.d, target.q);
      foc_DutiesOrFault result = foc_step(&state, &inputs, &sines);
      if (result.kind != foc_DutiesOrFault_ok) return fmax(peak, fan.full_scale_amps);
      motor_drive(&motor, result.ok.a, result.ok.b, result.ok.c);
      if (i >= first) peak = fmax(peak, hypot(motor.amps_d, motor.amps_q));
    }
  }
  return peak;
}

// Returns the worst run that it finds at a speed from `low` to `high`.
static Run climb(Run worst, double low, double high, int first) {
  worst.speed = low;
  worst.peak_amps = 0;
  for (int try = 0; try < DRAWS + CLIMBS; try++) {
    Run run = worst;
    double reach = try < DRAWS ? 1 : pow(10, between(-2.5, -0.5));
    run.speed = fmax(low, fmin(run.speed + between(-4, 4) * reach * (high - low), high));
    for (int i = 0; i < TARGETS; i++) {
      if (try < DRAWS || drand48() < 0.5) run.directions[i] += between(-0.5, 0.5) * reach * TAU;
    }

    run.peak_amps = peak_amps(&run, first);
    if (run.peak_amps > worst.peak_amps) worst = run;
  }
  return worst;
}

static void test_stays_within_full_scale(bool is_late, bool cuts_quadrature_first, bool uses_speed) {
  Run worst = {is_late, cuts_quadrature_first, uses_speed, .amps = is_late ? 15 : 16};

  // The step from rest is worst at the top speed.
  worst = climb(worst, TOP_SPEED - SPEED_BAND, TOP_SPEED, 0);
  for (int speed = 0; speed < TOP_SPEED; speed += SPEED_BAND) {
    // The motor is the same either way round, so each band is searched in one drawn direction.
    double low = drand48() < 0.5 ? speed : -speed - SPEED_BAND;
    Run run = climb(worst, low, low + SPEED_BAND, TARGETS - 1);
    if (run.peak_amps > worst.peak_amps) worst = run;
  }

  printf("%s timer, %s, %s: %.2f A at %.0f rad/s, from", is_late ? "late" : "prompt",
         cuts_quadrature_first ? "quadrature cut" : "angle kept", uses_speed ? "with speed" : "no speed",
         worst.peak_amps, worst.speed);
  for (int i = 0; i < TARGETS; i++) printf(" (%.1f, %.1f)", target_of(&worst, i).d, target_of(&worst, i).q);
  puts("");

  if (worst.peak_amps >= fan.full_scale_amps) {
    puts("overshoot: that passes full scale");
    exit(1);
  }
}

int main(void) {
  fill_sine_table(&sines);
  srand48(1);
  for (int uses_speed = 0; uses_speed <= 1; uses_speed++) {
    for (int is_late = 0; is_late <= 1; is_late++) {
      test_stays_within_full_scale(is_late, false, uses_speed);
      test_stays_within_full_scale(is_late, true, uses_speed);
    }
  }
  puts("overshoot: passed");
}
