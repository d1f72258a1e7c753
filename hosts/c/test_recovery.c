// Drives and brakes the simulated motor at drawn speeds and currents, and checks that it returns
// once it's asked for currents that the bus can hold. The motor's own equations say which those are,
// so this shares no rule with the library or the model.
#include <assert.h>
#include <stdio.h>
#include <stdlib.h>
#include <string.h>

#include "bench.h"

#define DRAWS 1500

// A motor and its timer, with the limits within which NOTES.md's rule 7 is tested on them.
typedef struct {
  const Drive *drive;
  bool is_late;
  // The lowest direct target is given with the setting off, and then on.
  double rule_speed, rule_amps, rule_amps_d[2];
  // How many of its trials must end with no refusal. Their first targets may be beyond full scale.
  double least_finished;
  bool uses_speed;
} Rig;

static const Rig prompt_fan = {&fan, false, 3000, 17, {-13, -13}, 0.75, false};
static const Rig late_fan = {&fan, true, 3000, 17, {-13, -12}, 0.75, false};
static const Rig prompt_fan_with_speed = {&fan, false, 3000, 17, {-13, -13}, 0.75, true};
static const Rig late_fan_with_speed = {&fan, true, 3000, 17, {-13, -13}, 0.75, true};

// The rules only speak of the fan, so these limits are the tests' own.
static const Rig late_pump = {&pump, true, 1500, 25, {-25, -25}, 0.6, false};
static const Rig late_joint = {&joint, true, 6000, 21, {-21, -21}, 0.6, false};

#define RULE_SHARE 0.98

// Rule 7 allows the flux and each inductance to be this far off.
#define DATA_ERROR 0.2

typedef struct {
  double speed;
  Amps first;
  int first_cycles;
  Amps then;
} Trial;

static foc_I16Array256 sines;

static double between(double low, double high) { return low + (high - low) * drand48(); }

// Returns false if a cycle is refused.
static bool run(foc_State *state, Motor *motor, int cycles, Amps target) {
  for (int cycle = 0; cycle < cycles; cycle++) {
    foc_Inputs inputs = motor_sense(motor, target.d, target.q);
    foc_DutiesOrFault result = foc_step(state, &inputs, &sines);
    if (result.kind != foc_DutiesOrFault_ok) return false;
    motor_drive(motor, result.ok.a, result.ok.b, result.ok.c);
  }
  return true;
}

static bool is_at(const Motor *motor, Amps amps) {
  return hypot(motor->amps_d - amps.d, motor->amps_q - amps.q) < 0.1;
}

static void give_up(Trial trial, bool cuts_quadrature_first, const Motor *motor, const char *why) {
  fprintf(stderr, "%s, %s timer, ", motor->drive->name, motor->is_late ? "late" : "prompt");
  fprintf(stderr, "%s, %.0f rad/s, (%.1f, %.1f) A and then (%.1f, %.1f): %s at (%.1f, %.1f)\n",
          cuts_quadrature_first ? "quadrature cut" : "angle kept", trial.speed, trial.first.d,
          trial.first.q, trial.then.d, trial.then.q, why, motor->amps_d, motor->amps_q);
  exit(1);
}

static Motor any_motor(const Rig *rig, double speed) {
  return (Motor){.drive = rig->drive, .angle = between(0, TAU), .speed = speed, .is_late = rig->is_late};
}

static foc_State state_for(const Rig *rig, bool cuts_quadrature_first) {
  foc_State state = tuned_state(rig->drive);
  state.cuts_quadrature_first = cuts_quadrature_first;
  if (rig->uses_speed) use_speed(&state, rig->drive, rig->is_late);
  return state;
}

// Half of these are as far off as the rule allows.
static uint32_t misjudged(uint32_t setting) {
  return setting * (1 + DATA_ERROR * fmax(-1, fmin(between(-2, 2), 1)));
}

// Draws a speed, and a target that the rule covers and that needs at least `least_share` of the bus.
static Amps any_covered_target(const Rig *rig, double least_share, double lowest_d, double *speed) {
  for (;;) {
    *speed = between(-rig->rule_speed, rig->rule_speed);
    Amps target = {between(lowest_d, rig->rule_amps), between(-rig->rule_amps, rig->rule_amps)};
    double share = bus_share(rig->drive, *speed, target);
    bool is_covered = hypot(target.d, target.q) <= rig->rule_amps && share <= RULE_SHARE;
    if (is_covered && share >= least_share) return target;
  }
}

// Asks for up to three targets of any size, for 1 to 2,000 cycles each, and then for one that the
// rule covers. That gets 1,000 cycles, which is 50 ms on the fan. Returns false if a cycle is
// refused, which the rule allows.
static bool test_returns_from_anywhere(const Rig *rig, double least_share, bool cuts_quadrature_first) {
  double full_scale = rig->drive->full_scale_amps, lowest_d = rig->rule_amps_d[cuts_quadrature_first];
  Trial trial;
  trial.then = any_covered_target(rig, least_share, lowest_d, &trial.speed);
  foc_State state = state_for(rig, cuts_quadrature_first);
  if (rig->uses_speed) {
    state.flux = misjudged(state.flux);
    state.inductance_d = misjudged(state.inductance_d);
    state.inductance_q = misjudged(state.inductance_q);
  }
  Motor motor = any_motor(rig, trial.speed);

  int targets = (int)between(1, 4);
  do {
    trial.first.d = between(-full_scale, full_scale);
    trial.first.q = between(-full_scale, full_scale);
    trial.first_cycles = (int)pow(2000, between(0, 1));
    if (!run(&state, &motor, trial.first_cycles, trial.first)) return false;
  } while (--targets > 0);

  if (!run(&state, &motor, 1000, trial.then)) return false;
  if (!is_at(&motor, trial.then)) give_up(trial, cuts_quadrature_first, &motor, "it stuck");
  return true;
}

static void test_whole_rule(const Rig *rig, double least_share, bool cuts_quadrature_first) {
  int finished = 0;
  for (int draw = 0; draw < DRAWS; draw++) {
    finished += test_returns_from_anywhere(rig, least_share, cuts_quadrature_first);
  }

  // Refusing is no way to pass. Only the largest targets should overshoot full scale.
  assert(finished > DRAWS * rig->least_finished);
}

static void test_rules(const Rig *rig, bool cuts_quadrature_first) {
  // Stalls gather at the edge of the circle, so half of the targets are drawn there.
  test_whole_rule(rig, 0, cuts_quadrature_first);
  test_whole_rule(rig, 0.95, cuts_quadrature_first);
}

// The integrators have to make up for data that's off. At the rule's top speed and lowest direct
// target, hard braking takes the quadrature one to within 3% of `foc_max_voltage`.
static void test_worst_data(const Rig *rig, bool cuts_quadrature_first, uint16_t clamp) {
  static const double factors[] = {1 - DATA_ERROR, 1 + DATA_ERROR};
  static const Trial trials[] = {
      {3000, {-13, 10}, 4000, {-13, -10.15}},
      {3000, {-13, 10}, 4000, {-13, -4}},  // Without the speed, this is a known miss.
      {-3000, {-13, 10}, 4000, {-13, -4.5}},
  };

  for (int i = 0; i < 3; i++) {
    Trial trial = trials[i];
    assert(bus_share(&fan, trial.speed, trial.then) <= RULE_SHARE);
    for (int corner = 0; corner < 8; corner++) {
      foc_State state = state_for(rig, cuts_quadrature_first);
      state.d.clamp = state.q.clamp = clamp;
      state.flux *= factors[corner & 1];
      state.inductance_d *= factors[corner >> 1 & 1];
      state.inductance_q *= factors[corner >> 2];
      Motor motor = any_motor(rig, trial.speed);
      assert(run(&state, &motor, trial.first_cycles, trial.first));
      assert(run(&state, &motor, 1000, trial.then));
      if (!is_at(&motor, trial.then)) give_up(trial, cuts_quadrature_first, &motor, "it stuck");
    }
  }
}

static void test_without_speed(void) {
  for (int cuts_quadrature_first = 0; cuts_quadrature_first <= 1; cuts_quadrature_first++) {
    srand48(1);
    test_rules(&prompt_fan, cuts_quadrature_first);
    test_rules(&late_fan, cuts_quadrature_first);
    test_rules(&late_pump, cuts_quadrature_first);
    test_rules(&late_joint, cuts_quadrature_first);
  }
}

static void test_with_speed(void) {
  for (int cuts_quadrature_first = 0; cuts_quadrature_first <= 1; cuts_quadrature_first++) {
    srand48(1);
    test_rules(&prompt_fan_with_speed, cuts_quadrature_first);
    test_rules(&late_fan_with_speed, cuts_quadrature_first);
    test_worst_data(&prompt_fan_with_speed, cuts_quadrature_first, UINT16_MAX);
    test_worst_data(&late_fan_with_speed, cuts_quadrature_first, UINT16_MAX);
    test_worst_data(&prompt_fan_with_speed, cuts_quadrature_first, foc_max_voltage);
    test_worst_data(&late_fan_with_speed, cuts_quadrature_first, foc_max_voltage);
  }
}

int main(int argc, char **argv) {
  bool uses_speed = argc == 2 && strcmp(argv[1], "--with-speed") == 0;
  if (argc != 1 && !uses_speed) {
    fputs("usage: test_recovery [--with-speed]\n", stderr);
    return 2;
  }

  fill_sine_table(&sines);
  if (uses_speed) {
    test_with_speed();
  } else {
    test_without_speed();
  }
  printf("recovery, %s: passed\n", uses_speed ? "with speed" : "no speed");
}
