// The rig of every closed-loop test. In each cycle it senses a simulated motor, runs the current loop,
// and drives the motor with its duty cycles.
#ifndef RIG_H
#define RIG_H

#include <stdarg.h>
#include <stdio.h>
#include <stdlib.h>

#include "bench.h"
#include "model.h"

// Each test's main fills this in.
static foc_I16Array256 sines;

// A test may change the state, the motor and the sensors between runs, and copy a rig to try two
// things from one start.
typedef struct {
  Setup setup;
  foc_State state;
  Motor motor;
  Sensors sensors;
  // After `with_model`, the model runs the cycles, and the state and the result aren't used.
  bool is_modeled;
  Model model;
  // What the last cycle was given, and what the library made of it.
  foc_Inputs inputs;
  foc_DutiesOrFault result;
  // A refusal turns the bridge off for good, so no cycle runs after it.
  bool is_refused;
} Rig;

#define SETTLED_AMPS 0.2

// What the motor's true currents did in one run.
typedef struct {
  // The length of the current's vector, which a phase carries if the rotor's angle is unlucky.
  double peak_amps;
  double peak_amps_d;
  double rms_error;  // The distance from the target, in amps.
  int settling_cycles;  // From this cycle on, that was under SETTLED_AMPS.
} Response;

// The motor starts with no current, and the speed and angle are electrical.
static inline Rig start_at(Setup setup, double speed, double angle) {
  Motor motor = {.drive = setup.drive, .angle = angle, .speed = speed, .is_late = setup.is_late};
  return (Rig){.setup = setup, .state = advised_state(setup), .motor = motor};
}

// For a test that has no angle in mind. This one lines up with no phase.
static inline Rig start(Setup setup, double speed) { return start_at(setup, speed, 1); }

// Puts the floating-point model in the library's place, from the same state.
static inline Rig with_model(Rig rig) {
  rig.is_modeled = true;
  rig.model = model_of(rig.state);
  return rig;
}

static inline void print_setup(FILE *out, Setup setup) {
  fprintf(out, "%s, %s timer, %s, %s", setup.drive->name, setup.is_late ? "late" : "prompt",
          setup.cuts_quadrature_first ? "quadrature cut" : "angle kept",
          setup.uses_speed ? "with speed" : "no speed");
}

// Ends the test, and says why, and where the rig had got to.
__attribute__((noreturn, format(printf, 2, 3)))
static inline void fail(const Rig *rig, const char *why, ...) {
  double amps_per_count = rig->setup.drive->full_scale_amps / foc_full_scale;
  if (rig->is_modeled) fputs("the model's ", stderr);
  print_setup(stderr, rig->setup);
  fprintf(stderr, ", %g rad/s, asked for (%.3f, %.3f) A, at (%.3f, %.3f): ", rig->motor.speed,
          rig->inputs.target_d * amps_per_count, rig->inputs.target_q * amps_per_count, rig->motor.amps_d,
          rig->motor.amps_q);

  va_list arguments;
  va_start(arguments, why);
  vfprintf(stderr, why, arguments);
  va_end(arguments);
  fputc('\n', stderr);
  exit(1);
}

static inline double amps_from(const Rig *rig, Amps amps) {
  double d = rig->motor.amps_d - amps.d, q = rig->motor.amps_q - amps.q;
  return sqrt(d * d + q * q);
}

static inline void expect_at(const Rig *rig, Amps amps, double tolerance) {
  if (amps_from(rig, amps) < tolerance) return;
  fail(rig, "that isn't within %g A of (%.3f, %.3f)", tolerance, amps.d, amps.q);
}

// Returns false if this cycle is refused, or an earlier one was.
static inline bool try_cycle(Rig *rig, Amps target) {
  if (rig->is_refused) return false;

  rig->inputs = through_sensors(motor_sense(&rig->motor, target.d, target.q), rig->sensors);
  if (rig->is_modeled) {
    ModelOutput output = model_step(&rig->model, rig->inputs);
    rig->is_refused = output.has_tripped;
    if (!rig->is_refused) motor_drive(&rig->motor, output.duties[0], output.duties[1], output.duties[2]);
  } else {
    rig->result = foc_step(&rig->state, &rig->inputs, &sines);
    rig->is_refused = rig->result.kind != foc_DutiesOrFault_ok;
    if (!rig->is_refused) motor_drive(&rig->motor, rig->result.ok.a, rig->result.ok.b, rig->result.ok.c);
  }
  return !rig->is_refused;
}

// Holds a target for so many cycles, or until one is refused.
static inline Response try_run(Rig *rig, int cycles, Amps target) {
  Response response = {0};
  double squares = 0;
  for (int cycle = 1; cycle <= cycles && try_cycle(rig, target); cycle++) {
    double amps = amps_from(rig, (Amps){0, 0}), amps_d = fabs(rig->motor.amps_d);
    if (amps > response.peak_amps) response.peak_amps = amps;
    if (amps_d > response.peak_amps_d) response.peak_amps_d = amps_d;

    double error = amps_from(rig, target);
    squares += error * error;
    if (!(error < SETTLED_AMPS)) response.settling_cycles = cycle + 1;
  }
  response.rms_error = sqrt(squares / cycles);
  return response;
}

// The same, but a refusal fails the test.
static inline Response run(Rig *rig, int cycles, Amps target) {
  Response response = try_run(rig, cycles, target);
  if (rig->is_refused) fail(rig, "a cycle was refused");
  return response;
}

// Takes a motor that's at rest evenly up to the speed, unless a cycle is refused.
static inline void rise_to(Rig *rig, double speed, int cycles, Amps target) {
  for (int cycle = 1; cycle <= cycles; cycle++) {
    rig->motor.speed = speed * cycle / cycles;
    try_cycle(rig, target);
  }
}

static inline Rig spin_up(Setup setup, double speed, int cycles, Amps target) {
  Rig rig = start(setup, 0);
  rise_to(&rig, speed, cycles, target);
  return rig;
}

// ---- Draws, which a test seeds with srand48 ----

static inline double between(double low, double high) { return low + (high - low) * drand48(); }

// Each axis is within full scale, so the whole may be beyond it.
static inline Amps any_target(const Drive *drive) {
  return (Amps){between(-1, 1) * drive->full_scale_amps, between(-1, 1) * drive->full_scale_amps};
}

#endif
