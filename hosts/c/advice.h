// README.md's advice on setting a loop up, and its limits on targets and speed. The tests hold these
// to what the simulated motors do, so change them and README.md together.
#ifndef ADVICE_H
#define ADVICE_H

#include "bench.h"

typedef struct {
  const Drive *drive;
  bool is_late, cuts_quadrature_first, uses_speed;
} Setup;

static inline foc_State advised_state(Setup setup) {
  foc_State state = tuned_state(setup.drive);
  state.cuts_quadrature_first = setup.cuts_quadrature_first;
  if (setup.uses_speed) use_speed(&state, setup.drive, setup.is_late);
  return state;
}

// README.md's V.
static inline double circle_volts(const Drive *drive) { return drive->bus_volts / sqrt(3); }

// README.md's t, or 0 in a loop that uses the speed, which makes up for it.
static inline double lag_seconds(Setup setup) {
  return setup.uses_speed ? 0 : (setup.is_late ? 1.5 : 0.5) * setup.drive->cycle_seconds;
}

// Limit 1.
static inline double top_speed(Setup setup) {
  if (setup.uses_speed) return TAU / 10 / setup.drive->cycle_seconds;
  return sqrt(setup.drive->bandwidth_hertz / lag_seconds(setup));
}

// Limit 2.
static inline double most_bus_share(Setup setup, double speed) {
  return 0.98 * cos(speed * lag_seconds(setup));
}

// Limit 3.
static inline double lowest_direct_for_field(Setup setup) {
  const Drive *drive = setup.drive;
  if (setup.uses_speed) return -0.98 * drive->webers / drive->henries_d;
  return -(drive->webers - circle_volts(drive) * lag_seconds(setup)) / drive->henries_d;
}

// Limit 4.
static inline double lowest_direct_for_resistance(const Drive *drive) {
  return -0.9 * circle_volts(drive) / drive->ohms;
}

// Limit 5.
static inline double most_amps_for_clamps(Setup setup) {
  return setup.uses_speed ? 1.9 * circle_volts(setup.drive) / setup.drive->ohms : INFINITY;
}

// Limit 6.
static inline double most_amps_for_sensors(const Drive *drive) { return 0.8 * drive->full_scale_amps; }

static inline bool is_within_limits(Setup setup, double speed, Amps target) {
  return fabs(speed) <= top_speed(setup) &&
         bus_share(setup.drive, speed, target) <= most_bus_share(setup, speed) &&
         target.d >= lowest_direct_for_field(setup) &&
         target.d >= lowest_direct_for_resistance(setup.drive) &&
         hypot(target.d, target.q) <= fmin(most_amps_for_clamps(setup), most_amps_for_sensors(setup.drive));
}

#endif
