// README.md's advice as code, for firmware to copy: how to set a motor up, and its limits on targets
// and speed. It uses floating point, so keep it out of the interrupt.
//
// The tests hold this to what the simulated motors do, so change it and README.md together.
#ifndef ADVICE_H
#define ADVICE_H

#include <math.h>

#include "foc.h"

#define TAU 6.283185307179586

// A motor's data, with that of the bridge and the sensors that it's wired to.
typedef struct {
  const char *name;
  double ohms, henries_d, henries_q, webers;
  double bus_volts, full_scale_amps;
  double cycle_seconds;
  uint32_t period_ticks;
  double bandwidth_hertz;  // What the regulators are tuned for.
} Drive;

// A drive, and the choices that its firmware makes.
typedef struct {
  const Drive *drive;
  bool is_late;  // The timer applies new duty cycles a cycle late, when its next period begins.
  bool cuts_quadrature_first;
  bool uses_speed;
} Setup;

typedef struct {
  double d, q;
} Amps;

// ---- Units ----

// README.md's V.
static inline double circle_volts(const Drive *drive) { return drive->bus_volts / sqrt(3); }

static inline int32_t amps_to_counts(const Drive *drive, double amps) {
  return (int32_t)lround(amps / drive->full_scale_amps * foc_full_scale);
}

static inline int32_t speed_to_counts(const Drive *drive, double radians_a_second) {
  return (int32_t)lround(radians_a_second * drive->cycle_seconds / TAU * 65536);
}

// Converts a time to the unit of the state's dead time, for a loop that runs once in each PWM period.
static inline uint16_t seconds_to_ticks(const Drive *drive, double seconds) {
  return (uint16_t)lround(seconds / drive->cycle_seconds * drive->period_ticks);
}

// Converts a flux linkage to the unit of the state's flux and inductances.
static inline uint32_t webers_to_setting(const Drive *drive, double webers) {
  return (uint32_t)llround(webers * TAU * 32768 / (drive->cycle_seconds * drive->bus_volts / sqrt(3)));
}

// ---- Setting up ----

static inline void fill_sine_table(foc_I16Array256 *sines) {
  for (int i = 0; i < foc_sine_table_size; i++) {
    sines->data[i] = (int16_t)lround(32767 * sin(TAU * i / foc_sine_table_size));
  }
}

// Tunes one axis for the drive's bandwidth, by canceling the winding's pole.
static inline foc_Regulator tuned_axis(const Drive *drive, double henries) {
  double gain_per_ohm =
      TAU * drive->bandwidth_hertz * drive->full_scale_amps / circle_volts(drive) * foc_unit_gain;
  return (foc_Regulator){
      .proportional_gain = (uint32_t)(henries * gain_per_ohm),
      .integral_gain = (uint32_t)(drive->ohms * drive->cycle_seconds * gain_per_ohm),
      .clamp = foc_max_voltage,
  };
}

static inline foc_State tuned_state(const Drive *drive) {
  return (foc_State){
      .d = tuned_axis(drive, drive->henries_d),
      .q = tuned_axis(drive, drive->henries_q),
      .period = drive->period_ticks,
  };
}

// Gives the loop its timer's delay and the motor's data. Without them, it makes no use of the speed.
// The integrals then hold the voltage across the resistance, which in braking can be beyond the bus.
static inline void use_speed(foc_State *state, const Drive *drive, bool is_late) {
  state->d.clamp = state->q.clamp = UINT16_MAX;
  state->delay = is_late ? 384 : 128;
  state->flux = webers_to_setting(drive, drive->webers);
  state->inductance_d = webers_to_setting(drive, drive->henries_d * drive->full_scale_amps);
  state->inductance_q = webers_to_setting(drive, drive->henries_q * drive->full_scale_amps);
}

// This leaves the trip level and the dead time at 0, so set those for your own sensors and bridge.
static inline foc_State advised_state(Setup setup) {
  foc_State state = tuned_state(setup.drive);
  state.cuts_quadrature_first = setup.cuts_quadrature_first;
  if (setup.uses_speed) use_speed(&state, setup.drive, setup.is_late);
  return state;
}

// Do this before starting again, whenever the bridge has been off.
static inline void clear_integrals(foc_State *state) { state->d.integral = state->q.integral = 0; }

// ---- Limits on targets and speed ----

// How much of the bus circle it takes to hold these currents steady.
static inline double bus_share(const Drive *drive, double speed, Amps amps) {
  double volts_d = drive->ohms * amps.d - speed * drive->henries_q * amps.q;
  double volts_q = drive->ohms * amps.q + speed * (drive->henries_d * amps.d + drive->webers);
  return hypot(volts_d, volts_q) / circle_volts(drive);
}

// README.md's t, or 0 in a loop that uses the speed, which makes up for it.
static inline double lag_seconds(Setup setup) {
  return setup.uses_speed ? 0 : (setup.is_late ? 1.5 : 0.5) * setup.drive->cycle_seconds;
}

// Limit 1.
static inline double top_speed(Setup setup) {
  if (setup.uses_speed) return TAU / 10 / setup.drive->cycle_seconds;
  return sqrt(setup.drive->bandwidth_hertz / lag_seconds(setup));
}

// Limit 2.
static inline double most_bus_share(Setup setup, double speed) {
  return 0.98 * cos(speed * lag_seconds(setup));
}

// The direct current at which the field starts to reverse.
static inline double field_reversal_amps(Setup setup) {
  const Drive *drive = setup.drive;
  return -(drive->webers - circle_volts(drive) * lag_seconds(setup)) / drive->henries_d;
}

// Limit 3.
static inline double lowest_direct_for_field(Setup setup) {
  return (setup.uses_speed ? 0.98 : 1) * field_reversal_amps(setup);
}

// Limit 4.
static inline double lowest_direct_for_resistance(const Drive *drive) {
  return -0.9 * circle_volts(drive) / drive->ohms;
}

// Limit 5.
static inline double most_amps_for_clamps(Setup setup) {
  return setup.uses_speed ? 1.9 * circle_volts(setup.drive) / setup.drive->ohms : INFINITY;
}

// Limit 6.
static inline double most_amps_for_sensors(const Drive *drive) { return 0.8 * drive->full_scale_amps; }

static inline bool is_within_limits(Setup setup, double speed, Amps target) {
  return fabs(speed) <= top_speed(setup) &&
         bus_share(setup.drive, speed, target) <= most_bus_share(setup, speed) &&
         target.d >= lowest_direct_for_field(setup) &&
         target.d >= lowest_direct_for_resistance(setup.drive) &&
         hypot(target.d, target.q) <= fmin(most_amps_for_clamps(setup), most_amps_for_sensors(setup.drive));
}

#endif
