// A simulated test bench: a small permanent-magnet motor, its bridge and its sensors.
#ifndef BENCH_H
#define BENCH_H

#include <math.h>

#include "foc.h"

#define TAU 6.283185307179586

#define BUS_VOLTS 24.0
#define FULL_SCALE_AMPS 20.0
#define CYCLE_SECONDS 50e-6
#define PERIOD_TICKS 2100

#define OHMS 0.4
#define HENRIES 0.6e-3
#define WEBERS 0.008

typedef struct {
  double amps_d, amps_q;
  double angle;  // Electrical radians.
  double speed;  // Electrical radians a second.
} Motor;

static inline int32_t amps_to_counts(double amps) {
  return (int32_t)lround(amps / FULL_SCALE_AMPS * foc_full_scale);
}

static inline void fill_sine_table(foc_I16Array256 *sines) {
  for (int i = 0; i < foc_sine_table_size; i++) {
    sines->data[i] = (int16_t)lround(32767 * sin(TAU * i / foc_sine_table_size));
  }
}

// Tunes both regulators for a bandwidth of 800 Hz, by canceling the winding's pole.
static inline foc_State tuned_state(void) {
  double gain_per_ohm = TAU * 800 * FULL_SCALE_AMPS / (BUS_VOLTS / sqrt(3)) * foc_unit_gain;
  foc_Regulator axis = {
      .proportional_gain = (uint32_t)(HENRIES * gain_per_ohm),
      .integral_gain = (uint32_t)(OHMS * CYCLE_SECONDS * gain_per_ohm),
      .clamp = foc_max_voltage,
  };
  return (foc_State){.d = axis, .q = axis, .period = PERIOD_TICKS};
}

// Reads the current in phase 0, 1 or 2, as a 12-bit converter would.
static inline int32_t motor_current(const Motor *motor, int phase) {
  double angle = motor->angle - phase * TAU / 3;
  return 16 * amps_to_counts((motor->amps_d * cos(angle) - motor->amps_q * sin(angle)) / 16);
}

static inline foc_Inputs motor_sense(const Motor *motor, double wanted_amps_d, double wanted_amps_q) {
  return (foc_Inputs){
      .current_a = motor_current(motor, 0),
      .current_b = motor_current(motor, 1),
      .current_c = motor_current(motor, 2),
      .angle = (uint16_t)lround(motor->angle / TAU * 65536),
      .target_d = amps_to_counts(wanted_amps_d),
      .target_q = amps_to_counts(wanted_amps_q),
  };
}

// Applies three duty cycles, in ticks, for one cycle. The speed is the caller's to change.
static inline void motor_drive(Motor *motor, double a, double b, double c) {
  double alpha = (2 * a - b - c) / 3 * BUS_VOLTS / PERIOD_TICKS;
  double beta = (b - c) / sqrt(3) * BUS_VOLTS / PERIOD_TICKS;
  double seconds = CYCLE_SECONDS / 10;
  for (int i = 0; i < 10; i++) {
    double volts_d = alpha * cos(motor->angle) + beta * sin(motor->angle);
    double volts_q = beta * cos(motor->angle) - alpha * sin(motor->angle);
    double flux_d = HENRIES * motor->amps_d + WEBERS, flux_q = HENRIES * motor->amps_q;
    motor->amps_d += (volts_d - OHMS * motor->amps_d + motor->speed * flux_q) / HENRIES * seconds;
    motor->amps_q += (volts_q - OHMS * motor->amps_q - motor->speed * flux_d) / HENRIES * seconds;
    motor->angle = fmod(motor->angle + motor->speed * seconds, TAU);
  }
}

#endif
