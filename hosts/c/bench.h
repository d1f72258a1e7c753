// A simulated test bench: five permanent-magnet motors, with a bridge, a timer and sensors.
// Firmware needs nothing from this file.
#ifndef BENCH_H
#define BENCH_H

#include "advice.h"

// Most tests use this one, and so do NOTES.md's rules 7 and 8.
static const Drive fan = {
    .name = "fan",
    .ohms = 0.4, .henries_d = 0.6e-3, .henries_q = 0.6e-3, .webers = 0.008,
    .bus_volts = 24, .full_scale_amps = 20,
    .cycle_seconds = 50e-6, .period_ticks = 2100, .bandwidth_hertz = 800,
};

// Its magnets are buried, so the axes differ, and its loop is slow.
static const Drive pump = {
    .name = "pump",
    .ohms = 0.25, .henries_d = 0.9e-3, .henries_q = 1.5e-3, .webers = 0.025,
    .bus_volts = 48, .full_scale_amps = 30,
    .cycle_seconds = 100e-6, .period_ticks = 8400, .bandwidth_hertz = 400,
};

// A small robot's joint has little inductance, a fast loop and a short period.
static const Drive joint = {
    .name = "joint",
    .ohms = 0.11, .henries_d = 50e-6, .henries_q = 50e-6, .webers = 0.0012,
    .bus_volts = 12, .full_scale_amps = 25,
    .cycle_seconds = 25e-6, .period_ticks = 1000, .bandwidth_hertz = 1500,
};

// This one turns so fast that the loop needs its speed.
static const Drive small_motor = {
    .name = "small motor",
    .ohms = 0.08, .henries_d = 40e-6, .henries_q = 40e-6, .webers = 0.001,
    .bus_volts = 24, .full_scale_amps = 40,
    .cycle_seconds = 50e-6, .period_ticks = 2100, .bandwidth_hertz = 800,
};

// A gimbal's motor has so much resistance that the bus can't drive its full scale at rest.
static const Drive gimbal = {
    .name = "gimbal",
    .ohms = 5, .henries_d = 1e-3, .henries_q = 1e-3, .webers = 0.008,
    .bus_volts = 12, .full_scale_amps = 3,
    .cycle_seconds = 50e-6, .period_ticks = 2100, .bandwidth_hertz = 800,
};

typedef struct {
  const Drive *drive;
  double amps_d, amps_q;
  double angle;  // Electrical radians.
  double speed;  // Electrical radians a second.
  bool is_late;
  double waiting[3];  // The duty cycles that a late timer applies next.
  double dead_ticks;  // The bridge's dead time, which is 0 on an ideal one.
  // Simulates a cycle in 100 steps, and not 10. That's slower, but truer at high speed.
  bool is_fine;
} Motor;

// The true current into phase 0, 1 or 2.
static inline double phase_amps(const Motor *motor, int phase) {
  double angle = motor->angle - phase * TAU / 3;
  return motor->amps_d * cos(angle) - motor->amps_q * sin(angle);
}

// Reads that current as a 12-bit converter would.
static inline int32_t motor_current(const Motor *motor, int phase) {
  return 16 * amps_to_counts(motor->drive, phase_amps(motor, phase) / 16);
}

static inline foc_Inputs motor_sense(const Motor *motor, double wanted_amps_d, double wanted_amps_q) {
  return (foc_Inputs){
      .current_a = motor_current(motor, 0),
      .current_b = motor_current(motor, 1),
      .current_c = motor_current(motor, 2),
      .angle = (uint16_t)lround(motor->angle / TAU * 65536),
      .target_d = amps_to_counts(motor->drive, wanted_amps_d),
      .target_q = amps_to_counts(motor->drive, wanted_amps_q),
      .speed = speed_to_counts(motor->drive, motor->speed),
  };
}

// The lowest and highest counts that a real sensor can give, once its offset is taken off.
typedef struct {
  int32_t low, high;
} Ends;

static inline int32_t clip(int32_t counts, Ends ends) {
  return counts < ends.low ? ends.low : counts > ends.high ? ends.high : counts;
}

// With a count of 2, phase C is worked out from the other two. With 0, the sensors are ideal.
typedef struct {
  int count;
  Ends ends[3];
} Sensors;

static inline Sensors two_sensors(Ends ends) { return (Sensors){2, {ends, ends}}; }

// What the sensors make of the currents that `motor_sense` gave.
static inline foc_Inputs through_sensors(foc_Inputs inputs, Sensors sensors) {
  if (sensors.count == 0) return inputs;

  int32_t current_c = -inputs.current_a - inputs.current_b;
  inputs.current_a = clip(inputs.current_a, sensors.ends[0]);
  inputs.current_b = clip(inputs.current_b, sensors.ends[1]);
  inputs.current_c =
      sensors.count == 3 ? clip(current_c, sensors.ends[2]) : -inputs.current_a - inputs.current_b;
  return inputs;
}

// A phase loses the dead time if its current is positive as the period starts, and gains it if it's negative.
static inline double lost_ticks(const Motor *motor, int phase) {
  if (motor->dead_ticks == 0) return 0;
  double amps = phase_amps(motor, phase);
  return motor->dead_ticks * ((amps > 0) - (amps < 0));
}

// Applies three duty cycles, in ticks, for one cycle. The speed is the caller's to change.
static inline void motor_apply(Motor *motor, double a, double b, double c) {
  const Drive *drive = motor->drive;
  a -= lost_ticks(motor, 0), b -= lost_ticks(motor, 1), c -= lost_ticks(motor, 2);
  double alpha = (2 * a - b - c) / 3 * drive->bus_volts / drive->period_ticks;
  double beta = (b - c) / sqrt(3) * drive->bus_volts / drive->period_ticks;
  int steps = motor->is_fine ? 100 : 10;
  double seconds = drive->cycle_seconds / steps;
  for (int i = 0; i < steps; i++) {
    double volts_d = alpha * cos(motor->angle) + beta * sin(motor->angle);
    double volts_q = beta * cos(motor->angle) - alpha * sin(motor->angle);
    double flux_d = drive->henries_d * motor->amps_d + drive->webers;
    double flux_q = drive->henries_q * motor->amps_q;
    double spare_d = volts_d - drive->ohms * motor->amps_d + motor->speed * flux_q;
    double spare_q = volts_q - drive->ohms * motor->amps_q - motor->speed * flux_d;
    motor->amps_d += spare_d / drive->henries_d * seconds;
    motor->amps_q += spare_q / drive->henries_q * seconds;
    motor->angle = fmod(motor->angle + motor->speed * seconds, TAU);
  }
}

// Gives the timer new duty cycles, and lets one cycle pass.
static inline void motor_drive(Motor *motor, double a, double b, double c) {
  double *waiting = motor->waiting;
  if (motor->is_late) motor_apply(motor, waiting[0], waiting[1], waiting[2]);
  waiting[0] = a, waiting[1] = b, waiting[2] = c;
  if (!motor->is_late) motor_apply(motor, a, b, c);
}

// Lets one cycle pass with the bridge off, and equal duty cycles waiting in the timer. No current
// flows, which is true while the magnets induce less than the bus's voltage.
static inline void motor_coast(Motor *motor) {
  motor->amps_d = motor->amps_q = 0;
  motor->waiting[0] = motor->waiting[1] = motor->waiting[2] = 0;
  motor->angle = fmod(motor->angle + motor->speed * motor->drive->cycle_seconds, TAU);
}

#endif
