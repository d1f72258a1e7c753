// A plain floating-point current loop, for the tests to compare the library with. It takes the
// library's records, and calls none of its code. A voltage of 1 is the bus circle.
#ifndef MODEL_H
#define MODEL_H

#include "advice.h"

typedef struct {
  double proportional_gain, integral_gain, clamp, integral;
} ModelAxis;

typedef struct {
  ModelAxis d, q;
  double period;
  bool cuts_quadrature_first;
  double trip_level;  // In counts.
  double delay;  // In cycles.
  double flux, inductance_d, inductance_q;  // Counts of voltage for each count of speed.
  double dead_time;  // In ticks.
} Model;

typedef struct {
  double duties[3];
  bool is_saturated;
  bool has_tripped;  // Then there are no duty cycles.
} ModelOutput;

static inline ModelAxis model_axis(foc_Regulator regulator) {
  return (ModelAxis){
      .proportional_gain = regulator.proportional_gain / 0x1p24,
      .integral_gain = regulator.integral_gain / 0x1p24,
      .clamp = regulator.clamp / 0x1p15,
      .integral = regulator.integral / 0x1p39,
  };
}

static inline Model model_of(foc_State state) {
  return (Model){model_axis(state.d), model_axis(state.q), state.period, state.cuts_quadrature_first,
                 state.trip_level, state.delay / 256.0, state.flux / 0x1p16, state.inductance_d / 0x1p16,
                 state.inductance_q / 0x1p16, state.dead_time};
}

static inline double limited(double value, double limit) { return fmax(-limit, fmin(value, limit)); }

static const double radius = 32764 / 0x1p15;

static inline double room_beside(double d) { return sqrt(fmax(0, radius * radius - d * d)); }

// A saturated integrator closes a fixed share of the gap to the voltage that its axis got, less
// the feed-forward.
static inline double moved_toward(ModelAxis axis, double voltage) {
  double share = axis.integral_gain / (axis.proportional_gain + axis.integral_gain);
  return limited(axis.integral + share * (voltage - axis.integral), axis.clamp);
}

// Moves each duty cycle by the dead time, or by as many ticks as stay in the bus circle, and centers them.
static inline void model_move(const Model *model, foc_Inputs inputs, double duties[3]) {
  double currents[3] = {inputs.current_a, inputs.current_b, inputs.current_c};
  double mean = (currents[0] + currents[1] + currents[2]) / 3;
  double moved[3] = {0};
  for (double ticks = model->dead_time; ticks >= 0; ticks--) {
    for (int phase = 0; phase < 3; phase++) {
      moved[phase] = duties[phase] + (currents[phase] > mean ? ticks : currents[phase] < mean ? -ticks : 0);
    }
    if (hypot((2 * moved[0] - moved[1] - moved[2]) / sqrt(3), moved[1] - moved[2]) <= model->period) break;
  }

  double high = fmax(moved[0], fmax(moved[1], moved[2])), low = fmin(moved[0], fmin(moved[1], moved[2]));
  for (int phase = 0; phase < 3; phase++) duties[phase] = moved[phase] + (model->period - high - low) / 2;
}

static inline ModelOutput model_step(Model *model, foc_Inputs inputs) {
  double currents[3] = {inputs.current_a, inputs.current_b, inputs.current_c};
  double angles[3];

  double largest = fmax(fabs(currents[0]), fmax(fabs(currents[1]), fabs(currents[2])));
  if (model->trip_level > 0 && largest >= model->trip_level) return (ModelOutput){.has_tripped = true};

  // Each phase is projected straight onto the rotor's axes.
  double measured_d = 0, measured_q = 0;
  for (int phase = 0; phase < 3; phase++) {
    angles[phase] = inputs.angle * TAU / 65536 - phase * TAU / 3;
    measured_d += currents[phase] / 0x1p15 * cos(angles[phase]) * 2 / 3;
    measured_q -= currents[phase] / 0x1p15 * sin(angles[phase]) * 2 / 3;
  }

  double error_d = inputs.target_d / 0x1p15 - measured_d, error_q = inputs.target_q / 0x1p15 - measured_q;
  double fed_d = limited(-inputs.speed * model->inductance_q * measured_q, 1048576) / 0x1p15;
  double fed_q = limited(inputs.speed * (model->flux + model->inductance_d * measured_d), 1048576) / 0x1p15;

  double integral_d = limited(model->d.integral + model->d.integral_gain * error_d, model->d.clamp);
  double integral_q = limited(model->q.integral + model->q.integral_gain * error_q, model->q.clamp);
  double d = model->d.proportional_gain * error_d + integral_d + fed_d;
  double q = model->q.proportional_gain * error_q + integral_q + fed_q;
  double length = hypot(d, q);
  bool is_direct_excused = -radius <= d && d <= 0;

  ModelOutput output = {.is_saturated = length > radius};
  if (model->cuts_quadrature_first && d <= 0) {
    // The direct integrator takes back as much of its fall as asked for more than the circle.
    integral_d += fmax(0, fmin(-radius - d, model->d.integral - integral_d));
    is_direct_excused = true;
    d = limited(d, radius);
    q = limited(q, room_beside(d));
  } else if (length > radius) {
    d *= radius / length;
    q *= radius / length;
  }

  if (output.is_saturated && !is_direct_excused) integral_d = moved_toward(model->d, d - fed_d);
  model->d.integral = integral_d;
  model->q.integral = output.is_saturated ? moved_toward(model->q, q - fed_q) : integral_q;

  // These are fractions of the bus voltage. The highest and lowest are centered in the period.
  double volts[3], high = -1, low = 1;
  for (int phase = 0; phase < 3; phase++) {
    double ahead = angles[phase] + inputs.speed * model->delay * TAU / 65536;
    volts[phase] = (d * cos(ahead) - q * sin(ahead)) / sqrt(3);
    high = fmax(high, volts[phase]);
    low = fmin(low, volts[phase]);
  }

  for (int phase = 0; phase < 3; phase++) {
    output.duties[phase] = (0.5 + volts[phase] - (high + low) / 2) * model->period;
  }
  if (model->dead_time > 0) model_move(model, inputs, output.duties);
  return output;
}

#endif
