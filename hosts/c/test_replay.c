// Replays recorded runs through the library and the floating-point model, and compares them.
//
//     test_replay RUN.csv ...
//
// A recording doesn't respond to the output, so nothing would correct two integrators that drifted
// apart. The model therefore starts each cycle from the library's state, and both the duty cycles
// and the new integrals are compared. The tolerances are fixed, so the model can't excuse itself.
#include <stdio.h>
#include <stdlib.h>
#include <string.h>

#include "bench.h"
#include "model.h"

typedef struct {
  double ticks, counts_d, counts_q;
} Tolerance;

static const Tolerance usual = {3, 1, 1};

// When the direct axis is served first and has the whole circle, its integral may be just what the
// proportional part leaves of that. One count of measured current then moves it by the gain, 4.35.
#define EDGE_SHARE 0.998
static const Tolerance at_edge = {3, 4.35, 1};

// The feed-forward adds up to 1.9 to that gain. These runs also pass just inside the edge, where the
// quadrature axis gets ten counts more for each that the direct one gives up, so that one count of
// measured current is worth 4 ticks.
#define EDGE_SHARE_WITH_SPEED 0.995
static const Tolerance at_edge_with_speed = {5, 6.25, 3};

// This is 3.7 A, which every run reaches.
#define TRIP_LEVEL 6000

// This is half a microsecond.
#define DEAD_TIME 21

static foc_I16Array256 sines;

// How much of the bus circle the duty cycles put on the direct axis, with its sign.
static double direct_share(foc_Duties duties, uint16_t angle, uint32_t period) {
  double alpha = (2.0 * duties.a - duties.b - duties.c) / sqrt(3), beta = (double)duties.b - duties.c;
  return (alpha * cos(angle * TAU / 65536) + beta * sin(angle * TAU / 65536)) / period;
}

static Tolerance tolerance_for(foc_State state, foc_Inputs inputs, foc_Duties duties) {
  if (!state.cuts_quadrature_first) return usual;

  double share = -direct_share(duties, inputs.angle + inputs.speed * state.delay / 256, state.period);
  if (inputs.speed != 0) return share > EDGE_SHARE_WITH_SPEED ? at_edge_with_speed : usual;
  return share > EDGE_SHARE ? at_edge : usual;
}

static void give_up(const char *path, int cycle, const char *why) {
  fprintf(stderr, "%s, cycle %d: %s\n", path, cycle, why);
  exit(1);
}

// Runs a cycle on a copy of the state, with a trip level. It has to trip just when the model does,
// and otherwise give exactly the duty cycles that it gives with no level.
static bool trips_as_model_does(foc_State state, foc_Inputs inputs, int *tripped) {
  foc_State with_level = state;
  with_level.trip_level = TRIP_LEVEL;
  Model model = model_of(with_level);
  foc_DutiesOrFault result = foc_step(&with_level, &inputs, &sines);
  if (model_step(&model, inputs).has_tripped) {
    ++*tripped;
    return result.kind == foc_DutiesOrFault_failed;
  }

  foc_Duties expected = foc_step(&state, &inputs, &sines).ok;
  return result.kind == foc_DutiesOrFault_ok && memcmp(&result.ok, &expected, sizeof expected) == 0;
}

// Runs a cycle on a copy of the state, with a dead time. Its duty cycles have to be exactly the model's
// move of those that it gives with none, but for the odd tick, which the model splits.
static bool moves_as_model_does(foc_State state, foc_Inputs inputs) {
  foc_State with_dead_time = state;
  with_dead_time.dead_time = DEAD_TIME;
  Model model = model_of(with_dead_time);
  foc_Duties plain = foc_step(&state, &inputs, &sines).ok;
  double expected[3] = {plain.a, plain.b, plain.c};
  model_move(&model, inputs, expected);

  foc_DutiesOrFault result = foc_step(&with_dead_time, &inputs, &sines);
  return result.kind == foc_DutiesOrFault_ok && result.ok.a == floor(expected[0]) &&
         result.ok.b == floor(expected[1]) && result.ok.c == floor(expected[2]);
}

static void replay(const char *path, bool cuts_quadrature_first) {
  FILE *run = fopen(path, "r");
  if (!run) give_up(path, 0, "can't open it");

  // The first line has the arguments that recorded the run.
  char line[200];
  double speed = 0;
  if (!fgets(line, sizeof line, run)) give_up(path, 0, "it's empty");
  bool uses_speed = sscanf(line, "# record --with-speed %lf", &speed) == 1;

  foc_State state = advised_state((Setup){&fan, .is_late = uses_speed,
                                          .cuts_quadrature_first = cuts_quadrature_first,
                                          .uses_speed = uses_speed});
  int cycles = 0, saturated = 0, tripped = 0;
  double worst_ticks = 0, worst_counts = 0;
  while (fgets(line, sizeof line, run)) {
    if (line[0] == '#' || line[0] == 'c') continue;  // A comment, or the columns' names.
    cycles++;
    foc_Inputs inputs = {.speed = speed_to_counts(&fan, speed)};
    int fields = sscanf(line, "%d,%d,%d,%hu,%d,%d", &inputs.current_a, &inputs.current_b,
                        &inputs.current_c, &inputs.angle, &inputs.target_d, &inputs.target_q);
    if (fields != 6) give_up(path, cycles, "the line doesn't have six numbers");
    if (!trips_as_model_does(state, inputs, &tripped)) give_up(path, cycles, "they differ with a trip level");
    if (!moves_as_model_does(state, inputs)) give_up(path, cycles, "they differ with a dead time");

    Model model = model_of(state);
    ModelOutput expected = model_step(&model, inputs);
    foc_DutiesOrFault result = foc_step(&state, &inputs, &sines);
    if (result.kind != foc_DutiesOrFault_ok) give_up(path, cycles, "the library refused it");
    saturated += expected.is_saturated;

    Tolerance allowed = tolerance_for(state, inputs, result.ok);
    double duties[3] = {result.ok.a, result.ok.b, result.ok.c};
    for (int phase = 0; phase < 3; phase++) {
      double ticks = fabs(duties[phase] - expected.duties[phase]);
      if (!(ticks <= allowed.ticks)) give_up(path, cycles, "the duty cycles differ");
      worst_ticks = fmax(worst_ticks, ticks);
    }

    Model actual = model_of(state);
    double counts_d = fabs(actual.d.integral - model.d.integral) * 32768;
    double counts_q = fabs(actual.q.integral - model.q.integral) * 32768;
    if (!(counts_d <= allowed.counts_d && counts_q <= allowed.counts_q)) {
      give_up(path, cycles, "the integrals differ");
    }
    worst_counts = fmax(worst_counts, fmax(counts_d, counts_q));
  }

  fclose(run);
  if (cycles == 0) give_up(path, 0, "it's empty");
  if (tripped == 0 || tripped == cycles) give_up(path, 0, "it stays on one side of the trip level");
  printf("%s, %s: %d cycles, %d saturated, within %.2f ticks and %.2f counts\n", path,
         cuts_quadrature_first ? "quadrature cut" : "angle kept", cycles, saturated, worst_ticks,
         worst_counts);
}

int main(int argc, char **argv) {
  if (argc < 2) {
    fputs("usage: test_replay RUN.csv ...\n", stderr);
    return 2;
  }

  fill_sine_table(&sines);
  for (int i = 1; i < argc; i++) {
    replay(argv[i], false);
    replay(argv[i], true);
  }
}
