// Checks that a motor that's set up as README.md advises settles on a target within all of its limits.
//
//     test_limits [DRAWS SEED]
#include <assert.h>

#include "rig.h"

#define DRAWS 3000

// The rms distance from the target, once the motor has had all the time that it could need.
static double lasting_error(Rig *rig, Amps target) {
  run(rig, 20000, target);
  return run(rig, 20000, target).rms_error;
}

// The motor misses this target by about `amps`, so the limits have to rule it out.
static void expect_ruled_out(Rig rig, Amps target, double amps) {
  double error = lasting_error(&rig, target);
  if (!(fabs(error - amps) < 0.05 * amps)) fail(&rig, "it missed by %g A rms, and not by %g", error, amps);
  if (is_within_limits(rig.setup, rig.motor.speed, target)) fail(&rig, "the limits allow that miss");
}

// The limits allow this target, and the motor comes within `amps` of it.
static void expect_reached(Rig rig, Amps target, double amps) {
  assert(is_within_limits(rig.setup, rig.motor.speed, target));
  double error = lasting_error(&rig, target);
  if (!(error < amps)) fail(&rig, "it missed by %g A rms", error);
}

static Setup no_speed(const Drive *drive) { return (Setup){drive, .is_late = true}; }

static Setup with_speed(const Drive *drive) { return (Setup){drive, .is_late = true, .uses_speed = true}; }

// These are worked out from README.md's formulas. Limit 6 also rules out two of the gimbal motor's
// targets below, so the last two show that limits 4 and 5 do.
static void test_worked_figures(void) {
  assert(fabs(top_speed(no_speed(&fan)) - 3266) < 0.5);
  assert(fabs(top_speed(with_speed(&fan)) - 12566) < 0.5);
  assert(fabs(lowest_direct_for_field(no_speed(&fan)) - -11.6) < 0.05);
  assert(fabs(lowest_direct_for_field(with_speed(&fan)) - -13.07) < 0.005);
  assert(fabs(lowest_direct_for_resistance(&gimbal) - -1.25) < 0.005);
  assert(fabs(most_amps_for_clamps(with_speed(&gimbal)) - 2.63) < 0.005);
}

static void test_swings_with_no_speed(void) {
  Setup setup = no_speed(&small_motor);
  expect_ruled_out(start(setup, 9000), (Amps){1.5, 2}, 10.8);

  setup = no_speed(&pump);
  Amps target = {-23, 0};
  expect_ruled_out(spin_up(setup, 4500, 20000, target), target, 2.2);

  Drive slow_fan = fan;
  slow_fan.bandwidth_hertz = 150;
  setup = no_speed(&slow_fan);
  target = (Amps){-11, 1};
  expect_ruled_out(spin_up(setup, 5000, 20000, target), target, 1.45);
}

static void test_swings_with_speed(void) {
  Setup setup = with_speed(&small_motor);
  Amps target = {-15, 2};
  expect_ruled_out(spin_up(setup, 19000, 20000, target), target, 12.1);

  setup = with_speed(&fan);
  target = (Amps){-12.5, 0};
  expect_ruled_out(spin_up(setup, 22000, 20000, target), target, 1.8);
}

static void test_allowed_speed(Setup setup, double speed, Amps target) {
  expect_reached(spin_up(setup, speed, 20000, target), target, 0.1);
}

// The integrals have to hold the voltage across the winding's resistance, which is beyond the bus here.
static void test_gimbal_brakes(bool is_late, bool cuts_quadrature_first) {
  Setup setup = {&gimbal, is_late, cuts_quadrature_first, .uses_speed = true};
  expect_reached(start(setup, 800), (Amps){0, -2}, 0.03);
  expect_reached(start(setup, 800), (Amps){0, -2.4}, 0.03);
  expect_reached(start(setup, -800), (Amps){0, 2.4}, 0.03);
  expect_ruled_out(start(setup, 1150), (Amps){0, -2.95}, 2.95 - 2.86);

  // This is why README.md advises the largest clamps.
  Rig rig = start(setup, 800);
  rig.state.d.clamp = rig.state.q.clamp = foc_max_voltage;
  assert(fabs(lasting_error(&rig, (Amps){0, -2.4}) - (2.4 - 1.89)) < 0.01);
}

static void test_gimbal_sticks(void) {
  Setup setup = {&gimbal, .is_late = true, .cuts_quadrature_first = true};
  Rig rig = start(setup, 1150);
  run(&rig, 2000, (Amps){-1.7, 0});
  expect_ruled_out(rig, (Amps){-1.7, -1.9}, 1.9 - 1.33);

  rig = start(setup, 1150);
  run(&rig, 2000, (Amps){-1, 0});
  expect_reached(rig, (Amps){-1, -2}, 0.03);
}

// That kind of stall needs neither `cuts_quadrature_first`, nor a loop with no speed.
static void test_sticks_with_angle_kept(void) {
  Drive drive = {
      .name = "17 ohm",
      .ohms = 17, .henries_d = 10e-3, .henries_q = 15e-3, .webers = 0.013,
      .bus_volts = 24, .full_scale_amps = 2,
      .cycle_seconds = 50e-6, .period_ticks = 2100, .bandwidth_hertz = 140,
  };
  Setup setup = with_speed(&drive);
  Amps target = {-1.25, -0.6};
  expect_ruled_out(spin_up(setup, 1300, 2000, target), target, 0.106);
}

// At -ψ / L itself, a motor whose field has been reversed can take seconds to leave saturation. The
// usual steps hide that, since they apply the voltage a little early.
static void test_sticks_where_the_field_reverses(void) {
  Drive drive = {
      .name = "1 mH",
      .ohms = 0.2, .henries_d = 1e-3, .henries_q = 1.1e-3, .webers = 0.008,
      .bus_volts = 24, .full_scale_amps = 20,
      .cycle_seconds = 50e-6, .period_ticks = 2100, .bandwidth_hertz = 200,
  };
  Setup setup = {&drive, .cuts_quadrature_first = true, .uses_speed = true};
  Rig rig = start(setup, 12000);
  rig.motor.is_fine = true;
  run(&rig, 500, (Amps){-11, -14});
  expect_ruled_out(rig, (Amps){-8, -0.5}, 1.44);
  expect_reached(rig, (Amps){lowest_direct_for_field(setup), -0.5}, 0.03);
}

// Draws evenly on a log scale, but gives each end one time in seven.
static double spread(double low, double high) {
  return low * pow(high / low, fmax(0, fmin(between(-0.2, 1.2), 1)));
}

// These are the motors and tunings for which README.md says that its limits hold.
static Drive any_drive(void) {
  for (;;) {
    Drive drive = {.name = "drawn", .bus_volts = between(12, 48), .full_scale_amps = spread(2, 50)};
    drive.cycle_seconds = spread(25e-6, 100e-6);
    drive.period_ticks = lround(spread(2000, 8400));
    drive.bandwidth_hertz = spread(0.007, 0.05) / drive.cycle_seconds;
    drive.ohms = spread(0.05, 2.5) * circle_volts(&drive) / drive.full_scale_amps;
    drive.henries_d = spread(3, 100) * drive.cycle_seconds * drive.ohms;
    drive.henries_q = spread(1, 2) * drive.henries_d;
    drive.webers = spread(0.4, 4) * drive.full_scale_amps * drive.henries_d;

    double gain = TAU * drive.bandwidth_hertz * drive.henries_q * drive.full_scale_amps / circle_volts(&drive);
    if (gain < 256) return drive;
  }
}

typedef struct {
  double speed;
  Amps target;
} Point;

// Motors differ so much that the speed is drawn on a log scale, up to nearly the most that's accepted.
static Point any_point(const Drive *drive) {
  return (Point){between(-1, 1) * spread(0.005, 1.57) / drive->cycle_seconds, any_target(drive)};
}

static bool is_allowed(Setup setup, Point point) { return is_within_limits(setup, point.speed, point.target); }

// Goes from an allowed point toward another, and stops at the edge of any limit on the way.
static Point walk(Setup setup, Point from, Point to) {
  for (int step = 0; step < 20; step++) {
    Amps target = {(from.target.d + to.target.d) / 2, (from.target.q + to.target.q) / 2};
    Point middle = {(from.speed + to.speed) / 2, target};
    *(is_allowed(setup, middle) ? &from : &to) = middle;
  }
  return from;
}

// Most of these are at the edge of a limit, and many where two meet. Returns false if it finds none,
// since a loop with no speed can't run every motor.
static bool find_allowed_point(Setup setup, Point *point) {
  const Drive *drive = setup.drive;
  int tries = 0;
  do {
    if (++tries > 1000) return false;
    *point = any_point(drive);
  } while (!is_allowed(setup, *point));

  for (int walks = lrand48() % 6; walks > 0; walks--) {
    Point goal = *point;
    switch (lrand48() % 4) {
      case 0: goal.speed = copysign(1.57 / drive->cycle_seconds, goal.speed); break;
      case 1: goal.target.d = -drive->full_scale_amps; break;
      case 2: goal.target.q = copysign(drive->full_scale_amps, between(-1, 1)); break;
      default: goal = any_point(drive);
    }
    *point = walk(setup, *point, goal);
  }
  return true;
}

// The top speed and the lowest direct target, with little torque, is where a reversed field holds longest.
static bool find_weakest_field(Setup setup, Point *point) {
  double amps_q = between(-0.1, 0.1) * setup.drive->full_scale_amps;
  *point = (Point){top_speed(setup), {lowest_direct_for_field(setup), amps_q}};
  return is_allowed(setup, *point);
}

typedef enum { SETTLED, REFUSED, MISSED } Outcome;

// The motor has 10,000 cycles to settle. Over the next 1,000, it has to be within 1% of full scale, rms.
static Outcome settle(Rig rig, Amps target) {
  const Drive *drive = rig.setup.drive;
  try_run(&rig, 10000, target);
  double error = try_run(&rig, 1000, target).rms_error;
  if (rig.is_refused) return REFUSED;
  if (error <= 0.01 * drive->full_scale_amps) return SETTLED;

  fprintf(stderr, "%g ohms, %g and %g H, %g Wb, %g V, %g A, %g s, %u ticks, %g Hz, ", drive->ohms,
          drive->henries_d, drive->henries_q, drive->webers, drive->bus_volts, drive->full_scale_amps,
          drive->cycle_seconds, drive->period_ticks, drive->bandwidth_hertz);
  print_setup(stderr, rig.setup);
  fprintf(stderr, ", %g rad/s: asked for (%g, %g) A, it ended at (%g, %g), and missed by %g rms\n",
          rig.motor.speed, target.d, target.q, rig.motor.amps_d, rig.motor.amps_q, error);
  return MISSED;
}

static Outcome rise_from_rest(Setup setup, Point point) {
  return settle(spin_up(setup, point.speed, 2000, point.target), point.target);
}

// Whether a motor sticks depends on the way there. This one is at its speed from the start, and is first
// asked for up to three targets that the limits needn't allow. Half differ only in their torque.
static Outcome follow_other_targets(Setup setup, Point point) {
  Rig rig = start(setup, point.speed);
  for (int targets = lrand48() % 4; targets > 0; targets--) {
    Amps target = any_target(setup.drive);
    if (drand48() < 0.5) target.d = point.target.d;
    try_run(&rig, (int)spread(10, 2000), target);
  }
  return settle(rig, point.target);
}

// This one is simulated finely, and is first asked for a lower direct current.
static Outcome follow_a_weaker_field(Setup setup, Point point) {
  Rig rig = start(setup, point.speed);
  rig.motor.is_fine = true;
  double full_scale = setup.drive->full_scale_amps;
  try_run(&rig, 500, (Amps){point.target.d - between(0, 0.2) * full_scale, between(-0.8, 0.8) * full_scale});
  return settle(rig, point.target);
}

// Draws motors, with every setup in turn, and takes each to a point that `find` gives it.
static void test_drawn_motors(const char *name, int draws, bool find(Setup, Point *), Outcome go(Setup, Point),
                              double most_refused) {
  int outcomes[3] = {0};
  for (int draw = 0; draw < draws; draw++) {
    Drive drive;
    Setup setup = {&drive, .is_late = draw & 1, .cuts_quadrature_first = draw & 2, .uses_speed = draw & 4};
    Point point;
    do drive = any_drive();
    while (!find(setup, &point));
    outcomes[go(setup, point)]++;
  }

  printf("%s: of %d drawn motors, %d missed and %d were refused\n", name, draws, outcomes[MISSED],
         outcomes[REFUSED]);
  // Refusing is no way to pass.
  if (outcomes[MISSED] > 0 || outcomes[REFUSED] >= most_refused * draws) exit(1);
}

int main(int argc, char **argv) {
  if (argc != 1 && argc != 3) {
    fputs("usage: test_limits [DRAWS SEED]\n", stderr);
    return 2;
  }

  fill_sine_table(&sines);
  test_worked_figures();
  test_swings_with_no_speed();
  test_allowed_speed(no_speed(&fan), 3000, (Amps){-11, 1});
  test_allowed_speed(no_speed(&pump), 1500, (Amps){-15, 2});
  test_allowed_speed(no_speed(&joint), 6000, (Amps){-10, 2});
  test_swings_with_speed();
  test_allowed_speed(with_speed(&small_motor), 12000, (Amps){0, 5});
  for (int i = 0; i < 4; i++) test_gimbal_brakes(i & 1, i & 2);
  test_gimbal_sticks();
  test_sticks_with_angle_kept();
  test_sticks_where_the_field_reverses();

  srand48(argc == 3 ? atoi(argv[2]) : 1);
  int draws = argc == 3 ? atoi(argv[1]) : DRAWS;
  test_drawn_motors("rising from rest", draws, find_allowed_point, rise_from_rest, 0.1);
  test_drawn_motors("after other targets", draws, find_allowed_point, follow_other_targets, 0.4);
  test_drawn_motors("after a weaker field", draws / 5, find_weakest_field, follow_a_weaker_field, 0.4);
  puts("limits: passed");
}
