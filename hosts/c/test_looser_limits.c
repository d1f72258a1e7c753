// Checks that ordinary motors need less caution than README.md asks for. test_limits.c holds a wide
// range of motors to all six limits. This holds a narrower range to limits 2 and 3 alone, and leaves
// out limit 3's margin of 2%.
#include <assert.h>

#include "rig.h"

#define DRAWS 1500

// The motor has 3,000 cycles to come within 0.5% of full scale. Returns false if one is refused.
static bool test_returns(Rig rig, Amps first, Amps then) {
  try_run(&rig, 500, first);
  try_run(&rig, 3000, then);
  if (!rig.is_refused) expect_at(&rig, then, 0.005 * rig.setup.drive->full_scale_amps);
  return !rig.is_refused;
}

static void test_pump_eases_off(void) {
  Setup setup = {&pump, .cuts_quadrature_first = true};
  double lowest = field_reversal_amps(setup) + 0.1;
  assert(test_returns(start(setup, 2400), (Amps){lowest, 10}, (Amps){lowest, 2}));
}

// The sensor can read enough current to cancel this motor's magnets.
static Drive any_ordinary_drive(void) {
  Drive drive = {.name = "drawn", .bus_volts = between(12, 48), .full_scale_amps = between(10, 40)};
  drive.cycle_seconds = between(25e-6, 100e-6);
  drive.period_ticks = 8400;
  drive.bandwidth_hertz = 0.04 / drive.cycle_seconds;
  drive.ohms = between(0.2, 0.6) * circle_volts(&drive) / drive.full_scale_amps;
  drive.henries_d = between(10, 50) * drive.cycle_seconds * drive.ohms;
  drive.henries_q = between(1, 2) * drive.henries_d;
  drive.webers = between(0.4, 0.85) * drive.full_scale_amps * drive.henries_d;
  return drive;
}

// Drives too hard with a weakened field, and then asks for currents within those two limits. Half of
// those have the lowest direct target. The rotor turns by up to a quarter of a radian in each cycle.
static bool test_drawn_motor(bool uses_speed) {
  Drive drive = any_ordinary_drive();
  Setup setup = {&drive, .is_late = drand48() < 0.5, .cuts_quadrature_first = drand48() < 0.5,
                 .uses_speed = uses_speed};
  double full_scale = drive.full_scale_amps, lowest = field_reversal_amps(setup), speed;
  Amps then;
  do {
    speed = between(-0.25, 0.25) / drive.cycle_seconds;
    then = (Amps){fmax(lowest, between(2 * lowest, 0)), between(-full_scale, full_scale)};
  } while (hypot(then.d, then.q) > 0.9 * full_scale ||
           bus_share(&drive, speed, then) > most_bus_share(setup, speed));

  Amps first = {lowest - between(0, 0.1) * full_scale, copysign(full_scale / 2, speed)};
  return test_returns(start(setup, speed), first, then);
}

static void test_drawn_motors_return(bool uses_speed) {
  int finished = 0;
  for (int draw = 0; draw < DRAWS; draw++) finished += test_drawn_motor(uses_speed);

  // Refusing is no way to pass.
  assert(finished > DRAWS * 0.8);
}

int main(void) {
  fill_sine_table(&sines);
  srand48(1);
  test_drawn_motors_return(false);
  test_drawn_motors_return(true);
  test_pump_eases_off();
  puts("looser limits: passed");
}
