// Checks that the fan has margin beyond NOTES.md's rule 7, in an easier case than test_recovery.c draws:
// no speed, a prompt timer, at most 2200 rad/s, and just one earlier target. There it does two things
// that the rule doesn't promise.
// - It lets go of its torque even where that needs 99.5% of the bus, and not just 98%.
// - A refusal is no excuse, unless it comes while a first target of over 17 A is held.
#include "rig.h"

#define DRAWS 1500
#define MOST_AMPS 17

// Holds any target for up to 2,000 cycles. The fan then has 50 ms to reach one that needs at most
// `most_share` of the bus.
static void test_returns_unrefused(Setup setup, bool has_torque, double most_share) {
  Rig rig = start(setup, between(-2200, 2200));
  int first_cycles = (int)between(1, 2000);
  Amps first = any_target(&fan), then;
  do {
    then.d = between(-12, MOST_AMPS);
    then.q = has_torque ? between(-MOST_AMPS, MOST_AMPS) : 0;
  } while (hypot(then.d, then.q) > MOST_AMPS || bus_share(&fan, rig.motor.speed, then) > most_share);

  try_run(&rig, first_cycles, first);
  if (rig.is_refused && hypot(first.d, first.q) > MOST_AMPS) return;
  run(&rig, 1000, then);
  expect_at(&rig, then, 0.1);
}

int main(void) {
  fill_sine_table(&sines);
  for (int cuts_quadrature_first = 0; cuts_quadrature_first <= 1; cuts_quadrature_first++) {
    Setup setup = {&fan, .cuts_quadrature_first = cuts_quadrature_first};
    srand48(1);
    for (int draw = 0; draw < DRAWS; draw++) {
      test_returns_unrefused(setup, false, 0.995);
      test_returns_unrefused(setup, true, 0.8);
    }
  }
  puts("recovery margin: passed");
}
