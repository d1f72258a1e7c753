// Pins the fan's known stalls and overshoots, which the owner accepts. Each lies beyond NOTES.md's
// rule 7 or 8, and shows why that rule stops where it does. None of these loops has the speed.
#include <assert.h>

#include "rig.h"

#define NEAR_AMPS 0.1

// Holds `first` for 0.2 s, and then `then` for a second. The bus could hold that, but the fan ends at `stuck`.
static void expect_stall(Rig rig, Amps first, Amps then, Amps stuck) {
  assert(bus_share(&fan, rig.motor.speed, then) <= 0.98);
  run(&rig, 4000, first);
  run(&rig, 20000, then);
  expect_at(&rig, stuck, NEAR_AMPS);
}

// Holds `first` for 0.2 s, and gives the fan 50 ms to reach `then`.
static void expect_return(Rig *rig, Amps first, Amps then) {
  run(rig, 4000, first);
  run(rig, 1000, then);
  expect_at(rig, then, NEAR_AMPS);
}

// README.md warns of this one. With the angle kept, it takes a lower direct target.
static void test_reversed_field(void) {
  Amps first = {-15, 10}, then = {-15, 0};
  Rig angle_kept = start((Setup){.drive = &fan}, 2200);
  expect_return(&angle_kept, first, then);
  expect_stall(start((Setup){&fan, .cuts_quadrature_first = true}, 2200), first, then, (Amps){-14.64, 6.05});
}

// This is why rule 7 stops at -12 A for this setup. Whether it sticks depends on the way there.
static void test_stall_with_late_timer(void) {
  Rig rig = start((Setup){&fan, .is_late = true, .cuts_quadrature_first = true}, 3000);
  expect_return(&rig, (Amps){-15, 10}, (Amps){-13, 2});
  expect_stall(rig, (Amps){-13, 10}, (Amps){-13, -4}, (Amps){-12.71, 4.69});
}

static void test_stalls_with_angle_kept(void) {
  Setup prompt = {.drive = &fan}, late = {&fan, .is_late = true};
  expect_stall(start(prompt, 3000), (Amps){-19, 5}, (Amps){-19, 0}, (Amps){-18.88, 1.46});
  expect_stall(start(late, 6000), (Amps){-9.5, -4}, (Amps){-9.5, -1}, (Amps){-9.62, -2.92});
}

// This is why rule 8 asks for 3 ms. From this angle, the peak lines up with a phase.
static void test_overshoot_from_quick_steps(void) {
  Rig rig = start_at((Setup){&fan, .cuts_quadrature_first = true}, 2200, 0.5);
  run(&rig, 13, (Amps){5, -15});
  try_run(&rig, 10, (Amps){-16, 0});
  assert(rig.is_refused);
}

// This is why rule 8 stops at 15 A with a late timer.
static void test_overshoot_with_late_timer(bool cuts_quadrature_first) {
  Rig rig = start((Setup){&fan, .is_late = true, .cuts_quadrature_first = cuts_quadrature_first}, 2200);
  try_run(&rig, 60, (Amps){0, -16});
  assert(rig.is_refused);
}

int main(void) {
  fill_sine_table(&sines);
  test_reversed_field();
  test_stall_with_late_timer();
  test_stalls_with_angle_kept();
  test_overshoot_from_quick_steps();
  test_overshoot_with_late_timer(false);
  test_overshoot_with_late_timer(true);
  puts("known misses: passed");
}
