// Runs three motors at the same time, each in its own thread, from one sine table. Each has to get
// just the duty cycles that it gets alone, as it will if the library keeps nothing of its own.
#include <assert.h>
#include <pthread.h>
#include <stdio.h>
#include <string.h>

#include "bench.h"

#define MOTORS 3
#define CYCLES 100000

typedef struct {
  const Drive *drive;
  bool cuts_quadrature_first;
  foc_Inputs inputs[CYCLES];
  foc_Duties duties[CYCLES];
} Run;

static foc_I16Array256 sines;
static pthread_barrier_t all_ready;
static Run runs[MOTORS];

static foc_State state_for(const Run *run) {
  foc_State state = tuned_state(run->drive);
  state.cuts_quadrature_first = run->cuts_quadrature_first;
  return state;
}

// The larger of the two targets saturates the bus.
static void run_alone(Run *run, const Drive *drive, double speed, bool cuts_quadrature_first) {
  run->drive = drive;
  run->cuts_quadrature_first = cuts_quadrature_first;
  foc_State state = state_for(run);
  Motor motor = {.drive = drive, .speed = speed, .is_late = true};
  for (int cycle = 0; cycle < CYCLES; cycle++) {
    run->inputs[cycle] = motor_sense(&motor, 0, cycle / 200 % 2 ? 15 : 2);
    foc_DutiesOrFault result = foc_step(&state, &run->inputs[cycle], &sines);
    assert(result.kind == foc_DutiesOrFault_ok);
    run->duties[cycle] = result.ok;
    motor_drive(&motor, result.ok.a, result.ok.b, result.ok.c);
  }
}

// With no motor to simulate, the threads spend nearly all of their time inside the library.
static void *repeat(void *argument) {
  const Run *run = argument;
  foc_State state = state_for(run);
  pthread_barrier_wait(&all_ready);
  for (int cycle = 0; cycle < CYCLES; cycle++) {
    foc_DutiesOrFault result = foc_step(&state, &run->inputs[cycle], &sines);
    assert(result.kind == foc_DutiesOrFault_ok);
    assert(memcmp(&result.ok, &run->duties[cycle], sizeof result.ok) == 0);
  }
  return NULL;
}

int main(void) {
  fill_sine_table(&sines);
  run_alone(&runs[0], &fan, 1400, true);
  run_alone(&runs[1], &pump, 900, false);
  run_alone(&runs[2], &joint, 5000, true);

  pthread_t threads[MOTORS];
  assert(pthread_barrier_init(&all_ready, NULL, MOTORS) == 0);
  for (int i = 0; i < MOTORS; i++) assert(pthread_create(&threads[i], NULL, repeat, &runs[i]) == 0);
  for (int i = 0; i < MOTORS; i++) assert(pthread_join(threads[i], NULL) == 0);
  puts("sharing: passed");
}
