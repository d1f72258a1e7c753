// Runs three motors at the same time, each in its own thread, from one sine table. Each has to get
// just the duty cycles that it gets alone, as it will if the library keeps nothing of its own.
#include <assert.h>
#include <pthread.h>
#include <string.h>

#include "rig.h"

#define MOTORS 3
#define CYCLES 100000

typedef struct {
  Setup setup;
  foc_Inputs inputs[CYCLES];
  foc_Duties duties[CYCLES];
} Recording;

static pthread_barrier_t all_ready;
static Recording recordings[MOTORS];

// The larger of the two targets saturates the bus.
static void run_alone(Recording *recording, const Drive *drive, double speed, bool cuts_quadrature_first) {
  recording->setup = (Setup){drive, .is_late = true, .cuts_quadrature_first = cuts_quadrature_first};
  Rig rig = start_at(recording->setup, speed, 0);
  for (int cycle = 0; cycle < CYCLES; cycle++) {
    run(&rig, 1, (Amps){0, cycle / 200 % 2 ? 15 : 2});
    recording->inputs[cycle] = rig.inputs;
    recording->duties[cycle] = rig.result.ok;
  }
}

// With no motor to simulate, the threads spend nearly all of their time inside the library.
static void *repeat(void *argument) {
  const Recording *recording = argument;
  foc_State state = advised_state(recording->setup);
  pthread_barrier_wait(&all_ready);
  for (int cycle = 0; cycle < CYCLES; cycle++) {
    foc_DutiesOrFault result = foc_step(&state, &recording->inputs[cycle], &sines);
    assert(result.kind == foc_DutiesOrFault_ok);
    assert(memcmp(&result.ok, &recording->duties[cycle], sizeof result.ok) == 0);
  }
  return NULL;
}

int main(void) {
  fill_sine_table(&sines);
  run_alone(&recordings[0], &fan, 1400, true);
  run_alone(&recordings[1], &pump, 900, false);
  run_alone(&recordings[2], &joint, 5000, true);

  pthread_t threads[MOTORS];
  assert(pthread_barrier_init(&all_ready, NULL, MOTORS) == 0);
  for (int i = 0; i < MOTORS; i++) assert(pthread_create(&threads[i], NULL, repeat, &recordings[i]) == 0);
  for (int i = 0; i < MOTORS; i++) assert(pthread_join(threads[i], NULL) == 0);
  puts("sharing: passed");
}
