// A small caller. It spins up a simulated fan until the bus runs out of voltage, and then brakes it.
// Last, it lets the fan coast with the bridge off, and starts it again.
#include <stdio.h>

#include "advice.h"
#include "bench.h"
#include "foc.h"

// Two amplifiers read the currents, and they clip at 17.6 A.
static const Ends amplifier = {-28800, 28800};

// The bridge leaves both of a phase's switches off for this long at each edge.
static const double dead_seconds = 0.5e-6;

// The caller owns both of these.
static foc_State state;
static foc_I16Array256 sines;

// These stand for the hardware's registers, and for a speed loop's output.
static Motor motor = {.drive = &fan, .is_late = true};
static foc_Duties compare_registers;
static bool is_bridge_on, has_fault;
static double wanted_amps;

static void timer_interrupt(void) {
  if (!is_bridge_on) return;

  // These are the phase currents, the rotor's angle and speed, and the targets.
  foc_Inputs inputs = through_sensors(motor_sense(&motor, 0, wanted_amps), two_sensors(amplifier));
  foc_DutiesOrFault result = foc_step(&state, &inputs, &sines);
  if (result.kind == foc_DutiesOrFault_ok) {
    compare_registers = result.ok;
  } else {
    is_bridge_on = false;
    has_fault = true;
  }
}

// Every start goes through here, after a fault or not. Real firmware masks the interrupt for it.
static void start_bridge(void) {
  // The integrals still hold the voltage that the motor last needed, and would drive a current.
  clear_integrals(&state);
  compare_registers = (foc_Duties){state.period / 2, state.period / 2, state.period / 2};
  is_bridge_on = true;
}

// Lets one cycle pass. The torque speeds the fan up, and the air slows it down.
static void turn_fan(void) {
  if (is_bridge_on) {
    motor_drive(&motor, compare_registers.a, compare_registers.b, compare_registers.c);
  } else {
    motor_coast(&motor);
  }
  motor.speed += (3000 * motor.amps_q - 0.004 * motor.speed * fabs(motor.speed)) * fan.cycle_seconds;
}

int main(void) {
  fill_sine_table(&sines);
  state = tuned_state(&fan);
  // Without this, a current beyond the amplifiers' ends could run away unseen.
  state.trip_level = fmin(-amplifier.low, amplifier.high);
  // This sets the delay of a late timer, the fan's flux and inductances, and clamps of 65535.
  use_speed(&state, &fan, motor.is_late);
  // The simulated bridge loses that many ticks, and the loop makes up for them.
  motor.dead_ticks = state.dead_time = seconds_to_ticks(&fan, dead_seconds);

  puts(" ms  wanted q  amps q  amps d  rad/s  duty cycles");
  start_bridge();
  for (int cycle = 1; cycle <= 4000; cycle++) {
    wanted_amps = cycle <= 2400 ? 6 : cycle <= 3200 ? -4 : cycle <= 3600 ? 0 : 2;
    if (cycle == 3201) is_bridge_on = false;
    if (cycle == 3601) start_bridge();
    timer_interrupt();
    if (has_fault) {
      fprintf(stderr, "fault in cycle %d\n", cycle);
      return 1;
    }

    turn_fan();
    if (cycle % 400 == 0) {
      printf("%3.0f  %8.1f  %6.1f  %6.1f  %5.0f  %4u %4u %4u\n", cycle * fan.cycle_seconds * 1000,
             wanted_amps, motor.amps_q, motor.amps_d, motor.speed, compare_registers.a,
             compare_registers.b, compare_registers.c);
    }
  }
}
