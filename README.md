# foc

This library is the current loop of a field-oriented drive for brushless motors, in fixed point. Your C firmware calls `foc_step` from a timer interrupt with three phase currents, the rotor's angle and the currents that it wants. It gets back three duty cycles for the bridge, or a fault.

The library is about 6 KB of code, and uses no heap, floating point or C library. Its stack frames take under 250 bytes. On an x86-64 server, a call takes about 30 to 200 ns. **It only builds for 64-bit processors,** so not for a Cortex-M. **It has never run on a real motor,** and its Arm build has never run on a processor.

## Terms
- A **cycle** is one call of `foc_step`. A **refused** cycle returns a fault, and changes nothing.
- A **target** is a pair of wanted currents, written (d, q). The **direct** one, d, weakens the magnets' field when it's negative, and the **quadrature** one, q, makes torque. Each of those two axes has a PI regulator, whose **integral** is held within a **clamp**.
- The **bus circle** is the most voltage that the bridge can apply in every direction.
- A **prompt timer** applies new duty cycles at once. A **late timer** applies them a cycle later, as most do.
- The figures come from the simulated motors in hosts/c/bench.h. **The fan** is the one in the example, and the others here are a **pump**, a robot's **joint** and a fast **small motor**. Except in step 4, their bridge is ideal, and `dead_time` is 0.

## Try it
Build the library. For 64-bit Arm, add `--target aarch64-linux-gnu`.

```sh
stet release foc.stet --lib c --freestanding -o dist/c
```

Save this as dist/example.c. It uses hosts/c/advice.h, which does this page's sums and is yours to copy. That file uses floating point, so keep it out of the interrupt.

```c
#include <stdio.h>

#include "advice.h"
#include "foc.h"

static const Drive fan = {
    .ohms = 0.4, .henries_d = 0.6e-3, .henries_q = 0.6e-3, .webers = 0.008,
    .bus_volts = 24, .full_scale_amps = 20,
    .cycle_seconds = 50e-6, .period_ticks = 2100, .bandwidth_hertz = 800,
};

// You own both of these. Each motor needs its own state, and they can share the table.
static foc_I16Array256 sines;
static foc_State state;

int main(void) {
  fill_sine_table(&sines);
  state = tuned_state(&fan);                         // Step 1.
  state.trip_level = 28800;                          // Step 2. Put in the end of your own sensors.
  use_speed(&state, &fan, true);                     // Step 3, for a late timer.
  state.dead_time = seconds_to_ticks(&fan, 0.5e-6);  // Step 4.
  clear_integrals(&state);                           // Step 7, before every start.

  // This part goes in the interrupt. It asks for (0, 1) A at 1200 rad/s.
  foc_Inputs inputs = {.current_a = 0, .current_b = 0, .current_c = 0, .angle = 0,
                       .speed = 626, .target_d = 0, .target_q = 1638};
  foc_DutiesOrFault result = foc_step(&state, &inputs, &sines);
  if (result.kind != foc_DutiesOrFault_ok) return 1;  // Turn the bridge off.
  printf("%u %u %u\n", result.ok.a, result.ok.b, result.ok.c);
}
```

```sh
cc -O2 -iquote dist/c -iquote hosts/c dist/example.c dist/c/foc_rt.c dist/c/libfoc.a -lm -o dist/example
dist/example
```

It prints `900 2009 91`. For a fuller caller, which spins, stops and restarts the fan, see hosts/c/fan.c.

**On x86-64, foc.h warns under `-mgeneral-regs-only`,** which is the usual flag for an interrupt's code. With gcc 12, it implicitly declares `__builtin_ia32_stmxcsr`. The program still links and runs, but with `-Werror` you need `-Wno-error=implicit-function-declaration`.

## Units and symbols
dist/c/foc.h describes each field. Start the state from zeros, so that whatever you leave out is off.

| Quantity | Unit |
|-|-|
| Currents, targets and the trip level | Counts, where the sensors' full scale is ±32768. |
| Angle | 65536 is one electrical turn, from phase A toward phase B. |
| Speed | Counts that the angle gains in each cycle, up to ±16384. |
| Voltages and clamps | 32768 is the bus circle. The loop applies up to `foc_max_voltage`, which is 32764. |
| Gains | `foc_unit_gain` (2²⁴) is one count of voltage per count of error, so gains go up to 256. The integral gain is per cycle. |
| Delay | 256ths of a cycle, up to 65535. |
| Flux and inductances | Counts of voltage induced per count of speed, times 65536, up to 2³² - 1. An inductance's is for a full-scale current. |
| Period, dead time and duty cycles | Timer ticks, with a dead time of up to 65535. A duty cycle is the time that the high side is on. |
| Sine table | Entry i is 32767 sin(2π i / 256), rounded. Put an encoder's offset in the angle, and not here. |

The formulas use these symbols:
- R is one phase's resistance in ohms. L is its inductance in henries, which is half of the line-to-line value, and is Ld or Lq for each axis.
- ψ is the magnets' flux linkage in webers. It's 5.51 / (Kv × pole pairs), with Kv in rpm per peak line-to-line volt.
- I is the sensors' full scale in amps, and V is the bus voltage / √3.
- ω is the electrical speed in rad/s, which is rpm × pole pairs × 2π / 60. It's positive when the angle rises.
- T is the seconds in a cycle. t is the seconds from reading the angle to the middle of the period that the duty cycles apply to, so it's 0.5 T with a prompt timer and 1.5 T with a late one.
- B is the bandwidth that you tune for, in hertz.

## Set a motor up
### 1. Tune the regulators
Give each axis a proportional gain of 2π B L I / V and an integral gain of 2π B R T I / V, each times `foc_unit_gain`. Set both clamps to `foc_max_voltage`, and `period` to the ticks in a PWM period.

### 2. Set the trip level
A cycle is refused if any phase current is at or beyond `trip_level`, in either direction. A level of 0 turns that off, and targets aren't compared with it.

**Set it no higher than the nearer end of any sensor.** Every sensor clips, and the loop pushes ever harder for a current that it can't see. With no level, and sensors that end at 17.6 A, the fan runs to 34.6 A when it's asked for 18 A, with no fault.

Take each sensor's offset off its readings and off its ends, even one that all three share. A 12-bit converter that reads 2060 at no current, with 16 counts to a step, ends at -32960 and 32560. So its level is at most 32560, or less if its amplifier clips first. The current can still pass the level by what it gains in one cycle.

### 3. Give the loop the speed
A loop **with the speed** gets `speed` in each cycle's inputs, and its state has the other four fields of this table, and clamps of 65535. A loop with **no speed** has that input, or all four fields, at 0. It's slower to settle, and a fast motor may never do so. At 1200 rad/s with a late timer, the fan reverses 5 A in 12 cycles with the speed, and in over 80 with no speed.

| Field | Formula | For the fan |
|-|-|-|
| `speed` | ω T × 65536 / 2π | 626 at 1200 rad/s |
| `delay` | 256 t / T | 384 with a late timer |
| `flux` | ψ × 2π × 32768 / (V T) | 2,377,383 |
| `inductance_d`, `inductance_q` | L I × 2π × 32768 / (V T) | 3,566,075 |

The loop then applies its voltage speed × delay / 256 counts ahead of the angle. It also adds a **feed-forward** of up to ±1,048,576 counts to each regulator's voltage. With d and q as the measured currents, the direct one is -speed × (inductance_q × q / 32768) / 65536, and the quadrature one is speed × (flux + inductance_d × d / 32768) / 65536.

- **Don't leave the clamps lower,** or a motor with a high resistance brakes too weakly.
- **Don't set the flux without the inductances.** That can stall a motor whose field is weakened, with no fault.
- The integrals make up for data that's off, but only as far as their clamps allow. The fan tolerates 20%, and other motors may have less margin. With its data 20% off and clamps of 32764, the pump drives when it's asked to brake.
- Pass a smooth speed, since its noise goes straight into the voltage.
- If you turn the feed-forward on while the motor spins, take its voltage off the integrals, which still hold it.

### 4. Make up for the dead time
A bridge leaves both of a phase's switches off for D seconds at each edge. With a PWM period of P seconds, set `dead_time` to D / P × `period`, to the nearest tick. `seconds_to_ticks` does that where P is T. A timer that counts up and down takes two clocks for each tick, so don't just copy its dead time in clocks.

Each duty cycle then moves by that many ticks, up if its phase's reading is above the mean of the three, and down if it's below. At 5 A and 200 rad/s, that cuts the joint's ripple from 0.1 A rms to under 0.025 A.

- **A dead time that's set far too high drives current, with no fault.** Given its 500 ns in place of its 20 ticks, the joint carries over 7 A rms when it's asked for none.
- **Near zero current, even the right dead time can add ripple,** since noise, an offset or a late timer can move a phase the wrong way.
- **The move is cut short at the bus circle,** so up to 2.31 × `dead_time` / `period` of the bus can be out of reach. At the very edge, it can leave more ripple than a `dead_time` of 0.

### 5. Choose what happens when the bus runs out
The voltage that the two axes ask for is their **request.** By default, one that's beyond the bus circle is scaled down with its angle kept. Set `cuts_quadrature_first` if you weaken the field, or if your speed loop can ask for far more current than the bus can drive. A direct voltage that's negative or zero, as in driving, is then served first, which holds the direct current. A positive one, as in braking, still keeps its angle, since the current would otherwise run away.

### 6. Keep targets and speed within these limits
**Beyond limits 1 to 5, a motor can miss its target with no fault.** The loop doesn't check them, so check them at each speed that you'll run at, as `is_within_limits` does. They hold with either timer and either choice in step 5, and assume that the speed and the motor's data are true.

| | Keep | With no speed | With the speed | Beyond it |
|-|-|-|-|-|
| 1 | The speed, either way, at most | √(B / t) | 2π / (10 T) | The current can swing without end. |
| 2 | The target's share of the bus at most | 98% × cos(ω t) | 98% | The motor can stick short. |
| 3 | The direct target at least | -(ψ - V t) / Ld | -0.98 ψ / Ld | The field can reverse. The motor can then drive when it's asked to brake, until you raise that target. |
| 4 | The direct target also at least | -0.9 V / R | -0.9 V / R | The motor can stick short of its torque. |
| 5 | The target's size at most | No limit | 1.9 V / R | The motor can brake too weakly. |
| 6 | The target's size also at most | 0.8 I | 0.8 I | An overshoot is likelier to be refused. |

A target of (d, q) amps has a size of √(d² + q²). Its share of the bus is √((R d - ω Lq q)² + (R q + ω (ψ + Ld d))²) / V, and you should leave the dead time's share spare too. If limit 3 is above zero, give the loop the speed.

**Leave room for overshoot,** since it's refused at the trip level or beyond full scale. Up to 2200 rad/s, the fan stays within its full scale of 20 A if each target is held for 3 ms, and is at most 16 A, or 15 A with a late timer. Quicker steps or a lower trip level need smaller targets.

The limits are tested in these ranges, and **beyond them they're only a guide.**
- R I / V is 0.05 to 2.5, and ψ / (Ld I) is 0.4 to 4.
- Ld / R is 3 to 100 cycles, and Lq / Ld is 1 to 2.
- B T is 0.7% to 5%, and the gains are under 256.
- The bridge is ideal, the period is 2,000 to 8,400 ticks, and the sensors have 12 bits.

### 7. Start, call and stop
**Before every start, after a fault or not, set both integrals to 0,** and give the timer three equal duty cycles. Otherwise the integrals still hold the voltage that the motor last needed. With no speed, that can drive 23 A through the small motor at rest, when it's asked for none.

**A rotor that's still turning fast surges from that start.** At 7000 rad/s, the small motor draws about 21 A with no speed, and 8.4 A with it. So give the loop the speed or let the rotor slow, and set a trip level.

Then call `foc_step` from the interrupt. If you have just two sensors, pass minus their sum as the third current. **After a fault, turn the bridge off and keep it off yourself,** since the next cycle may give duty cycles again. `result.failed` is the first of these that applies:
1. `foc_Fault_current_out_of_range`: a current is beyond full scale, or has reached the trip level.
2. `foc_Fault_target_out_of_range`: a target is beyond full scale.
3. `foc_Fault_speed_out_of_range`: the speed is beyond ±16384, even if the loop doesn't use it.
4. `foc_Fault_bad_sine_table`: the table fails the check in NOTES.md. That reads only a few entries, so a table that's wrong in places can give wrong duty cycles with no fault.

Mask the interrupt while you change the state. To preset an integral, write `(int64_t)voltage * foc_unit_gain`, since without the cast, a voltage or a gain of 128 or more overflows. The program stops if the state overlaps another argument.

## What's proved
These hold for one cycle, whatever numbers are in the state, the inputs and the sine table.
- The duty cycles lie between zero and the period, are centered in it, and apply a voltage inside the bus circle.
- Nothing overflows. A cycle always returns, and never allocates or frees.
- A cycle is refused exactly as step 7 says, and then changes nothing. Any other changes only the integrals, and leaves them inside their clamps.
- If each sensor reads true until it clips, and none ends below a trip level that's set, no cycle gives duty cycles while a true phase current is at or beyond that level.
- With the table's sines, the measured currents are within 1.5 counts of the exact Clarke and Park transforms. Each axis asks for its regulator's voltage plus its feed-forward, each to the nearest count.
- A request of up to 32764 counts is granted unchanged. A longer one is cut to within 3 counts of that, as step 5 says, and an angle that's kept is kept to one count of voltage. Neither axis is reversed, or gets more than it asked for.
- Before the dead time moves them, the differences between the duty cycles are within 2 ticks, plus 0.01% of the period, of what was granted. After a cut, with a period of at least 1,000 ticks, they apply at least 98% of the bus circle.
- The dead time moves them as step 4 says, by the most of its ticks that fit the bus circle.
- If the request fits, each integral adds exactly its gain times its error, as far as its clamp. Otherwise it follows the rules against windup in NOTES.md.
- The trip level changes no cycle that it lets through. The dead time changes no integral or fault, and the delay changes no integral in a cycle that isn't refused. `cuts_quadrature_first` changes only the cycles that step 5 says. A speed that's in range changes nothing while the four fields of step 3 are 0, and they change nothing at a speed of 0.

The proofs don't say that the table holds true sines, or how a motor or a real bridge responds. They're about the Stet source, so they trust the compiler and its C wrapper, and assume that the state's bool is 0 or 1.

## What's only tested
- A motor that's set up as above settles within 1% of full scale, rms, of a target within the six limits, unless a cycle is refused.
- The fan returns to its target within 50 ms of hard driving or braking, and doesn't overshoot full scale, within NOTES.md's rules 7 and 8.
- The speed, the dead time, the trip level and starting again affect a motor as this page says.
- The loop agrees with a floating-point model, on runs recorded from the fan and in closed loop.
- A good sine table is accepted at every angle, and gives sines within 5 counts. A cosine table, a negated one and one built over 255 steps are refused at every angle.
- Motors in different threads don't disturb each other.

`stet prove --thorough` checks the proofs, and `stet test --thorough --scripts` runs the tests. Each C test in hosts/c/ gives its own draws and tolerances.
