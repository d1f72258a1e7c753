# foc

The current loop of a field-oriented motor drive, in fixed point, for C to call from a timer interrupt. `foc_step` takes three phase currents and the rotor's angle, runs the Clarke and Park transforms and two PI regulators, limits the voltage to the bus circle, and returns three space-vector duty cycles. Given the rotor's speed and the motor's data, it also adds a feed-forward and turns the voltage ahead. Given the bridge's dead time, it makes up for that too.

It uses no heap, floating point or C library. It's about 6 KB of code with under 250 bytes of stack frames, and a cycle took about 30 ns on an x86-64 server, or 100 ns when saturated. A speed adds about 10 ns. So does a dead time, or up to about 80 ns where its move is cut short. **It only builds for 64-bit processors,** so not for a Cortex-M.

Except where they speak of a dead time, the figures on this page are for an ideal bridge and a dead time of 0.

## Try it
This builds the library, and runs a small caller that spins up a simulated fan:

    stet release foc.stet --lib c --freestanding -o dist/c
    cc -O2 -iquote dist/c hosts/c/fan.c dist/c/foc_rt.c dist/c/libfoc.a -lm -o dist/fan
    dist/fan

For 64-bit Arm, add `--target aarch64-linux-gnu` to the first line. `test/hosts.sh` and `test/limits.sh` run the C tests.

## Call it
You own the state and the sine table. dist/c/foc.h describes each field. Start the state from zeros, as an initializer does, so that a setting that you leave out is off.

```c
#include <math.h>
#include <stdio.h>

#include "foc.h"

static foc_I16Array256 sines;
static foc_State state = {
    .d = {.proportional_gain = 2 * foc_unit_gain, .integral_gain = foc_unit_gain / 8, .clamp = foc_max_voltage},
    .q = {.proportional_gain = 2 * foc_unit_gain, .integral_gain = foc_unit_gain / 8, .clamp = foc_max_voltage},
    .period = 2000,
    .trip_level = 28800,  // These sensors end at ±28800 counts. Put in the nearer end of your own.
};

int main(void) {
  for (int i = 0; i < foc_sine_table_size; i++) {
    sines.data[i] = lround(32767 * sin(2 * M_PI * i / foc_sine_table_size));
  }

  // This part goes in the interrupt.
  foc_Inputs inputs = {.current_a = 0, .current_b = 0, .current_c = 0, .angle = 0, .target_q = 8000};
  foc_DutiesOrFault result = foc_step(&state, &inputs, &sines);
  if (result.kind != foc_DutiesOrFault_ok) return 1;  // Turn the bridge off.
  printf("%u %u %u\n", result.ok.a, result.ok.b, result.ok.c);  // 1000 1518 482
}
```

| Quantity | Unit |
|-|-|
| Currents and targets | The sensor's full scale is ±32768. Anything beyond that is refused. |
| Trip level | Counts of current, from 0 to 65535, where 0 is no trip level. A cycle is refused if any phase current is at or beyond it, in either direction. Targets aren't compared with it. |
| Angle | 65536 is one electrical turn, from phase A toward phase B. |
| Speed | Counts that the angle gains in each cycle, from -16384 to 16384. Any other is refused with `foc_Fault_speed_out_of_range`, whatever the settings. |
| Voltages and clamps | 32768 is the bus voltage / √3. The loop applies up to 32764, which is `foc_max_voltage`. Set both clamps to that, or to 65535 if you give it the speed. |
| Gains | `foc_unit_gain` (2²⁴) is one count of voltage per count of error, so gains go up to 256. The integral gain is per cycle. |
| Delay | 256ths of a cycle, from 0 to 65535. |
| Flux and inductances | Counts of voltage that each induces per count of speed, times 65536, up to 2³² - 1. An inductance's is for a full-scale current. |
| Dead time | Timer ticks, from 0 to 65535. |
| Duty cycles | Timer ticks for which the high side is on, from 0 to `period`. |

Tune each axis for a bandwidth of B hertz, with a proportional gain of 2π B L I / V and an integral gain of 2π B R T I / V, each times `foc_unit_gain`. R is one phase's resistance, L is that axis's inductance, and the other letters are as in "Give it the speed". `tuned_state` in hosts/c/advice.h does these sums.

Change the state only between cycles, so mask the interrupt while you do. To preset an integral, write `(int64_t)voltage * foc_unit_gain`. The constant is an `int`, so without the cast a voltage or a gain of 128 or more overflows.

**Set `trip_level` no higher than the nearer end of any sensor, once its offset is taken off.** Every real sensor clips, and the loop pushes ever harder for a current that it can't see. With no level, and two sensors that end at 17.6 A, the still, simulated motor runs to 34.6 A when it's asked for 18 A, with no fault. With the level at their end, it's refused before it passes 17.7 A.
- Take the end of the amplifier or of the converter, whichever comes first, and drop its sign. A 12-bit converter that reads 2060 at no current, with 16 counts to a step, ends at -32960 and 32560. So its level is 32560 or less.
- Readings are compared as you pass them, so take the offset off those too, even one that all three share.
- The fault is `foc_Fault_current_out_of_range`. It isn't latched, and the next cycle may give duty cycles again, so keep the bridge off yourself.
- The level is checked once a cycle, so the current can pass it by what it gains in one.

## Start it again
**Whenever the bridge has been off, after a fault or not, set both integrals to 0 before starting again.** `start_bridge` in hosts/c/fan.c does this, and also replaces the timer's old duty cycles with three equal ones.

    state.d.integral = state.q.integral = 0;

They still hold the voltage that the motor last needed, since a refused cycle changes nothing. With no speed and a late timer, a small motor that was stopped at 7000 rad/s draws 23 A when it's started at rest and asked for nothing. With the integrals at 0, it draws under 0.05 A.

**With no speed, a rotor that's still turning fast surges from that start,** since nothing opposes its magnets' voltage until the integrals have built up. So give the loop the speed, or wait until the rotor has slowed, and set a trip level. The small motor draws about 21 A at 7000 rad/s, and 2.3 A at 700. Given the speed, it draws about 8.4 A at 7000 rad/s, because a late timer applies no voltage in the first period.

## Give it the speed
Without the speed, the loop only learns of it from errors that have already happened. Pass `inputs.speed` in each cycle, set four fields of the state, and raise its clamps. With a speed of 0, or all four fields at 0, the cycle is that of a loop with no speed.

| Field | Work it out as | For the simulated fan |
|-|-|-|
| `speed` | ω T × 65536 / 2π | 626 at 1200 rad/s |
| `delay` | 256 t / T | 128, or 384 with a late timer |
| `flux` | ψ × 2π × 32768 / (V T) | 2,377,383 |
| `inductance_d`, `inductance_q` | L I × 2π × 32768 / (V T), with that axis's L | 3,566,075 each |

- ω is the electrical speed in rad/s, which is rpm × pole pairs × 2π / 60. It's positive when the angle rises.
- T is the seconds in a cycle, and t is the seconds from reading the angle to the middle of the period that the duty cycles apply to. That's half a cycle if your timer applies them at once, and 1.5 cycles if it applies them a cycle late, as most do.
- ψ is the magnets' flux linkage in webers. From a data sheet, it's 5.51 / (Kv × pole pairs), with Kv in rpm for each peak line-to-line volt.
- L is one phase's inductance in henries, which is half of the line-to-line inductance.
- I is the sensor's full scale in amps, and V is the bus voltage / √3.

The fan has T = 50 µs, ψ = 0.008 Wb, L = 0.6 mH, I = 20 A and a 24 V bus. `use_speed` and `speed_to_counts` in hosts/c/advice.h do these sums.

**With the speed, set both clamps to 65535,** as `use_speed` does. Each integral then holds the voltage across the winding's resistance, which in braking can be well beyond the bus circle. With clamps of `foc_max_voltage`, a gimbal motor of 5 ohms that's asked for -2.4 A stays at -1.89 A.

The currents are measured at the given angle, and the voltage is applied speed × delay / 256 counts further on. Each axis asks for its regulator's voltage plus a feed-forward of up to ±1,048,576 counts. With d and q as the measured currents, that's:
- **Direct:** -speed × (inductance_q × q / 32768) / 65536.
- **Quadrature:** speed × (flux + inductance_d × d / 32768) / 65536.

| With a late timer | No speed | With the speed and all four settings |
|-|-|-|
| Stray direct current when the fan reverses 5 A at 1200 rad/s | 2.0 A | Under 0.55 A |
| Cycles until it's within 0.2 A of that target | About 85 | At most 12 |
| Peak current when starting on a fan that turns at 1500 rad/s | 3.25 A | Under 1.1 A |
| A small motor at 12,000 rad/s, asked for 5 A | Sticks at about 28 A | Within 0.2 A in 40 cycles |

**Don't set the flux without the inductances, since that can stall a motor whose field is weakened.** The feed-forward then asks for far more than the weakened field induces, and the quadrature integrator reaches its clamp before it has made up for that. At 5000 rad/s, asked for (direct, quadrature) currents of (-12, 0) A, the fan goes on driving at 2.4 A, with no fault.

- The integrators make up for data that's off, as far as their clamps allow. With the flux and each inductance up to 20% off, the fan still returns in 50 ms, as NOTES.md's rule 7 says. Other motors may have less margin.
- Pass a smooth speed, since its noise goes straight into the voltage. On the fan, one count of speed is 36 counts of voltage.
- Changing a setting doesn't move the integrals. If you turn the feed-forward on while the motor spins, they still hold the voltage that it now adds, so take that off them.

## Make up for the dead time
A real bridge leaves both of a phase's switches off for a moment at each edge. A phase whose current flows into the motor loses that time from its duty cycle, and one whose current flows out gains it.

Set `state.dead_time` to **D / P × `period`,** to the nearest tick, where D is the seconds that both are off at one edge, and P is the seconds in a PWM period. Half a microsecond, in a period of 25 µs and 1,000 ticks, is 20. `seconds_to_ticks` in hosts/c/advice.h does this sum. A timer that counts up and down takes two clocks for each tick of `period`, so don't just copy its dead time in clocks.

Each duty cycle is then moved by that many ticks: up if its phase's reading is above the exact mean of the three, down if it's below, and not at all if it's equal. Then the three are centered in the period again. The dead time changes neither the integrals nor the faults.

| Rms error of a simulated robot's joint at 5 A, on a bridge that loses 20 ticks | `dead_time` of 0 | `dead_time` of 20 |
|-|-|-|
| At 200 rad/s | About 0.10 A | Under 0.025 A |
| At 1000 rad/s | About 0.15 A | Under 0.05 A |

**Near zero current, the setting can add ripple.** The readings alone give the direction, however small they are. So noise, one sensor's offset, or a current that changes sign before the duty cycles apply, can move a phase the wrong way by the whole dead time. Asked for 0.1 A at 200 rad/s with a late timer, the joint's error goes from 0.06 A to 0.11 A.

**The duty cycles still never leave the bus circle.** Where the whole move would take them out, the cycle uses the most ticks that fit, which may be none. So the setting doesn't win back the edge of the bus, and up to 2.31 × `dead_time` / `period` of the circle can be out of reach, which is 4.6% on the joint. While it's driving, it holds a target that needs 94% of the circle, but falls 0.7 A short of one that needs 97%, with the setting or without.

**At the very edge of the bus, the setting can do worse than none,** since the move is cut short in some cycles and not in others. Asked for (direct, quadrature) currents of (-5, 0) A at 99% of the bus, with a late timer, the joint's error goes from 0.06 A rms to 0.18 A.

## Limits on targets and speed
**A simulated motor that's set up as this page advises, and asked for a target within all of these limits, settles on it unless a cycle is refused.** Beyond limits 1 to 5, it can miss with no fault. They hold with either timer, and whichever axis is cut first. Check them at each speed that you'll run at.

| | Keep | With no speed | With the speed | Beyond it |
|-|-|-|-|-|
| 1 | The speed, either way, at most | √(B / t) | 2π / (10 T) | The current can swing without end. |
| 2 | The target's share of the bus at most | 98% × cos(ω t) | 98% | The motor can stick short. |
| 3 | The direct target at least | -(ψ - V t) / Ld | -0.98 ψ / Ld | The field can reverse, and the motor stick. |
| 4 | The direct target also at least | -0.9 V / R | -0.9 V / R | The motor can stick short of its torque. |
| 5 | The target's size at most | No limit | 1.9 V / R | The motor can brake too weakly, even with clamps of 65535. |
| 6 | The target's size also at most | 0.8 I | 0.8 I | An overshoot is likelier to be refused. |

- "With the speed" means the true speed, all four settings from the motor's true data, and clamps of 65535.
- R is one phase's resistance in ohms, Ld and Lq are the two axes' inductances, and B is the bandwidth in hertz that the gains are tuned for. The other letters are as in "Give it the speed", so ω and limit 1 are in electrical rad/s.
- A target of (d, q) amps has a size of √(d² + q²). Its share of the bus is √((R d - ω Lq q)² + (R q + ω (ψ + Ld d))²) / V. On a bridge with a dead time, leave another 2.31 × `dead_time` / `period` of the bus spare.
- With no speed, limit 3 can be above zero. Such a motor should be given the speed.
- With a late timer and no speed, limit 1 allows the fan about 3266 rad/s, and limit 3 allows it -11.6 A. With the speed, those are 12,566 rad/s and -13.07 A. A gimbal motor of 5 ohms on a 12 V bus gets -1.25 A from limit 4, and 2.63 A from limit 5.

The limits are cautious, and NOTES.md's rule 7 promises the fan a little more. hosts/c/advice.h does the sums. **They're tested on the motors and tunings below, and beyond those they're only a guide.**

| Quantity | Range |
|-|-|
| Resistance, as R I / V | 0.05 to 2.5 |
| Ld / R | 3 to 100 cycles |
| Lq / Ld | 1 to 2 |
| Flux, as ψ / (Ld I) | 0.4 to 4 |
| Bandwidth, as B T | 0.7% to 5%, where the gains stay under 256 |
| Hardware | An ideal bridge, 2,000 to 8,400 ticks in a period, and 12-bit sensors |

## At the edge of the bus and of full scale
The simulated motor is the fan. **Its figures here are for a loop with no speed,** and a timer that applies the duty cycles at once, unless they say otherwise. The rules for when the bus runs out are the same with a speed.

**When the bus runs out,** the vector is scaled down with its angle kept. Each integrator moves toward the voltage that its axis really gets, minus its feed-forward, so the loop is ready for the next target. But while the direct axis asks for a negative voltage, or none, of no more than the whole circle, its integrator goes on as usual, to win its voltage back. If your speed loop can ask for far more current than the bus can drive, or you weaken the field, set `state.cuts_quadrature_first`. What happens then depends on the voltage that the direct axis asks for, and is the same in either direction of turning:
- **Negative or none, as when driving:** the direct axis comes first, and the quadrature axis gets what's left, so the angle may turn. Less quadrature voltage means less torque, which needs less direct voltage, so the loop settles with the direct current held. The direct integrator stops once its axis asks for the whole circle, so that it gives voltage back sooner. Asked for 18 A where the bus can drive 5, the simulated motor gets 5.0 A, against 3.9 A and 1.0 A of stray direct current by default.
- **Positive, as when braking:** the cycle is exactly the default's. Here less quadrature voltage means harder braking, which needs more direct voltage still, so serving the direct axis first would make the current run away.

**A direct target that's too low reverses the magnets' field,** at -ψ / Ld. The direct axis can then take the whole circle, and the motor sticks, with no fault, until you raise that target. It may go on driving when it's asked to brake. That starts near limit 3 with the setting on, and further past it with the setting off. The simulated motor's field reverses at -0.008 / 0.0006, or -13.3 A. At 2200 rad/s with the setting on, after (direct, quadrature) targets of (-15, 10) A, asking for (-15, 0) leaves it driving at 6 A.

**Leave room for overshoot,** since a reading at the trip level or beyond full scale is refused. These figures are for no trip level, so a level under the simulated motor's full scale of 20 A needs smaller targets. Up to 2200 rad/s, the motor stays within full scale if each target is held for 3 ms, and is at most 16 A, or 15 A with a late timer. The same limits hold with the true speed and all four settings. With no speed, large steps in quicker succession can pass it, mostly with the setting on. From rest at 2200 rad/s, (5, -15) A for 13 cycles and then (-16, 0) can be refused, and the worst that was seen is about 22.4 A.

## What's proved
These hold whatever numbers are in the state, the inputs and the sine table.

**A cycle stays within its limits.**
- The voltage that the three duty cycles apply is inside the bus circle, after all rounding and the dead time's move.
- Every duty cycle is between zero and the period, and the highest and lowest are centered in it.
- Nothing overflows. A cycle always returns, and never allocates or frees.
- After each cycle that isn't refused, both integrators are inside their clamps.
- A refused cycle changes nothing, and any other changes only the integrals.
- If each sensor reads true until it clips, and none ends below a trip level that's set, no cycle gives duty cycles while a phase's true current is at or beyond that level. That holds with three sensors, or with two and phase C worked out from them.

**A cycle is refused exactly when one of these holds,** and the fault names the first that does:
1. A current is beyond full scale, or has reached a trip level above 0.
2. A target is beyond full scale.
3. The speed is beyond ±16384.
4. The sine table fails the check that NOTES.md gives, at the given angle or at the angle ahead. That's speed × delay / 256 counts further on, rounded with halves away from zero.

**Each setting leaves the rest of a cycle alone.**
- With an integral gain of 0, an integral that's inside its clamp never moves.
- `cuts_quadrature_first` changes nothing if the axes' request fits the circle, or the direct axis asks for a positive voltage.
- A cycle that isn't refused is the same as with no trip level.
- The delay changes neither the integrals nor the voltage that each axis is granted, unless the cycle is refused.
- With a speed of 0, the delay, the flux and the inductances change nothing. With those four at 0, a speed that's in range changes nothing.
- The dead time changes neither the integrals, nor whether a cycle is refused, nor its fault.

**A cycle that isn't refused does just this,** from the inputs of `foc_step` to its results:
1. **The sine and cosine** are the table's, interpolated to the nearest count, at the given angle and at the angle ahead.
2. **The measured currents** are within 1.5 counts of the exact Clarke and Park transforms, with the table's sine and cosine at the given angle. An offset that the three sensors share changes neither current.
3. **Each regulator asks for** its proportional gain times its error, plus its integral with that error added, to the nearest count. The error is its target minus its measured current, and a larger one never makes the regulator ask for less. Its axis asks for that plus the feed-forward above, which is rounded once, with halves away from zero, and then limited.
4. **A request that fits is granted** unchanged. It fits if its length is at most 32764, and any other is cut to within 3 counts of that. Neither axis is reversed or gets more than it asked for. With `cuts_quadrature_first`, a direct axis that asks for a negative voltage, or none, gets all of it, up to the whole circle. Otherwise the direction is kept to within one count.
5. **The duty cycles apply what was granted.** Each difference between two of them is within 2 ticks, plus 0.01% of the period, of the exact inverse transforms, with the table's sine and cosine at the angle ahead. If the request didn't fit, and the period is at least 1,000 ticks, they apply at least 98% of the bus circle. Both are true of the duty cycles before step 6, so they're only proved of the result with a dead time of 0.
6. **The dead time moves each duty cycle** up for a reading above the exact mean of the three, and down for one below it, and then shifts all three together. The move is the whole dead time if that stays inside the bus circle, and otherwise the most ticks that do.
7. **Each integrator adds** exactly its gain times its error, if the request fits. It stops at its clamp, and starts from the clamp if it was outside.
8. **If the request doesn't fit, each integrator moves toward** what its axis was granted, minus its feed-forward, and never past that. It closes a share of the gap, which is its integral gain over the sum of its gains. It may stop at its clamp, or fall short by less than one count of error would add. The direct one has two exceptions, both while its axis asks for a negative voltage, or none:
   - If that's no more than the whole circle, it adds as in step 7.
   - If it's more, and `cuts_quadrature_first` is set, it adds as in step 7, but leaves out any part that would take its axis further beyond the circle.

**The proofs stop at the table, and at one cycle.** They don't say that the table's entries are true sines, or how a motor responds, or that its currents settle. The voltages are those of an ideal bridge, and a real one's dead time can add to them or take from them. The proofs are about the Stet source, and assume that the state's bool is 0 or 1. The generated C wrapper is trusted, and it stops the program if the state overlaps another argument.

## What's checked in each cycle
Currents and targets have to be within full scale, currents under any trip level, and the speed within ±16384. The sine table has to have the right values at five fixed entries, and sin² + cos² has to be near 1 at the rotor's angle and at the one ahead. The other entries aren't read, so a table that's only wrong in places may be refused at just some angles, or at none.

## What's only tested
- **The sine table.** A good one passes the check at all 65,536 angles, and gives sines and cosines within 5 counts of the true ones. A cosine table, a negated one and one built over 255 steps are refused at every angle.
- **That it agrees with a floating-point model.** On the runs in test/runs/, each cycle's duty cycles are within 3 ticks in 2100 of a model that starts from the same state. Its integrals are within 1 count, or 4.35 for the direct one where `cuts_quadrature_first` gives it the whole circle. With a trip level, both refuse the same cycles. In closed loop, the library's motor stays within 0.03 A of the model's, of a full scale of 20 A. That's 0.05 A with a late timer, and 0.1 A in the one case where the direct axis takes the whole circle, or 0.15 A with both.
- **That it also agrees with the speed and all four settings.** The tolerances are the same, except where `cuts_quadrature_first` gives the direct axis over 99.5% of the circle. There, the recorded runs are within 5 ticks, 6.25 counts for the direct integral and 3 for the quadrature one, and the closed loop with a late timer is within 0.3 A.
- **What the speed does for a motor,** as in the table above, from 64 angles and whichever axis is cut first. The stall with the flux alone is tested too.
- **What the dead time does for a motor,** as its section says, on the joint with its speed and data, from 64 angles. The table holds with either timer, and for the model too. On each recorded cycle, the move of 21 ticks is the model's. The simulated bridge takes off or adds the whole dead time, by the sign of the true current as each period starts.
- **That the motor returns after hard driving or braking.** At up to 3000 rad/s either way, after any targets within full scale, it's within 0.1 A of new ones in 50 ms, unless a cycle is refused. Those are at most 17 A, with a direct part of -13 A or more, and need at most 98% of the bus. Up to 2200 rad/s, a target with no torque and a direct part of -12 A or more may need 99.5%. The test draws 6,000 trials, and runs them with the setting on and off. With a late timer it draws 3,000 more each way, at up to 98%, and with the setting on their direct part is -12 A or more. Those are all with no speed. With the true speed and delay, and the flux and each inductance up to 20% off, it draws 3,000 for each timer and setting, at up to 98% and down to -13 A.
- **That overshoot isn't refused,** with no trip level and within the fan's figures above, on 1,500 drawn runs of five targets, with the setting on and off, and with each timer. A search for the worst three targets, in each band of 100 rad/s, reaches 19.8 A. Both also run with the true speed and all four settings, where the search reaches 19.3 A.
- **That the trip level stops a motor whose sensors clip,** in just the cycle where a phase reaches it. The test draws 2,000 runs on each of three motors, with two or three sensors whose ends differ, and with either timer and setting.
- **That a motor draws nothing when it's started again at rest,** with its integrals at 0, after 2,000 drawn runs. The surges from a rotor that's still turning are tested too.
- **Three other motors:** a pump whose axes have different inductances, a robot's joint with a fast loop, and the small, fast motor, which needs the speed and stays within 0.35 A of the model. In closed loop, with the speed or without, the pump stays within 0.1 A of the model, and the joint, whose ticks are coarse, within 0.3 A. With a late timer and no speed, those two also go through those drawn trials, within limits of their own that hosts/c/test_recovery.c gives. The pump gets 100 ms to return, since 50 aren't always enough.
- **That a motor settles within the six limits,** to 1% of full scale, rms, in 10,000 cycles, unless a cycle is refused. The test draws 6,600 motors from the ranges above, with the speed and without, with either timer and setting, and mostly at the edge of a limit. Of those, 3,000 rise from rest to their speed over 2,000 cycles, and fewer than one in ten of them may be refused. Another 3,000 start at their speed, and are first asked for up to three targets of any size. The rest are simulated more finely at limits 1 and 3, after a lower direct target. For each of limits 1, 3, 4 and 5, it also shows a motor that misses a target beyond it.
- **Limits 2 and 3 alone,** on 1,500 drawn motors from narrower ranges, with either timer and setting, and on 1,500 more with the true speed and all four settings. Their rotors turn by up to a quarter of a radian in a cycle, and they get 3,000 cycles to return, unless one is refused.
- **That motors don't disturb each other,** with three in their own threads that share one table.

The runs were recorded from a simulated motor by hosts/c/record.c, and the tests check that it still writes the same ones. Nothing has run on a real motor, and the Arm build has only been compiled.
