# Reviews

## 2027-01-07, after the dead time (52ce1f6)
One bug, in the limits that README.md gives for a loop with no speed. I found none in a single cycle, or in the dead time's move.

### Bug: with no speed, the current can swing without end, inside all of README.md's limits
**Input.** The motors are those of hosts/c/bench.h, with `tuned_state`, a late timer, an ideal bridge, no trip level and no `use_speed`. Each starts with no current, at an angle of 1 rad, and keeps one target. The first is at its speed from the start, and the others rise evenly from rest to theirs over 20,000 cycles. The error is the rms over cycles 20,000 to 40,000 at that speed.

| Motor | Speed in rad/s | Target in A | Lowest direct target allowed | Bus needed, and allowed | Error | With `use_speed` |
|-|-|-|-|-|-|-|
| `fast` | 9000 | (1.5, 2) | 0.98 A | 70%, 76% | **10.8 A** | 0.01 A |
| `pump` | 4500 | (-23, 0) | -23.16 A | 73%, 76% | **2.2 A** | 0.01 A |
| `fan`, with `bandwidth_hertz` at 150 | 5000 | (-11, 1) | -11.60 A | 76%, 91% | **1.45 A** | Under 0.01 A |

**The right answer** is that the currents settle on the target, or that README.md's limits rule these cases out. NOTES.md says that README.md "gives the limits that avoid these stalls", and users work those out for their own motors. Each target meets both -(ψ - V t) / L and 98% × cos(ω t). README.md does say that the small motor needs the speed, and that its tests stop at a quarter of a radian in a cycle. But it gives neither as a limit that a user could apply, and the third case is at just that quarter.

**What it did.** The currents never settle, and no cycle is refused. Asked for 2.5 A, the small motor carries up to 13 A, and its torque keeps reversing. It's much the same with `cuts_quadrature_first`, and with the motor simulated in 50 times finer steps. The small motor settles at 8500 rad/s, the pump at 4250, and the fan with a bandwidth of 200 Hz.

### For the owner to decide
These are known or deliberate, but could hurt a user. The figures are for the joint, with its speed and data, on a bridge that loses 20 ticks.
- **The move is cut short at the bus circle,** which is NOTES.md's open question. Asked for (0, 5) A, it's 0.6 A short at 97% of the bus, and 1.1 A at 98%, with the setting or without. For (-5, 0) A at 99%, the setting makes the error worse, from 0.05 A to 0.16 A, which README.md doesn't say.
- **A dead time that's set too high drives current that nobody asked for,** with no fault. Asked for none at 200 rad/s, with a late timer, the error is 0.07 A with a setting of 0, 0.14 A with 20, 0.5 A with 40, and 7.2 A with 500, which is the nanoseconds in place of the ticks. README.md only warns of ripple from the right setting.
- **A sine table that's wrong in one place can give wrong duty cycles before it's refused.** With entry 32 negated, 1,004 angles are refused, and 10 give wrong duty cycles with no fault. README.md names this gap.

### What I tried
All of it was from C, on the released library.
- 60 million drawn cycles against a model written from README.md and the ticket, with every field at its ends, readings that tie with their mean, and periods from 0 to 2³² - 1. Most were saturated. The faults, the clamps, the circle, the voltages, the unsaturated integrals and the dead time's move all agreed.
- A search of 1.8 million runs against rule 7, and 2.7 million against rule 8, with each timer and setting, with the speed and without. None broke a rule, and the highest current was 19.8 A.
- README.md's two limits, after drawn targets, on the four motors and on drawn ones, and on the fan and the joint with a dead time, leaving its share of the bus spare. Only the bug above showed.
- README.md's example, the small caller, a half-filled table, one scaled to 32768, and a bool of 2 or 255. The Arm build wasn't run.
