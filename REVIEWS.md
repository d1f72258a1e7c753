# Reviews

## 2027-01-07, a second look (266c2c6)
Three bugs, each a target that meets all of README.md's limits and is never reached, with no fault. The bug in the review below is still open too.

Each input uses hosts/c/bench.h, with `tuned_state`, an ideal bridge, no trip level, and a motor that starts with no current at an angle of 1 rad. The timer is late unless it says otherwise. The results are over cycles 20,000 to 40,000 at the given speed. Bugs 1 and 3 use a gimbal motor, whose resistance is high:

    {.ohms = 5, .henries_d = 1e-3, .henries_q = 1e-3, .webers = 0.008, .bus_volts = 12,
     .full_scale_amps = 3, .cycle_seconds = 50e-6, .period_ticks = 2100, .bandwidth_hertz = 800}

### Bug 1: given the speed, a motor with a high resistance brakes too weakly
**Input.** The gimbal motor turns at 800 rad/s, with `use_speed`, and keeps one target.

| Target in A | Bus needed | With `use_speed` | Without |
|-|-|-|-|
| (0, -1.35) | 16% | -1.35 A | -1.35 A |
| (0, -2) | 57% | **-1.69 A** | -2.00 A |
| (0, -2.4) | 85% | **-1.89 A** | -2.40 A |

**The right answer** is the target. README.md says that with the true speed and all four settings, the limits are 98% of the bus and -ψ / L, which is -8 A here. The data are exact, the clamps are at `foc_max_voltage` as it advises, and the rotor turns just 0.04 rad in a cycle.

**What it did.** It stays up to 21% short for good, with bus to spare, so giving it the speed makes it worse. The last row is the same with either timer and setting, and is reached with clamps of 65535. Of the drawn targets within the limits, at up to 2500 rad/s, 41% were missed by over 1% of full scale.

### Bug 2: given the speed, the current swings without end from about 0.9 rad a cycle
**Input.** Each motor has `use_speed`, keeps one target, and rises evenly from rest to its speed over 20,000 cycles.

| Motor | Speed in rad/s, and in counts | Target in A | Lowest direct target allowed | Bus needed | Rms error | With a prompt timer |
|-|-|-|-|-|-|-|
| `fast` | 19,000, or 9,909 | (-15, 2) | -25 A | 59% | **12.1 A** | 0.01 A |
| `fan` | 22,000, or 11,473 | (-12.5, 0) | -13.3 A | 87% | **1.8 A** | 0.01 A |

**The right answer** is that the currents settle, or that README.md rules these speeds out. It allows up to 16,384 counts, and with the speed its only limits are the two above. It says where its tests stop, but not that the loop fails further on.

**What it did.** Asked for 15 A, the small motor carries up to 27 A, and no cycle is refused. At 18,000 rad/s it's within 0.07 A rms. With the motor simulated in 100 times finer steps, the swing starts a little later, and is 10.5 A at 20,000 rad/s. It still swings there with a bandwidth of 100, 200 or 400 Hz, on the usual bench. The pump and the joint also start between 0.9 and 1 rad a cycle. Unlike the earlier review's bug, this one has the speed.

### Bug 3: with `cuts_quadrature_first`, a motor with a high resistance sticks far above the direct limit
**Input.** The gimbal motor turns at 1150 rad/s, with the setting on and no `use_speed`. It's asked for (-1.7, 0) A for 2,000 cycles, and then for (-1.7, -1.9) A.

**The right answer** is the second target. It needs 96.8% of the bus, where README.md allows 97.6%, and the lowest direct target allowed is -7.48 A. NOTES.md says that those limits avoid the stalls.

**What it did.** It sticks at **(-1.69, -1.33) A**, which is 30% short of the torque. It gets there with the setting off, with a prompt timer, or if it's asked for the second target from the start. Clamps of 65535 don't help. This is rare: one of 20,000 drawn runs on this motor stuck.

### For the owner to decide
- **Starting again after a fault drives current that nobody asked for.** A refused cycle keeps the integrals, and README.md doesn't say to clear them. With no speed, the small motor ran at 7000 rad/s and (0, 2) A, and had a cycle refused. Started again at rest, and asked for nothing, it drew 23 A. The joint, from 4500 rad/s, drew 8.8 A. That's under 0.6 A with `use_speed`, and none with the integrals set to 0.
- **Data that are 20% off can reverse the torque on other motors.** README.md only promises that margin for the fan, but says that the integrators make up for such data. With its flux 20% high and its direct inductance 20% low, the pump at 4000 rad/s is asked to brake at (-24, -2) A, and drives at (-24, 0.49) A. That target needs 52% of the bus, and is reached with clamps of 65535.
- **The generated header warns under `-mgeneral-regs-only` on x86-64,** which is the usual flag for an interrupt's code. With gcc 12, foc_rt.h has an implicit declaration of `__builtin_ia32_stmxcsr`, so `-Werror` stops the build. Without that, it links and runs. The header is the toolchain's.

### What I tried
All of it was on the released library. The searches used an exact solution of the motor's equations, and each input above was then run on bench.h.
- 330,000 runs on the four motors with the true speed and data, at up to 1.5 rad a cycle. Below 0.9 rad, each one that wasn't refused settled.
- 500,000 runs on drawn motors with far wider resistances, inductances and bandwidths than the tests draw, with the speed and without. 420,000 more had the data 20% off, or used the gimbal motor.
- **The Arm build,** in a small interpreter of its instructions, and not on a processor. On 400,000 drawn cycles, it gave just the results and states of the x86-64 build. Those ran every instruction of the cycle but its calls to panic. Neither build's cycle uses a floating-point register.
- README.md's example as C++, at `-O0` and `-Os`, with link-time optimization and with sanitizers, and a caller with no C library. All worked.
- Sine tables that were truncated, rounded up or down, made with `sinf`, or cut to 12 bits. Each passed at every angle.
- Turning the feed-forward on while the fan spins, as README.md advises, which disturbed it by 0.3 A. The slowest kind of cycle that I timed took 230 ns.

## 2027-01-07, after the dead time (52ce1f6)
One bug, in the limits that README.md gives for a loop with no speed. I found none in a single cycle, or in the dead time's move.

### Bug: with no speed, the current can swing without end, inside all of README.md's limits
**Input.** The motors are those of hosts/c/bench.h, with `tuned_state`, a late timer, an ideal bridge, no trip level and no `use_speed`. Each starts with no current, at an angle of 1 rad, and keeps one target. The first is at its speed from the start, and the others rise evenly from rest to theirs over 20,000 cycles. The error is the rms over cycles 20,000 to 40,000 at that speed.

| Motor | Speed in rad/s | Target in A | Lowest direct target allowed | Bus needed, and allowed | Error | With `use_speed` |
|-|-|-|-|-|-|-|
| `fast` | 9000 | (1.5, 2) | 0.98 A | 70%, 76% | **10.8 A** | 0.01 A |
| `pump` | 4500 | (-23, 0) | -23.16 A | 73%, 76% | **2.2 A** | 0.01 A |
| `fan`, with `bandwidth_hertz` at 150 | 5000 | (-11, 1) | -11.60 A | 76%, 91% | **1.45 A** | Under 0.01 A |

**The right answer** is that the currents settle on the target, or that README.md's limits rule these cases out. NOTES.md says that README.md "gives the limits that avoid these stalls", and users work those out for their own motors. Each target meets both -(ψ - V t) / L and 98% × cos(ω t). README.md does say that the small motor needs the speed, and that its tests stop at a quarter of a radian in a cycle. But it gives neither as a limit that a user could apply, and the third case is at just that quarter.

**What it did.** The currents never settle, and no cycle is refused. Asked for 2.5 A, the small motor carries up to 13 A, and its torque keeps reversing. It's much the same with `cuts_quadrature_first`, and with the motor simulated in 50 times finer steps. The small motor settles at 8500 rad/s, the pump at 4250, and the fan with a bandwidth of 200 Hz.

### For the owner to decide
These are known or deliberate, but could hurt a user. The figures are for the joint, with its speed and data, on a bridge that loses 20 ticks.
- **The move is cut short at the bus circle,** which is NOTES.md's open question. Asked for (0, 5) A, it's 0.6 A short at 97% of the bus, and 1.1 A at 98%, with the setting or without. For (-5, 0) A at 99%, the setting makes the error worse, from 0.05 A to 0.16 A, which README.md doesn't say.
- **A dead time that's set too high drives current that nobody asked for,** with no fault. Asked for none at 200 rad/s, with a late timer, the error is 0.07 A with a setting of 0, 0.14 A with 20, 0.5 A with 40, and 7.2 A with 500, which is the nanoseconds in place of the ticks. README.md only warns of ripple from the right setting.
- **A sine table that's wrong in one place can give wrong duty cycles before it's refused.** With entry 32 negated, 1,004 angles are refused, and 10 give wrong duty cycles with no fault. README.md names this gap.

### What I tried
All of it was from C, on the released library.
- 60 million drawn cycles against a model written from README.md and the ticket, with every field at its ends, readings that tie with their mean, and periods from 0 to 2³² - 1. Most were saturated. The faults, the clamps, the circle, the voltages, the unsaturated integrals and the dead time's move all agreed.
- A search of 1.8 million runs against rule 7, and 2.7 million against rule 8, with each timer and setting, with the speed and without. None broke a rule, and the highest current was 19.8 A.
- README.md's two limits, after drawn targets, on the four motors and on drawn ones, and on the fan and the joint with a dead time, leaving its share of the bus spare. Only the bug above showed.
- README.md's example, the small caller, a half-filled table, one scaled to 32768, and a bool of 2 or 255. The Arm build wasn't run.
