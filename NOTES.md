# Notes

## Open questions about the spec
None.

## What must always hold
README.md explains the terms, and describes the simulated motors. The tests cite these rules by number.

1. The voltage that the three duty cycles put on the motor never leaves the bus circle, even to make up for the dead time.
2. Each axis asks for its regulator's voltage plus its feed-forward. When the axes ask for too much, I get the whole circle. By default the angle is kept, and the direct axis comes first only between the integrators. With `cuts_quadrature_first`, a direct voltage that's negative or zero is served first, and a positive one gets exactly the default's cycle. When they don't ask for too much, I get what they ask for. All this is about the duty cycles before the dead time moves them, since the bridge takes that move back.
3. No current within the sensor's full scale overflows anything, and nor does any speed or setting.
4. Each integrator stays inside its clamp. While the output is saturated, it only moves toward the voltage that its axis really gets, minus its feed-forward, and never past that. The direct one is excused while its axis asks for no more than the whole circle.
5. Every duty cycle lies between zero and the timer period.
6. My interrupt always returns, and never allocates or frees.
7. A simulated motor that's set up as README.md advises settles on its target, unless a cycle is refused. That's on an ideal bridge with a dead time of 0, with `cuts_quadrature_first` on or off.
   - Any motor in README.md's ranges comes within 1% of full scale, rms, of a target that's within all of README.md's limits.
   - The fan comes within 0.1 A in 50 ms, whatever I asked before. That covers up to 3000 rad/s either way, and targets of at most 17 A, with a direct part of -13 A or more, that need at most 98% of the bus. With no speed, a late timer and `cuts_quadrature_first`, the direct part has to be -12 A or more. With the true speed and delay, the flux and each inductance may be up to 20% off.
8. On the fan with no trip level, up to 2200 rad/s, targets that are each held for at least 3 ms never get a cycle refused. That covers targets of at most 16 A, or 15 A with a late timer. It holds with no speed, or with the true speed, delay, flux and inductances. It's for a loop that's set up as README.md advises, an ideal bridge and a dead time of 0.
9. With a trip level set, I never get duty cycles from a cycle in which a phase current is at or beyond it. The level refuses nothing else, and changes nothing else.
10. The delay and the dead time only move the duty cycles. In a cycle that isn't refused, they change neither the integrals nor what each axis is granted. The dead time also changes neither whether a cycle is refused, nor its fault.
11. A motor that's started again at rest as README.md advises, and asked for nothing, draws nothing.

## Other rules
- If the caller lowers a clamp, or presets an integral outside it, the next cycle starts from the clamp.
- In each saturated cycle, an integrator closes integral gain / (proportional gain + integral gain) of the gap to its axis's voltage minus its feed-forward. It stops at its clamp, or once the gap is less than one count of error would ask for. So an integral gain of 0 moves nothing.
- The direct integrator has two exceptions to that, both while its axis asks for a negative voltage, or none. If that's no more than the whole circle, it adds up its error as usual, to win its voltage back. If it's more, and `cuts_quadrature_first` is set, it does the same, but leaves out any part that would take its axis further beyond the circle.
- A regulator's voltage counts this cycle's error in its integral.
- The turn ahead and each feed-forward are rounded once, to the nearest count, with halves away from zero. The clamps don't bound a feed-forward.
- The highest and lowest duty cycles are centered in the period, with an odd tick above the highest, so no voltage is half the period on every phase. Line-to-line voltages are rounded toward zero.
- The dead time compares each reading with the exact mean of the three, however small they are, and doesn't move a phase that equals it. A move that's cut short is the same whole number of ticks for all three phases, and may be 0.
- An offset that all three current sensors share doesn't change the duty cycles, but it counts toward the trip level and full scale.
- Sines and cosines are interpolated between the table's entries, to the nearest count.
- A sine table is refused at every angle unless entries 0, 1 and 128 are within 32 of 0, 804 and 0, and entries 64 and 192 are within 1% of the two peaks.
- A sine table is also refused at an angle where the length of (cos, sin) is over 32772, or more than 1% under 32768. It has to pass both at the given angle and at the one where the voltage is applied.
- A new kind of fault never changes the others' numbers.
- There's no bus-voltage input or minimum pulse width. Duty cycles can reach 0 and the whole period.
