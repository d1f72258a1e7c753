# Notes

## What must always hold
1. The voltage that the three duty cycles put on the motor never leaves the bus circle.
2. When the regulators ask for too much, I get the whole circle. By default the angle is kept, and the direct axis comes first only between the integrators. With `cuts_quadrature_first`, a direct voltage that's negative or zero is served first, and a positive one gets exactly the default's cycle. When they don't ask for too much, I get what they ask for.
3. No current within the sensor's full scale overflows anything.
4. Each integrator stays inside its clamp, and doesn't wind up while its axis is saturated. While the angle is kept, the direct axis only counts as saturated when it asks for the whole circle.
5. Every duty cycle lies between zero and the timer period.
6. My interrupt always returns, and never allocates or frees.
7. With `cuts_quadrature_first` on or off, however hard I've driven or braked, once I ask for currents that the bus can hold at that speed, the motor returns to them.

## Other rules
- If the caller lowers a clamp, or presets an integral outside it, the next cycle starts from the clamp.
- A saturated integrator can still move back the other way.
- The highest and lowest duty cycles are centered in the period, so no voltage is half the period on every phase. Line-to-line voltages are rounded toward zero.
- An offset that all three current sensors share is ignored.
- A sine table is refused at an angle where the length of (cos, sin) is over 32772, or more than 1% under 32768.
- If several faults apply, a current is reported before a target, and a target before the table. A fault isn't latched.
- There's no bus-voltage input, dead-time compensation, minimum pulse width or feed-forward between the axes. Duty cycles can reach 0 and the whole period.
