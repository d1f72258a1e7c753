# Notes

## Open questions about the spec
1. **Keep the angle, or serve the direct axis first?** SPEC.md asks for both when the regulators want more than the circle, and one cycle can't do both: keeping the angle takes voltage from the direct axis too. By default the vector is scaled with its angle kept, and the direct axis comes first *between the integrators*: the quadrature one stops, while the direct one goes on and wins its voltage back. `cuts_quadrature_first` selects the other reading, which gives the direct axis its voltage at once and lets the angle turn.

   They settle alike in mild saturation. In deep saturation the default does worse. Asked for 18 A where the bus can drive 5, the simulated motor gets 4.0 A with 0.9 A of stray direct current, which swings to about -2.3 A on release. With the setting it gets 5.0 A, none, and about -0.6 A. The default is the one that's closer to the spec's words. Should the other be the default, or the only one?
2. **Which processor?** Such drives mostly run on 32-bit microcontrollers, and Stet only builds for 64-bit processors today.
3. **Which recorded runs?** None came with the spec, so ours are recorded from a simulated motor.

## What must always hold
1. The voltage that the three duty cycles put on the motor never leaves the bus circle.
2. When the regulators ask for too much, I get the whole circle, with the angle kept and the direct axis served first (question 1). When they don't, I get what they ask for.
3. No current within the sensor's full scale overflows anything.
4. Each integrator stays inside its clamp, and doesn't wind up while its axis is saturated. While the angle is kept, the direct axis only counts as saturated when it asks for the whole circle (question 1).
5. Every duty cycle lies between zero and the timer period.
6. My interrupt always returns, and never allocates or frees.

## Other rules
- If the caller lowers a clamp, or presets an integral outside it, the next cycle starts from the clamp.
- A saturated integrator can still move back the other way.
- The highest and lowest duty cycles are centered in the period, so no voltage is half the period on every phase. Line-to-line voltages are rounded toward zero.
- An offset that all three current sensors share is ignored.
- A sine table is refused at an angle where the length of (cos, sin) is over 32772, or more than 1% under 32768.
- If several faults apply, a current is reported before a target, and a target before the table. A fault isn't latched.
- There's no bus-voltage input, dead-time compensation, minimum pulse width or feed-forward between the axes. Duty cycles can reach 0 and the whole period.
