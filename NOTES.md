# Notes

## Open questions about the spec
1. **Keep the angle, or serve the direct axis first?** SPEC.md asks for both when the regulators want more than the circle, and one cycle can't do both: keeping the angle takes voltage from the direct axis too. By default the vector is scaled with its angle kept, and the direct axis comes first *between the integrators*: the quadrature one stops, while the direct one goes on and wins its voltage back. That can't hold the direct current in deep saturation, so a setting selects the other reading, which gives the direct axis its voltage at once and lets the angle turn. If only one is wanted, the other can go.
2. **Which processor?** Such drives mostly run on 32-bit microcontrollers, and Stet only builds for 64-bit processors today.
3. **Which recorded runs?** None came with the spec, so ours are recorded from a simulated motor.

## What must always hold
1. The voltage that the three duty cycles put on the motor never leaves the bus circle.
2. When the regulators ask for too much, I get the whole circle, with the angle kept and the direct axis served first (question 1). When they don't, I get what they ask for.
3. No current within the sensor's full scale overflows anything.
4. Each integrator stays inside its clamp, and doesn't wind up while the output is saturated.
5. Every duty cycle lies between zero and the timer period.
6. My interrupt always returns, and never allocates or frees.
