# Notes

## Open questions about the spec
1. **May the answers in saturation change, so that the motor always returns (rule 7)?** TICKET.md asks for rule 7, and also fixes every answer, with the setting on or off. With those answers the simulated motor can stick, with no fault, in two ways. Currents are (direct, quadrature).
   - **Both integrators stop, with the setting on or off.** The direct one has grown until its regulator asks for the whole circle, and the quadrature one waits for the request to fit. At 1600 rad/s, after targets of (0, -12), targets of (0, -10) need 94% of the bus, but the motor goes on braking at -12.6 A. It takes less at higher speeds: about 83% at 2200 rad/s, and 76% at 3000. At 3000 rad/s, after (-14, -10), even (-6, 0) leaves it braking at -6.7 A.
   - **A negative direct voltage takes the whole circle, with the setting on.** This was only seen with a direct target below -13.3 A, which reverses the magnets' field. At 2200 rad/s, after (-15, 10), targets of (-15, 0) need 46% of the bus, but the motor goes on driving at 6 A. With the setting off, it lets go.

   The answers are kept as the ticket gives them. A cycle knows neither the speed nor the motor, so it can't tell these stalls from ordinary saturation, and no cure could change them alone. In the floating-point model, having each integrator track the voltage that its axis really got (back-calculation) cured the first kind. That changes the default's answers, and the currents in the ticket's cases 1 to 3. The second kind also needs a limit on serving the direct axis first.

## What must always hold
1. The voltage that the three duty cycles put on the motor never leaves the bus circle.
2. When the regulators ask for too much, I get the whole circle. By default the angle is kept, and the direct axis comes first only between the integrators. With `cuts_quadrature_first`, a direct voltage that's negative or zero is served first, and a positive one gets exactly the default's cycle. When they don't ask for too much, I get what they ask for.
3. No current within the sensor's full scale overflows anything.
4. Each integrator stays inside its clamp, and doesn't wind up while its axis is saturated. While the angle is kept, the direct axis only counts as saturated when it asks for the whole circle.
5. Every duty cycle lies between zero and the timer period.
6. My interrupt always returns, and never allocates or frees.
7. With `cuts_quadrature_first` on or off, however hard I've driven or braked, once I ask for currents that the bus can hold at that speed, the motor returns to them. **This doesn't yet hold everywhere** (question 1).

## Other rules
- If the caller lowers a clamp, or presets an integral outside it, the next cycle starts from the clamp.
- A saturated integrator can still move back the other way.
- The highest and lowest duty cycles are centered in the period, so no voltage is half the period on every phase. Line-to-line voltages are rounded toward zero.
- An offset that all three current sensors share is ignored.
- A sine table is refused at an angle where the length of (cos, sin) is over 32772, or more than 1% under 32768.
- If several faults apply, a current is reported before a target, and a target before the table. A fault isn't latched.
- There's no bus-voltage input, dead-time compensation, minimum pulse width or feed-forward between the axes. Duty cycles can reach 0 and the whole period.
