# Notes

## Open questions about the spec
1. **May rule 8 ask that each target is held for 3 ms? If not, may the duty cycles change?** The rule was kept in every run that held its targets for that long, where the worst current that a search found was 19.8 A. Quicker changes can still pass full scale, and be refused. Currents are (direct, quadrature).
   - **With the setting on, up to about 22.4 A.** From rest at 2200 rad/s, ask for (5, -15) for 13 cycles, and then for (-16, 0). The direct axis takes the whole circle while the motor is still braking, and the cycle is refused if the peak lines up with a phase. No rule for the integrals can prevent all such runs, since some stay inside the circle until the last step, and pass 20 A three cycles later. It would take a limit on serving the direct axis first, which changes the duty cycles.
   - **With the setting off, up to about 20.3 A,** which was only seen with steps less than 1 ms apart.

   The duty cycles are kept as the owner asked, and README.md gives the 3 ms.

2. **Should rules 7 and 8 hold when the timer applies duty cycles a cycle late, as a real one does?** They were written for a simulated motor whose timer applies them at once. With a late one, they only held within narrower limits.
   - **Rule 7, with the setting on, needs a direct target of -12 A or more,** and not -13 A. The rotor turns while the voltage waits, so the reversed-field stall starts sooner. At 3000 rad/s, (-13, 10) and then (-13, -4) stick at (-12.7, 4.7), with no fault. So the motor drives when it's asked to brake.
   - **Rule 8 needs targets of at most 15 A,** and not 16 A. From rest at 2200 rad/s, one step to (0, -16) is refused.

   The usual remedy is to turn the output ahead by the angle that the rotor will have moved. That takes the speed as a new input, and changes the duty cycles, so the library doesn't do it. Tried on the simulated motor, it restored rule 7, but not rule 8, which still reached 20.6 A with the setting on.

3. **Do you accept three more stalls, which rule 7 doesn't cover?** You accepted one with the setting on and a reversed field. In each of these too, the motor stays short of a target that the bus can hold, with no fault. README.md gives limits that keep clear of them.
   - **Before the field reverses, with the setting on.** The simulated pump's reverses at -27.8 A. At 2400 rad/s, (-27.7, 10) and then (-27.7, 2) stick at (-27.1, 5.8).
   - **With the setting off, well past that point.** At 3000 rad/s, (-19, 5) and then (-19, 0) leave the fan driving at 1.5 A. It was seen from about -17 A.
   - **Near the edge of the circle at high speed, with a late timer.** At 6000 rad/s, (-9.5, -4) and then (-9.5, -1) leave the fan braking at -2.9 A, with either setting.

   Question 2's remedy removed the first and the last. The second comes from the direct integrator's going on in saturation, which is also how it wins its voltage while driving.

## What must always hold
1. The voltage that the three duty cycles put on the motor never leaves the bus circle.
2. When the regulators ask for too much, I get the whole circle. By default the angle is kept, and the direct axis comes first only between the integrators. With `cuts_quadrature_first`, a direct voltage that's negative or zero is served first, and a positive one gets exactly the default's cycle. When they don't ask for too much, I get what they ask for.
3. No current within the sensor's full scale overflows anything.
4. Each integrator stays inside its clamp. While the output is saturated, it only moves toward the voltage that its axis really gets, and never past it. The direct one is excused while it asks for no more than the whole circle.
5. Every duty cycle lies between zero and the timer period.
6. My interrupt always returns, and never allocates or frees.
7. On the simulated motor, up to 3000 rad/s either way, with `cuts_quadrature_first` on or off, and whatever I asked before, the currents come within 0.1 A of a new target in 50 ms, unless a cycle is refused. That covers targets of at most 17 A, with a direct part of -13 A or more, that need at most 98% of the bus. **With a late timer and the setting on, this only holds from -12 A** (question 2).
8. On the simulated motor with no trip level, up to 2200 rad/s, targets of at most 16 A never get a cycle refused. **This doesn't yet hold for targets that change within 3 ms** (question 1), **or above 15 A with a late timer** (question 2).
9. With a trip level set, I never get duty cycles from a cycle in which a phase current is at or beyond it.
10. The trip level refuses nothing else, and changes nothing else.

## Other rules
- If the caller lowers a clamp, or presets an integral outside it, the next cycle starts from the clamp.
- In each saturated cycle, an integrator closes integral gain / (proportional gain + integral gain) of the gap to its axis's voltage, and stops once that's less than one count of error would ask for. So an integral gain of 0 moves nothing. README.md says when the direct one goes on, or stops, instead.
- The highest and lowest duty cycles are centered in the period, so no voltage is half the period on every phase. Line-to-line voltages are rounded toward zero.
- An offset that all three current sensors share doesn't change the duty cycles, but it counts toward the trip level and full scale.
- A sine table is refused at every angle unless entries 0, 1 and 128 are within 32 of 0, 804 and 0, and entries 64 and 192 are within 1% of the two peaks. So an encoder's offset goes in the angle, and not in the table.
- A sine table is also refused at an angle where the length of (cos, sin) is over 32772, or more than 1% under 32768.
- If several faults apply, a current is reported before a target, and a target before the table. A fault isn't latched.
- There's no bus-voltage input, dead-time compensation, minimum pulse width or feed-forward between the axes. Duty cycles can reach 0 and the whole period.
