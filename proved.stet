// Rules that compare two cycles, or a cycle with the motor's true currents. Nothing calls these,
// and a release proves them.

import ./foc { Fault, Inputs, State, max_speed, step }
import ./src/bridge { Duties }
import ./src/rotation { SineTable }

// `cuts_quadrature_first` changes neither a cycle's integrals nor its duty cycles, unless the
// request doesn't fit and the direct axis asks for a negative voltage, or none.
pub fn cutting_quadrature_first_leaves_braking_alone(
  state: State,
  inputs: Inputs,
  sines: SineTable,
) -> Bool {
  claim if succeeds {
    state.stages(inputs, sines) is some(cycle)
      and if cycle.asked.fits() or cycle.asked.d > 0 { result }
  }

  var on = State { ..state, cuts_quadrature_first: true }
  var off = State { ..state, cuts_quadrature_first: false }
  duties_on = step(edit on, inputs, sines)
  duties_off = step(edit off, inputs, sines)
  on.d == off.d and on.q == off.q and duties_on == duties_off
}

// A cycle that the trip level lets through is exactly the cycle with no level.
pub fn trip_level_changes_nothing_else(state: State, inputs: Inputs, sines: SineTable) -> Bool {
  claim if succeeds { result }

  var with_level = state
  var without = State { ..state, trip_level: 0 }
  duties_with = step(edit with_level, inputs, sines)
  duties_without = step(edit without, inputs, sines) catch _ { return false }
  with_level.d == without.d and with_level.q == without.q and duties_with == duties_without
}

// Two cycles that differ only in their delay, and aren't refused, end with the same integrals.
pub fn delay_changes_no_integral(
  state: State,
  delay: u16,
  inputs: Inputs,
  sines: SineTable,
) -> Bool {
  claim if succeeds { result }

  var first = state
  var second = State { ..state, delay }
  proof delay_changes_no_grant(state, delay, inputs, sines)
  _ = step(edit first, inputs, sines)
  _ = step(edit second, inputs, sines)
  first.d == second.d and first.q == second.q
}

// They also measure the same currents, and each axis asks for and is granted the same voltage.
pub proof fn delay_changes_no_grant(state: State, delay: u16, inputs: Inputs, sines: SineTable) {
  spec delayed = State { ..state, delay }
  claim if state.stages(inputs, sines) is some(first)
      and delayed.stages(inputs, sines) is some(second) {
    first.granted == second.granted
      and first.fed == second.fed
      and first.measured == second.measured
      and first.asked == second.asked
  }
}

type Outcome = driven(Duties) | refused(Fault)

fn outcome(edit state: State, inputs: Inputs, sines: SineTable) -> Outcome {
  duties = step(edit state, inputs, sines) catch fault { return :refused(fault) }
  :driven(duties)
}

// A speed needs its settings, and they need a speed. With just one of the two, a cycle has the same
// duty cycles or fault, and the same integrals, as with neither.
pub fn speed_or_settings_alone_change_nothing(
  state: State,
  inputs: Inputs,
  sines: SineTable,
) -> Bool {
  spec has_no_settings =
    state.delay == 0 and state.flux == 0 and state.inductance_d == 0 and state.inductance_q == 0
  claim if inputs.speed == 0 or (has_no_settings and inputs.speed.abs() <= max_speed) { result }

  var given = state
  var plain = State { ..state, delay: 0, flux: 0, inductance_d: 0, inductance_q: 0 }
  given_outcome = outcome(edit given, inputs, sines)
  plain_outcome = outcome(edit plain, Inputs { ..inputs, speed: 0 }, sines)
  given_outcome == plain_outcome and given.d == plain.d and given.q == plain.q
}

// A cycle with a dead time has the same fault, if any, and the same integrals as one with none.
pub fn dead_time_changes_no_fault_or_integral(
  state: State,
  inputs: Inputs,
  sines: SineTable,
) -> Bool {
  claim result

  var given = state
  var plain = State { ..state, dead_time: 0 }
  proof dead_time_changes_no_stage(state, inputs, sines)
  is_same_fault = match (outcome(edit given, inputs, sines), outcome(edit plain, inputs, sines)) {
    (:driven(_), :driven(_)) => true
    (:refused(first), :refused(second)) => first == second
    else => false
  }

  is_same_fault and given.d == plain.d and given.q == plain.q
}

// So the duty cycles that it moves are just those of the cycle with none.
pub proof fn dead_time_changes_no_stage(state: State, inputs: Inputs, sines: SineTable) {
  claim state.stages(inputs, sines) == State { ..state, dead_time: 0 }.stages(inputs, sines)
}

// A phase's true current, and what its sensor gives for that.
pub data Phase { actual: Int, reading: i32 }

// Whether the reading is the true current, or else an end that's no nearer than `nearest_end`.
spec fn Phase.is_true_or_clipped(self, nearest_end: Int) -> Bool {
  @reading == @actual or @reading.abs() >= nearest_end
}

// If no sensor ends below the trip level, a motor whose true current has reached that level is
// never driven. Phase C may have its own sensor, or be worked out from the other two.
pub fn clipping_hides_no_current(
  state: State,
  a: Phase,
  b: Phase,
  c: Phase,
  inputs: Inputs,
  sines: SineTable,
) -> Duties {
  spec level = state.trip_level
  spec is_c_worked_out = c.reading == -a.reading - b.reading and a.actual + b.actual + c.actual == 0
  claim if succeeds
      and level > 0
      and a.is_true_or_clipped(level)
      and b.is_true_or_clipped(level)
      and (c.is_true_or_clipped(level) or is_c_worked_out) {
    every phase in [a, b, c] { phase.actual.abs() < level }
  }

  var running = state
  step(
    edit running,
    Inputs { ..inputs, current_a: a.reading, current_b: b.reading, current_c: c.reading },
    sines,
  )
}
