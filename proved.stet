// Rules that compare two cycles. Nothing calls these, and a release proves them.

import ./foc { Inputs, State, step }
import ./src/circle { Request }
import ./src/currents { clarke, park }
import ./src/rotation { Rotation, SineTable }

// If the request fits, or the direct regulator asks for a positive voltage,
// `cuts_quadrature_first` changes neither a cycle's integrals nor its duty cycles.
pub fn setting_leaves_braking_alone(state: State, inputs: Inputs, sines: SineTable) -> Bool {
  claim if succeeds { result }

  var on = State { ..state, cuts_quadrature_first: true }
  var off = State { ..state, cuts_quadrature_first: false }
  duties_on = step(edit on, inputs, sines)
  duties_off = step(edit off, inputs, sines)

  rotor = Rotation.at(inputs.angle, sines) else return false
  measured = park(clarke(inputs.current_a, inputs.current_b, inputs.current_c), rotor)
  asked = Request {
    d: state.d.demand(inputs.target_d - measured.d),
    q: state.q.demand(inputs.target_q - measured.q),
  }

  may_differ = asked.d <= 0 and not asked.fits()
  may_differ or (on.d == off.d and on.q == off.q and duties_on == duties_off)
}
