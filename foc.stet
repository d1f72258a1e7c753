// The current loop of a field-oriented motor drive, in fixed point, for C to call from an
// interrupt.

must not panic

import ./src/bridge { Duties, inverse_park, modulate }
import ./src/circle { Request, Voltage }
import ./src/currents { RotorCurrents, Sensed, clarke, park }
import ./src/dead_time { Flows, is_made_up, make_up }
import ./src/motion { FeedForward, Speed }
import ./src/regulator { Regulator }
import ./src/rotation { Rotation, SineTable, passes_check }

// A sine table has one turn. Entry i is 32767 * sin(2 * pi * i / 256), rounded.
export const sine_table_size = rotation.table_size

// The largest current that the sensor can report, in either direction.
export const full_scale = currents.full_scale

// The largest voltage that the loop applies, where 32768 is the bus voltage divided by sqrt(3).
export const max_voltage = circle.radius

// The largest speed that a cycle accepts, in either direction.
export const max_speed = motion.max_speed

// A gain of 1, which asks for one count of voltage for each count of error. C gets this as an int,
// which overflows when it's multiplied by 128 or more, so cast it to int64_t for those.
export const unit_gain = regulator.unit_gain

// The claims share these with the code, so this holds them to the units that README.md gives.
claim full_scale == 32_768
  and max_voltage == 32_764
  and max_speed == 16_384
  and unit_gain == 1 << 24
  and rotation.one == 32_768

// All that the loop keeps for one motor. The caller may change any field between cycles.
pub data State {
  // The regulator of the direct axis, which sets the flux.
  d: Regulator,
  // The regulator of the quadrature axis, which sets the torque.
  q: Regulator,
  // The timer ticks in one PWM period.
  period: u32,
  // If this is false, a request outside the circle is scaled down with its angle kept. If it's
  // true, a direct axis that asks for a negative voltage, or none, gets it first, and the
  // quadrature axis gets what's left. That holds the direct current while the motor drives. A
  // positive direct voltage, as in braking, still keeps the angle, since cutting the quadrature
  // voltage would then make the motor brake ever harder.
  cuts_quadrature_first: Bool = false,
  // A cycle is refused if a phase current is at or beyond this many counts, in either direction.
  // Set it no higher than the nearer end of any sensor, once its offset is taken off, or a sensor
  // that clips can let the current run away. At 0 there's no trip level.
  trip_level: u16 = 0,
  // The time from reading the angle to the middle of the period that the duty cycles apply to, in
  // 256ths of a cycle. That's 128, or 384 if the timer applies them a cycle late. The voltage is
  // turned ahead by as far as the rotor goes in that time.
  delay: u16 = 0,
  // The counts of voltage that the magnets induce for each count of speed, times 65536. Set the
  // inductances too, since the flux alone can stall a motor whose field is weakened.
  flux: u32 = 0,
  // The same for a full-scale current on the direct axis, and for one on the quadrature axis.
  inductance_d: u32 = 0,
  inductance_q: u32 = 0,
  // The timer ticks for which the bridge leaves both of a phase's switches off at each edge. Each
  // duty cycle is moved by that much, up if its phase's reading is above the mean of the three, and
  // down if it's below. The move is cut short where it would leave the bus circle.
  dead_time: u16 = 0,
}

// What one cycle is given. Currents are wider than `full_scale` needs, so that a reading that's out
// of range is refused. In 16 bits, C would silently reverse its sign.
pub data Inputs {
  // The measured currents into the motor. With two sensors, the third is minus their sum. They're
  // compared with `trip_level` as they are, so take each sensor's offset off first.
  current_a: i32,
  current_b: i32,
  current_c: i32,
  // The electrical angle from phase A's axis to the rotor's direct axis, with 65536 in a turn.
  angle: u16,
  // The wanted currents, in the same units as the measured ones.
  target_d: i32,
  target_q: i32,
  // How many counts the angle gains in each cycle, up to `max_speed` in either direction.
  speed: i32 = 0,
}

// Why a cycle was refused. Firmware relies on these numbers, so a new fault goes last.
pub type Fault = current_out_of_range | target_out_of_range | bad_sine_table | speed_out_of_range

// Runs one cycle of the current loop. After a fault there are no duty cycles, so turn the bridge
// off. Whenever it has been off, set both integrals to 0 before starting again.
export fn step(edit state: State, inputs: Inputs, sines: SineTable) -> Duties fails Fault {
  claim never allocates
  claim never frees
  claim never panics
  claim terminates

  spec level = (old state).trip_level
  spec later = motion.angle_after(inputs.angle, inputs.speed, (old state).delay)
  spec is_table_good = passes_check(sines, inputs.angle) and passes_check(sines, later)
  claim succeeds == (inputs.are_in_range(level) and is_table_good)
  claim if not inputs.has_currents_in_range(level) {
    fails :current_out_of_range
  } else if not inputs.has_targets_in_range() {
    fails :target_out_of_range
  } else if inputs.speed.abs() > max_speed {
    fails :speed_out_of_range
  } else if fails {
    fails :bad_sine_table
  }

  claim if succeeds {
    result.are_within(state.period) and result.are_in_bus_circle(state.period)
  }

  claim if succeeds { state.d.is_inside_clamp() and state.q.is_inside_clamp() }
  claim if succeeds {
    not state.d.has_drifted(old state.d) and not state.q.has_drifted(old state.q)
  }

  claim state.has_settings_of(old state)
  claim if fails { state == old state }

  // The duty cycles are those that apply the granted voltage, moved by the dead time.
  // `State.stages` says what they are before the move.
  spec stages = (old state).stages(inputs, sines)
  claim succeeds == (stages is not none)
  claim if succeeds and stages is some(cycle) {
    result.are_centered(state.period)
      and if state.dead_time == 0 {
        result == cycle.duties
      } else {
        is_made_up(result, cycle.duties, cycle.flows, state.dead_time, state.period)
      }
  }

  // An integrator adds up its error if the request fits, and otherwise follows the voltage that its
  // axis gets, minus its feed-forward. The direct one also adds while its axis asks for a negative
  // voltage, or none, that's within the whole circle. If it's served first, it stops at that edge.
  claim if stages is some(cycle) {
    if cycle.is_granted_in_full() {
      state.q.integral == (old state).q.sum_with(inputs.target_q - cycle.measured.q)
    } else {
      state.q.has_followed(old state.q, cycle.granted.q - cycle.fed.q)
    }
  }

  claim if stages is some(cycle) {
    error = inputs.target_d - cycle.measured.d
    if cycle.is_granted_in_full() or -max_voltage <= cycle.asked.d <= 0 {
      state.d.integral == (old state).d.sum_with(error)
    } else if state.cuts_quadrature_first and cycle.asked.d < 0 {
      state.d.has_stopped_at(old state.d, error, -max_voltage - cycle.fed.d)
    } else {
      state.d.has_followed(old state.d, cycle.granted.d - cycle.fed.d)
    }
  }

  a = Sensed.of(inputs.current_a) else fail Fault.current_out_of_range
  b = Sensed.of(inputs.current_b) else fail Fault.current_out_of_range
  c = Sensed.of(inputs.current_c) else fail Fault.current_out_of_range
  if state.trips_at(a) or state.trips_at(b) or state.trips_at(c) { fail Fault.current_out_of_range }
  target_d = Sensed.of(inputs.target_d) else fail Fault.target_out_of_range
  target_q = Sensed.of(inputs.target_q) else fail Fault.target_out_of_range
  speed = Speed.of(inputs.speed) else fail Fault.speed_out_of_range
  rotor = Rotation.at(inputs.angle, sines) else fail Fault.bad_sine_table

  // Firmware that gives no speed doesn't pay for a second reading of the table.
  ahead = if speed == 0 {
    rotor
  } else {
    angle = motion.turn_ahead(inputs.angle, speed, state.delay)
    Rotation.at(angle, sines) else fail Fault.bad_sine_table
  }

  measured = park(clarke(a, b, c), rotor)
  fed = state.feed_forward(speed, measured)

  // These steps match each value with the one that the claims speak of.
  prove stages is some(cycle) and cycle.rotor == rotor and cycle.ahead == ahead
  prove stages is some(cycle) and cycle.measured == measured and cycle.fed == fed
  prove stages is some(cycle) and cycle.asked.d == state.d.demand(target_d - measured.d) + fed.d
  prove stages is some(cycle) and cycle.asked.q == state.q.demand(target_q - measured.q) + fed.q
  prove stages is some(cycle) and cycle.is_granted_in_full() == cycle.asked.fits()

  voltage = state.regulate(target_d - measured.d, target_q - measured.q, fed)
  prove stages is some(cycle) and cycle.granted == voltage
  duties = modulate(inverse_park(voltage, ahead), state.period)

  // This only saves time, for firmware that sets no dead time.
  if state.dead_time == 0 { return duties }
  make_up(duties, Flows.of(a, b, c), state.dead_time, state.period)
}

fn State.trips_at(self, current: Sensed) -> Bool { 0 < @trip_level <= current.abs() }

fn State.feed_forward(self, speed: Speed, measured: RotorCurrents) -> FeedForward {
  motion.feed_forward(speed, measured, @flux, @inductance_d, @inductance_q)
}

// Runs both regulators, adds the feed-forward, and returns as much of that as the bus can give.
// The claims of `step` say where this leaves each integrator.
fn State.regulate(
  edit self,
  error_d: regulator.Error,
  error_q: regulator.Error,
  fed: FeedForward,
) -> Voltage {
  request = Request { d: @d.demand(error_d) + fed.d, q: @q.demand(error_q) + fed.q }
  voltage = circle.limit(request, @cuts_quadrature_first)

  if request.fits() or -max_voltage <= request.d <= 0 {
    // While the motor drives, the direct integrator goes on, to win its voltage from the quadrature
    // axis. While it brakes, that would make it brake harder, and hold the loop in saturation.
    @d.integrate(error_d)
  } else if request.is_direct_first(@cuts_quadrature_first) {
    // The direct axis has the whole circle, so nothing holds the quadrature current. Following that
    // voltage would keep the circle for longer, while the current runs toward full scale.
    @d.integrate_down_to(error_d, -max_voltage - fed.d)
  } else {
    @d.track(voltage.d - fed.d)
  }

  if request.fits() { @q.integrate(error_q) } else { @q.track(voltage.q - fed.q) }
  voltage
}

// The values that pass between a cycle's stages, which C never sees.
pub spec data Stages {
  // Where the currents are measured, and where the voltage is applied.
  rotor: Rotation,
  ahead: Rotation,
  measured: RotorCurrents,
  fed: FeedForward,
  asked: Request,
  granted: Voltage,
  // What an ideal bridge would be given, and which way the dead time moves each of those.
  duties: Duties,
  flows: Flows,
}

spec fn Stages.is_granted_in_full(self) -> Bool {
  @granted.d == @asked.d and @granted.q == @asked.q
}

// Follows a cycle from its inputs to the dead time's move, or returns none if it's refused.
// It calls the real stages, so its claims hold each to a rule that shares no code with it.
pub spec fn State.stages(self, inputs: Inputs, sines: SineTable) -> Stages? {
  claim if result is some(cycle) { cycle.rotor.is_read_from(sines, inputs.angle) }
  claim if result is some(cycle) {
    cycle.ahead.is_read_from(sines, motion.angle_after(inputs.angle, inputs.speed, @delay))
  }

  claim if result is some(cycle) {
    cycle.measured.are_from(inputs.current_a, inputs.current_b, inputs.current_c, cycle.rotor)
  }

  claim if result is some(cycle) {
    cycle.fed.is_from(inputs.speed, cycle.measured, @flux, @inductance_d, @inductance_q)
  }

  claim if result is some(cycle) {
    @d.asks_for(cycle.asked.d - cycle.fed.d, inputs.target_d - cycle.measured.d)
  }

  claim if result is some(cycle) {
    @q.asks_for(cycle.asked.q - cycle.fed.q, inputs.target_q - cycle.measured.q)
  }

  claim if result is some(cycle) { cycle.granted.answers(cycle.asked, @cuts_quadrature_first) }
  claim if result is some(cycle) { cycle.duties.apply(cycle.granted, cycle.ahead, @period) }

  // When the axes ask for too much, the motor itself gets nearly the whole bus.
  claim if result is some(cycle) and not cycle.is_granted_in_full() {
    @period < 1000 or cycle.duties.reach(98, @period)
  }

  claim if result is some(cycle) {
    cycle.flows.are_from(inputs.current_a, inputs.current_b, inputs.current_c)
  }

  if not inputs.are_in_range(@trip_level) { return none }

  rotor = try Rotation.at(inputs.angle, sines)
  ahead = try Rotation.at(motion.turn_ahead(inputs.angle, inputs.speed, @delay), sines)
  (a, b, c) = (inputs.current_a, inputs.current_b, inputs.current_c)
  proof currents.transforms_are_accurate(a, b, c, rotor)
  measured = park(clarke(a, b, c), rotor)
  fed = @feed_forward(inputs.speed, measured)
  asked = Request {
    d: @d.demand(inputs.target_d - measured.d) + fed.d,
    q: @q.demand(inputs.target_q - measured.q) + fed.q,
  }

  granted = circle.limit(asked, @cuts_quadrature_first)
  proof bridge.duties_apply_voltage(granted, ahead, @period)
  duties = modulate(inverse_park(granted, ahead), @period)
  Stages { rotor, ahead, measured, fed, asked, granted, duties, flows: Flows.of(a, b, c) }
}

spec fn Inputs.are_in_range(self, trip_level: Int) -> Bool {
  @has_currents_in_range(trip_level) and @has_targets_in_range() and @speed.abs() <= max_speed
}

spec fn Inputs.has_targets_in_range(self) -> Bool {
  @target_d.abs() <= full_scale and @target_q.abs() <= full_scale
}

spec fn Inputs.has_currents_in_range(self, trip_level: Int) -> Bool {
  every current in [@current_a, @current_b, @current_c] {
    -full_scale <= current <= full_scale and (trip_level == 0 or -trip_level < current < trip_level)
  }
}

// Whether only the integrals differ.
spec fn State.has_settings_of(self, other: State) -> Bool {
  self == State {
    ..other,
    d: Regulator { ..other.d, integral: @d.integral },
    q: Regulator { ..other.q, integral: @q.integral },
  }
}
