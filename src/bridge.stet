// Turns a voltage on the rotor's axes into the bridge's three duty cycles.
//
// Every rounding here shortens the vector, so the duty cycles stay inside the bus circle with no
// clamp, however short the timer's period is.

part bridge_lemmas

import ./circle { Voltage }
import ./lemmas { billion, root_3 }
import ./rotation { Rotation, one }

// How many timer ticks of each period a phase's high-side switch is on.
pub data Duties { a: u32, b: u32, c: u32 }

pub spec fn Duties.are_within(self, period: Int) -> Bool {
  0 <= @a <= period and 0 <= @b <= period and 0 <= @c <= period
}

// The vector that three phases apply has the length sqrt(2 * spread) / 3, and the circle's radius
// is the bus voltage divided by sqrt(3). A duty cycle of `period` is the whole bus voltage.
pub spec fn Duties.are_in_bus_circle(self, period: Int) -> Bool {
  2 * spread(@a, @b, @c) <= 3 * period * period
}

// Whether the applied vector's length is at least `percent` of the bus circle's radius.
pub spec fn Duties.reach(self, percent: Int, period: Int) -> Bool {
  2 * spread(@a, @b, @c) * 100 * 100 >= 3 * period * period * percent * percent
}

// Whether all three switches are off for as long as they're all on, or for one tick more.
pub spec fn Duties.are_centered(self, period: Int) -> Bool {
  0 <= period - max(@a, max(@b, @c)) - min(@a, min(@b, @c)) <= 1
}

// Whether each line-to-line voltage is within 2 ticks and 3 counts of what exact arithmetic makes
// of `voltage`, at the rotor's angle.
pub spec fn Duties.apply(self, voltage: Voltage, rotor: Rotation, period: Int) -> Bool {
  opaque
  alpha = voltage.d * rotor.cosine - voltage.q * rotor.sine
  beta = voltage.d * rotor.sine + voltage.q * rotor.cosine
  @apply_on_stator(alpha, beta, period, 3)
}

// The same on the stator's axes. Here `alpha` and `beta` have 15 fraction bits.
spec fn Duties.apply_on_stator(self, alpha: Int, beta: Int, period: Int, counts: Int) -> Bool {
  is_near(@a - @b, root_3 * alpha - billion * beta, period, counts)
    and is_near(@b - @c, 2 * billion * beta, period, counts)
    and is_near(@c - @a, -root_3 * alpha - billion * beta, period, counts)
}

// A whole period is `one` count of line-to-line voltage, and `line` has this many parts in each.
const parts = 2 * billion * one

spec fn is_near(ticks: Int, line: Int, period: Int, counts: Int) -> Bool {
  (ticks * one * parts - line * period).abs() <= (2 * one + counts * period) * parts
}

// The sum of the squares of the three line-to-line voltages.
pub spec fn spread(a: Int, b: Int, c: Int) -> Int {
  (a - b) * (a - b) + (b - c) * (b - c) + (c - a) * (c - a)
}

type StatorAxis = Int where -one <= it <= one

// A voltage on the stator's axes.
pub type StatorVoltage { alpha: StatorAxis, beta: StatorAxis }
  claim @alpha * @alpha + @beta * @beta <= one * one

pub fn inverse_park(voltage: Voltage, rotor: Rotation) -> StatorVoltage {
  claim (result.alpha * one - (voltage.d * rotor.cosine - voltage.q * rotor.sine)).abs() < one
  claim (result.beta * one - (voltage.d * rotor.sine + voltage.q * rotor.cosine)).abs() < one

  alpha = voltage.d * rotor.cosine - voltage.q * rotor.sine
  beta = voltage.d * rotor.sine + voltage.q * rotor.cosine

  // The lengths multiply, and `radius * longest` is just under `one * one`.
  spec voltage_squared = voltage.d * voltage.d + voltage.q * voltage.q
  spec rotor_squared = rotor.sine * rotor.sine + rotor.cosine * rotor.cosine
  prove alpha * alpha + beta * beta == voltage_squared * rotor_squared
  proof lemmas.division_shortens(alpha, beta, one, one)

  StatorVoltage { alpha: alpha / one, beta: beta / one }
}

// The whole bus voltage, in the finer units that phase voltages have.
const bus = 1 << 30

// What one count of alpha or beta adds to phase B. They're -1 / (2 * sqrt(3)), rounded toward
// zero, and 1 / 2, each times `bus / one`.
const alpha_weight = -9459
const beta_weight = 16_384

type PhaseVoltage = Int where -850_000_000 <= it <= 850_000_000

// The inverse Clarke transform, and then space-vector modulation.
pub fn modulate(voltage: StatorVoltage, period: u32) -> Duties {
  claim result.are_within(period)
  claim result.are_in_bus_circle(period)
  claim result.are_centered(period)
  claim result.apply_on_stator(voltage.alpha * one, voltage.beta * one, period, 1)

  proof lemmas.product_is_bounded(voltage.alpha, period, one, period)
  common = voltage.alpha * alpha_weight
  opposed = voltage.beta * beta_weight
  center(-2 * common, common + opposed, common - opposed, period)
}

pub proof fn duties_apply_voltage(voltage: Voltage, rotor: Rotation, period: u32) {
  spec duties = modulate(inverse_park(voltage, rotor), period)
  claim duties.apply(voltage, rotor, period)
  claim if voltage.fills_circle() and period >= 1000 { duties.reach(98, period) }

  // Each axis lost less than a count in `inverse_park`.
  stator = inverse_park(voltage, rotor)
  lost_alpha = stator.alpha * one - (voltage.d * rotor.cosine - voltage.q * rotor.sine)
  lost_beta = stator.beta * one - (voltage.d * rotor.sine + voltage.q * rotor.cosine)
  lemmas.product_is_bounded(lost_alpha, period, one, period)
  lemmas.product_is_bounded(lost_beta, period, one, period)

  if voltage.fills_circle() and period >= 1000 {
    full_voltage_stays_long(voltage, rotor)
    long_voltage_reaches_bus(duties, stator, period)
  }
}

// Measures each phase from the middle one, and centers the three in the period.
fn center(a: PhaseVoltage, b: PhaseVoltage, c: PhaseVoltage, period: u32) -> Duties {
  proved require 2 * spread(a, b, c) <= 3 * bus * bus

  claim result.are_within(period)
  claim result.are_in_bus_circle(period)
  claim result.are_centered(period)
  claim ((result.a - result.b) * bus - (a - b) * period).abs() < 2 * bus
  claim ((result.b - result.c) * bus - (b - c) * period).abs() < 2 * bus
  claim ((result.c - result.a) * bus - (c - a) * period).abs() < 2 * bus

  high = max(a, max(b, c))
  low = min(a, min(b, c))
  middle = a + b + c - high - low

  // Rounding these toward zero shortens both of the active switch states, and so the vector. That
  // isn't true of rounding each phase's own voltage.
  ticks_a = to_ticks(a - middle, period)
  ticks_b = to_ticks(b - middle, period)
  ticks_c = to_ticks(c - middle, period)

  above = max(ticks_a, max(ticks_b, ticks_c))
  below = -min(ticks_a, min(ticks_b, ticks_c))
  prove above == (high - middle) * period / bus
  prove below == (middle - low) * period / bus
  proof active_times_fit(high - middle, middle - low, period)

  offset = below + (Int(period) - above - below) / 2
  Duties { a: u32(offset + ticks_a), b: u32(offset + ticks_b), c: u32(offset + ticks_c) }
}

type LineVoltage = Int where -1_700_000_000 <= it <= 1_700_000_000

fn to_ticks(voltage: LineVoltage, period: u32) -> Int { voltage * Int(period) / bus }

// If the gaps above and below the middle phase are inside the circle, then so are their times in
// whole ticks, and those fit in one period.
proof fn active_times_fit(upper: Int, lower: Int, period: Int) {
  require upper >= 0, lower >= 0, period >= 0
  require 2 * spread(upper, 0, -lower) <= 3 * bus * bus

  spec above = upper * period / bus
  spec below = lower * period / bus
  claim 2 * spread(above, 0, -below) <= 3 * period * period
  claim above >= 0, below >= 0, above + below <= period

  product_grows(above * bus, above * bus, upper * period, upper * period)
  product_grows(above * bus, below * bus, upper * period, lower * period)
  product_grows(below * bus, below * bus, lower * period, lower * period)
  mul_monotonic(2 * spread(upper, 0, -lower), 3 * bus * bus, period * period)

  // The spread is 1.5 times the square of the times' sum, plus half that of their difference.
  prove (above + below) * (above + below) <= period * period
}
