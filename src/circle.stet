// Keeps the voltage vector inside the bus circle.
//
// A voltage of 32,768 is the bus voltage divided by the square root of 3, which is the most that
// the bridge can apply in every direction.

import ./lemmas
import ./square_root { square_root }

// This is 4 short of the bus circle, since a sine table may stretch a vector by that much.
pub const radius = 32_764

// What an axis may ask for, which can be far more than there is.
pub type Demand = Int where -(1 << 25) <= it <= 1 << 25
pub data Request { d: Demand, q: Demand }

pub type AxisVoltage = Int where -radius <= it <= radius

// A voltage on the rotor's axes, which the bridge is able to apply.
pub type Voltage { pub readonly d: AxisVoltage, pub readonly q: AxisVoltage }
  claim @d * @d + @q * @q <= radius * radius

pub fn Request.fits(self) -> Bool { @d * @d + @q * @q <= radius * radius }

// Whether a request that doesn't fit gives the direct axis its voltage first, and the quadrature
// axis what's left. Otherwise its angle is kept.
//
// A motor that's braking needs a positive direct voltage, whichever way it turns. Cutting the
// quadrature voltage would then make it brake harder, and so need more direct voltage still.
pub fn Request.is_direct_first(self, cuts_quadrature_first: Bool) -> Bool {
  cuts_quadrature_first and @d <= 0
}

// Whether the voltage is within 3 counts of the edge.
pub spec fn Voltage.fills_circle(self) -> Bool { @d * @d + @q * @q >= (radius - 3) * (radius - 3) }

// Whether the voltage is within one count of the line that the request lies on.
spec fn Voltage.points_along(self, request: Request) -> Bool {
  (@d * request.q - @q * request.d).abs() <= max(request.d.abs(), request.q.abs())
}

// Whether neither axis is reversed, or given more than it asked for.
spec fn Voltage.is_no_more_than(self, request: Request) -> Bool {
  Request { d, q } = request
  min(d, 0) <= @d <= max(d, 0) and min(q, 0) <= @q <= max(q, 0)
}

// Whether this is all that the bus can give of `request`. It checks `fits` and `is_direct_first`,
// so it mustn't call them.
pub spec fn Voltage.answers(self, request: Request, cuts_quadrature_first: Bool) -> Bool {
  Request { d, q } = request
  if d * d + q * q <= radius * radius { return @d == d and @q == q }

  is_aimed = if cuts_quadrature_first and d <= 0 {
    @d == max(d, -radius)
  } else {
    @points_along(request)
  }

  @fills_circle() and @is_no_more_than(request) and is_aimed
}

pub fn limit(request: Request, cuts_quadrature_first: Bool) -> Voltage {
  claim result.answers(request, cuts_quadrature_first)

  if request.fits() {
    Voltage { d: request.d, q: request.q }
  } else if request.is_direct_first(cuts_quadrature_first) {
    cut_quadrature(request)
  } else {
    scale_down(request)
  }
}

// The length is rounded up and the axes toward zero, so that no rounding leaves the circle.
fn scale_down(request: Request) -> Voltage {
  require not request.fits()

  claim result.fills_circle()
  claim result.is_no_more_than(request)
  claim result.points_along(request)

  length = square_root(request.d * request.d + request.q * request.q - 1) + 1
  proof lemmas.division_shortens(request.d * radius, request.q * radius, length, radius)
  proof lemmas.division_loses_little(request.d * radius, request.q * radius, length, radius - 1)
  proof lemmas.scaling_keeps_angle(request.d, request.q, radius, length)
  Voltage { d: request.d * radius / length, q: request.q * radius / length }
}

fn cut_quadrature(request: Request) -> Voltage {
  require not request.fits()

  claim result.fills_circle()
  claim result.is_no_more_than(request)

  d = request.d.clamp(-radius, radius)
  room = square_root(radius * radius - d * d)
  Voltage { d, q: request.q.clamp(-room, room) }
}
