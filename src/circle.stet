// Keeps the voltage vector inside the bus circle.
//
// A voltage of 32,768 is the bus voltage divided by the square root of 3, which is the most that
// the bridge can apply in every direction.

import ./lemmas
import ./square_root { square_root }

// This is 4 short of the bus circle, since a sine table may stretch a vector by that much.
pub const radius = 32_764

// What an axis may ask for, which can be far more than there is.
pub type Demand = Int where -(1 << 25) <= it <= 1 << 25
pub data Request { d: Demand, q: Demand }

pub type AxisVoltage = Int where -radius <= it <= radius

// A voltage on the rotor's axes, which the bridge is able to apply.
pub type Voltage { pub readonly d: AxisVoltage, pub readonly q: AxisVoltage }
  claim @d * @d + @q * @q <= radius * radius

// What to do with a request that's outside the circle.
pub type Limiting =
  // Scale both axes by the same factor.
  | keep_angle
  // Unless the direct axis asks for a positive voltage, give it what it asks for, and the
  // quadrature axis what's left. If it does, keep the angle.
  | direct_first

pub fn Request.fits(self) -> Bool { @d * @d + @q * @q <= radius * radius }

// Whether the voltage is within 3 counts of the edge.
pub spec fn Voltage.fills_circle(self) -> Bool { @d * @d + @q * @q >= (radius - 3) * (radius - 3) }

// Whether the voltage is within one count of the line that the request lies on.
spec fn Voltage.points_along(self, request: Request) -> Bool {
  (@d * request.q - @q * request.d).abs() <= max(request.d.abs(), request.q.abs())
}

// Whether this is all that the bus can give of `request`. It gathers the claims of `limit`.
pub spec fn Voltage.answers(self, request: Request, cuts_quadrature_first: Bool) -> Bool {
  Request { d, q } = request
  if d * d + q * q <= radius * radius { return @d == d and @q == q }

  is_between = min(d, 0) <= @d <= max(d, 0) and min(q, 0) <= @q <= max(q, 0)
  is_aimed = if cuts_quadrature_first and d <= 0 {
    @d == max(d, -radius)
  } else {
    @points_along(request)
  }

  @fills_circle() and is_between and is_aimed
}

pub fn limit(request: Request, limiting: Limiting) -> Voltage {
  spec d = request.d
  spec q = request.q

  // A request that fits is granted exactly. Any other gets nearly the whole circle.
  claim if d * d + q * q <= radius * radius {
    result.d == d and result.q == q
  } else {
    result.fills_circle()
  }

  // Neither axis is reversed, or given more than it asked for.
  claim min(d, 0) <= result.d <= max(d, 0) and min(q, 0) <= result.q <= max(q, 0)

  claim if limiting is :keep_angle or d > 0 { result.points_along(request) }

  // What the direct axis gets doesn't depend on the quadrature axis.
  claim if limiting is :direct_first and d <= 0 { result.d == max(d, -radius) }

  if request.fits() { return Voltage { d: request.d, q: request.q } }

  // A motor that's braking needs a positive direct voltage, whichever way it turns. Cutting the
  // quadrature voltage would then make it brake harder, and so need more direct voltage still.
  if limiting is :direct_first and request.d <= 0 {
    cut_quadrature(request)
  } else {
    scale_down(request)
  }
}

// The length is rounded up and the axes toward zero, so that no rounding leaves the circle.
fn scale_down(request: Request) -> Voltage {
  require not request.fits()

  claim result.fills_circle()
  claim result.points_along(request)

  length = square_root(request.d * request.d + request.q * request.q - 1) + 1
  proof lemmas.division_shortens(request.d * radius, request.q * radius, length, radius)
  proof product_grows(
    (radius - 1) * length,
    (radius - 1) * length,
    radius * (length - 1),
    radius * (length - 1),
  )
  proof lemmas.division_loses_little(request.d * radius, request.q * radius, length, radius - 1)
  proof lemmas.scaling_keeps_angle(request.d, request.q, radius, length)
  Voltage { d: request.d * radius / length, q: request.q * radius / length }
}

fn cut_quadrature(request: Request) -> Voltage {
  d = request.d.clamp(-radius, radius)
  room = square_root(radius * radius - d * d)
  Voltage { d, q: request.q.clamp(-room, room) }
}
