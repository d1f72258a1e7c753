fn limited(d: Demand, q: Demand, cuts_quadrature_first: Bool) -> (Int, Int) {
  voltage = limit(Request { d, q }, cuts_quadrature_first)
  (voltage.d, voltage.q)
}

test "a request inside the circle, or on it, is left alone" {
  cuts_quadrature_first = each(false, true)
  (d, q) = each((0, 0), (-20_000, 25_000), (radius, 0), (0, -radius))
  expect limited(d, q, cuts_quadrature_first) == (d, q)
}

test "one count too many is taken off" {
  cuts_quadrature_first = each(false, true)
  expect limited(radius + 1, 0, cuts_quadrature_first) == (radius, 0)
  expect limited(0, -radius - 1, cuts_quadrature_first) == (0, -radius)
}

// A triangle with sides of 3, 4 and 5.
expect limited(-30_000, 40_000, cuts_quadrature_first: false) == (-19_658, 26_211)
expect limited(1 << 25, -(1 << 25), cuts_quadrature_first: false) == (23_167, -23_167)

expect limited(-30_000, 40_000, cuts_quadrature_first: true) == (-30_000, 13_171)
expect limited(-(1 << 25), -(1 << 25), cuts_quadrature_first: true) == (-radius, 0)
expect limited(0, -40_000, cuts_quadrature_first: true) == (0, -radius)
expect limited(30_000, 40_000, cuts_quadrature_first: true) == (19_658, 26_211)
expect limited(1 << 25, -(1 << 25), cuts_quadrature_first: true) == (23_167, -23_167)

test "the direct axis comes first up to zero, and no further" {
  q = each(40_000, -40_000)
  expect limited(-1, q, cuts_quadrature_first: true).0 == -1
  expect limited(1, q, cuts_quadrature_first: true).0 == 0
}

test "scaling agrees with floating point" (request: Request) {
  (d, q) = (F64(request.d), F64(request.q))
  factor = F64(radius) / max((d * d + q * q).sqrt(), F64(radius))
  voltage = limit(request, cuts_quadrature_first: false)
  expect (F64(voltage.d) - d * factor).abs() < 2.0
  expect (F64(voltage.q) - q * factor).abs() < 2.0
}
