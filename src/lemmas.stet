// Facts about rounding and the lengths of vectors, for the proofs in this folder.

// Claims have no fractions, so they use the square root of 3 in billionths.
pub const billion = 1_000_000_000
pub const root_3 = 1_732_050_808

claim (root_3 - 1) * (root_3 - 1) < 3 * billion * billion < root_3 * root_3

// Dividing both axes, and rounding them toward zero, shortens a vector by at least that factor.
pub proof fn division_shortens(x: Int, y: Int, divisor: Int, length: Int) {
  require divisor > 0, length >= 0
  require x * x + y * y <= (length * divisor) * (length * divisor)

  claim (x / divisor) * (x / divisor) + (y / divisor) * (y / divisor) <= length * length
  claim -length <= x / divisor <= length, -length <= y / divisor <= length

  quotient_squared(x, divisor)
  quotient_squared(y, divisor)
}

proof fn quotient_squared(n: Int, divisor: Int) {
  require divisor > 0

  claim (n / divisor) * (n / divisor) * (divisor * divisor) <= n * n
}

// Each axis loses less than one count to that rounding.
pub proof fn division_loses_little(x: Int, y: Int, divisor: Int, length: Int) {
  require divisor > 0, length >= 0
  require x * x + y * y >= (length * divisor) * (length * divisor)

  spec up_x = (x / divisor).abs() + 1
  spec up_y = (y / divisor).abs() + 1
  claim up_x * up_x + up_y * up_y >= length * length

  product_grows(x.abs(), x.abs(), up_x * divisor, up_x * divisor)
  product_grows(y.abs(), y.abs(), up_y * divisor, up_y * divisor)
}

// Scaling both axes by one fraction turns a vector by no more than the rounding does. The left side
// is the cross product of the two vectors.
pub proof fn scaling_keeps_angle(x: Int, y: Int, numerator: Int, divisor: Int) {
  require divisor > 0, numerator > 0

  spec cross = x * numerator / divisor * y - y * numerator / divisor * x
  spec larger = max(x.abs(), y.abs())
  claim cross.abs() <= larger

  rest_x = x * numerator % divisor
  rest_y = y * numerator % divisor
  prove cross * divisor == rest_y * x - rest_x * y
  product_grows(rest_x.abs(), y.abs(), divisor, larger)
}

pub proof fn product_is_bounded(x: Int, y: Int, most_x: Int, most_y: Int) {
  require x.abs() <= most_x, y.abs() <= most_y

  claim (x * y).abs() <= most_x * most_y
}

// Dividing first and multiplying afterward loses the remainder's share, and never overshoots.
pub proof fn share_falls_short_by_little(gap: Int, part: Int, whole: Int) {
  require 0 <= part <= whole, whole > 0

  spec share = part * (gap / whole)
  claim min(gap, 0) <= share <= max(gap, 0)
  claim 0 <= gap.abs() * part - share.abs() * whole <= (whole - 1) * part
}

// A number that's near another has nearly as large a square.
pub proof fn square_loses_little(near: Int, exact: Int, most: Int) {
  require (near - exact).abs() <= most

  claim 300 * near * near >= 299 * exact * exact - 300 * 300 * most * most

  miss = near - exact
  product_grows(miss.abs(), miss.abs(), most, most)
  prove (exact + 300 * miss) * (exact + 300 * miss) >= 0
}
