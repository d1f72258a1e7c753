expect square_root(0) == 0
expect square_root((1 << 52) - 1) == (1 << 26) - 1

test "it agrees with the standard library" (square: Square) {
  expect square_root(square) == square.isqrt()
}
