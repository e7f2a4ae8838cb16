type Top = Int where -30 <= it <= 30
type Bottom = Int where 1 <= it <= 6

test "fractions agree with whole numbers of sixtieths" (a: (Top, Bottom), b: (Top, Bottom)) {
  (x, y) = (Fraction(a.0, a.1), Fraction(b.0, b.1))
  (x_60ths, y_60ths) = (a.0 * 60 / a.1, b.0 * 60 / b.1)
  expect x.plus(y).times(60).floor() == x_60ths + y_60ths
  expect x.minus(y).times(60).floor() == x_60ths - y_60ths
  expect x.is_below(y) == (x_60ths < y_60ths)
  expect x.floor() == x_60ths.floor_div(60)
  if y_60ths != 0 { expect x.floor_div(y) == x_60ths.floor_div(y_60ths) }
}

test "a long sum of a few kinds of fraction keeps a small denominator" {
  var sum = Fraction(0)
  for _ in 0..210 { sum = sum.plus(Fraction(1, 3)).plus(Fraction(1, 7)) }
  expect sum.floor() == 100 and sum.bottom.to_int() == 21
}
