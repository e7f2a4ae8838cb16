// Exact fractions, so that a third of a life and two thirds of one make a whole life.

import big { Integer }

// A fraction needn't be in its lowest terms, so compare two with `is_below`, and not with `==`.
pub type Fraction { top: Integer, bottom: Integer }
  claim @bottom.value() > 0

pub fn Fraction.new(top: i128, bottom: Int = 1) -> Fraction {
  require bottom > 0

  Fraction { top: Integer.from_i128(top), bottom: Integer.from_int(bottom) }
}

pub fn Fraction.plus(self, other: Fraction) -> Fraction {
  // This keeps a long sum of a few kinds of fraction from growing with each one.
  if @bottom.div_rem_floor(other.bottom) is some(ratio) and ratio.remainder.is_zero() {
    return Fraction { top: @top.add(other.top.mul(ratio.quotient)), bottom: @bottom }
  }

  Fraction {
    top: @top.mul(other.bottom).add(other.top.mul(@bottom)),
    bottom: @bottom.mul(other.bottom),
  }
}

pub fn Fraction.times(self, factor: i128) -> Fraction {
  Fraction { top: @top.mul(Integer.from_i128(factor)), bottom: @bottom }
}

pub fn Fraction.minus(self, other: Fraction) -> Fraction { @plus(other.times(-1)) }

pub fn Fraction.is_below(self, other: Fraction) -> Bool {
  @top.mul(other.bottom).compare(other.top.mul(@bottom)) < 0
}

// Divides, and rounds down.
pub fn Fraction.floor_div(self, divisor: Fraction) -> i128 {
  ratio =
    @top.mul(divisor.bottom).div_rem_floor(@bottom.mul(divisor.top)) else panic("a divisor isn't 0")
  ratio.quotient.to_i128() else panic("a quotient fits in an i128")
}

pub fn Fraction.floor(self) -> i128 { @floor_div(Fraction(1)) }
