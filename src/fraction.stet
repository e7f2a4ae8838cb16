// Exact fractions, so that a third of a life and two thirds of one make a whole life.

import big { Integer }
import ./ratio { Ratio, whole }

// A fraction needn't be in its lowest terms, so compare two with `is_below`, and not with `==`.
pub type Fraction { top: Integer, bottom: Integer }
  claim @bottom.value() > 0

pub spec fn Fraction.value(self) -> Ratio { Ratio { top: @top.value(), bottom: @bottom.value() } }

pub fn Fraction.new(top: i128, bottom: Int = 1) -> Fraction {
  require bottom > 0
  claim result.value() == Ratio { top, bottom }

  Fraction { top: Integer.from_i128(top), bottom: Integer.from_int(bottom) }
}

pub fn Fraction.plus(self, other: Fraction) -> Fraction {
  claim result.value().equals(@value().plus(other.value()))

  // This keeps a long sum of a few kinds of fraction from growing with each one.
  if @bottom.div_rem_floor(other.bottom) is some(ratio) and ratio.remainder.is_zero() {
    return Fraction { top: @top.add(other.top.mul(ratio.quotient)), bottom: @bottom }
  }

  Fraction {
    top: @top.mul(other.bottom).add(other.top.mul(@bottom)),
    bottom: @bottom.mul(other.bottom),
  }
}

pub fn Fraction.times(self, factor: i128) -> Fraction {
  claim result.value() == @value().times(factor)

  Fraction { top: @top.mul(Integer.from_i128(factor)), bottom: @bottom }
}

pub fn Fraction.minus(self, other: Fraction) -> Fraction { @plus(other.times(-1)) }

pub fn Fraction.is_below(self, other: Fraction) -> Bool {
  claim result != other.value().is_at_most(@value())

  @top.mul(other.bottom).compare(other.top.mul(@bottom)) < 0
}

// Divides, and rounds down.
pub fn Fraction.floor_div(self, divisor: Fraction) -> i128 {
  claim if divisor.value().top > 0 {
    divisor.value().times(result).is_at_most(@value())
      and not divisor.value().times(result + 1).is_at_most(@value())
  }

  ratio =
    @top.mul(divisor.bottom).div_rem_floor(@bottom.mul(divisor.top)) else panic("a divisor isn't 0")
  ratio.quotient.to_i128() else panic("a quotient fits in an i128")
}

pub fn Fraction.floor(self) -> i128 {
  claim every number: Int { (number <= result) == whole(number).is_at_most(@value()) }

  @floor_div(Fraction(1))
}
