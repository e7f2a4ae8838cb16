// The arithmetic of fractions, for claims. Nothing here runs.

pub spec data Ratio { top: Int, bottom: Int }

pub spec fn whole(number: Int) -> Ratio { Ratio { top: number, bottom: 1 } }

pub spec fn Ratio.plus(self, other: Ratio) -> Ratio {
  Ratio { top: @top * other.bottom + other.top * @bottom, bottom: @bottom * other.bottom }
}

pub spec fn Ratio.times(self, factor: Int) -> Ratio {
  Ratio { top: @top * factor, bottom: @bottom }
}

pub spec fn Ratio.is_at_most(self, other: Ratio) -> Bool {
  @bottom > 0 and other.bottom > 0 and @top * other.bottom <= other.top * @bottom
}

pub spec fn Ratio.equals(self, other: Ratio) -> Bool {
  @is_at_most(other) and other.is_at_most(self)
}

pub proof fn order_carries_over(a: Ratio, b: Ratio, c: Ratio) {
  require a.is_at_most(b) and b.is_at_most(c)
  claim a.is_at_most(c)
}

pub proof fn adding_keeps_order(a: Ratio, b: Ratio, extra: Ratio) {
  require a.is_at_most(b) and extra.bottom > 0
  claim a.plus(extra).is_at_most(b.plus(extra))
}

pub proof fn equals_make_equal_sums(a: Ratio, b: Ratio, extra: Ratio, sum: Ratio) {
  require a.equals(b) and extra.bottom > 0 and sum.equals(a.plus(extra))
  claim sum.equals(b.plus(extra))
}

pub proof fn adding_stays_above(bound: Ratio, a: Ratio, extra: Ratio, sum: Ratio) {
  require extra.top >= 0 and extra.bottom > 0 and sum.equals(a.plus(extra))
  claim if bound.is_at_most(a) { bound.is_at_most(sum) }

  if bound.is_at_most(a) { order_carries_over(bound, a, a.plus(extra)) }
}
