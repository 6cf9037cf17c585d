// What's left of each amount, by the rules in README.md and NOTES.md. Only claims use it.
import ./fraction { Fraction }
import ./mentions { Measured, Portion }
import ./rational { Rational }
import ./units { Measure }

// One measured amount. If `is_exact` is false, there's less than `left`.
pub spec data Bowl {
  measure: Measure,
  is_fixed: Bool,
  total: Rational,
  left: Rational,
  is_exact: Bool,
}

pub spec fn Bowl.of(amount: Measured, ratio: Fraction) -> Bowl {
  total = amount.size_at(ratio)
  Bowl {
    measure: amount.quantity.unit.measure(),
    is_fixed: amount.is_fixed,
    total,
    left: total,
    is_exact: true,
  }
}

// Returns none if the portion is vague, or can't be compared with the amount.
pub spec fn Bowl.wanted(self, portion: Portion, ratio: Fraction) -> Rational? {
  match portion {
    :share(share) => @total.times(rational.of(share))
    :share_of_rest(share) => @left.times(rational.of(share))
    :amount(amount) if amount.quantity.unit.measure() != @measure => none
    :amount(amount) if @is_fixed => rational.of(amount.quantity.size)
    :amount(amount) => amount.size_at(ratio)
    :vague => none
  }
}

pub spec fn Bowl.is_overused_by(self, portion: Portion, ratio: Fraction) -> Bool {
  if @left.is_zero() { return true }
  wanted = @wanted(portion, ratio) else return false
  if @is_exact or portion is :share_of_rest(_) {
    wanted.is_above(@left)
  } else {
    not @left.is_above(wanted)
  }
}

pub spec fn Bowl.without(self, portion: Portion, ratio: Fraction) -> Bowl {
  if @is_overused_by(portion, ratio) { return Bowl { ..self, left: rational.zero() } }
  wanted = @wanted(portion, ratio) else return Bowl { ..self, is_exact: false }
  Bowl { ..self, left: @left.minus(wanted) }
}
