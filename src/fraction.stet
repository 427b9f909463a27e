// Fractions of any size, for claims. None of this is built into the program.

pub spec data Fraction { top: Int, bottom: Int }

pub spec fn one() -> Fraction { Fraction { top: 1, bottom: 1 } }

pub spec fn is_positive(a: Fraction) -> Bool { a.top > 0 and a.bottom > 0 }

pub spec fn inverse(a: Fraction) -> Fraction { Fraction { top: a.bottom, bottom: a.top } }

pub spec fn product(a: Fraction, b: Fraction) -> Fraction {
  Fraction { top: a.top * b.top, bottom: a.bottom * b.bottom }
}

pub spec fn at_most(a: Fraction, b: Fraction) -> Bool { a.top * b.bottom <= b.top * a.bottom }

// The value of that many units of a price's tenth decimal place.
pub spec fn of_units(units: Int) -> Fraction { Fraction { top: units, bottom: 10_000_000_000 } }

// Whether `units` is `exact` rounded down to ten places.
pub spec fn is_floor(units: Int, exact: Fraction) -> Bool {
  at_most(of_units(units), exact) and not at_most(of_units(units + 1), exact)
}

// Whether `units` is `exact` rounded up to ten places.
pub spec fn is_ceiling(units: Int, exact: Fraction) -> Bool {
  at_most(exact, of_units(units)) and not at_most(exact, of_units(units - 1))
}

// Whether a rate is from the smallest price to the largest.
pub spec fn is_in_range(exact: Fraction) -> Bool {
  at_most(of_units(1), exact) and at_most(exact, Fraction { top: 100_000_000, bottom: 1 })
}

pub proof fn order_is_transitive(a: Fraction, b: Fraction, c: Fraction) {
  require is_positive(a), is_positive(b), is_positive(c)
  claim if at_most(a, b) and at_most(b, c) { at_most(a, c) }
}

pub proof fn product_keeps_order(a: Fraction, b: Fraction, factor: Fraction) {
  require is_positive(a), is_positive(b), is_positive(factor)
  claim at_most(a, b) == at_most(product(a, factor), product(b, factor))
}

pub proof fn products_keep_order(a: Fraction, b: Fraction, c: Fraction, d: Fraction) {
  require is_positive(a), is_positive(b), is_positive(c), is_positive(d)
  require at_most(a, b), at_most(c, d)
  claim at_most(product(a, c), product(b, d))
}
