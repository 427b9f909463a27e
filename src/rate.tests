import ./helpers { price }

fn rate(text: Str) -> Rate { Rate.of(price(text)) }

test "a rate that doesn't fit in ten places is rounded in the direction asked for" {
  third = rate("3").inverse()
  expect third.round_down() == price("0.3333333333")
  expect third.round_up() == price("0.3333333334")
}

test "a product that fits isn't rounded, even if its factors don't fit" {
  whole = rate("3").inverse().times(rate("7").inverse()).times(rate("21"))
  expect whole.round_down() == price("1") and whole.round_up() == price("1")
  expect not whole.is_above(Rate.one()) and not Rate.one().is_above(whole)
}

test "a difference that's too small for a float still counts" {
  // This is 1 - 10^-36.
  nearly_one = rate("99999999.9999999999")
    .times(rate("99999999.9999999997"))
    .times(rate("99999999.9999999998").inverse())
    .times(rate("99999999.9999999998").inverse())
  expect Rate.one().is_above(nearly_one)
  expect nearly_one.round_down() == price("0.9999999999")
  expect nearly_one.round_up() == price("1")
}

test "a rate outside the range of prices has no price" {
  largest = rate("100000000")
  expect largest.round_up() == price("100000000")
  expect largest.times(rate("1.0000000001")).round_down() is none
  expect largest.times(largest).times(largest).round_up() is none
  expect rate("0.0000000001").times(rate("0.9")).round_down() is none
}

test "a price survives two inversions" (given: Price) {
  same = Rate.of(given).inverse().inverse()
  expect same.round_down() == given and same.round_up() == given
}
