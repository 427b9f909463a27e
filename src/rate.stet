// Exact rates of exchange. Nothing is rounded until a rate becomes a price.
import big { Nat }
import ./fraction { Fraction }
import ./quote { Amount, Price }

const units_in_one = 10_000_000_000

// A positive fraction: how much of one currency a unit of another buys. It isn't reduced, so
// compare rates with `is_above` and not with `==`.
pub type Rate { numerator: Nat, denominator: Nat }
  claim @numerator.value() > 0 and @denominator.value() > 0

pub spec fn Rate.exact(self) -> Fraction {
  Fraction { top: @numerator.value(), bottom: @denominator.value() }
}

pub fn Rate.one() -> Rate {
  claim result.exact() == fraction.one()

  Rate { numerator: Nat.from_u64(1), denominator: Nat.from_u64(1) }
}

pub fn Rate.of(price: Price) -> Rate {
  claim result.exact() == fraction.of_units(price.units)

  Rate { numerator: Nat.from_u64(u64(price.units)), denominator: Nat.from_u64(units_in_one) }
}

pub fn Rate.inverse(take self) -> Rate {
  claim result.exact() == fraction.inverse((old self).exact())

  Rate { numerator: @denominator, denominator: @numerator }
}

pub fn Rate.times(self, other: Rate) -> Rate {
  claim result.exact() == fraction.product(@exact(), other.exact())

  Rate {
    numerator: @numerator.mul(other.numerator),
    denominator: @denominator.mul(other.denominator),
  }
}

pub fn Rate.is_above(self, other: Rate) -> Bool {
  claim result == not fraction.at_most(@exact(), other.exact())

  @numerator.mul(other.denominator).compare(other.numerator.mul(@denominator)) > 0
}

// Returns the highest price that isn't above this rate, or none if that's out of range.
pub fn Rate.round_down(self) -> Price? {
  claim if result is some(price) { fraction.is_floor(price.units, @exact()) }
  claim if fraction.is_in_range(@exact()) { result is not none }

  price_of_units(@in_units().quotient)
}

// Returns the lowest price that isn't below this rate, or none if that's out of range.
pub fn Rate.round_up(self) -> Price? {
  claim if result is some(price) { fraction.is_ceiling(price.units, @exact()) }
  claim if fraction.is_in_range(@exact()) { result is not none }

  division = @in_units()
  if division.remainder.is_zero() { return price_of_units(division.quotient) }
  price_of_units(division.quotient.add(Nat.from_u64(1)))
}

fn Rate.in_units(self) -> big.NatDivision {
  spec units = result.quotient.value()
  spec is_whole = result.remainder.value() == 0
  claim fraction.is_floor(units, @exact())
  claim is_whole == fraction.at_most(@exact(), fraction.of_units(units))
  claim if fraction.is_in_range(@exact()) {
    1 <= units and (if is_whole { units } else { units + 1 }) <= 100_000_000 * units_in_one
  }

  @numerator.mul(Nat.from_u64(units_in_one)).div_rem(@denominator)
    else panic("a rate's denominator is positive")
}

fn price_of_units(units: Nat) -> Price? {
  claim (result is not none) == (1 <= units.value() <= 100_000_000 * units_in_one)
  claim if result is some(price) { price.units == units.value() }

  Price.of(Amount.units(try Int.of(try units.to_u64())))
}
