// Exact rates of exchange. Nothing is rounded until a rate becomes a price.
import big { Nat }
import ./quote { Amount, Price }

const units_in_one = 10_000_000_000

// A positive fraction: how much of one currency a unit of another buys. It isn't reduced, so
// compare rates with `is_above` and not with `==`.
pub type Rate { numerator: Nat, denominator: Nat }

pub fn Rate.one() -> Rate {
  Rate { numerator: Nat.from_u64(1), denominator: Nat.from_u64(1) }
}

pub fn Rate.of(price: Price) -> Rate {
  Rate { numerator: Nat.from_u64(u64(price.units)), denominator: Nat.from_u64(units_in_one) }
}

pub fn Rate.inverse(take self) -> Rate { Rate { numerator: @denominator, denominator: @numerator } }

pub fn Rate.times(self, other: Rate) -> Rate {
  Rate {
    numerator: @numerator.mul(other.numerator),
    denominator: @denominator.mul(other.denominator),
  }
}

pub fn Rate.is_above(self, other: Rate) -> Bool {
  @numerator.mul(other.denominator).compare(other.numerator.mul(@denominator)) > 0
}

// Returns the highest price that isn't above this rate, or none if that's out of range.
pub fn Rate.round_down(self) -> Price? { price_of_units(@in_units().quotient) }

// Returns the lowest price that isn't below this rate, or none if that's out of range.
pub fn Rate.round_up(self) -> Price? {
  division = @in_units()
  if division.remainder.is_zero() { return price_of_units(division.quotient) }
  price_of_units(division.quotient.add(Nat.from_u64(1)))
}

fn Rate.in_units(self) -> big.NatDivision {
  @numerator.mul(Nat.from_u64(units_in_one)).div_rem(@denominator)
    else panic("a rate's denominator is positive")
}

fn price_of_units(units: Nat) -> Price? { Price.of(Amount.units(try Int.of(try units.to_u64()))) }
