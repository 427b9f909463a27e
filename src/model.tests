// Compares the market and its prices with a slow model that tries every chain and every loop. The
// model is written from SPEC.md and NOTES.md, and calls none of the real code.
import big { Nat }
import random
import ./board { Board }
import ./chain { Leg }
import ./helpers { at, pair }
import ./market { Market }
import ./move { Move }
import ./quote { Amount, Slot, TwoWay }

const codes = ["AAA", "BBB", "CCC", "DDD", "EEE", "FFF"]
const one = 10_000_000_000
const highest_price = 100_000_000 * one

// Currencies are positions in `codes`, prices are in units of the tenth decimal place, and times
// are in seconds.
pub data Place { desk: Int, base: Int, counter: Int }
pub data Offer { id: Int, place: Place, bid: Int, ask: Int, until: Int }

// A customer sells an offer's base currency, or buys it.
pub data Trade { offer: Offer, is_sale: Bool }

// A way to turn `paid` of one currency into `got` of another.
pub data Trip { trades: List<Trade>, paid: Nat, got: Nat }

// A pair's bid and ask, and all the trips that could be behind each.
pub data Pricing { bid: Int, ask: Int, selling: List<Trip>, buying: List<Trip> }

// One line of a move, which is a pull if it has no offer.
pub data Step { place: Place, offer: Offer? }
pub data Plan { desk: Int, is_all: Bool, steps: List<Step> }

pub data Model { live: List<Offer> = [], held: List<Offer> = [] }

pub fn pair_name(base: Int, counter: Int) -> Text { "{codes[base]}/{codes[counter]}" }

fn nat(n: Int) -> Nat { Nat.from_u64(u64(n)) }

// Lists every way to get from one currency to another in 1 to `legs` trades, without passing
// through a currency twice.
fn trips(offers: [Offer], from: Int, to: Int, legs: Int, passed: [Int] = []) -> List<Trip> {
  var found = List<Trip>()
  if legs == 0 { return found }
  for offer in offers {
    if offer.place.base != from and offer.place.counter != from { continue }
    trades: List<Trade> = [Trade { offer, is_sale: offer.place.base == from }]
    (next, paid, got) = if offer.place.base == from {
      (offer.place.counter, one, offer.bid)
    } else {
      (offer.place.base, offer.ask, one)
    }

    if next == to {
      found.push(Trip { trades, paid: nat(paid), got: nat(got) })
    } else if not passed.has(next) {
      for rest in trips(offers, next, to, legs - 1, passed + [from]) {
        found.push(Trip {
          trades: trades + rest.trades,
          paid: rest.paid.mul(nat(paid)),
          got: rest.got.mul(nat(got)),
        })
      }
    }
  }

  found
}

// Lists the trips from `home` and back that end with more than they began with.
pub fn profits(offers: [Offer], home: Int) -> List<Trip> {
  trips(offers, home, home, codes.size).filter(trip => trip.got.compare(trip.paid) > 0)
}

fn allows_profit(offers: [Offer]) -> Bool {
  for home in 0..codes.size {
    if not profits(offers, home).is_empty() { return true }
  }

  false
}

// Removes some offers, and then tries the new ones and all that are held, oldest first.
pub fn Model.change(edit self, added: [Offer], is_gone: fn(Offer) -> Bool) {
  @live.retain(offer => not is_gone(offer))
  waiting = added + @held.filter(offer => not is_gone(offer)).sorted_by(offer => offer.id)
  @held.clear()
  for offer in waiting {
    if allows_profit(@live + [offer]) { @held.push(offer) } else { @live.push(offer) }
  }
}

pub fn Plan.offers(self) -> List<Offer> { @steps.filter_map(step => step.offer) }

pub fn Plan.names(self, place: Place) -> Bool { @steps.any(step => step.place == place) }

pub fn Plan.removes(self, offer: Offer) -> Bool {
  if @is_all { offer.place.desk == @desk } else { @names(offer.place) }
}

// Of two trips with the same rate, the shorter one wins.
fn Trip.beats(self, other: Trip) -> Bool {
  order = @got.mul(other.paid).compare(other.got.mul(@paid))
  order > 0 or (order == 0 and @trades.size < other.trades.size)
}

fn Model.best_trips(self, from: Int, to: Int) -> List<Trip> {
  all = trips(@live, from, to, 3)
  all.filter(trip => not all.any(other => other.beats(trip)))
}

// Returns `top / bottom` as a price, or none if it's out of range.
fn rounded(top: Nat, bottom: Nat, is_up: Bool) -> Int? {
  division = try top.mul(nat(one)).div_rem(bottom)
  if division.quotient.compare(nat(highest_price)) > 0 { return none }
  carry = if is_up and not division.remainder.is_zero() { 1 } else { 0 }
  units = Int(try division.quotient.to_u64()) + carry
  if 1 <= units <= highest_price { units } else { none }
}

pub fn Model.price(self, base: Int, counter: Int) -> Pricing? {
  selling = @best_trips(base, counter)
  buying = @best_trips(counter, base)
  sale = try selling.first()
  purchase = try buying.first()
  bid = try rounded(sale.got, sale.paid, is_up: false)
  ask = try rounded(purchase.paid, purchase.got, is_up: true)
  Pricing { bid, ask, selling, buying }
}

// ## Drawing offers

// Prices in tenths near 1 often conflict, and often tie. Wide ones use all ten places, reach both
// ends of the range, and may conflict by just one unit.
pub type Spread = tenths | wide

// `worth` says what each currency is worth, which its wide prices stay near.
pub type Dealer { pub rng: random.Rng, spread: Spread, worth: List<Int>, last_id: Int = 0 }

pub fn Dealer.new(seed: u32, spread: Spread, currencies: Int) -> Dealer {
  var rng = random.new(seed)
  worth = List.filled_by(currencies, _ => (1 + rng.below(999)) * Int(10).pow(rng.below(10)))
  Dealer { rng, spread, worth }
}

pub fn Dealer.place(edit self) -> Place {
  base = @rng.below(@worth.size)
  counter = (base + 1 + @rng.below(@worth.size - 1)) % @worth.size
  Place { desk: @rng.below(2), base, counter }
}

pub fn Dealer.offer(edit self, place: Place, until: Int) -> Offer {
  (middle, step) = match @spread {
    :tenths => (one, one / 10)
    :wide => {
      fair = Int(min(i128(@worth[place.base]) * one / @worth[place.counter], highest_price))
      (fair, if @rng.below(2) == 0 { 1 } else { 1 + fair / 1000 })
    }
  }

  bid = (middle + (@rng.below(4) - 2) * step).clamp(1, highest_price)
  ask = min(bid + @rng.below(4) * step, highest_price)
  @last_id += 1
  Offer { id: @last_id, place, bid, ask, until }
}

// Draws a new offer for the same place, whose prices are up to 10 basis points from this one's.
pub fn Dealer.nudge(edit self, offer: Offer, until: Int) -> Offer {
  shift = offer.bid / 10_000 * (@rng.below(21) - 10)
  bid = (offer.bid + shift).clamp(1, highest_price)
  ask = (offer.ask + shift).clamp(1, highest_price)
  @last_id += 1
  Offer { id: @last_id, place: offer.place, bid, ask, until }
}

// Draws a move of up to five lines. About half of them are for places that have offers already.
pub fn Dealer.plan(edit self, offers: [Offer], until: fn() -> Int) -> Plan {
  var plan = Plan { desk: @rng.below(2), is_all: @rng.below(4) == 0, steps: [] }
  for _ in 0..@rng.below(6) {
    near = if @rng.below(2) == 0 and @rng.choice(offers) is some(offer) {
      offer.place
    } else {
      @place()
    }

    place = Place { ..near, desk: plan.desk }
    if plan.names(place) { continue }
    offer: Offer? = if @rng.below(4) == 0 { none } else { @offer(place, until()) }
    plan.steps.push(Step { place, offer })
  }

  plan
}

// ## The tests

fn is_one_of(legs: [Leg], allowed: [Trip]) -> Bool {
  made = legs.map(leg => (leg.quote.id, leg.side is :bid))
  allowed.any(trip => trip.trades.map(trade => (trade.offer.id, trade.is_sale)) == made)
}

fn expect_agreement(market: Market, model: Model) {
  expect market.live.map(quote => quote.id).sorted() == model.live.map(offer => offer.id).sorted()
  expect market.held.map(held => held.quote.id).sorted()
    == model.held.map(offer => offer.id).sorted()

  var board = Board.new(copy market.live)
  for base in 0..codes.size {
    for counter in 0..codes.size {
      if base == counter { continue }
      cross = board.cross(pair(pair_name(base, counter)))
      expected = model.price(base, counter)
      expect cross.map(found => (found.prices.bid.units, found.prices.ask.units))
        == expected.map(pricing => (pricing.bid, pricing.ask))
      if cross is some(found) and expected is some(pricing) {
        expect is_one_of(found.bid_legs, pricing.selling)
        expect is_one_of(found.ask_legs, pricing.buying)
      }
    }
  }
}

test "the market and its prices agree with the model" (seed: u32) {
  var dealer = Dealer.new(seed, each(Spread.all), codes.size)
  var market = Market.new(), model = Model {}, now = 0
  for _ in 0..30 {
    place = dealer.place()
    slot = Slot { desk: "desk{place.desk}", pair: pair(pair_name(place.base, place.counter)) }
    match dealer.rng.below(6) {
      0 => {
        now += 1
        market.expire(at(now))
        model.change([], offer => offer.until <= now)
      }
      1 => {
        expect market.pull(slot) == (model.live + model.held).any(offer => offer.place == place)
        model.change([], offer => offer.place == place)
      }
      else => {
        until = now + 1 + dealer.rng.below(4)
        added = dealer.offer(place, until)
        prices = TwoWay { bid: Amount.units(added.bid), ask: Amount.units(added.ask) }
        admission = market.submit(slot, prices, at(until))
        model.change([added], offer => offer.place == place)
        expect (admission is :live(_)) == model.live.has(added)
      }
    }

    expect_agreement(market, model)
  }
}

fn move_of(plan: Plan, now: Int) -> Move {
  var move = Move.new("desk{plan.desk}", plan.is_all)
  for Step { place, offer } in plan.steps {
    named = pair(pair_name(place.base, place.counter))
    expect move.add(
      if offer is some(added) {
        prices = TwoWay { bid: Amount.units(added.bid), ask: Amount.units(added.ask) }
        :quote(named, prices, (added.until - now) * 1s)
      } else {
        :pull(named)
      }
    )
  }

  move
}

test "the market and its prices agree with the model after each move" (seed: u32) {
  var dealer = Dealer.new(seed, each(Spread.all), codes.size)
  var market = Market.new(), model = Model {}, lifetimes = random.new(seed)
  for now in 0..12 {
    market.expire(at(now))
    model.change([], offer => offer.until <= now)

    plan = dealer.plan(model.live + model.held, () => now + 1 + lifetimes.below(8))
    _ = market.apply(move_of(plan, now), at(now))
    model.change(plan.offers(), offer => plan.removes(offer))
    expect_agreement(market, model)
  }
}
