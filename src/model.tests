// Compares the market and its prices with a slow model that tries every chain and every loop. The
// model is written from SPEC.md and NOTES.md, and calls none of the real code.
import random
import ./board { Board }
import ./helpers { at, pair, two_way }
import ./market { Market }
import ./quote { Slot }

const codes = ["AAA", "BBB", "CCC", "DDD", "EEE", "FFF"]

// Currencies are positions in `codes`, prices are in tenths, and times are in seconds.
data Offer { id: Int, desk: Int, base: Int, counter: Int, bid: Int, ask: Int, until: Int }

// A way to turn `paid` of one currency into `got` of another.
data Trip { paid: Int, got: Int }

type Model { live: List<Offer> = [], held: List<Offer> = [] }

// Lists every way to get from one currency to another in 1 to `legs` trades, without passing
// through a currency twice.
fn trips(offers: [Offer], from: Int, to: Int, legs: Int, passed: [Int] = []) -> List<Trip> {
  var found = List<Trip>()
  if legs == 0 { return found }
  for offer in offers {
    if offer.base != from and offer.counter != from { continue }
    (next, paid, got) = if offer.base == from {
      (offer.counter, 10, offer.bid)
    } else {
      (offer.base, offer.ask, 10)
    }

    if next == to {
      found.push(Trip { paid, got })
    } else if not passed.has(next) {
      for rest in trips(offers, next, to, legs - 1, passed + [from]) {
        found.push(Trip { paid: paid * rest.paid, got: got * rest.got })
      }
    }
  }

  found
}

fn allows_profit(offers: [Offer]) -> Bool {
  for home in 0..codes.size {
    if trips(offers, home, home, codes.size).any(trip => trip.got > trip.paid) { return true }
  }

  false
}

// Removes some offers, and then tries the new ones and all that are held, oldest first.
fn Model.change(edit self, added: [Offer], is_gone: fn(Offer) -> Bool) {
  @live.retain(offer => not is_gone(offer))
  waiting = added + @held.filter(offer => not is_gone(offer)).sorted_by(offer => offer.id)
  @held.clear()
  for offer in waiting {
    if allows_profit(@live + [offer]) { @held.push(offer) } else { @live.push(offer) }
  }
}

// The bid and the ask, in units of the tenth decimal place.
fn Model.price(self, base: Int, counter: Int) -> (Int, Int)? {
  bids = trips(@live, base, counter, 3).map(trip => trip.got * 10_000_000_000 / trip.paid)
  asks = trips(@live, counter, base, 3).map(trip => (trip.paid * 10_000_000_000).ceil_div(trip.got))
  (try bids.max(), try asks.min())
}

fn tenths(count: Int) -> Text { "{count / 10}.{count % 10}" }

fn expect_agreement(market: Market, model: Model) {
  expect market.live.map(quote => quote.id).sorted() == model.live.map(offer => offer.id).sorted()
  expect market.held.map(held => held.quote.id).sorted()
    == model.held.map(offer => offer.id).sorted()

  var board = Board.new(copy market.live)
  for base in 0..codes.size {
    for counter in 0..codes.size {
      if base == counter { continue }
      cross = board.cross(pair("{codes[base]}/{codes[counter]}"))
      expect cross.map(found => (found.prices.bid.units, found.prices.ask.units))
        == model.price(base, counter)
    }
  }
}

test "the market and its prices agree with the model" (seed: u32) {
  var rng = random.new(seed), market = Market.new(), model = Model {}, now = 0, last_id = 0
  for _ in 0..30 {
    desk = rng.below(2)
    base = rng.below(codes.size)
    counter = (base + 1 + rng.below(codes.size - 1)) % codes.size
    slot = Slot { desk: "desk{desk}", pair: pair("{codes[base]}/{codes[counter]}") }
    in_slot = (model.live + model.held).filter(
      offer => (offer.desk, offer.base, offer.counter) == (desk, base, counter)
    )
    match rng.below(6) {
      0 => {
        now += 1
        market.expire(at(now))
        model.change([], offer => offer.until <= now)
      }
      1 => {
        expect market.pull(slot) == not in_slot.is_empty()
        model.change([], offer => in_slot.has(offer))
      }
      else => {
        // Prices near 1 often conflict, and often tie.
        last_id += 1
        bid = 8 + rng.below(4)
        added = Offer {
          id: last_id,
          desk,
          base,
          counter,
          bid,
          ask: bid + rng.below(4),
          until: now + 1 + rng.below(4),
        }

        _ = market.submit(slot, two_way(tenths(bid), tenths(added.ask)), at(added.until))
        model.change([added], offer => in_slot.has(offer))
      }
    }

    expect_agreement(market, model)
  }
}
