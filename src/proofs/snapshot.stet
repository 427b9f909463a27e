// Why a loop of shown prices can't gain. Each trade at a shown price could be made at least as well
// through the quotes behind it, and no loop of those gains.
part of snapshot

spec fn legs_behind(shown: Snapshot, leg: Leg) -> [Leg] {
  some(some(cross)) = shown.crosses.get(leg.quote.slot.pair) else return []
  if leg.side is :bid { cross.bid_legs } else { cross.ask_legs }
}

spec fn all_legs_behind(shown: Snapshot, legs: [Leg]) -> [Leg] {
  last = legs.last() else return []
  all_legs_behind(shown, legs[..legs.size - 1]) + legs_behind(shown, last)
}

proof fn quotes_match_one_leg(shown: Snapshot, offers: [Quote], leg: Leg) {
  require shown.shows(offers), offers.has(leg.quote)
  claim leads(legs_behind(shown, leg), leg.from(), leg.to(), shown.quotes)
  claim at_most(leg_rate(leg), rate_of(legs_behind(shown, leg)))
}

proof fn quotes_do_as_well(
  shown: Snapshot,
  offers: [Quote],
  legs: [Leg],
  from: Currency,
  to: Currency,
) {
  require shown.shows(offers), leads(legs, from, to, offers)
  claim leads(all_legs_behind(shown, legs), from, to, shown.quotes)
  claim at_most(rate_of(legs), rate_of(all_legs_behind(shown, legs)))

  if legs.last() is some(last) {
    before = legs[..legs.size - 1]
    quotes_do_as_well(shown, offers, before, from, last.from())
    quotes_match_one_leg(shown, offers, last)

    first = all_legs_behind(shown, before)
    second = legs_behind(shown, last)
    chain.chains_join(first, second, from, last.from(), to)
    fraction.products_keep_order(rate_of(before), rate_of(first), leg_rate(last), rate_of(second))
  }
}
