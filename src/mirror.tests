// Has desks and screens take drawn steps on the real main, and checks all that each is sent against
// the model in model.tests.
//
// Just one thing happens in each second: a request in the even ones, and at most one expiry in the
// odd ones. So a screen gets one batch a second at most, and it's known which quotes made it.
import random
import tasks
import time
import server/scenarios
import ./main { desks, send, with_server }
import ./model { Dealer, Model, Offer, Place, Plan, Spread, Trade, pair_name, profits }

with scenarios

const currencies = 4
const paces = [0, 2, 5, 3600]           // in seconds
const thresholds = [0, 1, 10, 20, 100]  // in basis points

// A request takes 1 ms to about 2 ms to cross the simulated network, so that's how far the server's
// times are from the whole seconds. A sleep may add another.
const max_delay = 4ms

// When each second's batches are read. One that waited for its pace has drifted by less than this.
const read_after = 200ms

// ## What the model says should be sent

fn decimal(units: Int) -> Text {
  "{units / 10_000_000_000}.{(units % 10_000_000_000).zero_pad(10)}".without_trailing_zeros()
}

fn Place.pair(self) -> Text { pair_name(@base, @counter) }

fn Offer.terms(self) -> Text { "{@place.pair()} {decimal(@bid)} {decimal(@ask)}" }

fn trade_lines(label: Str, trades: [Trade]) -> Text {
  var text = ""
  for Trade { offer, is_sale } in trades {
    (action, price) = if is_sale { ("sell", offer.bid) } else { ("buy", offer.ask) }
    source = "{desks[offer.place.desk]} {offer.id}"
    text.add("{label} {action} {offer.place.pair()} {decimal(price)} {source}\n")
  }

  text
}

// A pair as a screen shows it: its line in a batch, without the time left, the reply to `why`, the
// offers behind it, and its bid and ask if it has them.
data View { line: Text, why: Text, offers: List<Offer>, sides: List<Int> = [] }

fn View.is_near(self, later: View, basis_points: Int) -> Bool {
  if @sides.size != later.sides.size { return false }
  for n, sent in @sides {
    low = i128(sent) * (10_000 - basis_points)
    high = i128(sent) * (10_000 + basis_points)
    if not low < i128(later.sides[n]) * 10_000 < high { return false }
  }

  true
}

// Lists the right ways to show a pair. There are several if chains tie.
fn views(market: Model, base: Int, counter: Int) -> List<View> {
  pair = pair_name(base, counter)
  pricing = market.price(base, counter)
    else return [View { line: "no_price {pair}", why: "why {pair}\nend\n", offers: [] }]
  terms = "{pair} {decimal(pricing.bid)} {decimal(pricing.ask)}"
  pricing.selling.flat_map(sale => pricing.buying.map(purchase => View {
    line: "price {terms}",
    why: "why {terms}\n{trade_lines("bid", sale.trades)}{trade_lines("ask", purchase.trades)}end\n",
    offers: (sale.trades + purchase.trades).map(trade => trade.offer),
    sides: [pricing.bid, pricing.ask],
  }))
}

// `now` is in seconds since `start`, and `views` has the right ways to show each pair at that time.
// `expiries` includes those of offers that have been replaced, which a screen may still show.
data World {
  start: Moment,
  now: Int = 0,
  market: Model,
  views: Map<Text, List<View>> = Map(),
  expiries: Set<Int> = Set(),
}

fn World.change(edit self, added: [Offer], is_gone: fn(Offer) -> Bool) {
  @market.change(added, offer => is_gone(offer))
  for base in 0..currencies {
    for counter in 0..currencies {
      if base != counter {
        @views[pair_name(base, counter)] = views(@market, base, counter)
      }
    }
  }
}

fn World.offers(self) -> List<Offer> { @market.live + @market.held }

// Draws an odd second in which nothing else expires.
fn World.new_expiry(edit self, edit rng: random.Rng) -> Int {
  var until = @now + 1 + 2 * rng.below(15)
  while not @expiries.add(until) { until += 2 }

  until
}

// Whether an offer has expired, or its desk has no live one in its place.
fn World.has_lost(self, offer: Offer) -> Bool {
  offer.until <= @now or not @market.live.any(live => live.place == offer.place)
}

// Whether this line shows that view, and says that it lasts until its first offer expires.
fn World.says(self, line: Str, view: View, sent: Moment) -> Bool {
  until = view.offers.map(offer => offer.until).min() else return line == view.line
  left = line.strip_prefix("{view.line} ")?.to_int() else return false
  -max_delay <= sent + left * 1ms - (@start + until * 1s) <= max_delay
}

// Splits what a connection received into whole messages.
fn messages(received: Str) -> List<Text> {
  var found = List<Text>(), is_open = false
  for line in received.lines() {
    if is_open { found[found.size - 1].add("{line}\n") } else { found.push("{line}\n") }
    is_open = line != "end"
      and (is_open or line.cut(' ').0 is "batch" | "held" | "moved" | "quotes" | "why")
  }

  found
}

// ## Desks

fn World.quote_line(self, offer: Offer) -> Text {
  "quote {offer.terms()} {(offer.until - @now) * 1000}"
}

// Lists the right ways to report a new offer, given the ones that were live when it was tried.
fn World.reports(self, offer: Offer, live: [Offer]) -> List<Text> {
  if @market.live.has(offer) { return ["live {offer.id}\n"] }
  profits(live + [offer], offer.place.base)
    .map(trip => "held {offer.id}\n{trade_lines("loop", trip.trades)}")
}

fn World.quote(edit self, offer: Offer) {
  @change([offer], other => other.place == offer.place)
  ending = if @market.live.has(offer) { "" } else { "end\n" }
  allowed = @reports(offer, @market.live).map(report => report + ending)
  expect allowed.has(@ask(offer.place, @quote_line(offer)))
}

// Sends a move, and then checks the price of the pair at `place`, which has to be that desk's.
fn World.move(edit self, plan: Plan, place: Place) {
  gone = @offers().filter(offer => plan.removes(offer)).sorted_by(offer => offer.id)
  var live = @market.live.filter(offer => not plan.removes(offer))
  @change(plan.offers(), offer => plan.removes(offer))

  var request = if plan.is_all { "move all\n" } else { "move\n" }
  var allowed: List<Text> = ["moved\n"]
  for step in plan.steps {
    reports: List<Text> = if step.offer is some(offer) {
      request.add("{@quote_line(offer)}\n")
      @reports(offer, live)
    } else {
      request.add("pull {step.place.pair()}\n")
      had_offer = gone.any(offer => offer.place == step.place)
      ["{if had_offer { "pulled" } else { "no_quote" }} {step.place.pair()}\n"]
    }

    allowed = allowed.flat_map(start => reports.map(report => start + report))
    if step.offer is some(offer) and @market.live.has(offer) { live.push(offer) }
  }

  unnamed = gone.filter(offer => not plan.names(offer.place))
  ending = unnamed.map(offer => "pulled {offer.place.pair()}\n").join("") + "end\n"
  expect allowed.map(start => start + ending).has(@ask(place, request + "end"))
}

fn World.pull(edit self, place: Place) {
  had_offer = @offers().any(offer => offer.place == place)
  @change([], offer => offer.place == place)
  expect @ask(place, "pull {place.pair()}")
    == if had_offer { "ok\n" } else { "error no_such_quote\n" }
}

// Returns the reply to a desk's request, and checks the desk's quotes and the pair's price after
// it.
fn World.ask(self, place: Place, request: Str) -> Text {
  received = send(desks[place.desk], "{request}\nquotes\nprice {place.pair()}")
  [reply, listed, price] = messages(received) else panic("expected three replies: {received}")
  expected = @offers()
    .filter(offer => offer.place.desk == place.desk)
    .map(
      offer => "quote {offer.id} {offer.terms()} {if @market.live.has(offer) { "live" } else { "held" }}"
    )
  expect listed.lines().map(line => "{line}").sorted() == (expected + ["quotes", "end"]).sorted()
  expect @views[place.pair()].any(view => @says(price.trim(), view, @start + @now * 1s))
  reply
}

// ## Screens

// What a screen has asked for and been sent. A pair that's watched has no view until its first
// batch.
type Mirror {
  name: Text,
  pace: Int = 0,
  threshold: Int = 0,
  watched: Set<Text> = Set(),
  shown: Map<Text, View> = Map(),
  unread: Text = "",
  batch_count: Int = 0,
  last_batch: Int = 0,
  last_current: Int = 0,  // when all that it showed was last up to date, or near enough
  acknowledged: Int? = none,

  // Whether a batch must have fallen due while the last one was unacknowledged, or may have.
  has_missed_one: Bool = false,
  may_have_missed_one: Bool = false,
}

// A batch may follow any reply, and is left for `check`.
fn Mirror.request(edit self, line: Str, reply: Str = "ok") {
  @unread = send(@name, line).strip_prefix("{reply}\n") else panic("{line} didn't get {reply}")
}

// The extra milliseconds put a batch that waited for its pace after that second's event.
fn Mirror.set_pace(edit self, seconds: Int) {
  @pace = seconds
  @request("pace {max(seconds * 1000 + 3, 10)}")
}

fn Mirror.ignore(edit self, basis_points: Int) {
  @threshold = basis_points
  @request("ignore {basis_points}")
}

fn Mirror.watch(edit self, pairs: [Text]) {
  @watched.extend(pairs)
  @request("watch {pairs.join(" ")}")
}

fn Mirror.unwatch(edit self, pairs: [Text]) {
  @watched.retain(pair => not pairs.has(pair))
  @shown.retain((pair, _) => not pairs.has(pair))
  @request("unwatch {pairs.join(" ")}")
}

fn Mirror.acknowledge(edit self, number: Int) {
  if 0 <= number <= @batch_count {
    @acknowledged = max(number, @acknowledged else 0)
    @request("ack {number}")
  } else {
    @request("ack {number}", reply: "error no_such_batch")
  }
}

// Whether the screen mustn't be sent a batch, whatever has happened to its prices.
fn Mirror.owes_ack(self) -> Bool {
  @acknowledged is some(number) and number < @batch_count and @shown.size == @watched.size
}

// Whether the screen has to get a batch at once, whatever its pace, unless it owes an ack.
fn Mirror.is_owed_a_batch(self, world: World) -> Bool {
  @shown.size < @watched.size
    or @shown.any((_, view) => view.offers.any(offer => world.has_lost(offer)))
}

// Whether all that has happened to the screen's prices is too small for a batch.
fn Mirror.ignores(self, world: World) -> Bool {
  not @is_owed_a_batch(world)
    and @shown.all((pair, view) => view.is_near(world.views[pair][0], @threshold))
}

// Reads this second's batch, if there is one, and asks why of every pair.
fn Mirror.check(edit self, world: World) {
  pairs = world.views.keys()
  questions = pairs.map(pair => "why {pair}").join("\n")
  var replies = messages(replace(edit @unread, "") + send(@name, questions))
  owes_ack = @owes_ack()
  is_owed = @is_owed_a_batch(world)
  is_allowed = is_owed or world.now - @last_batch >= @pace
  if replies[0].starts_with("batch ") {
    expect not owes_ack and (is_allowed or @may_have_missed_one)
    expect not @ignores(world)
    batch = replies.remove(0)
    @apply(batch, Map.of_pairs(List.filled_by(pairs.size, n => (pairs[n], replies[n]))), world)
  } else {
    expect owes_ack or not is_owed
  }

  expect replies.join("")
    == pairs.map(pair => @shown.get(pair)?.why else "error not_watched\n").join("")
  is_current = @ignores(world) or @shown.all((pair, view) => world.views[pair].has(view))
  if is_current { @last_current = world.now }
  is_late = not is_current and (@has_missed_one or is_owed or world.now - @last_current >= @pace)
  expect owes_ack or not is_late
  @has_missed_one = is_late
  @may_have_missed_one = owes_ack and (is_allowed or @may_have_missed_one)
}

// A batch has to bring the whole screen up to date, and to have a line for just the pairs that need
// one. `whys` has the screen's answers to `why` afterward, which tell tied chains apart.
fn Mirror.apply(edit self, batch: Str, whys: Map<Text, Text>, world: World) {
  lines = batch.lines()
  ["batch", number, date] = lines[0].words().list() else panic("that isn't a batch")
  sent = time.parse(date) else panic("that isn't a time")
  @batch_count += 1
  @last_batch = world.now
  expect number.to_int() == @batch_count
  expect 0ms
    <= sent - (world.start + world.now * 1s)
    <= if @is_owed_a_batch(world) or @has_missed_one { max_delay } else { read_after }

  var changed = 0
  for pair in copy @watched {
    view = world.views[pair].first_where(each => each.why == whys[pair])
      else panic("this isn't the price of the moment: {whys[pair]}")
    if @shown.get(pair) != view {
      expect lines.any(line => world.says(line, view, sent))
      changed += 1
    }

    @shown[pair] = view
  }

  expect changed > 0 and lines.size == changed + 2
}

// ## The test

fn take_step(edit dealer: Dealer, edit world: World, edit screen: Mirror) {
  // Half of the desks' steps are on a quote that's there already.
  offers = world.offers()
  place = if dealer.rng.below(2) == 0 and dealer.rng.choice(offers) is some(offer) {
    offer.place
  } else {
    dealer.place()
  }

  count = 1 + dealer.rng.below(4)
  pairs = List.filled_by(count, _ => dealer.place().pair())
  match dealer.rng.below(12) {
    0 | 1 => screen.watch(pairs)
    2 => screen.unwatch(pairs)
    3 => screen.set_pace(paces[dealer.rng.below(paces.size)])
    4 => world.pull(place)
    else => world.quote(dealer.offer(place, world.new_expiry(edit dealer.rng)))
  }
}

fn take_move(edit dealer: Dealer, edit world: World) {
  var lifetimes = random.new(dealer.rng.below(1 << 30))
  plan = dealer.plan(world.offers(), () => world.new_expiry(edit lifetimes))
  world.move(plan, Place { ..dealer.place(), desk: plan.desk })
}

// Has a desk shift a quote that's behind the screen's prices by up to 10 basis points, or now and
// then has the screen change its threshold.
fn take_small_step(edit dealer: Dealer, edit world: World, edit screen: Mirror) {
  places = screen.shown.values().flat_map(view => view.offers.map(offer => offer.place))
  offers = world.market.live.filter(offer => places.has(offer.place))
  if offers.is_empty() { return take_step(edit dealer, edit world, edit screen) }
  if dealer.rng.below(4) == 0 {
    return screen.ignore(thresholds[dealer.rng.below(thresholds.size)])
  }

  offer = offers[dealer.rng.below(offers.size)]
  world.quote(dealer.nudge(offer, world.new_expiry(edit dealer.rng)))
}

// Has a screen acknowledge its last batch, or now and then give some other number.
fn acknowledge(edit dealer: Dealer, edit screen: Mirror) {
  is_last = dealer.rng.below(2) == 0
  screen.acknowledge(screen.batch_count + if is_last { 0 } else { dealer.rng.below(4) - 2 })
}

// Screens acknowledge on `ack_percent` of the steps, and before they can be dropped for not doing
// so. Desks send moves on `move_percent` of the rest, and `ignore_percent` of what's left are small
// changes or new thresholds.
fn run_against_model(
  seed: u32,
  spread: Spread,
  ack_percent: Int,
  move_percent: Int = 0,
  ignore_percent: Int = 0,
) {
  with_server(() => {
    var dealer = Dealer.new(seed, spread, currencies)
    var screens = [Mirror { name: "first" }, Mirror { name: "second" }]
    for edit screen in screens {
      screen.set_pace(paces[dealer.rng.below(paces.size)])
      if ignore_percent > 0 { screen.ignore(thresholds[dealer.rng.below(thresholds.size)]) }
    }

    var world = World { start: Clock.now(), market: Model {} }
    for now in 0..80 {
      _ = tasks.sleep(world.start + now * 1s - Clock.now())
      world.now = now
      world.change([], offer => offer.until <= now)
      if now % 2 == 0 {
        chosen = dealer.rng.below(2)
        if screens.find_where(each => each.owes_ack() and now - each.last_batch > 50) is some(at) {
          screens[at].acknowledge(screens[at].batch_count)
        } else if dealer.rng.below(100) < ack_percent {
          acknowledge(edit dealer, edit screens[chosen])
        } else if dealer.rng.below(100) < move_percent {
          take_move(edit dealer, edit world)
        } else if dealer.rng.below(100) < ignore_percent {
          take_small_step(edit dealer, edit world, edit screens[chosen])
        } else {
          take_step(edit dealer, edit world, edit screens[chosen])
        }
      }

      _ = tasks.sleep(world.start + now * 1s + read_after - Clock.now())
      for edit screen in screens { screen.check(world) }
    }
  })
}

test "what desks and screens are sent agrees with the model" (seed: u32, spread: Spread) {
  run_against_model(seed, spread, ack_percent: 0)
}

test "what's sent to screens that acknowledge agrees with the model" (seed: u32, spread: Spread) {
  run_against_model(seed, spread, ack_percent: 25)
}

test "what's sent when desks make moves agrees with the model" (
  seed: u32,
  spread: Spread,
  has_acks: Bool,
) {
  run_against_model(seed, spread, ack_percent: if has_acks { 25 } else { 0 }, move_percent: 40)
}

test "what's sent to screens that ignore small changes agrees with the model" (
  seed: u32,
  spread: Spread,
  has_acks: Bool,
) {
  ack_percent = if has_acks { 25 } else { 0 }
  run_against_model(seed, spread, ack_percent, move_percent: 20, ignore_percent: 70)
}
