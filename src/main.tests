// These tests run the real main on a simulated network and clock, so a wait takes no time and a
// race can be repeated.
import tasks
import time
import server/scenarios {
  checkpoint, close, move_clock, send_sigterm, wait, write_bytes, write_bytes_until,
}
import ./helpers { nth_pair }

with scenarios

pub const desks = ["london", "tokyo", "york"]

fn token_of(desk: Str) -> Text { "{desk}-0123456789abcdef" }

// Starts the server, signs each desk in on a connection of that name, and runs `scenario`.
pub fn with_server(scenario: fn()) {
  tokens = desks.map(desk => "{desk}:{token_of(desk)}").join(",")
  scenarios.run(main, settings: ["--listen", "127.0.0.1:8090", "DESK_TOKENS={tokens}"], () => {
    for desk in desks { expect send(desk, "desk {token_of(desk)}") == "ok {desk}\n" }

    scenario()
  })
}

// Starts the server for london alone, which has yet to sign in.
fn with_token(token: Str, scenario: fn()) {
  scenarios.run(
    main,
    settings: ["--listen", "127.0.0.1:8090", "DESK_TOKENS=london:{token}"],
    () => scenario(),
  )
}

// Sends a line on the named connection, which stays open, and returns the reply. That takes about
// 100 ms.
pub fn send(connection: Str, line: Str) -> Text {
  write_bytes(connection, "{line}\n", 1s).bytes().utf8_lossy()
}

// Returns all that arrives on a connection in that much time, without the times in it.
fn listen(connection: Str, period: Duration) -> Text {
  untimed(write_bytes_until(connection, "", period, _ => false).bytes().utf8_lossy())
}

fn lines(each_line: [Str]) -> Text { each_line.join("\n") + "\n" }

// Drops the time from the end of each line that has one, as it depends on the network's delays.
fn untimed(text: Str) -> Text {
  var kept = ""
  for line in text.lines() {
    has_time = line.starts_with("price ") or line.starts_with("batch ")
    kept.add("{if has_time { line.cut_last(' ').0 } else { line }}\n")
  }

  kept
}

// ## Desks

test "a desk's quote replaces its last one for that pair, and leaves other desks' alone" {
  with_server(() => {
    expect send("london", "quote EUR/USD 1.08 1.09 60000") == "live 1\n"
    expect send("tokyo", "quote EUR/USD 1.07 1.1 60000") == "live 2\n"
    expect send("london", "quote EUR/USD 1.0850 1.0950 60000") == "live 3\n"
    expect send("london", "quotes") == "quotes\nquote 3 EUR/USD 1.085 1.095 live\nend\n"
    expect send("tokyo", "quotes") == "quotes\nquote 2 EUR/USD 1.07 1.1 live\nend\n"
  })
}

test "a refused quote leaves the last one in place" {
  with_server(() => {
    expect send("london", "quote EUR/USD 1.08 1.09 60000") == "live 1\n"
    expect send("london", "quote EUR/USD 1.09 1.08 60000") == "error bid_above_ask\n"
    expect send("london", "quotes") == "quotes\nquote 1 EUR/USD 1.08 1.09 live\nend\n"
  })
}

test "a quote that's over a quota is refused by that name, and changes nothing" {
  with_server(() => {
    // The desks use up 249 currencies besides the dollar.
    for n, desk in desks {
      pairs = List.filled_by(min(100, 249 - n * 100), at => nth_pair(n * 100 + at))
      replies = send(desk, pairs.map(pair => "quote {pair} 1 2 60000").join("\n"))
      expect replies.count("live") == pairs.size
    }

    expect send("london", "quote AAA/AAB 0.5 2 60000") == "error too_many_quotes\n"
    expect send("york", "quote EUR/USD 1 2 60000") == "error too_many_currencies\n"
    expect untimed(send("york", "price AAA/USD\nprice EUR/USD\nquote AAA/AAB 0.5 2 60000"))
      == lines(["price AAA/USD 1 2", "no_price EUR/USD", "live 250"])
  })
}

test "a desk can pull its own quote, but not another's" {
  with_server(() => {
    expect send("london", "quote EUR/USD 1.08 1.09 60000") == "live 1\n"
    expect send("tokyo", "pull EUR/USD") == "error no_such_quote\n"
    expect send("london", "pull EUR/USD") == "ok\n"
    expect send("london", "quotes") == "quotes\nend\n"
  })
}

test "a quote lasts for its lifetime, even if its desk reconnects or the date is changed" {
  with_server(() => {
    expect send("london", "quote EUR/USD 1.08 1.09 5000") == "live 1\n"
    close("london")
    move_clock(1h)
    expect send("london", "desk {token_of("london")}") == "ok london\n"
    expect send("london", "quotes") == "quotes\nquote 1 EUR/USD 1.08 1.09 live\nend\n"
    move_clock(-2h)
    wait(5s)
    expect send("london", "quotes") == "quotes\nend\n"
  })
}

test "a desk's commands need its token" {
  with_server(() => {
    for line in ["quote EUR/USD 1.08 1.09 60000", "pull EUR/USD", "quotes"] {
      expect send("stranger", line) == "error not_a_desk\n"
    }

    reply = write_bytes("stranger", "desk london\nquotes\n", 1s)
    expect reply.bytes() == "error bad_token\n" and reply.is_closed()
  })
}

test "a desk's command is checked for faults before its sender is" {
  with_server(() => {
    _ = send("london", "quote EUR/USD 1.25 1.28 60000")
    expect send("stranger", "quote EUR/USD 2 1 1000\npull EUR/EUR\npull EUR/USD")
      == lines(["error bid_above_ask", "error bad_pair", "error not_a_desk"])
  })
}

test "a connection that signs in again acts for the new desk, and leaves the old one's quotes" {
  with_server(() => {
    _ = send("london", "quote EUR/USD 1.25 1.28 60000")
    expect send("london", "desk {token_of("tokyo")}") == "ok tokyo\n"
    expect send("london", "quotes") == "quotes\nend\n"
    expect send("london", "pull EUR/USD") == "error no_such_quote\n"

    reply = write_bytes("london", "desk wrong\n", 1s)
    expect reply.bytes() == "error bad_token\n" and reply.is_closed()
    expect untimed(send("sales", "price EUR/USD")) == "price EUR/USD 1.25 1.28\n"
  })
}

test "the server doesn't start if a desk's name isn't one word" {
  settings = ["--listen", "127.0.0.1:8090", "DESK_TOKENS=new york:0123456789abcdef0123"]
  scenarios.run(main, autostart: false, settings: settings, () => {
    since = checkpoint()
    scenarios.start([])
    expect since.exit_codes() == [2] and since.output() == ""
    expect since.was_logged("each desk's name in DESK_TOKENS has to be one word")
  })
}

test "a token may have spaces in it, and has to match apart from those around it" {
  token = "abcdefgh 0123456789abcdef"
  (line, answer) = each(
    ("desk {token}", "ok london\n"),
    (" desk {token} ", "ok london\n"),
    ("desk abcdefgh", "error bad_token\n"),
    ("desk abcdefgh  0123456789abcdef", "error bad_token\n"),
    ("desk", "error bad_command\n"),
  )
  with_token(token, () => { expect send("london", line) == answer })
}

test "a token may fill a line" {
  token = "a {"b".repeat(4089)}"
  with_token(token, () => { expect send("london", "desk {token}") == "ok london\n" })
}

test "a desk is shown the loop that holds its quote back, and can see when that ends" {
  with_server(() => {
    expect send("york", "quote EUR/USD 1.1 1.2 5000") == "live 1\n"
    expect send("tokyo", "quote USD/JPY 150 151 60000") == "live 2\n"
    expect send("london", "quote EUR/JPY 190 191 60000") == lines([
      "held 3",
      "loop sell EUR/JPY 190 london 3",
      "loop buy USD/JPY 151 tokyo 2",
      "loop buy EUR/USD 1.2 york 1",
      "end",
    ])
    expect send("london", "quotes") == "quotes\nquote 3 EUR/JPY 190 191 held\nend\n"
    wait(5s)
    expect send("london", "quotes") == "quotes\nquote 3 EUR/JPY 190 191 live\nend\n"
  })
}

test "a desk's live quotes are listed before its held ones" {
  with_server(() => {
    _ = send("london", "quote EUR/USD 1.25 1.28 60000")
    expect send("tokyo", "quote EUR/USD 1.3 1.31 60000").starts_with("held 2\n")
    _ = send("tokyo", "quote USD/JPY 150 151 60000")
    expect send("tokyo", "quotes")
      == lines(["quotes", "quote 3 USD/JPY 150 151 live", "quote 2 EUR/USD 1.3 1.31 held", "end"])
  })
}

test "when desks quote a profitable triangle at once, exactly one of them is held back" {
  with_server(() => {
    pairs = ["EUR/USD", "USD/JPY", "JPY/EUR"]
    replies = simulate(
      only: [],
      () => tasks.map_index(3, n => send(desks[n], "quote {pairs[n]} 2 3 60000")),
    )
    expect replies.map(reply => reply.lines()[0]).sorted() == ["held 3", "live 1", "live 2"]
  })
}

test "desks that quote at once each get their own id" {
  with_server(() => {
    replies =
      simulate(only: [], () => tasks.map(desks, desk => send(desk, "quote EUR/USD 1 2 60000")))
    expect replies.sorted() == ["live 1\n", "live 2\n", "live 3\n"]
  })
}

// ## Prices

test "anyone can ask for a price, which comes from the live quotes alone" {
  with_server(() => {
    expect send("sales", "price EUR/JPY") == "no_price EUR/JPY\n"
    _ = send("york", "quote EUR/USD 1.1 1.2 5000")
    _ = send("tokyo", "quote USD/JPY 150 151 60000")
    expect send("london", "quote EUR/JPY 190 191 60000").starts_with("held")
    expect untimed(send("sales", "price EUR/JPY")) == "price EUR/JPY 165 181.2\n"
    wait(5s)
    expect untimed(send("sales", "price EUR/JPY")) == "price EUR/JPY 190 191\n"
  })
}

test "a price lasts until the first of its quotes expires" {
  with_server(() => {
    // No simulated time passes between lines that arrive together.
    reply = send("york", "quote EUR/USD 1 2 9000\nquote USD/JPY 3 4 5000\nprice EUR/JPY")
    expect reply == "live 1\nlive 2\nprice EUR/JPY 3 8 5000\n"
  })
}

// ## Screens

test "a screen is sent each pair that it adds at once, and then only what changes" {
  with_server(() => {
    _ = send("york", "quote EUR/USD 1 2 60000")
    expect untimed(send("sales", "watch EUR/USD EUR/JPY"))
      == lines(["ok", "batch 1", "price EUR/USD 1 2", "no_price EUR/JPY", "end"])
    expect untimed(send("sales", "watch USD/EUR EUR/USD"))
      == lines(["ok", "batch 2", "price USD/EUR 0.5 1", "end"])

    _ = send("london", "quote GBP/CHF 1 2 60000")
    expect listen("sales", 5s) == ""
    _ = send("tokyo", "quote USD/JPY 150 151 60000")
    expect listen("sales", 10ms) == lines(["batch 3", "price EUR/JPY 150 302", "end"])

    expect send("sales", "unwatch EUR/USD EUR/JPY") == "ok\n"
    _ = send("york", "quote EUR/USD 2 4 60000")
    expect listen("sales", 5s) == lines(["batch 4", "price USD/EUR 0.25 0.5", "end"])
  })
}

test "watch lines that arrive together share a batch, which comes before any other reply" {
  with_server(() => {
    _ = send("london", "quote EUR/USD 1.25 1.2505 60000\nquote USD/JPY 150 150.02 60000")
    received = untimed(send("sales", "watch EUR/USD\nwatch EUR/EUR\nwatch EUR/JPY\nwhy EUR/JPY"))
    expect received.starts_with(lines([
      "ok",
      "error bad_pair",
      "ok",
      "batch 1",
      "price EUR/USD 1.25 1.2505",
      "price EUR/JPY 187.5 187.60001",
      "end",
      "why EUR/JPY 187.5 187.60001",
    ]))
  })
}

test "a watch line that's over the quota doesn't stop the next one from sharing a batch" {
  with_server(() => {
    _ = send("london", "quote EUR/USD 1.25 1.28 60000")
    for pairs in List.filled_by(998, n => "{nth_pair(n)}").chunks(499) {
      expect send("sales", "watch {pairs.join(" ")}").starts_with("ok\n")
    }

    expect untimed(send("sales", "watch EUR/USD\nwatch EUR/JPY EUR/CHF\nwatch USD/EUR")) == lines([
      "ok",
      "error too_many_pairs",
      "ok",
      "batch 3",
      "price EUR/USD 1.25 1.28",
      "price USD/EUR 0.78125 0.8",
      "end",
    ])
  })
}

type Step = watch(u8) | watch_badly | why(u8) | unwatch(u8)

// A batch prices the whole screen, so the number of them is what a screen's requests cost.
test "requests that arrive together bring one batch for each run of watch lines" (
  steps: List<Step>,
  is_desk: Bool,
) {
  var sent = "", expected = "", watched = Set<Text>(), owed = "", batches = 0
  for step in steps.first_items(100) + [Step.why(0)] {
    if step is :why(_) | :unwatch(_) and not owed.is_empty() {
      batches += 1
      expected.add("batch {batches}\n{replace(edit owed, "")}end\n")
    }

    pair = "{nth_pair(if step is :watch(n) | :why(n) | :unwatch(n) { n % 8 } else { 0 })}"
    (line, answer) = match step {
      :watch(_) => ("watch {pair}", "ok")
      :watch_badly => ("watch {pair} EUR", "error bad_pair")
      :why(_) =>
        ("why {pair}", if watched.has(pair) { "why {pair}\nend" } else { "error not_watched" })
      :unwatch(_) => ("unwatch {pair}", "ok")
    }

    sent.add("{line}\n")
    expected.add("{answer}\n")
    if step is :watch(_) and watched.add(pair) { owed.add("no_price {pair}\n") }
    if step is :unwatch(_) { watched.swap_remove(pair) }
  }

  with_server(() => {
    expect untimed(send(if is_desk { "london" } else { "sales" }, sent.trim())) == expected
  })
}

test "a watch's batch doesn't wait for part of a line, or get lost to one that ends the connection" {
  (next, ending) = each(
    ("watch EUR/J", ""),
    ("watch\n", "error bad_command\n"),
    ("watch{" EUR/JPY".repeat(512)}\n", "error line_too_long\n"),
  )
  with_server(() => {
    received = write_bytes("sales", "watch EUR/USD\r\nwatch USD/JPY\r\n{next}", 1s)
    expect untimed(received.bytes().utf8_lossy())
      == lines(["ok", "ok", "batch 1", "no_price EUR/USD", "no_price USD/JPY", "end"]) + ending
  })
}

test "each screen keeps its own pace, and skips the prices in between" {
  with_server(() => {
    _ = send("york", "quote EUR/USD 1 9 60000")
    _ = send("fast", "pace 10\nwatch EUR/USD")
    _ = send("slow", "pace 10000\nwatch EUR/USD")
    for bid in 2..=4 {
      _ = send("york", "quote EUR/USD {bid} 9 60000")
      expect listen("fast", 10ms) == lines(["batch {bid}", "price EUR/USD {bid} 9", "end"])
    }

    expect listen("slow", 9s) == ""
    expect listen("slow", 1s) == lines(["batch 2", "price EUR/USD 4 9", "end"])
  })
}

test "a new pace applies to the batch that's already waiting" {
  with_server(() => {
    _ = send("sales", "pace 60000\nwatch EUR/USD")
    _ = send("york", "quote EUR/USD 1 2 60000")
    expect untimed(send("sales", "pace 10")) == lines(["ok", "batch 2", "price EUR/USD 1 2", "end"])
  })
}

test "a screen may stay silent, and gets batches while it's partway through a line" {
  with_server(() => {
    _ = send("sales", "watch EUR/USD")
    wait(5m)
    _ = write_bytes("sales", "pac", 10ms)
    _ = send("york", "quote EUR/USD 1 2 600000")
    expect listen("sales", 10ms) == lines(["batch 2", "price EUR/USD 1 2", "end"])
    expect write_bytes("sales", "e 500\npac", 1s).bytes() == "ok\n"
    expect send("sales", "e 600") == "ok\n"

    long = write_bytes("sales", "a".repeat(5000), 1s)
    expect long.bytes() == "error line_too_long\n" and long.is_closed()
  })
}

test "a screen is dropped if it stalls for a minute partway through a line" {
  with_server(() => {
    _ = send("sales", "watch EUR/USD")
    expect not write_bytes("sales", "pac", 59s).is_closed()
    expect write_bytes("sales", "", 2s).is_closed()
  })
}

// Applies each batch to a copy of the screen, and returns the price that all of its `pair_count`
// pairs have after each one. It fails if they ever differ.
fn common_prices(received: Str, pair_count: Int) -> List<Text> {
  var mirror = Map<Text, Text>(), seen = List<Text>()
  for line in received.lines() {
    match line.words().list() {
      ["price", pair, bid, ask] => mirror[pair] = "{bid} {ask}"
      ["end"] => {
        expect mirror.size == pair_count and Set.of(mirror.values()).size == 1
        seen.push(mirror.values()[0])
      }
      else => expect line == "ok" or line.starts_with("batch ")
    }
  }

  seen
}

// Has tokyo peg some currencies to the dollar, so that each one's price in yen is that of USD/JPY.
// Returns the command that watches them.
fn peg_to_dollar(count: Int) -> Text {
  pairs = List.filled_by(count, nth_pair)
  _ = send("tokyo", pairs.map(pair => "quote {pair} 1 1 600000").join("\n"))
  "watch {pairs.map(pair => "{pair.base.code()}/JPY").join(" ")}"
}

test "a screen that stops reading delays nobody, and then catches up in coherent batches" {
  with_server(() => {
    watch = peg_to_dollar(100)
    _ = send("york", "quote USD/JPY 1 999 600000")
    first = untimed(send("stalled", "pace 10\n{watch}"))
    _ = send("reading", "pace 10\nwatch USD/JPY")
    for bid in 2..=60 {
      expect send("york", "quote USD/JPY {bid} 999 600000").starts_with("live")
      expect listen("reading", 10ms) == lines(["batch {bid}", "price USD/JPY {bid} 999", "end"])
    }

    seen = common_prices(first + listen("stalled", 1s), 100)
    expect seen.last() == "60 999"
    expect not seen.has("59 999")  // It's not sent the prices that passed while it was blocked.
  })
}

// Sends a screen more than the network holds, so that it's still owed USD/JPY at 30 and 999.
fn fall_behind(screen: Str) {
  watch = peg_to_dollar(100)
  _ = send("york", "quote USD/JPY 1 999 600000")
  _ = send(screen, "pace 10\n{watch}")
  for bid in 2..=30 { _ = send("york", "quote USD/JPY {bid} 999 600000") }
}

test "a screen that's behind is told of a withdrawal as soon as it reads again" {
  with_server(() => {
    fall_behind("sales")
    expect send("york", "pull USD/JPY") == "ok\n"
    wait(50s)
    last_batch = listen("sales", 100ms).split_text("batch ").last() else ""
    expect last_batch.count("no_price") == 100
  })
}

test "a screen that reads nothing for a minute is dropped, but not one that reads now and then" {
  with_server(() => {
    fall_behind("sales")
    for _ in 0..3 {
      wait(50s)
      expect not write_bytes("sales", "", 1s).is_closed()
      fall_behind("sales")
    }

    wait(61s)
    expect write_bytes("sales", "", 1s).is_closed()
  })
}

// The simulated network has no unacknowledged bytes, so this reports some at the next few polls.
// test/slow_screen.py has real ones.
fn report_backlog(polls: Int) {
  for _ in 0..polls { Net.unacked_bytes.answer_next(10_000) }
}

test "a batch waits for a backlog to clear, and then has the prices of that moment" {
  with_server(() => {
    _ = send("york", "quote EUR/USD 1 9 60000")
    _ = send("sales", "pace 10\nwatch EUR/USD")
    report_backlog(polls: 40)  // That's a little over a second.
    _ = send("york", "quote EUR/USD 2 9 60000")
    expect send("sales", "why EUR/USD").starts_with("why EUR/USD 1 9\n")
    _ = send("york", "quote EUR/USD 3 9 60000")
    expect listen("sales", 2s) == lines(["batch 2", "price EUR/USD 3 9", "end"])
  })
}

test "a screen is dropped once its backlog hasn't moved for a minute" {
  with_server(() => {
    _ = send("sales", "pace 10\nwatch EUR/USD")
    report_backlog(polls: 1300)
    _ = send("york", "quote EUR/USD 1 2 600000")
    expect not write_bytes("sales", "", 59s).is_closed()
    expect write_bytes("sales", "", 1s).is_closed()
  })
}

test "batches are coherent while desks quote and screens join at the same time" {
  with_server(() => {
    watch = peg_to_dollar(3)
    _ = send("york", "quote USD/JPY 1 9 600000")
    requests = [
      ("york", "quote USD/JPY 2 9 600000\nquote USD/JPY 3 9 600000"),
      ("london", "quote USD/JPY 1 8 600000\nquote USD/JPY 1 7 600000"),
      ("first", "pace 10\n{watch}"),
      ("second", "pace 500\n{watch}"),
    ]
    replies = simulate(only: [], () => tasks.map(requests, ((name, text)) => send(name, text)))
    for n in 2..4 {
      expect common_prices(untimed(replies[n]) + listen(requests[n].0, 1s), 3).last() == "3 7"
    }
  })
}

// ## Stale prices

// Has york quote EUR/USD for five seconds, and shows the EUR/JPY that it makes on a screen whose
// pace is an hour. Nearly 4.8 s of the five are left afterward.
fn watch_slowly() {
  _ = send("tokyo", "quote USD/JPY 150 151 60000")
  _ = send("york", "quote EUR/USD 1 2 5000")
  expect untimed(send("sales", "pace 3600000\nwatch EUR/JPY USD/JPY"))
    == lines(["ok", "ok", "batch 1", "price EUR/JPY 150 302", "price USD/JPY 150 151", "end"])
}

fn batch_time(reply: Str) -> Moment {
  header = reply.lines().first_where(line => line.starts_with("batch ")) else panic("no batch")
  time.parse(header.words().last() else panic("no time")) else panic("that isn't a time")
}

test "a price is withdrawn the moment that its quote expires, whatever the pace" {
  with_server(() => {
    first = send("york", "pace 3600000\nquote EUR/USD 1 2 5000\nwatch USD/EUR")
    expect first.ends_with("price USD/EUR 0.5 1 5000\nend\n")
    second = write_bytes("york", "", 5s).bytes().utf8_lossy()
    expect untimed(second) == lines(["batch 2", "no_price USD/EUR", "end"])
    expect batch_time(second) - batch_time(first) == 5s
  })
}

test "an expiry brings the next best chain, in a batch that updates the whole screen" {
  with_server(() => {
    watch_slowly()
    _ = send("london", "quote EUR/JPY 100 400 60000")
    _ = send("tokyo", "quote USD/JPY 152 153 60000")
    expect listen("sales", 4500ms) == ""
    expect listen("sales", 200ms)
      == lines(["batch 2", "price EUR/JPY 100 400", "price USD/JPY 152 153", "end"])
  })
}

test "a price from a replaced quote stays no longer than that quote would have" {
  with_server(() => {
    watch_slowly()
    _ = send("york", "quote EUR/USD 2 3 60000")
    expect listen("sales", 4600ms) == ""
    expect listen("sales", 200ms) == lines(["batch 2", "price EUR/JPY 300 453", "end"])
  })
}

test "a price goes at once if its quote is pulled, or is replaced by one that's held or expires" {
  with_server(() => {
    watch_slowly()
    _ = send(
      "london",
      "quote EUR/CHF 1 1 60000\nquote CHF/GBP 1 1 60000\nquote GBP/USD 0.5 3 60000",
    )
    _ = send("york", each("pull EUR/USD", "quote EUR/USD 4 5 60000", "quote EUR/USD 1 2 50"))
    expect listen("sales", 10ms) == lines(["batch 2", "no_price EUR/JPY", "end"])
  })
}

test "a price whose quote was pulled or held back goes, even if its desk has since quoted again" {
  with_server(() => {
    watch_slowly()
    _ = send("london", "quote EUR/USD 0.5 3 60000")
    report_backlog(polls: 25)  // This keeps the screen waiting until both requests are done.
    _ = send("york", each("pull EUR/USD", "quote EUR/USD 4 5 60000"))
    expect send("york", "quote EUR/USD 2 3 60000").starts_with("live")
    expect listen("sales", 1s) == lines(["batch 2", "price EUR/JPY 300 453", "end"])
  })
}

test "losing a quote that isn't behind its prices doesn't hurry a screen" {
  with_server(() => {
    watch_slowly()
    _ = send("tokyo", "quote USD/JPY 152 153 60000")
    _ = send("london", "quote EUR/USD 0.5 3 60000")
    expect send("london", "pull EUR/USD") == "ok\n"
    expect listen("sales", 4s) == ""
  })
}

test "a quote that an expiry releases reaches the screens, though nobody sends anything" {
  with_server(() => {
    _ = send("tokyo", "quote GBP/CHF 1 1 5000")
    _ = send("london", "quote AUD/GBP 1 1 60000\nquote CHF/NZD 1 1 60000\nquote NZD/CAD 1 1 60000")
    expect send("york", "quote AUD/CAD 2 3 60000").starts_with("held")
    expect send("sales", "watch AUD/CAD").contains("no_price AUD/CAD")
    expect listen("sales", 5s) == lines(["batch 2", "price AUD/CAD 2 3", "end"])
  })
}

// ## Acknowledging

// Leaves the screen "sales" with batch 1, which it hasn't acknowledged.
fn watch_with_acks(pace: Int, lifetime: Int) {
  _ = send("london", "quote EUR/USD 1.0850 1.0852 {lifetime}")
  expect untimed(send("sales", "pace {pace}\nack 0\nwatch EUR/USD"))
    == lines(["ok", "ok", "ok", "batch 1", "price EUR/USD 1.085 1.0852", "end"])
}

test "a batch waits for the last one to be acknowledged, and then has the prices of that moment" {
  with_server(() => {
    watch_with_acks(pace: 10, lifetime: 60_000)
    _ = send("london", "quote EUR/USD 1.0860 1.0862 60000")
    _ = send("london", "quote EUR/USD 1.0870 1.0872 60000")
    expect listen("sales", 1s) == ""
    expect send("sales", "why EUR/USD").starts_with("why EUR/USD 1.085 1.0852\n")
    expect untimed(send("sales", "ack 1"))
      == lines(["ok", "batch 2", "price EUR/USD 1.087 1.0872", "end"])
  })
}

test "an expiry overrides the pace, but waits for an ack" {
  with_server(() => {
    watch_with_acks(pace: 60_000, lifetime: 500)
    expect send("prompt", "pace 60000\nack 0\nwatch EUR/USD\nack 1").ends_with("end\nok\n")
    expect listen("prompt", 100ms) == ""
    expect listen("prompt", 100ms) == lines(["batch 2", "no_price EUR/USD", "end"])
    expect listen("sales", 2s) == ""
    expect untimed(send("sales", "ack 1")) == lines(["ok", "batch 2", "no_price EUR/USD", "end"])
  })
}

test "a new pair's batch doesn't wait for an ack, and only an ack of the last batch brings another" {
  with_server(() => {
    watch_with_acks(pace: 10, lifetime: 60_000)
    expect untimed(send("sales", "watch USD/EUR"))
      == lines(["ok", "batch 2", "price USD/EUR 0.9214891264 0.9216589862", "end"])
    expect send("london", "pull EUR/USD") == "ok\n"
    for number in ["3", "-1", "x"] {
      expect send("sales", "ack {number}") == "error no_such_batch\n"
    }

    expect send("sales", "ack 1\nwatch USD/EUR") == "ok\nok\n"
    expect untimed(send("sales", "ack 2"))
      == lines(["ok", "batch 3", "no_price EUR/USD", "no_price USD/EUR", "end"])
  })
}

test "an ack that's refused doesn't turn acknowledging on" {
  with_server(() => {
    _ = send("sales", "pace 10\nwatch EUR/USD")
    expect send("sales", "ack 5") == "error no_such_batch\n"
    for bid in 2..=4 {
      _ = send("york", "quote EUR/USD {bid} 9 60000")
      expect listen("sales", 10ms) == lines(["batch {bid}", "price EUR/USD {bid} 9", "end"])
    }
  })
}

test "an ack doesn't hurry a batch that isn't due, and a lower one changes nothing" {
  with_server(() => {
    watch_with_acks(pace: 5000, lifetime: 60_000)
    _ = send("london", "quote EUR/USD 1 2 60000")
    expect send("sales", "ack 1\nack 1\nack 0") == "ok\nok\nok\n"
    expect listen("sales", 4500ms) == ""
    expect listen("sales", 300ms) == lines(["batch 2", "price EUR/USD 1 2", "end"])
  })
}

test "a batch that fell due follows its ack, ahead of the next reply and whatever the pace is now" {
  with_server(() => {
    watch_with_acks(pace: 10, lifetime: 60_000)
    _ = send("london", "quote EUR/USD 1 2 60000")
    expect untimed(send("sales", "pace 60000\nack 1\nquotes"))
      == lines(["ok", "ok", "batch 2", "price EUR/USD 1 2", "end", "error not_a_desk"])
  })
}

test "a screen is dropped once a batch has waited a minute for an ack, however much it says" {
  with_server(() => {
    watch_with_acks(pace: 10, lifetime: 600_000)
    _ = send("tokyo", "quote USD/JPY 150 151 600000")
    wait(40s)
    _ = send("london", "quote EUR/USD 1 2 600000")
    wait(40s)
    _ = send("london", "quote EUR/USD 1 3 600000")
    expect send("sales", "ack 0") == "ok\n"
    expect not write_bytes("sales", "", 19s).is_closed()
    dropped = write_bytes("sales", "", 1s)
    expect dropped.is_closed() and dropped.bytes().is_empty()
  })
}

test "a screen that owes an ack stays for as long as there's nothing to send it" {
  with_server(() => {
    watch_with_acks(pace: 10, lifetime: 600_000)
    _ = send("tokyo", "quote USD/JPY 150 151 600000")
    wait(2m)

    // A better price comes and goes, so the batch that fell due is left empty.
    _ = send("york", "quote EUR/USD 1.0851 1.0852 1000")
    wait(2m)
    expect send("sales", "ack 1") == "ok\n"
  })
}

test "a batch that a new pair brings has all that was waiting, so the minute starts again" {
  with_server(() => {
    watch_with_acks(pace: 10, lifetime: 600_000)
    _ = send("london", "pull EUR/USD")
    wait(50s)
    expect untimed(send("sales", "watch USD/JPY"))
      == lines(["ok", "batch 2", "no_price EUR/USD", "no_price USD/JPY", "end"])
    _ = send("tokyo", "quote USD/JPY 150 151 600000")
    wait(50s)
    expect untimed(send("sales", "ack 2"))
      == lines(["ok", "batch 3", "price USD/JPY 150 151", "end"])
  })
}

test "a pull that coincides with an ack reaches the screen" {
  with_server(() => {
    watch_with_acks(pace: 60_000, lifetime: 60_000)
    requests = [("sales", "ack 1"), ("london", "pull EUR/USD")]
    replies = simulate(only: [], () => tasks.map(requests, ((name, text)) => send(name, text)))
    expect untimed(replies[0]) + listen("sales", 100ms)
      == lines(["ok", "batch 2", "no_price EUR/USD", "end"])
  })
}

// ## Moves

const rise: List<Text> = ["quote EUR/USD 1.0860 1.0861 60000", "quote EUR/JPY 163.01 163.03 60000"]
const watch_triangle = "watch EUR/USD USD/JPY EUR/JPY"

fn move_of(body: [Text], opening: Str = "move") -> Text {
  "{opening}\n{body.map(line => "{line}\n").join("")}end"
}

fn quote_triangle(lifetime: Int = 60_000) {
  terms = ["EUR/USD 1.0850 1.0851", "USD/JPY 150.10 150.11", "EUR/JPY 162.86 162.88"]
  expect send("london", terms.map(each_one => "quote {each_one} {lifetime}").join("\n"))
    == lines(["live 1", "live 2", "live 3"])
}

// Connects london again, and checks that it has just the quotes that `quote_triangle` made.
fn expect_triangle_untouched() {
  close("london")
  expect send("london", "desk {token_of("london")}\nquotes") == lines([
    "ok london",
    "quotes",
    "quote 1 EUR/USD 1.085 1.0851 live",
    "quote 2 USD/JPY 150.1 150.11 live",
    "quote 3 EUR/JPY 162.86 162.88 live",
    "end",
  ])
}

test "a move that replaces live quotes with live ones comes in one batch, at the screen's pace" {
  with_server(() => {
    quote_triangle()
    _ = send("sales", "pace 2000\n{watch_triangle}")
    expect send("london", move_of(rise)) == lines(["moved", "live 4", "live 5", "end"])
    expect listen("sales", 1750ms) == ""
    expect listen("sales", 100ms)
      == lines(["batch 2", "price EUR/USD 1.086 1.0861", "price EUR/JPY 163.01 163.03", "end"])
  })
}

test "a move changes nothing until its end, and its lifetimes count from then" {
  with_server(() => {
    quote_triangle()
    expect send("london", "move\n{rise.join("\n")}") == ""
    expect untimed(send("tokyo", "price EUR/USD")) == "price EUR/USD 1.085 1.0851\n"
    expect_triangle_untouched()

    expect send("london", "move\nquote GBP/USD 1.27 1.2702 500") == ""
    expect send("london", "end\nprice GBP/USD")
      == lines(["moved", "live 4", "end", "price GBP/USD 1.27 1.2702 500"])
    wait(300ms)
    expect untimed(send("tokyo", "price GBP/USD")) == "price GBP/USD 1.27 1.2702\n"
    expect send("tokyo", "price GBP/USD") == "no_price GBP/USD\n"
  })
}

test "a move that repeats its prices keeps its place, and one that follows a held quote frees it" {
  with_server(() => {
    quote_triangle()
    expect send("tokyo", "quote EUR/USD 1.0860 1.0862 60000").starts_with("held 4\n")
    same = move_of(["quote EUR/USD 1.0850 1.0851 60000", "quote EUR/JPY 162.86 162.88 60000"])
    expect send("london", same) == lines(["moved", "live 5", "live 6", "end"])
    expect send("tokyo", "quotes") == "quotes\nquote 4 EUR/USD 1.086 1.0862 held\nend\n"
    expect send("london", move_of(rise)) == lines(["moved", "live 7", "live 8", "end"])
    expect send("tokyo", "quotes") == "quotes\nquote 4 EUR/USD 1.086 1.0862 live\nend\n"
  })
}

test "a move whose quote is held shows the loop, and brings one batch at once" {
  with_server(() => {
    quote_triangle()
    _ = send("sales", "pace 60000\n{watch_triangle}")
    sent = move_of([rise[0], "quote EUR/JPY 163.50 163.55 60000", "pull GBP/USD"])
    expect send("london", sent) == lines([
      "moved",
      "live 4",
      "held 5",
      "loop sell EUR/JPY 163.5 london 5",
      "loop buy USD/JPY 150.11 london 2",
      "loop buy EUR/USD 1.0861 london 4",
      "no_quote GBP/USD",
      "end",
    ])
    expect listen("sales", 10ms) == lines([
      "batch 2",
      "price EUR/USD 1.086 1.0861",
      "price EUR/JPY 163.0086 163.034471",
      "end",
    ])
    expect listen("sales", 50s) == ""
  })
}

test "a move that's refused changes nothing, and uses no ids" {
  with_server(() => {
    quote_triangle()
    expect send("london", move_of([rise[0], "quote EUR/JPY 163.03 163.01 60000", "pull usd/jpy"]))
      == "error bid_above_ask 2\n"
    expect send("london", move_of([rise[0], "pull EUR/USD"])) == "error repeated_pair 2\n"
    other = write_bytes("london", "move all\nprice EUR/USD\n", 1s)
    expect other.bytes() == "error bad_command\n" and other.is_closed()
    expect send("sales", "move\npace 10") == "error not_a_desk\nok\n"

    expect_triangle_untouched()
    expect send("london", "quote GBP/USD 1 2 60000") == "live 4\n"
  })
}

test "a quote's line is read the same way alone and in a move" {
  with_server(() => {
    _ = send("london", "quote EUR/USD 1.25 1.28 60000")
    good = "quote USD/JPY 1.5e2 150.020000000000 60000"
    expect send("london", good) == "live 2\n"
    expect send("london", move_of([good])) == lines(["moved", "live 3", "end"])
    expect untimed(send("london", "price USD/JPY")) == "price USD/JPY 150 150.02\n"

    bad = "quote USD/JPY 150 150.02000000001 0"
    expect send("london", bad) == "error bad_price\n"
    expect send("london", move_of([bad])) == "error bad_price 1\n"
  })
}

test "a 201st line, one that's too long, or an end with no move closes the connection" {
  with_server(() => {
    quote_triangle()
    pulls = List.filled_by(200, n => "pull {nth_pair(n)}")
    expect send("london", move_of(pulls)).count("no_quote") == 200
    (sent, word) = each(
      (move_of(pulls + ["pull EUR/USD"], "move all"), "bad_command"),
      (move_of(["a".repeat(5000)], "move all"), "line_too_long"),
      (move_of([], "move some"), "bad_command"),
      (lines(["end"]), "bad_command"),
    )
    refused = write_bytes("london", "{sent}\n", 1s)
    expect refused.bytes() == "error {word}\n" and refused.is_closed()
    expect_triangle_untouched()
  })
}

test "a move's quota of quotes is judged on what it would leave" {
  with_server(() => {
    quote_triangle()
    first = List.filled_by(100, n => "quote {nth_pair(n)} 1 2 60000")
    expect send("tokyo", first.join("\n")).count("live") == 100

    added = "quote AAA/AAB 0.5 2 60000"
    expect send("tokyo", move_of([added])) == "error too_many_quotes\n"
    expect send("tokyo", move_of([added, "pull AAC/USD"]))
      == lines(["moved", "live 104", "pulled AAC/USD", "end"])

    inverses = List.filled_by(100, n => "quote USD/{nth_pair(n).base.code()} 1 2 60000")
    replaced = send("tokyo", move_of(inverses, "move all"))
    expect replaced.count("live") == 100 and replaced.count("pulled") == 100
  })
}

test "a move of all pulls what it doesn't name, and a screen hears after its ack" {
  with_server(() => {
    quote_triangle()
    expect send("tokyo", "quote GBP/CHF 1.10 1.11 60000") == "live 4\n"
    _ = send("sales", "pace 10\nack 0\n{watch_triangle}")
    expect send("london", move_of(["quote USD/JPY 150.20 150.21 60000"], "move all"))
      == lines(["moved", "live 5", "pulled EUR/USD", "pulled EUR/JPY", "end"])
    expect listen("sales", 1s) == ""
    expect untimed(send("sales", "ack 1")) == lines([
      "ok",
      "batch 2",
      "no_price EUR/USD",
      "price USD/JPY 150.2 150.21",
      "no_price EUR/JPY",
      "end",
    ])

    expect send("london", move_of([])) == lines(["moved", "end"])
    expect send("london", move_of([], "move all")) == lines(["moved", "pulled USD/JPY", "end"])
    expect send("tokyo", "quotes") == "quotes\nquote 4 GBP/CHF 1.1 1.11 live\nend\n"
  })
}

test "while a move is open, quotes expire and batches go out, to its own connection too" {
  with_server(() => {
    _ = send("london", "quote EUR/USD 1 2 3000\nquote GBP/USD 1 2 3000\nwatch EUR/USD")
    expect send("london", "move all\npull EUR/USD") == ""
    expect listen("london", 2s) == lines(["batch 2", "no_price EUR/USD", "end"])
    expect send("london", "end") == lines(["moved", "no_quote EUR/USD", "end"])
  })
}

test "a move that's open for a minute has its connection closed, whatever is sent either way" {
  with_server(() => {
    quote_triangle(lifetime: 600_000)
    _ = send("london", each("pace 10", "pace 10\nwatch GBP/USD", "pace 10\nack 0\nwatch GBP/USD"))
    opened = Clock.monotonic()
    _ = send("london", "move all")
    wait(45s)
    _ = send("tokyo", "quote GBP/USD 1 2 600000")
    _ = write_bytes("london", each("", "pull EUR/USD\n", "pull EUR"), 1s)

    dropped = write_bytes("london", "", 1m)
    expect dropped.is_closed() and dropped.bytes().is_empty()
    expect 60s <= Clock.monotonic() - opened < 60200ms
    expect_triangle_untouched()
  })
}

test "a move's minute runs out even while its connection has no room for a batch" {
  with_server(() => {
    quote_triangle(lifetime: 600_000)
    _ = send("london", "pace 10\n{peg_to_dollar(100)}\nmove all")
    wait(30s)
    for bid in 2..=30 {
      _ = send("york", "quote USD/JPY 150.10{bid.zero_pad(2)} 151 600000")
    }

    wait(30s)
    late = write_bytes("london", "end\n", 1s)
    expect late.is_closed() and not late.bytes().contains("moved")
    expect not late.bytes().contains("150.103 ")  // It was blocked before the last price.
    expect_triangle_untouched()
  })
}

test "each move has its own minute, and a desk may be quiet again afterward" {
  with_server(() => {
    for _ in 0..2 {
      expect not write_bytes("london", "move\n", 59800ms).is_closed()
      expect send("london", "end") == lines(["moved", "end"])
    }

    wait(5m)
    expect send("london", "quotes") == "quotes\nend\n"
  })
}

test "moves that are sent at once each happen whole, and nobody sees part of one" {
  with_server(() => {
    pairs = List.filled_by(3, nth_pair)
    moves = List.filled_by(3, n => move_of(pairs.map(pair => "quote {pair} {n + 1} 9 60000")))
    _ = send("london", moves[0])
    _ = send("london again", "desk {token_of("london")}")
    requests = [
      ("london", moves[1]),
      ("london again", "{moves[2]}\nquotes"),
      ("sales", "pace 10\nwatch {pairs.map(pair => "{pair}").join(" ")}"),
    ]
    replies = simulate(only: [], () => tasks.map(requests, ((name, text)) => {
      text.lines().map(line => send(name, line)).join("")
    }))

    second_went_last = replies[1].starts_with("moved\nlive 7\nlive 8\nlive 9\nend\n")
    (first_id, bid) = if second_went_last { (4, 3) } else { (7, 2) }
    expect replies[0]
      == lines(["moved", "live {first_id}", "live {first_id + 1}", "live {first_id + 2}", "end"])
    expect replies[1].count(" {bid} 9 live") == 3
    expect common_prices(untimed(replies[2]) + listen("sales", 1s), 3).last() == "{bid} 9"
  })
}

test "a move of all also pulls what its desk quoted on another connection while it was open" {
  with_server(() => {
    expect send("london", "move all") == ""
    _ = send("london again", "desk {token_of("london")}\nquote EUR/USD 1 2 60000")
    expect send("london", "end") == lines(["moved", "pulled EUR/USD", "end"])
  })
}

// ## Ignoring small changes

// Leaves the screen "sales" with batch 1, and ignoring changes of under two basis points.
fn watch_with_threshold(lifetime: Int = 60_000) {
  _ = send("london", "quote EUR/USD 1.2500 1.2505 {lifetime}")
  expect untimed(send("sales", "pace 10\nignore 2\nwatch EUR/USD"))
    == "ok\nok\nok\n" + euro_batch(1, "1.25 1.2505")
}

fn euro_batch(number: Int, prices: Str) -> Text { "batch {number}\nprice EUR/USD {prices}\nend\n" }

// Has london quote EUR/USD, and returns what "sales" is sent in the next 200 ms.
fn quote_euro(prices: Str) -> Text {
  expect send("london", "quote EUR/USD {prices} 60000").starts_with("live")
  listen("sales", 100ms)
}

test "a price that drifts is sent once it's far enough from the one that was last sent" {
  with_server(() => {
    watch_with_threshold()
    expect quote_euro("1.2501 1.2506") == ""
    expect quote_euro("1.2502 1.2507") == ""
    expect quote_euro("1.2503 1.2508") == euro_batch(2, "1.2503 1.2508")
    expect quote_euro("1.2504 1.2509") == ""
  })
}

test "a change is sent when either side has moved by just the threshold" {
  with_server(() => {
    watch_with_threshold()
    expect quote_euro("1.2497500001 1.2505") == ""
    expect quote_euro("1.24975 1.2505") == euro_batch(2, "1.24975 1.2505")
    expect quote_euro("1.24975 1.25075") == ""
    expect quote_euro("1.24975 1.2507501") == euro_batch(3, "1.24975 1.2507501")
  })
}

test "one screen's threshold doesn't affect another screen, or a request for a price" {
  with_server(() => {
    watch_with_threshold()
    _ = send("second", "pace 10\nwatch EUR/USD")
    expect quote_euro("1.2500 1.2505") == ""
    expect quote_euro("1.2501 1.2506") == ""
    expect listen("second", 10ms) == euro_batch(2, "1.25 1.2505") + euro_batch(3, "1.2501 1.2506")
    expect untimed(send("sales", "price EUR/USD")) == "price EUR/USD 1.2501 1.2506\n"
  })
}

test "a derived price is judged by its own change, and not by those of its quotes" {
  with_server(() => {
    watch_with_threshold()
    _ = send("london", "quote USD/JPY 150.00 150.02 60000")
    expect untimed(send("second", "pace 10\nignore 2\nwatch EUR/JPY"))
      == lines(["ok", "ok", "ok", "batch 1", "price EUR/JPY 187.5 187.60001", "end"])

    together = move_of(["quote EUR/USD 1.2502 1.2507 60000", "quote USD/JPY 150.02 150.04 60000"])
    _ = send("london", together)
    expect listen("second", 100ms)
      == lines(["batch 2", "price EUR/JPY 187.555004 187.655028", "end"])
    expect listen("sales", 10ms) == ""

    opposed = move_of(["quote EUR/USD 1.2512 1.2517 60000", "quote USD/JPY 149.90 149.92 60000"])
    _ = send("london", opposed)
    expect listen("sales", 100ms) == euro_batch(2, "1.2512 1.2517")
    expect listen("second", 10ms) == ""
  })
}

test "losing or gaining a price is never a small change" {
  with_server(() => {
    watch_with_threshold()
    expect send("sales", "ignore 100") == "ok\n"
    _ = send("london", "pull EUR/USD")
    expect listen("sales", 100ms) == lines(["batch 2", "no_price EUR/USD", "end"])
    expect quote_euro("1.2500 1.2505") == euro_batch(3, "1.25 1.2505")
  })
}

test "a lower threshold brings a change that was ignored, at the screen's pace" {
  with_server(() => {
    watch_with_threshold()
    _ = send("sales", "pace 2000")
    expect quote_euro("1.2503 1.2508") == ""
    expect quote_euro("1.2502 1.2507") == ""
    expect listen("sales", 3s) == ""
    expect send("sales", "ignore 1") == "ok\n"
    expect listen("sales", 1900ms) == euro_batch(2, "1.2502 1.2507")
  })
}

test "a threshold that's refused changes nothing, and one of 0 lets everything through" {
  with_server(() => {
    watch_with_threshold()
    for size in ["101", "-1", "0.5", "x"] {
      expect send("sales", "ignore {size}") == "error bad_threshold\n"
    }

    expect quote_euro("1.2501 1.2506") == ""
    expect untimed(send("sales", "ignore 0")) == "ok\n" + euro_batch(2, "1.2501 1.2506")
    reply = write_bytes("sales", "ignore\n", 1s)
    expect reply.bytes() == "error bad_command\n" and reply.is_closed()
  })
}

test "a screen that has ignored a change is told why of the price that it kept" {
  with_server(() => {
    watch_with_threshold()
    expect quote_euro("1.2501 1.2506") == ""
    expect send("sales", "why EUR/USD") == lines([
      "why EUR/USD 1.25 1.2505",
      "bid sell EUR/USD 1.25 london 1",
      "ask buy EUR/USD 1.2505 london 1",
      "end",
    ])
  })
}

test "a batch has the small changes too, or the screen could show a profitable triangle" {
  with_server(() => {
    quote_triangle()
    _ = send("sales", "pace 10\nignore 5\n{watch_triangle}")

    // Only EUR/JPY moves by 5 basis points. The other two's old prices would buy it for 162.89.
    terms = ["EUR/USD 1.0854 1.0855", "USD/JPY 150.16 150.17", "EUR/JPY 162.99 163"]
    _ = send("london", move_of(terms.map(each_one => "quote {each_one} 60000")))
    expect listen("sales", 100ms)
      == "batch 2\n{terms.map(each_one => "price {each_one}\n").join("")}end\n"
  })
}

test "a new pair's batch has the changes that were ignored, and the threshold covers that pair" {
  with_server(() => {
    watch_with_threshold()
    _ = send("london", "quote USD/JPY 150 150.02 60000")
    expect quote_euro("1.2501 1.2506") == ""
    expect send("sales", "watch EUR/USD") == "ok\n"
    expect untimed(send("sales", "watch USD/JPY"))
      == lines(["ok", "batch 2", "price EUR/USD 1.2501 1.2506", "price USD/JPY 150 150.02", "end"])
    _ = send("london", "quote USD/JPY 150.01 150.03 60000")
    expect listen("sales", 1s) == ""
  })
}

test "a price that was kept is replaced when its quote expires, even by the same numbers" {
  prices = each("1.25 1.2505", "1.2501 1.2506")
  with_server(() => {
    watch_with_threshold(lifetime: 5000)
    expect quote_euro(prices) == ""
    _ = send("sales", "pace 3600000")
    expect listen("sales", 4400ms) == ""
    expect listen("sales", 100ms) == euro_batch(2, prices)
  })
}

test "a price whose desk is left with no live quote goes at once, however near the next best is" {
  with_server(() => {
    watch_with_threshold()
    _ = send("tokyo", "quote EUR/USD 1.2499 1.2506 60000")
    expect quote_euro("1.2501 1.2505") == ""
    _ = send("sales", "pace 3600000")
    _ = send("london", each("pull EUR/USD", "quote EUR/USD 4 5 60000", "quote EUR/USD 1 2 50"))
    expect listen("sales", 10ms) == euro_batch(2, "1.2499 1.2506")
  })
}

test "a screen that owes an ack isn't dropped for a small change, or for one that has become small" {
  with_server(() => {
    watch_with_threshold(lifetime: 600_000)
    expect send("sales", "ack 0") == "ok\n"
    _ = send("london", "quote EUR/USD 1.2501 1.2506 600000")
    wait(2m)
    expect quote_euro("1.26 1.27") == ""
    _ = send("london", "quote EUR/USD 1.2502 1.2507 600000")
    wait(2m)
    expect send("sales", "ignore 1") == "ok\n"
    expect untimed(send("sales", "ack 1")) == "ok\n" + euro_batch(2, "1.2502 1.2507")
  })
}

test "a lower threshold that coincides with a quote brings it, and only to that screen" {
  with_server(() => {
    watch_with_threshold()
    _ = send("second", "pace 10\nignore 2\nwatch EUR/USD")
    requests = [
      ("sales", "ignore 1"),
      ("second", "ignore 100"),
      ("london", "quote EUR/USD 1.2502 1.2507 60000"),
    ]
    replies = simulate(only: [], () => tasks.map(requests, ((name, text)) => send(name, text)))
    expect untimed(replies[0]) + listen("sales", 100ms) == "ok\n" + euro_batch(2, "1.2502 1.2507")
    expect replies[1] + listen("second", 100ms) == "ok\n"
    expect replies[2] == "live 2\n"
  })
}

// ## Explanations

test "a screen is told the best chain for each side" {
  with_server(() => {
    _ = send("york", "quote EUR/USD 1.1 1.2 60000")
    _ = send("tokyo", "quote USD/JPY 150 151 60000")
    _ = send("london", "quote EUR/JPY 160 170 60000")
    _ = send("sales", "watch EUR/JPY EUR/CHF")
    expect send("sales", "why EUR/JPY") == lines([
      "why EUR/JPY 165 170",
      "bid sell EUR/USD 1.1 york 1",
      "bid sell USD/JPY 150 tokyo 2",
      "ask buy EUR/JPY 170 london 3",
      "end",
    ])
    expect send("sales", "why EUR/CHF") == lines(["why EUR/CHF", "end"])
    expect send("sales", "why EUR/USD") == "error not_watched\n"
    expect send("sales", "unwatch EUR/JPY\nwhy EUR/JPY") == "ok\nerror not_watched\n"
  })
}

test "a desk's quotes for a pair and for its inverse can each make one side of a price" {
  with_server(() => {
    _ = send("london", "quote EUR/USD 1.25 1.28 60000")
    expect send("london", "quote USD/EUR 0.79 0.81 60000") == "live 2\n"
    _ = send("sales", "watch EUR/USD")
    expect send("sales", "why EUR/USD") == lines([
      "why EUR/USD 1.25 1.2658227849",
      "bid sell EUR/USD 1.25 london 1",
      "ask sell USD/EUR 0.79 london 2",
      "end",
    ])
  })
}

test "an explanation is of the price on the screen, and not of a newer one" {
  with_server(() => {
    _ = send("york", "quote EUR/USD 1 2 60000")
    _ = send("sales", "pace 10000\nwatch USD/EUR")
    _ = send("york", "quote EUR/USD 2 4 60000")
    expect send("sales", "why USD/EUR") == lines([
      "why USD/EUR 0.5 1",
      "bid buy EUR/USD 2 york 1",
      "ask sell EUR/USD 1 york 1",
      "end",
    ])
    expect listen("sales", 10s) == lines(["batch 2", "price USD/EUR 0.25 0.5", "end"])
    expect send("sales", "why USD/EUR") == lines([
      "why USD/EUR 0.25 0.5",
      "bid buy EUR/USD 4 york 2",
      "ask sell EUR/USD 2 york 2",
      "end",
    ])
  })
}

// ## Connections

test "a line that isn't a command, or is too long, closes the connection" {
  with_server(() => {
    unknown = write_bytes("london", "hello\nquotes\n", 1s)
    expect unknown.bytes() == "error bad_command\n" and unknown.is_closed()

    long = write_bytes("tokyo", "a".repeat(5000), 1s)
    expect long.bytes() == "error line_too_long\n" and long.is_closed()
  })
}

test "a desk may stay quiet, but a client that has no role is dropped" {
  with_server(() => {
    expect send("stranger", "quotes") == "error not_a_desk\n"
    wait(5m)
    expect write_bytes("stranger", "", 1s).is_closed()
    expect send("london", "quotes") == "quotes\nend\n"
  })
}

test "a shutdown doesn't wait for idle clients, or for an open move" {
  with_server(() => {
    _ = send("sales", "watch EUR/USD")
    _ = send("london", "move\npull EUR/USD")
    since = checkpoint()
    send_sigterm()
    expect since.exit_codes() == [0]
    expect checkpoint().at - since.at < 1000
  })
}
