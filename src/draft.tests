import ./helpers { nth_pair }

fn draft_of(lines: [Text]) -> Draft {
  var draft = Draft.new("london", is_all: false)
  for line in lines { draft.add(line) }

  draft
}

test "a move is refused for its first line at fault, with the word that the line would get alone" {
  (line, reason) = each(
    ("pull usd/jpy", Refusal.bad_pair),
    ("quote USD/JPY 0 2 1000", Refusal.bad_price),
    ("quote USD/JPY 2 1 1000", Refusal.bid_above_ask),
    ("quote USD/JPY 1 2 0", Refusal.bad_duration),
    ("quote EUR/USD 1 2 0", Refusal.bad_duration),
    ("quote EUR/USD 1 2 1000", Refusal.repeated_pair),
    ("pull EUR/USD", Refusal.repeated_pair),
  )
  draft = draft_of(["pull EUR/USD", line, "pull EUR/USD", "pull EUR"])
  expect draft.finish() fails Fault { reason, line: 2 }
}

test "a pair and its inverse are different pairs" {
  expect draft_of(["pull EUR/USD", "pull USD/EUR"]).finish().lines.size == 2
}

test "any other kind of line is a bad command, whatever else is wrong with it or the move" {
  var draft = draft_of([each("pull EUR/USD", "pull EUR")])
  other =
    each("", "move", "quotes", "ack 0", "ack x", "price EUR", "pull", "quote EUR/USD 1 2", "end 1")
  expect draft.add(other) fails :bad_command
}

test "a move takes 200 lines and no more, whether they're good or not" {
  suffix = each("", "?")
  var draft = draft_of(List.filled_by(200, n => "pull {nth_pair(n)}{suffix}"))
  expect draft.add(each("pull EUR/USD", "pull EUR")) fails :bad_command
}
