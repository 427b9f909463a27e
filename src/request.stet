// Parses the lines that clients send. README.md describes the protocol.
import ./market { OverQuota }
import ./move { Change }
import ./quote { Amount, Pair, Price, TwoWay }
import ./threshold { Threshold }

const max_lifetime = 24h
const fastest_pace = 10ms
const slowest_pace = 24h

pub type Request =
  | sign_in(token: Text)
  | price(Pair)
  | watch(List<Pair>)
  | unwatch(List<Pair>)
  | pace(Duration)
  | ignore(Threshold)
  | why(Pair)
  | ack(batch: Int)
  | change(Change)
  | quotes
  | move(is_all: Bool)  // Its lines follow.

// Why a request was refused. The client is sent the case's name.
pub type Refusal =
  | bad_command
  | bad_pair
  | bad_price
  | bid_above_ask
  | bad_duration
  | bad_threshold
  | repeated_pair
  | bad_token
  | try_later
  | not_a_desk
  | too_many_quotes
  | too_many_currencies
  | no_such_quote
  | too_many_pairs
  | not_watched
  | no_such_batch
  | full

// After these, the client may be speaking some other protocol, or guessing at tokens.
pub fn Refusal.ends_connection(self) -> Bool { self is :bad_command | :bad_token | :try_later }

pub table quota_refusal(quota: OverQuota) -> Refusal {
  :too_many_quotes     => :too_many_quotes
  :too_many_currencies => :too_many_currencies
}

pub fn parse(line: [u8]) -> Request fails Refusal {
  text = line.utf8() else fail Refusal.bad_command
  words = text.words().list()
  if pairs_to_watch(words) is some(pairs) { return :watch(pairs) }

  match words {
    ["desk", _, ..] => :sign_in(text.trim().trim_prefix("desk").trim())
    ["price", pair] => :price(parse_pair(pair))
    ["unwatch", _, ..] => :unwatch(parse_pairs(words[1..]))
    ["pace", gap] => :pace(parse_duration(gap, fastest_pace, slowest_pace))
    ["ignore", size] => :ignore(parse_threshold(size))
    ["why", pair] => :why(parse_pair(pair))
    ["ack", number] => :ack(number.to_int() else fail Refusal.no_such_batch)
    ["quotes"] => :quotes
    ["move"] => :move(false)
    ["move", "all"] => :move(true)
    else => :change(parse_change(words))
  }
}

// Returns none for a line of any other kind, even a bad one.
pub fn parse_if_watch(line: [u8]) -> List<Pair>? fails Refusal {
  text = try line.utf8()
  pairs_to_watch(text.words().list())
}

pub fn ends_move(line: [u8]) -> Bool { line.trim() == "end" }

// Parses a line that comes between `move` and `end`.
pub fn parse_move_line(line: [u8]) -> Change fails Refusal {
  text = line.utf8() else fail Refusal.bad_command
  parse_change(text.words().list())
}

fn pairs_to_watch(words: [Str]) -> List<Pair>? {
  if words is ["watch", _, ..] { parse_pairs(words[1..]) } else { none }
}

fn parse_change(words: [Str]) -> Change {
  match words {
    ["quote", pair, bid, ask, lifetime] => {
      :quote(parse_pair(pair), parse_two_way(bid, ask), parse_lifetime(lifetime))
    }
    ["pull", pair] => :pull(parse_pair(pair))
    else => fail Refusal.bad_command
  }
}

fn parse_pairs(words: [Str]) -> List<Pair> { words.map(word => parse_pair(word)) }

fn parse_pair(word: Str) -> Pair { Pair.parse(word) else fail Refusal.bad_pair }

// A price with too many decimal places is refused, since rounding it would change the quote.
fn parse_price(word: Str) -> Price {
  amount = Amount.read(word) else fail Refusal.bad_price
  Price.of(amount) else fail Refusal.bad_price
}

fn parse_two_way(bid_word: Str, ask_word: Str) -> TwoWay {
  bid = parse_price(bid_word)
  ask = parse_price(ask_word)
  if bid > ask { fail Refusal.bid_above_ask }
  TwoWay { bid, ask }
}

fn parse_threshold(word: Str) -> Threshold {
  basis_points = word.to_int() else fail Refusal.bad_threshold
  Threshold.of(basis_points) else fail Refusal.bad_threshold
}

fn parse_lifetime(word: Str) -> Duration { parse_duration(word, 1ms, max_lifetime) }

fn parse_duration(word: Str, shortest: Duration, longest: Duration) -> Duration {
  milliseconds = word.to_int() else fail Refusal.bad_duration
  duration = Duration.from_ms(milliseconds)
  if not shortest <= duration <= longest { fail Refusal.bad_duration }
  duration
}
