// Several changes to one desk's quotes, which are to be made in one moment.
import ./quote { Pair, Slot, TwoWay }

// What a `quote` or `pull` line asks for, whether it comes alone or in a move.
pub type Change = quote(pair: Pair, prices: TwoWay, lifetime: Duration) | pull(Pair)

pub fn Change.pair(self) -> Pair {
  match self {
    :quote(pair, _, _) | :pull(pair) => pair
  }
}

// With `is_all`, the desk's quotes for the pairs that no line names go too.
pub type Move {
  pub readonly desk: Text,
  pub readonly is_all: Bool,
  pub readonly lines: List<Change> = [],
}

// Whether a quote that's in this slot has to go.
pub spec fn Move.retires(self, slot: Slot) -> Bool {
  slot.desk == @desk
    and (@is_all or any line in @lines {
      line == :pull(slot.pair) or (line is :quote(pair, _, _) and pair == slot.pair)
    })
}

pub fn Move.new(desk: Str, is_all: Bool) -> Move { Move { desk, is_all } }

// Returns false, and adds nothing, if an earlier line names the same pair.
pub fn Move.add(edit self, line: Change) -> Bool {
  if @names(line.pair()) { return false }
  @lines.push(line)
  true
}

pub fn Move.names(self, pair: Pair) -> Bool { @lines.any(line => line.pair() == pair) }

// Whether the move replaces or pulls any quote that's in this slot.
pub fn Move.clears(self, slot: Slot) -> Bool {
  claim result == @retires(slot)

  slot.desk == @desk and (@is_all or @names(slot.pair))
}

pub fn Move.quoted_pairs(self) -> List<Pair> {
  claim result.size == @lines.count(line => line is not :pull(_))
  claim every pair in result {
    any line in @lines { line is :quote(quoted, _, _) and quoted == pair }
  }

  @lines.filter(line => line is :quote(_, _, _)).map(line => line.pair())
}
