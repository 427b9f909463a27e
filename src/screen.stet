// What one client watches, what it has been shown, and when its next batch is due. Nothing is
// queued for a screen. Each batch is the difference between what it shows and the prices of that
// moment, so a slow screen just skips the moments in between. backlog.stet keeps our socket from
// queuing them instead, and a screen that acknowledges its batches keeps its own from doing so.
import ./board { Cross }
import ./quote { Pair, Quote }
import ./snapshot { Snapshot }
import ./threshold { Threshold, is_small_change, moved_less_than }

pub const max_watched = 1000
const default_pace = 1s

// A check is when the server works out a screen's prices, whether it then sends or ignores them.
// Only the version of its snapshot is really kept.
pub type Check {
  pub readonly snapshot: ProofOnly<Snapshot>,
  pub readonly version: Int,
  pub readonly time: MonotonicTime,
}
  claim @snapshot.version == @version

fn Check.of(snapshot: Snapshot) -> Check {
  Check { snapshot: proof_only(snapshot), version: snapshot.version, time: snapshot.time }
}

pub type Screen {
  pub pace: Duration = default_pace,
  pub readonly threshold: Threshold = 0,
  pub readonly watched: List<Pair> = [],
  pub readonly shown: Snapshot,
  pub readonly batch_count: Int = 0,
  pub readonly has_new_pairs: Bool = false,
  pub readonly acknowledged: Int? = none,  // none until the client turns acknowledging on
  pub readonly last_check: Check,

  // When a batch that's still to be sent first had to wait for an ack.
  pub readonly overdue_since: MonotonicTime? = none,
}
  // It shows only pairs that it watches, and all of those unless a batch is owed for new ones.
  claim every pair, _ in @shown.crosses { @watched.has(pair) }
  claim every pair in @watched { @has_new_pairs or @shown.crosses.has(pair) }

  // However many changes it has ignored, its prices are near those that it last checked.
  claim every pair, sent in @shown.crosses {
    @last_check.snapshot.crosses.get(pair) is some(current)
      and can_stand_for(sent, current, @threshold)
  }

  // Only a check starts its pace again.
  claim every method {
    @last_check.time == old @last_check.time or @last_check.time == @last_check.snapshot.time
  }

  // Only a batch that has been sent can be acknowledged, and an ack is never taken back.
  claim if @acknowledged is some(number) { 0 <= number <= @batch_count }
  claim every method {
    if old @acknowledged is some(earlier) { @acknowledged is some(later) and earlier <= later }
  }

// Whether a pair's price is just as it was sent, or has only had a small change.
pub spec fn can_stand_for(sent: Cross?, current: Cross?, basis_points: Int) -> Bool {
  sent == current
    or (sent is some(earlier)
      and current is some(later)
      and moved_less_than(earlier.prices, later.prices, basis_points))
}

// Whether this quote is behind a price on the screen.
pub spec fn Screen.rests_on(self, quote: Quote) -> Bool {
  any _, shown in @shown.crosses {
    shown is some(cross) and any leg in cross.bid_legs + cross.ask_legs { leg.quote == quote }
  }
}

// Whether no quote behind a price on the screen expires before this time.
pub spec fn Screen.lasts_until(self, time: MonotonicTime) -> Bool {
  every quote: Quote {
    if @rests_on(quote) { time <= quote.expires }
  }
}

// Whether a batch at this time would keep to the screen's pace, or else be for a new pair or an
// expiry.
pub spec fn Screen.allows_batch_at(self, time: MonotonicTime) -> Bool {
  @last_check.time + @pace <= time
    or @has_new_pairs
    or any quote: Quote { @rests_on(quote) and quote.expires <= time }
}

pub fn Screen.new() -> Screen {
  shown = Snapshot.empty()
  Screen { last_check: Check.of(shown), shown }
}

// Returns false, and adds none of them, if that would be too many pairs.
pub fn Screen.watch(edit self, pairs: [Pair]) -> Bool {
  claim if @has_new_pairs {
    (old @has_new_pairs) or any pair in pairs { not (old @watched).has(pair) }
  }

  added = Set.of(pairs).filter(pair => not @shown.crosses.has(pair) and not @watched.has(pair))
  if @watched.size + added.size > max_watched { return false }
  if not added.is_empty() { @has_new_pairs = true }
  @watched.extend(added.keys())
  true
}

pub fn Screen.unwatch(edit self, pairs: [Pair]) {
  dropped = Set.of(pairs)
  @watched.retain(pair => not dropped.has(pair))
  @shown.forget(dropped)
}

pub fn Screen.set_threshold(edit self, threshold: Threshold) {
  claim @threshold == threshold
    and identical(@shown, old @shown)
    and @last_check.time == old @last_check.time
  claim if threshold < old @threshold { identical(@last_check.snapshot, @shown) }

  // Changes that were ignored may no longer be small, so they count as news again. The pace still
  // counts from the same time.
  if threshold < @threshold {
    @last_check = Check { ..Check.of(@shown), time: @last_check.time }
  }

  @threshold = threshold
}

// Returns false, and changes nothing, if no such batch has been sent.
pub fn Screen.acknowledge(edit self, number: Int) -> Bool {
  claim result == (0 <= number <= @batch_count)
  claim if result { @acknowledged == max(number, (old @acknowledged) else 0) }
  claim if result and number == @batch_count { not @owes_ack() }
  claim if not result { @acknowledged == old @acknowledged }

  if not 0 <= number <= @batch_count { return false }
  @acknowledged = max(number, @acknowledged else 0)
  true
}

// Whether its next batch has to wait for an ack. The batch that a `watch` brings never does.
pub fn Screen.owes_ack(self) -> Bool {
  @acknowledged is some(number) and number < @batch_count and not @has_new_pairs
}

// Says when to take the next snapshot, given the current version of the live quotes. The pace only
// delays news. It never keeps a price on the screen after a quote behind it has expired.
pub fn Screen.due(self, version: Int) -> MonotonicTime {
  claim @lasts_until(result) and @allows_batch_at(result)
  claim if @has_new_pairs { result == MonotonicTime.distant_past() }
  claim if version != @last_check.version { result <= @last_check.time + @pace }

  if @has_new_pairs { return MonotonicTime.distant_past() }
  var due = if version == @last_check.version {
    MonotonicTime.distant_future()
  } else {
    @last_check.time + @pace
  }

  for _, shown in @shown.crosses {
    if shown is some(cross) { due = min(due, cross.expires()) }
  }

  due
}

pub fn Screen.rests_on_any(self, matches: pure fn(Quote) -> Bool) -> Bool {
  claim result == any quote: Quote { @rests_on(quote) and matches(quote) }

  @shown.crosses.any(
    (_, shown) => shown is some(cross) and cross.rests_on_any(quote => matches(quote))
  )
}

// Returns true if the screen can keep what it shows, and false if the snapshot has to be sent. It's
// all or nothing, since prices from different moments could show a profitable loop.
pub fn Screen.ignore_if_small(edit self, snapshot: Snapshot) -> Bool {
  proved require every pair: Pair { snapshot.crosses.has(pair) == @watched.has(pair) }

  // A snapshot is ignored just when every change is small, and no price has outlived a quote.
  claim result
    == (@threshold > 0
      and not @has_new_pairs
      and (every quote: Quote {
        if @rests_on(quote) { snapshot.time < quote.expires }
      })
      and every pair, sent in @shown.crosses {
        can_stand_for(sent, snapshot.crosses[pair], @threshold)
      })

  // Later changes are still measured from what the client has.
  claim identical(@shown, old @shown) and @batch_count == old @batch_count
  claim if result {
    identical(@last_check.snapshot, snapshot)
      and @last_check.time == snapshot.time
      and @overdue_since is none
  } else {
    identical(self, old self)
  }

  if @threshold == 0 or @has_new_pairs { return false }
  if @rests_on_any(quote => not quote.is_fresh(snapshot.time)) { return false }
  if not @watched.all(pair => @nearly_shows(pair, snapshot.crosses[pair])) { return false }

  @last_check = Check.of(snapshot)
  @overdue_since = none
  true
}

// Takes a snapshot of the watched pairs as the screen's new contents, and returns the pairs that
// have to be sent. A price that's made from new quotes is sent even if its numbers are the same.
pub fn Screen.show(edit self, take snapshot: Snapshot) -> List<Pair> {
  proved require every pair: Pair { snapshot.crosses.has(pair) == @watched.has(pair) }

  // A client that applies the batch is left with just what's in the snapshot.
  claim identical(@shown, old snapshot)
  claim every pair in @watched {
    result.has(pair) or (old @shown).crosses.get(pair) == @shown.crosses.get(pair)
  }

  // Its pace counts from this batch.
  claim identical(@last_check.snapshot, @shown) and @last_check.time == @shown.time

  // Each batch has the next number, and so has yet to be acknowledged.
  claim @batch_count == (old @batch_count) + if result.is_empty() { 0 } else { 1 }
  claim @acknowledged == old @acknowledged and not @has_new_pairs

  changed = @watched.filter(pair => not @shows(pair, snapshot.crosses[pair]))
  @replace_shown(snapshot)
  @has_new_pairs = false
  if not changed.is_empty() { @batch_count += 1 }
  changed
}

// Takes the place of `show` for a screen that owes an ack. Quotes that it doesn't depend on may
// have changed, so it takes a snapshot to tell whether there's a batch to wait for the ack.
pub fn Screen.defer(edit self, take snapshot: Snapshot) {
  proved require every pair: Pair { snapshot.crosses.has(pair) == @watched.has(pair) }

  // It goes on showing just what the client has, so the next batch will have all that it missed.
  claim every pair in @watched { @shown.crosses.get(pair) == (old @shown).crosses.get(pair) }
  claim (@overdue_since is none)
    == every pair in @watched { @shown.crosses.get(pair) == (old snapshot).crosses.get(pair) }

  if @watched.all(pair => @shows(pair, snapshot.crosses[pair])) {
    @replace_shown(snapshot)
  } else if @overdue_since is none {
    @overdue_since = snapshot.time
  }
}

fn Screen.replace_shown(edit self, take snapshot: Snapshot) {
  proved require every pair: Pair { snapshot.crosses.has(pair) == @watched.has(pair) }

  @last_check = Check.of(snapshot)
  @shown = snapshot
  @overdue_since = none
}

fn Screen.shows(self, pair: Pair, cross: Cross?) -> Bool {
  @shown.crosses.has(pair) and @shown.crosses[pair] == cross
}

fn Screen.nearly_shows(self, pair: Pair, cross: Cross?) -> Bool {
  sent = @shown.crosses[pair] else return cross is none
  cross is some(current) and is_small_change(sent.prices, current.prices, @threshold)
}
