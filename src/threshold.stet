// Which changes of price are too small for a screen to care about.
import ./quote { Price, TwoWay }

const basis_points_in_one = 10_000

// In basis points. At 0, no change is small.
pub type Threshold = Int where 0 <= it <= 100

// Whether the bid and the ask have each moved by less than that many basis points of what was sent.
pub spec fn moved_less_than(sent: TwoWay, current: TwoWay, basis_points: Int) -> Bool {
  is_in_band(sent.bid.units, current.bid.units, basis_points)
    and is_in_band(sent.ask.units, current.ask.units, basis_points)
}

spec fn is_in_band(sent: Int, current: Int, basis_points: Int) -> Bool {
  sent * (10_000 - basis_points) < current * 10_000 < sent * (10_000 + basis_points)
}

pub fn is_small_change(sent: TwoWay, current: TwoWay, threshold: Threshold) -> Bool {
  claim result == moved_less_than(sent, current, threshold)
  claim never panics

  is_near(sent.bid, current.bid, threshold) and is_near(sent.ask, current.ask, threshold)
}

fn is_near(sent: Price, current: Price, threshold: Threshold) -> Bool {
  distance = (current.units - sent.units).abs()
  i128(distance) * basis_points_in_one < i128(sent.units) * threshold
}
