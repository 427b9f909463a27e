// Which changes of price are too small for a screen to care about.
import ./quote { Price, TwoWay }

const basis_points_in_one = 10_000

// In basis points. At 0, no change is small.
pub type Threshold = Int where 0 <= it <= 100

pub fn is_small_change(sent: TwoWay, current: TwoWay, threshold: Threshold) -> Bool {
  is_near(sent.bid, current.bid, threshold) and is_near(sent.ask, current.ask, threshold)
}

fn is_near(sent: Price, current: Price, threshold: Threshold) -> Bool {
  distance = (current.units - sent.units).abs()
  i128(distance) * basis_points_in_one < i128(sent.units) * threshold
}
