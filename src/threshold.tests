import ./helpers { two_way }

test "a change of just the threshold isn't small, on either side and in either direction" {
  sent = two_way("1", "2")
  expect is_small_change(
    sent,
    two_way(each("0.9998000001", "1.0001999999"), each("1.9996000001", "2.0003999999")),
    2,
  )
  expect not is_small_change(sent, two_way(each("0.9998", "1.0002"), "2"), 2)
  expect not is_small_change(sent, two_way("1", each("1.9996", "2.0004")), 2)
}

test "the same numbers are a small change, unless the threshold is 0" {
  threshold = each(0, 1, 100)
  expect is_small_change(two_way("1", "2"), two_way("1", "2"), threshold) == (threshold > 0)
}

test "prices are compared exactly at both ends of their range" {
  lowest = two_way("0.0000000001", "0.0000000001")
  highest = two_way("100000000", "100000000")
  expect is_small_change(lowest, lowest, 1)
  expect not is_small_change(lowest, two_way("0.0000000001", "0.0000000002"), 100)
  expect is_small_change(highest, two_way("99000000.0000000001", "100000000"), 100)
  expect not is_small_change(highest, two_way("99000000", "100000000"), 100)
  expect not is_small_change(lowest, highest, 100) and not is_small_change(highest, lowest, 100)
}
