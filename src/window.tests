// A window with these identifiers from each logger.
fn window_of(limits: Limits, a: [u32], b: [u32]) -> Window {
  require a.size <= limits.limit and b.size <= limits.limit

  var window = Window.new(limits)
  for index, id in a {
    window.add(:a, Frame { line: index + 1, time: 0s, id, payload: [] })
  }

  for index, id in b {
    window.add(:b, Frame { line: index + 1, time: 0s, id, payload: [] })
  }

  window
}

test "frames match up to the reorder distance, and no further" {
  reorder = each(0..=4)
  window = window_of(Limits { limit: 5, reorder }, [9, 1, 2, 3], [1, 2, 3, 9])
  expect window.can_match(0, 3) == (reorder >= 3)
  expect window.can_match(1, 0) == (reorder >= 1)
  expect not window.can_match(0, 0)
}

test "a matched frame can't be matched again" {
  var window = window_of(Limits { limit: 3, reorder: 2 }, [1, 1], [2, 1])
  pair = window.take_pair(0, 1)
  expect pair.a.line == 1 and pair.b.line == 2
  expect not window.can_match(1, 1)
}

test "a swapped pair keeps its slots until both frames are matched" {
  var window = window_of(Limits { limit: 2, reorder: 1 }, [1, 2], [2, 1])
  _ = window.take_pair(0, 1)
  expect window.is_full(:a) and window.is_full(:b)
  _ = window.take_pair(1, 0)
  expect window.size(:a) == 0 and window.size(:b) == 0
}

test "frames that were reported missing don't count toward the distance" {
  var window = window_of(Limits { limit: 3, reorder: 0 }, [7, 8, 1], [1])
  expect not window.can_match(2, 0)
  expect window.take_missing(:a).id == 7 and window.take_missing(:a).id == 8
  expect window.can_match(0, 0)
}
