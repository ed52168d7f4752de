import ./frame { Pair }

fn frame_at(line: Size, ms: Int) -> Frame { Frame { line, time: 1ms * ms, id: 1, payload: [] } }

fn Edges.pair(edit self, take a: Frame, take b: Frame) {
  expect not @excuse(:matched(Pair { a, b }), false)
}

// Gives up frames on the lines from `line` on, with these timestamps. Returns which are excused.
fn Edges.give_up(edit self, side: Side, line: Size, times: [Int], is_alone: Bool) -> List<Bool> {
  var excused = List<Bool>()
  for at, ms in times {
    excused.push(@excuse(:only(side, frame_at(line + at, ms)), is_alone))
  }

  excused
}

test "a lead is excused within the margin either way, up to the first frame that isn't" {
  var edges = Edges.new(10ms)
  expect edges.give_up(:b, 1, [100, 110, 90, each(111, 89), 100], false)
    == [true, true, true, false, false]
  expect edges.line() == "edges lead-A=0 lead-B=3 tail-A=0 tail-B=0 head-start=0.000000\n"
}

test "a tail is excused within the margin of its own logger's last matched frame" {
  var edges = Edges.new(10ms)
  edges.pair(frame_at(2, 100), frame_at(1, 5000))
  edges.pair(frame_at(1, 300), frame_at(2, 5001))
  expect edges.give_up(:a, 3, [110, 90, each(111, 89), 100], true) == [true, true, false, false]
  expect edges.line() == "edges lead-A=0 lead-B=0 tail-A=2 tail-B=0 head-start=0.000000\n"
}

test "the other logger's first frame ends a lead, and with no pair there's no tail" {
  var edges = Edges.new(1h)
  expect edges.give_up(:a, 1, [1], false) == [true]
  expect edges.give_up(:b, 1, [2], false) == [false]
  expect edges.give_up(:a, 2, [3], true) == [false]
}

test "a tail begins after the other logger's last frame, whatever the timestamps before that" {
  var edges = Edges.new(10ms)
  edges.pair(frame_at(1, 0), frame_at(1, 0))
  expect edges.give_up(:a, 2, [1, 5000], false) == [false, false]
  expect edges.give_up(:b, 2, [2], false) == [false]
  expect edges.give_up(:a, 4, [3], true) == [true]
}

test "a lead may be settled after the first pair, and ends at its logger's first matched line" {
  var edges = Edges.new(1h)
  edges.pair(frame_at(4, 40), frame_at(1, 40))
  expect edges.give_up(:a, 1, [10], false) == [true]
  edges.pair(frame_at(2, 20), frame_at(2, 20))
  expect edges.give_up(:a, 3, [30], each(false, true)) == [false]
  expect edges.head_start() == 10ms
}

test "a head start has no sign, and is late only beyond the margin" {
  (ms, is_late) = each((110, false), (90, false), (111, true), (89, true))
  var edges = Edges.new(10ms)
  expect edges.give_up(:b, 1, [100], false) == [true] and not edges.has_late_start()
  edges.pair(frame_at(1, 7000), frame_at(2, ms))
  expect edges.head_start() == 1ms * (ms - 100).abs() and edges.has_late_start() == is_late
}
