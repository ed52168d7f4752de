// Frames that one logger lost, or each of them.
import server/scenarios { run_command }
import ../aligner { Outcome }
import ../frame { Frame, Pair }
import ../main { prints, with_loggers }
import ../window { Limits }
import ./aligning {
  Reorder, Roomy, align, default_limits, expect_the_truth, expect_the_truth_by_any_clock,
  limits_for,
}
import ./buses {
  Bus, Cycle, Few, Latenesses, Length, LongGap, Pause, Pauses, Schedule, Stretch, constant, counter,
  four_bit_counters, half_constant, numbers, renumbered, ten_counters, traffic, without, wrapping,
}
import ./command {
  behind, behind_clocks, behind_with_jitter, expect_only, only_lines, steady_clocks, text_of,
}

with scenarios

test "a gap is found exactly, even if it's longer than the window" {
  size = each(1, 3, 5, 30, 31, 200)
  all = traffic.frames(300)
  with_gap = without(all, 50, 50 + size)
  limits = Limits { limit: 32, reorder: each(0, 4) }
  expect_the_truth(all, with_gap, limits)
}

test "on any bus, a gap of up to half a window is all that's found" (
  schedule: Schedule,
  before: Length,
  gap: Length,
  after: Length,
  spare: Few,
  reorder: Reorder,
) {
  all = Bus.of(schedule).frames(before + gap + after)
  with_gap = without(all, before, before + gap)
  expect_the_truth(all, with_gap, limits_for(gap, spare, reorder))
}

test "a gap of any length is found though the clocks are apart and jitter" {
  gap = each(1..=130)
  all = Bus {}.sending(id => if id == 0 { counter } else { constant }).frames(400)
  with_gap = without(all, 50, 50 + gap)
    .map(frame => Frame { ..frame, time: frame.time + 24h + 70us * (frame.line % 5) })

  expect_the_truth(all, with_gap, Limits { limit: 256, reorder: 8 })
}

test "a gap of any length is all that's found, however soon the counters wrap" (
  pauses: Pauses,
  cycle: Cycle,
  before: Length,
  gap: LongGap,
  limit: Roomy,
) {
  // A gap of about a whole number of turns leaves just what a jump of the clock would.
  turn = cycle * pauses.size
  if gap > limit / 2 and min(gap % turn, turn - gap % turn) <= 32 and turn > limit / 2 { return }

  all = Bus.paced(pauses, wrapping(cycle)).frames(before + gap + limit)

  // If a whole window goes by within the tolerance, an earlier turn is on time too.
  if all[limit - pauses.size].time - all[0].time <= 1ms { return }

  with_gap = without(all, before, before + gap)
  expect_the_truth(all, with_gap, Limits { limit, reorder: 8 })
}

test "a gap in traffic that never changes isn't taken for a clock that jumped" {
  all = Bus { ..traffic, contents: [constant] }.frames(600)
  expect_the_truth(all, without(all, 50, 50 + each(3, 30, 120, 300)), Limits {
    limit: 128,
    reorder: 4,
  })
}

test "a gap isn't taken for a jump if constant frames repeat too slowly for the window to show" {
  all = Bus { ..traffic, ids: numbers(0, 100), contents: [constant] }.frames(600)
  limits = Limits { limit: each(9, 64), reorder: 4 }
  expect_the_truth(all, without(all, 50, 350), limits)
}

test "a gap just before the end isn't taken for a clock that jumped" {
  all = Bus { ..traffic, ids: [1], contents: [constant] }.frames(60)
  expect_the_truth(all, without(all, 5, 58), Limits { limit: 128, reorder: 8 })
}

test "the frame after a gap isn't paired with an earlier repeat" {
  expect_only(half_constant.frames(120), 50, 70)
}

test "the frame after a gap longer than the window isn't paired with an earlier turn of a counter" {
  all = Bus { contents: [constant, wrapping(256)] }.frames(4000)
  expect_only(all, 100, 100 + each(2000, 3000))
}

test "on any bus, the frames after a gap are paired though one in it has a stray timestamp" (
  schedule: Schedule,
  before: Length,
  gap: Length,
  place: u8,
  by_ms: i32,
  spare: Few,
) {
  limits = Limits { limit: 128 + spare * spare, reorder: 8 }
  var all = Bus.of(schedule).frames(before + gap + 300)

  // If a whole window goes by within a few tolerances, any repeat is a fair partner.
  if all[limits.limit].time - all[0].time <= 8ms { return }

  with_gap = without(all, before, before + gap)
  all[before + Int(place) % gap].time += 1ms * Int(by_ms)

  // The stray may pass for one of the first few, or widen their reach to an earlier repeat.
  clear = with_gap[before + 32..].map(frame => Outcome.matched(Pair { a: frame, b: frame }))
  for outcomes in [align(all, with_gap, limits), align(with_gap, all, limits)] {
    expect clear.count(pair => not outcomes.has(pair)) <= 1
  }
}

test "a stray timestamp in a long gap doesn't keep the rest of the run from being paired" {
  var all = half_constant.frames(3000)
  all[61].time += 1h
  with_loggers(prints(text_of(all)), prints(text_of(without(all, 50, 1500))), () => {
    expect run_command("a b").stdout.contains("matched=1550 differs=0 only-A=1450 only-B=0 ")
  })
}

// How many frames there are from the end of one gap to the start of another. They may overlap.
type Interval = Int where -40 <= it <= 40

test "on any bus, a gap of any length in each logger is all that's found" (
  pauses: Pauses,
  counters: Few,
  before: Length,
  gaps: [Stretch; 2],
  interval: Interval,
  pattern: Latenesses,
  offset_ms: i32?,
  limit: Roomy,
) {
  // With one identifier, the frames on either side of a gap are within the tolerance.
  bus = Bus.paced(pauses + [Pause.usual])
    .sending(id => if id < counters { counter } else { constant })
  all = bus.frames(before + gaps[0] + gaps[1] + 40 + limit)
  second = before + max(gaps[0] + interval, 0)

  // Gaps that overlap may leave one frame on each side, identical and in the same position. That's
  // just what a stray timestamp looks like, and those are paired.
  first_end = before + gaps[0]
  is_one_left = before < second < first_end and second + gaps[1] == first_end + 1
  if is_one_left and all[second - 1].is_like(all[first_end]) { return }

  expect_the_truth_by_any_clock(
    without(all, before, first_end),
    without(all, second, second + gaps[1]),
    Limits { limit, reorder: 8 },
    bus.shortest_pause(),
    pattern,
    offset_ms.map(count => 1ms * Int(count)),
  )
}

test "a gap in each logger is found though jitter brings a frame nearer a repeat than a period" {
  all = Bus.paced([:usual, :usual], constant).frames(100)
  (first, second) = (without(all, 1, 2), without(all, 2, 4))
  expect_the_truth_by_any_clock(first, second, default_limits, 1ms, [40], none)
}

test "a gap in each logger is found though they leave alike frames twice the tolerance apart" {
  all = Bus.paced([:usual, :usual], constant).frames(100)
  expect_the_truth(without(all, 1, 3), without(all, 3, 5), default_limits)
}

test "a gap in each logger is all that's found, though most payloads are constant" {
  gap = each(10, 20, 1500)
  all = ten_counters.sending(id => if id == 0 { counter } else { constant }).frames(1980 + 2 * gap)
  a = renumbered(without(all, 500, 500 + gap))
  b = renumbered(without(all, 500 + gap, 500 + 2 * gap))
  expected = only_lines(:b, b[500..500 + gap])
    + only_lines(:a, a[500..500 + gap])
    + "summary matched=1980 differs=0 only-A={gap} only-B={gap} drift=0\n{steady_clocks}"
  with_loggers(prints(text_of(a)), prints(text_of(b)), () => {
    result = run_command("a b --offset 0s")
    expect result.stdout == expected and result.exit_code == 1
  })
}

test "a gap in each logger is all that's found, with counters that wrap and clocks that jitter" {
  all = four_bit_counters.frames(2000)
  a = renumbered(without(all, 700, 900))
  b = renumbered(without(behind_with_jitter(all), 500, 700))
  expected = behind
    + only_lines(:a, a[500..700])
    + only_lines(:b, b[500..700])
    + "summary matched=1600 differs=0 only-A=200 only-B=200 drift=0\n{behind_clocks}"
  with_loggers(prints(text_of(a)), prints(text_of(b)), () => {
    result = run_command("a b --offset -37s")
    expect result.stdout == expected and result.exit_code == 1
  })
}
