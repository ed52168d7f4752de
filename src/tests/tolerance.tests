// Jitter, batches, and a tolerance that covers many frames.
import server/scenarios
import ../aligner { Outcome }
import ../frame { Frame }
import ../window { Limits }
import ./aligning {
  Doublings, Reorder, Roomy, align, default_limits, expect_the_truth, expect_true_outcomes,
}
import ./buses {
  Bus, Cycle, Content, Few, Hold, Latenesses, Length, LongGap, Pauses, Schedule, constant,
  half_constant, held, jittered, numbers, ten_counters, without, wrapping,
}
import ./command { expect_only, expect_report }

with scenarios

test "on any bus with a little jitter, a gap is all that's found, however wide the tolerance" (
  schedule: Schedule,
  pattern: Latenesses,
  doublings: Doublings,
  before: Length,
  gap: Length,
  after: Length,
  spare: Few,
  reorder: Reorder,
) {
  bus = Bus.of(schedule)
  (all, spacing) = (bus.frames(before + gap + after), bus.shortest_pause())
  with_gap = jittered(without(all, before, before + gap), spacing, pattern)

  // With jitter, a window that's too small for a frame's partner and that one's rival can mislead
  // at any tolerance.
  limits = Limits { limit: max(2 * gap + spare * spare, 2 * reorder + 4), reorder }
  expect_the_truth(all, with_gap, limits, spacing * 2.pow(doublings))
}

// Whether each frame that both streams have was paired with itself, and no other frame was paired.
fn is_true(outcomes: [Outcome], shared_count: Size) -> Bool {
  outcomes.count(each => each is :matched(_)) == shared_count
    and not outcomes.any(each => each is :matched(pair) and pair.a.line != pair.b.line)
}

// Some of these gaps can't be told from a jump, nor some starts from separate clocks.
test "a gap or a late start of any length that a narrow tolerance gets right, a wide one does too" (
  pauses: Pauses,
  cycle: Cycle,
  pattern: Latenesses,
  doublings: Doublings,
  before: Length?,
  gap: LongGap,
  limit: Roomy,
) {
  start = before else 0
  bus = Bus.paced(pauses).sending(id => if id % 2 == 0 { wrapping(cycle) } else { constant })
  (all, spacing) = (bus.frames(start + gap + limit), bus.shortest_pause())
  with_gap = jittered(without(all, start, start + gap), spacing, pattern)
  limits = Limits { limit, reorder: 8 }
  for (a, b) in [(all, with_gap), (with_gap, all)] {
    if is_true(align(a, b, limits, spacing), with_gap.size) {
      expect_true_outcomes(a, b, align(a, b, limits, spacing * 2.pow(doublings)))
    }
  }
}

test "a tolerance that covers several repeats doesn't end the pairing at a gap or a late start" {
  (from, to) = each((50, 75), (0, 25))
  tolerance = each("1ms", "50ms", "1s")
  all = Bus { ..half_constant, ids: numbers(0, 40) }.frames(300)
  expect_only(all, from, to, "--tolerance {tolerance}", jitter: 100us)
}

test "a tolerance of a few milliseconds on a busy bus doesn't end the pairing at a gap" {
  all = Bus { ..half_constant, ids: numbers(0, 40), pauses: [100us] }.frames(300)
  expect_only(all, 50, 75, "--tolerance 5ms", jitter: 10us)
}

test "a wide tolerance still pairs frames whose timestamps need it" {
  all = Bus { ids: numbers(0, 40), start: 1ms }.frames(600)

  // The logger jitters, stamps in batches, is late twice, or stalls for more or less than a window.
  flaw = each(0..5)
  late = all.map(frame => Frame {
    ..frame,
    time: match flaw {
      0 => frame.time + 1ms * (frame.line * frame.line % 41)
      1 => frame.time.round_up(40ms)
      2 => if frame.line is 100 | 101 { frame.time + 40ms } else { frame.time }
      3 => if frame.line >= 100 { max(frame.time, 140ms) } else { frame.time }
      else => if frame.line >= 100 { max(frame.time, 400ms) } else { frame.time }
    },
  })

  expect_the_truth(all, late, Limits { limit: 128, reorder: 8 }, 1s)
}

test "a wide tolerance pairs a first frame that jitter puts on another with its identifier" {
  all = ten_counters.frames(100)
  delays = [20, 3, 12, 5, 7, 2, 14, 4]
  late = all.map(frame => Frame { ..frame, time: frame.time + 1ms * delays[(frame.line - 1) % 8] })
  expect_the_truth(
    all,
    late,
    Limits { limit: 128, reorder: each(4, 8) },
    50ms,
    each(none, some(0s)),
  )
}

type Polls = Int where 2 <= it <= 300

test "on any bus, batches that the tolerance covers are paired in order, whatever the limits" (
  schedule: Schedule,
  hold: Hold,
  polls: Polls,
  phase: u8,
  doublings: Few,
  offset_ms: i32?,
  spare: Few,
  reorder: Reorder,
) {
  all = Bus.of(schedule, counting: Content { cycle: 256, hold }).frames(400)

  // The logger is polled at no more than half of the rate at which the frames come.
  period = all[schedule.size - 1].time * polls / schedule.size
  stated = offset_ms.map(count => 1ms * Int(count))
  polled = all.map(frame => Frame {
    ..frame,
    time: (frame.time + period * Int(phase) / 256).round_down(period)
      + period
      - period * Int(phase) / 256
      + (stated else 0s),
  })

  limits = Limits { limit: reorder + 16 + spare * spare, reorder }
  tolerance = period * 2.pow(doublings)
  expect_the_truth(all, polled, limits, tolerance, stated)
}

test "timestamps in batches that the tolerance covers give no finding" {
  a = Bus { ..ten_counters, contents: [held(2)] }.frames(1200)
  b = a.map(one => Frame { ..one, time: one.time.round_down(16ms) + 16ms })
  expected = "summary matched=1200 differs=0 only-A=0 only-B=0 drift=0\n"
    + "clocks first=+0.016000 last=+0.001000 min=+0.001000 max=+0.016000\n"
  expect_report(a, b, "--tolerance 32ms {each("", "--reorder 0", "--offset 0s")}", 0, expected)
}

test "a constant frame that each logger drops isn't taken for a batch" {
  all = Bus.paced([:usual], constant).frames(80)
  expect_the_truth(without(all, 26, 27), without(all, 24, 25), default_limits, 50ms)
}
