// Starts for which the user gives --offset.
import server/scenarios { CommandResult, run_command }
import ../aligner { Outcome }
import ../main { prints, with_loggers }
import ../window { Limits }
import ./aligning { Doublings, Reorder, align, default_limits, expect_the_truth, limits_for }
import ./buses {
  Bus, Few, Length, Pauses, Schedule, Wait, constant, numbers, running_fast, shifted, ten_counters,
  traffic, without, wrapping,
}
import ./command { expect_only, only_lines, text_of }

with scenarios

test "with a stated offset, a late start is all that's found, on any bus and at any tolerance" (
  schedule: Schedule,
  late: Wait,
  after: Length,
  offset_ms: i32,
  doublings: Doublings?,
  spare: Few,
  reorder: Reorder,
) {
  offset = 1ms * Int(offset_ms)
  tolerance = doublings.map(count => 10us * 2.pow(count)) else 0s
  all = Bus.of(schedule).frames(late + after)

  // A window that's all within reach of an earlier repeat can hide a frame's own partner.
  limits = Limits { limit: 2 * reorder + 16 + spare * spare, reorder }
  expect_the_truth(all, shifted(all[late..], 0, offset), limits, tolerance, offset)
}

test "with a stated offset, a gap of up to half a window is all that's found, even at the start" (
  schedule: Schedule,
  before: Length?,
  gap: Length,
  after: Length,
  offset_ms: i32,
  spare: Few,
  reorder: Reorder,
) {
  offset = 1ms * Int(offset_ms)
  start = before else 0
  all = Bus.of(schedule).frames(start + gap + after)
  with_gap = shifted(without(all, start, start + gap), 0, offset)
  expect_the_truth(all, with_gap, limits_for(gap, spare, reorder), stated: offset)
}

test "a shared clock that's stated settles a late start, though the counters wrap" {
  all = Bus { ids: numbers(0, 40), contents: [constant, wrapping(16)] }.frames(1700)
  expect_only(all, 0, 1300, "--offset 0s")
}

test "a stated offset settles a late start, and the report has the loggers' own timestamps" {
  bus = Bus { ids: numbers(0, 4), pauses: [1s], contents: [constant, wrapping(4)], start: 63s }
  all = bus.frames(60)
  late = shifted(all[16..], 0, 37s)
  expected = only_lines(:b, all[..16])
    + "offset id=100 A:1@116.000000 B:17@79.000000 offset=-37.000000\n"
    + "summary matched=44 differs=0 only-A=0 only-B=16 drift=0\n"
    + "clocks first=-37.000000 last=-37.000000 min=-37.000000 max=-37.000000\n"
  with_loggers(prints(text_of(late)), prints(text_of(all)), () => {
    expect run_command("--offset -37s a b") == CommandResult { exit_code: 1, stdout: expected }
  })
}

test "the first pair is within the tolerance of a stated offset, inclusive" {
  a = prints("1 100 01\n1.01 200 02\n1.02 300 03\n")
  b = prints("3.001001 100 01\n3.011 200 02\n3.0205 300 03\n")
  expected = """
    only-A id=100 A:1@1.000000 data=01
    only-B id=100 B:1@3.001001 data=01
    offset id=200 A:2@1.010000 B:2@3.011000 offset=+2.001000
    summary matched=2 differs=0 only-A=1 only-B=1 drift=0
    clocks first=+2.001000 last=+2.000500 min=+2.000500 max=+2.001000

    """
  with_loggers(a, b, () => {
    expect run_command("--offset 2s a b") == CommandResult { exit_code: 1, stdout: expected }
  })
}

test "a stated offset may be out by the tolerance, though that covers many frames" {
  all = ten_counters.frames(400)
  late = shifted(all[each(0, 5, 25, 100)..], 0, 1h + each(-50ms, -20ms, 30ms, 50ms))
  expect_the_truth(all, late, default_limits, 50ms, 1h)
}

test "a stated offset that's out by over the tolerance leaves every frame missing, earliest first" (
  pauses: Pauses,
  offset_ms: i32,
  further_us: u16,
  spare: Few,
  reorder: Reorder,
) {
  offset = 1ms * Int(offset_ms)
  all = Bus { ..Bus.paced(pauses, constant), ids: numbers(0, 100) }.frames(100)
  apart = shifted(all, 0, offset + 1001us + 1us * Int(further_us))
  timed = all.map(frame => (frame.time, Outcome.only(:a, frame)))
    + apart.map(frame => (frame.time - offset, Outcome.only(:b, frame)))
  expect align(all, apart, limits_for(1, spare, reorder), stated: offset)
    == timed.sorted_by(each => each.0).map(each => each.1)
}

test "after the first pair, a clock that drifts or jumps is followed from a stated offset" {
  all = traffic.frames(1200)
  moved = if each(true, false) {
    running_fast(all)
  } else {
    shifted(all, each(1, 100), each(-1m, 60ms, 1m))
  }

  expect_the_truth(all, shifted(moved, 0, -37s), Limits { limit: 256, reorder: 4 }, stated: -37s)
}
