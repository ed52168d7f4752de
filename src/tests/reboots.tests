// Clocks that are set back, as when an adapter reboots.
import server/scenarios
import ../frame { Frame, Pair }
import ../window { Limits }
import ./aligning {
  Reorder, Roomy, align, default_limits, expect_the_truth, expect_the_truth_by_any_clock,
}
import ./buses {
  Bus, Few, Hold, Latenesses, Length, LongGap, Message, Pauses, Schedule, constant, held, numbers,
  shifted, ten_counters, without, wrapping,
}
import ./command { expect_jump, expect_report, only_lines, steady_clocks }

with scenarios

test "on any bus, a clock that's set back by more than a window covers is followed" (
  schedule: Schedule,
  before: Length,
  further_ms: u32,
  limit: Roomy,
  reorder: Reorder,
) {
  all = Bus.of(schedule).frames(before + 2 * limit)
  by = all[all.size - 1].time + 1s + 1ms * Int(further_ms)
  set_back = shifted(all, before, -by)
  expect_the_truth(all, set_back, Limits { limit, reorder })
}

test "a clock that's set back is followed, though no payload changes" {
  all = Bus { contents: [constant], start: 1m }.frames(3000)
  expect_jump(all, 1000, -1m)
}

test "a shared clock that's set back isn't drift, and a drop after it is still found" {
  a = shifted(ten_counters.frames(500), 200, -5s)
  expected = "only-A id=100 A:301@995.300000 data=001E\n"
    + "summary matched=499 differs=0 only-A=1 only-B=0 drift=0\n{steady_clocks}"
  expect_report(a, without(a, 300, 301), "--window 128", 1, expected)
}

test "on any bus with a counter, a logger whose clock is set back may lose any number of frames" (
  pauses: Pauses,
  constants: Few,
  hold: Hold,
  before: Length,
  lost: LongGap,
  further_ms: u32,
  pattern: Latenesses,
  limit: Roomy,
) {
  set_time_limit(120s)

  // Half a window shows each reading change.
  limits = Limits { limit: max(limit, 4 * hold * pauses.size), reorder: 8 }
  bus = Bus.paced(pauses).sending(id => if 0 < id <= constants { constant } else { held(hold) })
  all = bus.frames(before + lost + limits.limit)
  by = all[all.size - 1].time * 2 + 1ms * Int(further_ms)
  rebooted = shifted(without(all, before, before + lost), before, -by)
  expect_the_truth_by_any_clock(all, rebooted, limits, bus.shortest_pause(), pattern, 0s)
}

test "a logger that reboots and loses over a window of frames is paired again" {
  a = ten_counters.frames(3000)
  b = shifted(without(a, 500, 1600), 500, -1000.5s)
  expected = only_lines(:a, a[500..1600])
    + "drift id=100 A:1601@1001.600000 B:501@1.100000 offset=-1000.500000 change=-1000.500000\n"
    + "summary matched=1900 differs=0 only-A=1100 only-B=0 drift=1\n"
    + "clocks first=+0.000000 last=-1000.500000 min=-1000.500000 max=+0.000000\n"
  expect_report(a, b, "--reorder 0", 1, expected)
}

// The logger loses `lost` frames after the first 500, and its clock is set back by a minute.
fn rebooted(all: [Frame], lost: Size) -> List<Frame> {
  shifted(without(all, 500, 500 + lost), 500, -1m)
}

test "constant frames, however many, don't show that a rebooted logger's next ones have turned up" {
  bus = Bus { ids: numbers(0, 40) }.sending(id => if id == 0 { wrapping(256) } else { constant })
  all = bus.frames(3000)
  expect_the_truth(all, rebooted(all, 1500), default_limits)
}

test "a rebooted logger's frames aren't given up for a flaw just before its clock is set back" {
  all = ten_counters.frames(3000)
  var flawed = rebooted(all, 1500)
  flawed[each(480, 495, 499)].payload = [0xEE]
  expect_the_truth(all, flawed, default_limits)
}

// This is a limit that README.md gives. The bus repeats every 160 frames.
test "four-bit counters line a rebooted logger up some turns early, and all its frames are paired" {
  all = Bus { contents: [wrapping(16)] }.frames(3000)
  outcomes = align(all, rebooted(all, 1100), default_limits)
  pairs = outcomes.filter_map(outcome => if outcome is :matched(pair) { pair } else { none })
  expect pairs.size == 1900 and pairs[500..].all(pair => pair.b.line - pair.a.line == 6 * 160)
}

test "when one logger reboots, the other may be the one to lose frames, or be set back too" {
  all = ten_counters.frames(3000)
  other = each(without(all, 500, 800), shifted(all, 540, -1m), shifted(all, 1200, -1m))
  expect_the_truth(other, rebooted(all, 0), default_limits)
}

test "a few frames that one logger loses as the other is set back are reported as lost by it" {
  all = ten_counters.frames(700)
  (a, b) = (without(all, 200, 210), shifted(all, 200, -1m))
  expected = only_lines(:b, b[200..210])
    + "drift id=100 A:201@1000.210000 B:211@940.210000 offset=-60.000000 change=-60.000000\n"
    + "summary matched=690 differs=0 only-A=0 only-B=10 drift=1\n"
    + "clocks first=+0.000000 last=-60.000000 min=-60.000000 max=+0.000000\n"
  expect_report(a, b, "--window 128 --reorder 0", 1, expected)
}

test "frames that a later pair has overtaken aren't from a clock that was set back" {
  all = Bus.paced([:usual, :burst], constant).frames(32)
  with_gap = shifted(without(all, 5, 30), 0, 1us)
  expect_the_truth(with_gap, all, Limits { limit: 50, reorder: 7 }, 2560us)
}

test "frames after a stray timestamp aren't from a set-back clock, if the offset in use fits" {
  var all = Bus.of([Message { id: 0, kind: :rolling, pause: :short }]).frames(346)
  with_gap = without(all, 1, 46)
  all[1].time += 16ms
  outcomes = align(all, with_gap, Limits { limit: 128, reorder: 8 })
  for frame in with_gap[33..] { expect outcomes.has(:matched(Pair { a: frame, b: frame })) }
}
