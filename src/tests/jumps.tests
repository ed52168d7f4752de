// Clocks that drift or jump, and stray timestamps.
import server/scenarios { run_command }
import ../main { prints, with_loggers }
import ../window { Limits }
import ./aligning { Roomy, expect_the_truth, outline }
import ./buses {
  Bus, Content, Hold, Length, Pauses, Stretch, constant, damaged, four_bit_counters, half_constant,
  held, numbers, running_fast, shifted, ten_counters, traffic, without,
}
import ./command { expect_jump, expect_report, only_lines, text_of }

with scenarios

test "a clock that runs fast is followed through many periods of the traffic" {
  all = traffic.frames(2000)
  fast = running_fast(all.filter(frame => frame.line % 17 != 0))
  expect_the_truth(all, fast, Limits { limit: 64, reorder: 4 })
}

test "a clock that jumps is followed" {
  all = traffic.frames(600)
  jumped = shifted(all, each(100..103), each(3ms, 6ms, -6ms, 60ms, -60ms, 1s, 1h, -1h))
  limits = Limits { limit: 256, reorder: each(0, 4) }
  expect_the_truth(all, jumped, limits)
}

test "a clock's jump is followed in traffic that never repeats" {
  all = Bus { ..traffic, ids: numbers(0, 600) }.frames(600)
  expect_the_truth(all, shifted(all, each(0, 100, 590), 5s), Limits { limit: 300, reorder: 4 })
}

test "a jump is followed if 32 frames are lost, or more if the clock goes back or gains an hour" {
  all = traffic.frames(600)
  (lost, by) = each((32, 1m), (100, -1m), (100, 1h + 1ms))
  jumped = shifted(without(all, 100, 100 + lost), 100, by)
  expect_the_truth(all, jumped, Limits { limit: 256, reorder: 4 })
}

test "a clock that skips ahead and loses 32 frames gives those and one drift line" {
  a = ten_counters.frames(700)
  expected = only_lines(:a, a[200..232])
    + "drift id=102 A:233@1000.232000 B:201@1060.232000 offset=+60.000000 change=+60.000000\n"
    + "summary matched=668 differs=0 only-A=32 only-B=0 drift=1\n"
    + "clocks first=+0.000000 last=+60.000000 min=+0.000000 max=+60.000000\n"
  expect_report(a, shifted(without(a, 200, 232), 200, 1m), "--window 128 --reorder 0", 1, expected)
}

test "a clock's jump is followed however long each reading lasts, if the window shows it change" (
  pauses: Pauses,
  hold: Hold,
  before: Length,
  further_ms: u32,
  limit: Roomy,
) {
  limits = Limits { limit: max(limit, 4 * hold * pauses.size), reorder: 8 }
  all = Bus.paced(pauses, held(hold)).frames(before + 2 * limits.limit)
  jumped = shifted(all, before, all[all.size - 1].time + 1s + 1ms * Int(further_ms))
  expect_the_truth(all, jumped, limits)
}

test "a clock that jumps ahead is followed if the payloads are readings that last a few frames" {
  all = Bus { contents: [constant, Content { cycle: 256, hold: 7 }] }.frames(3000)
  expect_jump(all, 1000, 1m)
}

test "a clock that jumps by whole periods of a bus with four-bit counters is followed" {
  expect_jump(four_bit_counters.frames(2000), 500, 50ms)
}

type Spacing = Int where 4 <= it <= 40
type Lull = Int where 9 <= it <= 200

test "a jump is followed at once, however much damage ended a few frames before it" (
  before: Stretch,
  spacing: Spacing,
  lull: Lull,
  by_ms: i32,
) {
  all = traffic.frames(before + lull + 300)
  by = 1ms * Int(by_ms) + (if by_ms < 0 { -1s } else { 1s })
  flawed = shifted(damaged(all, line => line <= before and line % spacing == 0), before + lull, by)
  expect_the_truth(all, flawed, Limits { limit: 256, reorder: 8 })
}

test "a jump costs no pairs for coming soon after two damaged payloads" {
  all = half_constant.frames(2000)
  flawed = damaged(shifted(all, 550, 1m), line => line is 501 | 506)
  with_loggers(prints(text_of(all)), prints(text_of(flawed)), () => {
    expect run_command("a b").stdout.contains("matched=2000 differs=2 only-A=0 only-B=0 drift=1")
  })
}

test "a frame with a stray timestamp is still paired" {
  expect outline("1 A, 2 B, 3 C, 4 D", "1 A, 500 B, 3 C, 4 D") == "1=1 2=2 3=3 4=4"
  expect outline("1 A, 2 B, 3 C, 4 D", "1 A, 2 B, 3 C, 500 D") == "1=1 2=2 3=3 4=4"
  all = traffic.frames(100)
  var stray = copy all
  stray[each(40..43)].time += 1h
  expect_the_truth(all, stray, Limits { limit: 32, reorder: 4 })
}

test "a stray timestamp gives two drift lines, one away and one back" {
  a = ten_counters.frames(60)
  var b = copy a
  b[30].time += 1h
  expected = """
    drift id=100 A:31@1000.030000 B:31@4600.030000 offset=+3600.000000 change=+3600.000000
    drift id=101 A:32@1000.031000 B:32@1000.031000 offset=+0.000000 change=-3600.000000
    summary matched=60 differs=0 only-A=0 only-B=0 drift=2
    clocks first=+0.000000 last=+0.000000 min=+0.000000 max=+3600.000000

    """
  expect_report(a, b, "", 1, expected)
}
