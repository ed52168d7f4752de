// These tests run the real main on a simulated machine, with scripted loggers named a and b.
import exec { Script, ScriptStep }
import sim
import unix
import server/scenarios { CommandResult, run_command, start_command, wait }
import ./aligner { Outcome }
import ./frame { Frame, Pair, Side, seconds_text }
import ./report { Finding }
import ./tests/aligning { align }
import ./tests/buses {
  Bus, Content, constant, counter, damaged, every_other_late, half_constant, held, numbers,
  renumbered, shifted, ten_counters, without, wrapping,
}

with scenarios

fn with_loggers(a: Script, b: Script, scene: fn()) {
  scenarios.run(main, autostart: false, () => {
    Exec.register("sh", a, ["a"])
    Exec.register("sh", b, ["b"])
    scene()
  })
}

fn prints(text: Str) -> Script { Script { steps: [:stdout(text)] } }

const steady_clocks = "clocks first=+0.000000 last=+0.000000 min=+0.000000 max=+0.000000\n"

test "loggers that agree give just a summary" {
  with_loggers(prints("1 A 00\n2 B 01\n"), prints("2 B 01\n1 A 00"), () => {
    expect run_command("a b") == CommandResult {
      stdout: "summary matched=2 differs=0 only-A=0 only-B=0 drift=0\n{steady_clocks}",
    }
  })
}

test "each kind of disagreement is reported" {
  a = prints("1.00 100 01\n1.01 200 AA\n1.02 300 FF\n1.04 100 02\n")
  b = prints("1.00 100 01\n1.02 300 FE\n1.03 400\n1.042 100 02\n")
  expected = """
    only-A id=200 A:2@1.010000 data=AA
    differs id=300 A:3@1.020000 B:2@1.020000 data-A=FF data-B=FE
    drift id=100 A:4@1.040000 B:4@1.042000 offset=+0.002000 change=+0.002000
    only-B id=400 B:3@1.030000 data=
    summary matched=3 differs=1 only-A=1 only-B=1 drift=1
    clocks first=+0.000000 last=+0.002000 min=+0.000000 max=+0.002000

    """
  with_loggers(a, b, () => {
    result = run_command("a b --reorder 1")
    expect result.exit_code == 1 and result.stderr == ""
    expect result.stdout.lines().sorted() == expected.lines().sorted()
    expect run_command("a b --tolerance 2ms").stdout.contains("only-B=1 drift=0\n")
  })
}

test "drift is reported once the offset is over the tolerance from where it was last reported" {
  a = prints(
    "1.000000 100 00\n1.100000 101 01\n1.200000 100 02\n1.300000 101 03\n"
      + "1.400000 100 04\n1.500000 101 05\n1.600000 100 06\n1.700000 101 07\n"
  )
  b = prints(
    "1.000000 100 00\n1.100500 101 01\n1.201000 100 02\n1.301001 101 03\n"
      + "1.402001 100 04\n1.501000 101 05\n1.600000 100 06\n1.699999 101 07\n"
  )
  expected = """
    drift id=101 A:4@1.300000 B:4@1.301001 offset=+0.001001 change=+0.001001
    drift id=100 A:7@1.600000 B:7@1.600000 offset=+0.000000 change=-0.001001
    summary matched=8 differs=0 only-A=0 only-B=0 drift=2
    clocks first=+0.000000 last=-0.000001 min=-0.000001 max=+0.002001

    """
  with_loggers(a, b, () => {
    expect run_command("a b") == CommandResult { exit_code: 1, stdout: expected }
  })
}

test "a line that isn't a frame is trouble, and the rest are still compared" {
  with_loggers(prints("1 A\n"), prints("listening\n1 A\n"), () => {
    expect run_command("a b") == CommandResult {
      exit_code: 2,
      stdout: "summary matched=1 differs=0 only-A=0 only-B=0 drift=0\n{steady_clocks}",
      stderr: "busdiff: logger B, line 1: expected a timestamp in seconds, such as 12.000345\n",
    }
  })
}

test "a frame may be written in any of its forms, and skipped lines count toward its number" {
  a = prints("1.000000 1A0 DE AD\n1.01 200 01\n1.02 300\n")
  b = prints("listening on can1\r\n\r\n1.000000999 0x1a0 dead\r\n1.01 200 02\r\n1.02 300")
  with_loggers(a, b, () => {
    expect run_command("a b") == CommandResult {
      exit_code: 2,
      stdout: "differs id=200 A:2@1.010000 B:4@1.010000 data-A=01 data-B=02\n"
        + "summary matched=3 differs=1 only-A=0 only-B=0 drift=0\n{steady_clocks}",
      stderr: "busdiff: logger B, line 1: expected a timestamp in seconds, such as 12.000345\n",
    }
  })
}

test "a logger that fails is trouble, even if the frames agree" {
  with_loggers(Script { ..prints("1 A\n"), code: 3 }, prints("1 A\n"), () => {
    expect run_command("a b") == CommandResult {
      exit_code: 2,
      stdout: "summary matched=1 differs=0 only-A=0 only-B=0 drift=0\n{steady_clocks}",
      stderr: "busdiff: logger A exited with code 3\n",
    }
  })
}

test "a logger that can't be started is trouble, and the other isn't left running" {
  with_loggers(Script { runnable: false }, live(""), () => {
    process = start_command("a b")
    expect process.wait_for_exit(10s) == 2 and Exec.signals.has(:term)
    expect process.stderr() == "busdiff: logger A couldn't be started\n"
    expect process.stdout() == "summary matched=0 differs=0 only-A=0 only-B=0 drift=0\n"
  })
}

test "bad options are refused before a logger is started" {
  with_loggers(prints(""), prints(""), () => {
    bad = each(
      "a",
      "a b --window 8",
      "a b --reorder -1",
      "a b --tolerance=-1ms",
      "a b --offset",
      "a b --offset 5",
      "a b --offset -100000000000s",
      "a b --for 0s",
      "a b --for=-1s",
      "a b --for 5",
      "a b --margin=-1ms",
      "a b --margin 5",
    )
    expect run_command(bad).exit_code == 2 and Exec.calls.is_empty()
  })
}

test "a window that's no larger than the reorder distance is refused by name" {
  with_loggers(prints("1 100\n"), prints("1 100\n"), () => {
    result = run_command("--window 8 a b")
    expect result.exit_code == 2 and result.stdout == "" and result.stderr.contains("--window")
  })
}

// Frames with these numbers, a second apart.
fn frames(from: Int, to: Int) -> Text {
  List.filled_by(to - from, index => "{from + index} {from + index}\n").join("")
}

// A logger that prints this, and then keeps running.
fn live(text: Str) -> Script { Script { steps: [:stdout(text), :sleep(24h)] } }

test "a disagreement is reported while the loggers are still running" {
  with_loggers(live(frames(1, 30)), live(frames(1, 3) + frames(4, 30)), () => {
    process = start_command("a b")
    wait(1s)
    expect process.stdout() == "only-A id=003 A:3@3.000000 data=\n" and process.exit_code() is none
  })
}

test "a signal stops the loggers, and the frames in the window are still settled" {
  (signal, exit_code) = each((unix.SignalKind.int, 130), (:term, 143), (:hup, 129))
  stubborn = Script { ..live("1 1\n"), ignores_signals: each(false, true) }
  with_loggers(live("1 1\n2 2\n"), stubborn, () => {
    process = start_command("a b")
    wait(1s)
    process.signal(signal)
    expect process.wait_for_exit(10s) == exit_code and process.stderr() == ""
    expect process.stdout()
      == "only-A id=002 A:2@2.000000 data=\n"
        + "summary matched=1 differs=0 only-A=1 only-B=0 drift=0\n{steady_clocks}"
  })
}

test "when one logger fails, the other is stopped once the failed one's frames are settled" {
  slow = Script { steps: [:sleep(1s), :stdout(frames(1, 21)), :sleep(24h)] }
  with_loggers(Script { ..prints("1 1\n2 2\n3 3 0"), code: 1 }, slow, () => {
    process = start_command("a b")
    expect process.wait_for_exit(10s) == 2
    expect process.stdout().contains("summary matched=2 differs=0 only-A=0 only-B=18 drift=0\n")
    expect process.stderr()
      == "busdiff: logger A exited with code 1\n"
        + "busdiff: logger A, line 3: the logger was stopped partway through the line\n"
  })
}

test "when one logger fails, the other is stopped if the bus goes quiet with frames unsettled" {
  with_loggers(Script { ..prints(frames(1, 4)), code: 3 }, live(frames(1, 5)), () => {
    process = start_command("a b")
    expect process.wait_for_exit(3s) == 2
    expect process.stdout()
      == "only-B id=004 B:4@4.000000 data=\n"
        + "summary matched=3 differs=0 only-A=0 only-B=1 drift=0\n{steady_clocks}"
    expect process.stderr() == "busdiff: logger A exited with code 3\n"
  })
}

// What a logger prints after a pause of some multiple of 700 ms. There are too few of these to
// settle the other's frames.
data Print { pause: Beats, output: Output }
type Beats = Int where 0 <= it <= 4
type Output = frame | blank_line | junk | part_of_line
type Prints = List<Print> where it.size <= 10
type FailureTime = Int where 0 <= it <= 40

test "whenever a logger fails, the run ends when the other has printed no frame for 2 s" (
  output: Prints,
  failure_time: FailureTime,
  failed_side: Side,
) {
  failed_at = 50ms + 300ms * failure_time
  var steps = List<ScriptStep>(), now = 0s, count = 0, ends_at = max(failed_at, 2s)
  for print in output {
    now += 700ms * print.pause
    steps.extend([
      :sleep(700ms * print.pause),
      :stdout(match print.output {
        :frame => frames(count + 1, count + 2)
        :blank_line => "\n"
        :junk => "listening\n"
        :part_of_line => " "
      }),
    ])

    if print.output is :frame and now < ends_at {
      count += 1
      ends_at = max(failed_at, now + 2s)
    }
  }

  failing = Script { steps: [:stdout(frames(1, 12)), :sleep(failed_at)], code: 3 }
  with_loggers(failing, Script { steps: steps + [:sleep(24h)] }, () => {
    process = start_command(if failed_side is :a { "a b" } else { "b a" })
    wait(ends_at - 20ms)
    expect process.exit_code() is none and Exec.signals.is_empty()
    expect process.wait_for_exit(40ms) == 2
    expect process.stdout().contains("summary matched={count} differs=0 ")
  })
}

test "after a failure, the time that the other logger was held back isn't counted as silence" {
  failing = Script { steps: [:sleep(4s), :stdout(frames(1, 40))], code: 3 }
  waiting = Script {
    steps: [:stdout(frames(1, 11)), :sleep(5.9s), :stdout(frames(11, 12)), :sleep(24h)],
  }

  with_loggers(failing, waiting, () => {
    process = start_command("a b --window 10")
    expect process.wait_for_exit(8s) == 2
    expect process.stdout().contains("summary matched=11 differs=0 only-A=28 only-B=0 ")
    expect process.stderr() == "busdiff: logger A exited with code 3\n"
  })
}

test "a logger that finishes doesn't end the run, however quiet the bus is" {
  with_loggers(prints(frames(1, 4)), live(frames(1, 4)), () => {
    process = start_command("a b")
    wait(1h)
    expect process.exit_code() is none and Exec.signals.is_empty()
  })
}

test "a silent logger is mentioned once, and the other loses nothing by waiting for it" {
  late = Script { steps: [:sleep(1h), :stdout(frames(1, 100))] }
  with_loggers(prints(frames(1, 100)), late, () => {
    process = start_command("a b --window 10")
    expect process.wait_for_exit(2h) == 0
    expect process.stdout().starts_with("summary matched=99 ")
    expect process.stderr()
      == "busdiff: logger B has printed nothing for 5s, so logger A is being held back\n"
  })
}

test "a reader that goes away ends the run" {
  with_loggers(live(frames(1, 30)), prints(""), () => {
    process = start_command("a b")
    process.close_output()
    expect process.wait_for_exit(10s) == 2
    expect process.stderr().starts_with("busdiff: the report is incomplete: ")
    expect Exec.signals.has(:term)
  })
}

test "--for stops both loggers on time, and the exit code is as usual" {
  limit = each(1ms, 5s, 7s, 3h)
  (count_b, exit_code, findings) = each((3, 0, ""), (2, 1, "only-A id=003 A:3@3.000000 data=\n"))
  with_loggers(live(frames(1, 4)), live(frames(1, count_b + 1)), () => {
    process = start_command("a b --for {limit}")
    wait(limit - 1ms)
    expect process.exit_code() is none and Exec.signals.is_empty()
    expect process.wait_for_exit(20ms) == exit_code and process.stderr() == ""
    expect process.stdout()
      == "{findings}summary matched={count_b} differs=0 only-A={3 - count_b} only-B=0 drift=0\n"
        + steady_clocks
  })
}

test "traffic doesn't put off the stop for --for" {
  steps = List.filled_by(100, at => [ScriptStep.stdout(frames(at + 1, at + 2)), :sleep(100ms)])
  busy = Script { steps: steps.flat_map(pair => pair) }
  with_loggers(busy, busy, () => {
    process = start_command("a b --for 2.95s")
    expect process.wait_for_exit(3s) == 0 and process.stdout().starts_with("summary matched=30 ")
  })
}

test "a stop for --for isn't a failure, however the logger ends, and a cut-off line is ignored" {
  // It dies of SIGTERM, exits with a code of its own, or has to be killed.
  (ignores_signals, lifetime, code) =
    each((false, 24h, 0), (true, 2s, 0), (true, 2s, 3), (true, 24h, 0))
  cut = Script { steps: [:stdout("1 1\n2 2 0"), :sleep(lifetime)], ignores_signals, code }
  with_loggers(live("1 1\n2 2"), cut, () => {
    expect run_command("a b --for 1s") == CommandResult {
      stdout: "summary matched=1 differs=0 only-A=0 only-B=0 drift=0\n{steady_clocks}",
    }
  })
}

test "a line that a failure cut off is still trouble, though it's only read after time runs out" {
  with_loggers(Script { ..prints(frames(1, 21) + "21 2"), code: 3 }, live("1 1\n2 2"), () => {
    result = run_command("a b --window 10 --for 1s")
    expect result.exit_code == 2
    expect result.stderr
      == "busdiff: logger A exited with code 3\n"
        + "busdiff: logger A, line 21: the logger was stopped partway through the line\n"
  })
}

test "a line that a signal cut off is trouble, though time runs out while the logger is stopped" {
  with_loggers(live("1 1\n"), Script { ..live("1 1\n2 2"), ignores_signals: true }, () => {
    process = start_command("a b --for 2s")
    wait(1s)
    process.signal(:int)
    expect process.wait_for_exit(3s) == 130
    expect process.stderr()
      == "busdiff: logger B, line 2: the logger was stopped partway through the line\n"
  })
}

test "loggers that finish or fail end the run before --for is up" {
  (code, other, exit_code) = each((0, prints("1 1"), 0), (3, live("1 1\n"), 2))
  with_loggers(Script { ..prints("1 1\n"), code }, other, () => {
    process = start_command("a b --for {each("1h", "999999999999s")}")
    expect process.wait_for_exit(3s) == exit_code
    expect process.stdout().starts_with("summary matched=1 ")
  })
}

test "a logger is only said to be silent if the time limit leaves 5 s for that" {
  (limit, count) = each((4.9s, 0), (5.1s, 1), (1m, 1))
  with_loggers(live(frames(1, 20)), live("1 1\n"), () => {
    expect run_command("a b --window 10 --for {limit}").stderr
      == "busdiff: logger B has printed nothing for 5s, so logger A is being held back\n".repeat(
        count
      )
  })
}

fn text_of(seen: [Frame]) -> Text {
  seen.map(one => "{seconds_text(one.time)} {one.id_text()} {one.payload_text()}\n").join("")
}

// Expects that a logger that lacks these frames, and prints the rest, gives just them as findings.
// It may stamp every other frame late, by a `jitter` that's within the tolerance.
fn expect_only(all: [Frame], from: Int, to: Int, options: Str = "", jitter: Duration = 0s) {
  side = each(Side.all)
  lacking = every_other_late(without(all, from, to), jitter)
  offsets =
    lacking.map(one => (one.time - all[one.line - 1].time) * (if side is :a { 1 } else { -1 }))
  expected = only_lines(side, all[from..to])
    + "summary matched={lacking.size} differs=0"
    + (if side is :a { " only-A={to - from} only-B=0" } else { " only-A=0 only-B={to - from}" })
    + " drift=0\n{clocks_line(offsets)}"
  with_loggers(prints(text_of(all)), prints(text_of(lacking)), () => {
    expect run_command("{if side is :a { "a b" } else { "b a" }} {options}")
      == CommandResult { exit_code: 1, stdout: expected }
  })
}

// The line for pairs with these offsets.
fn clocks_line(offsets: [Duration]) -> Text {
  rising = offsets.sorted()
  "clocks first={signed(offsets[0])} last={signed(offsets[offsets.size - 1])}"
    + " min={signed(rising[0])} max={signed(rising[rising.size - 1])}\n"
}

fn signed(time: Duration) -> Text { "{if time < 0s { "" } else { "+" }}{seconds_text(time)}" }

test "the frame after a gap isn't paired with an earlier repeat" {
  expect_only(half_constant.frames(120), 50, 70)
}

test "the frame after a gap longer than the window isn't paired with an earlier turn of a counter" {
  all = Bus { contents: [constant, wrapping(256)] }.frames(4000)
  expect_only(all, 100, 100 + each(2000, 3000))
}

test "the first frame of a logger that starts late isn't paired with an earlier repeat" {
  late = each(20, 100, 1000)
  expect_only(half_constant.frames(late + 100), 0, late)
}

test "a tolerance that covers several repeats doesn't end the pairing at a gap or a late start" {
  (from, to) = each((50, 75), (0, 25))
  tolerance = each("1ms", "50ms", "1s")
  all = Bus { ..half_constant, ids: numbers(0, 40) }.frames(300)
  expect_only(all, from, to, "--tolerance {tolerance}", jitter: 100us)
}

test "a tolerance of a few milliseconds on a busy bus doesn't end the pairing at a gap" {
  all = Bus { ..half_constant, ids: numbers(0, 40), pauses: [100us] }.frames(300)
  expect_only(all, 50, 75, "--tolerance 5ms", jitter: 10us)
}

test "a stray timestamp in a long gap doesn't keep the rest of the run from being paired" {
  var all = half_constant.frames(3000)
  all[61].time += 1h
  with_loggers(prints(text_of(all)), prints(text_of(without(all, 50, 1500))), () => {
    expect run_command("a b").stdout.contains("matched=1550 differs=0 only-A=1450 only-B=0 ")
  })
}

test "a start more than ten seconds late isn't blamed on payloads and clocks" {
  expect_only(half_constant.frames(13_000), 0, 11_000)
}

test "a late start is found though four-bit counters agree at the wrong offset" {
  all = Bus { ids: numbers(0, 40), pauses: [10ms] }
    .sending(id => if id == 0 { counter } else { wrapping(16) })
    .frames(3000)
  expect_only(all, 0, 1500)
}

test "a late start is found on a slow bus, whether or not the window spans the wait" {
  (count, step, late, options) = each((120, 500ms, 24, ""), (320, 5s, 120, "--window 64"))
  bus = Bus { ..half_constant, ids: numbers(0, each(4, 10)), pauses: [step] }
  expect_only(bus.frames(count), 0, late, options)
}

test "separate clocks aren't taken for a late start, with constant payloads or damaged ones" {
  (is_constant, count, seconds, differing) = each((true, 200, 30, 0), (false, 100, 86400, 20))
  contents: List<Content> = if is_constant { [constant] } else { [constant, counter] }
  a = Bus { ids: numbers(0, 4), pauses: [10ms], contents }.frames(count)
  b = damaged(shifted(a, 0, 1s * seconds), line => not is_constant and line % 5 == 0)
  var expected = "offset id=100 A:1@0.000000 B:1@{seconds}.000000 offset=+{seconds}.000000\n"
  for index in 0..differing {
    expected.add(Finding.differs(Pair { a: a[5 * index + 4], b: b[5 * index + 4] }).line())
  }

  apart = "+{seconds}.000000"
  expected.add("summary matched={count} differs={differing} only-A=0 only-B=0 drift=0\n")
  expected.add("clocks first={apart} last={apart} min={apart} max={apart}\n")
  with_loggers(prints(text_of(a)), prints(text_of(b)), () => {
    expect run_command("a b --window 64")
      == CommandResult { exit_code: if is_constant { 0 } else { 1 }, stdout: expected }
  })
}

// Expects that every frame is paired with itself, when B's clock jumps at the frame with index
// `at`.
fn expect_jump(all: [Frame], at: Size, by: Duration) {
  jumped = shifted(all, at, by)
  drift = Finding.drift(Pair { a: all[at], b: jumped[at] }, 0s).line()
  with_loggers(prints(text_of(all)), prints(text_of(jumped)), () => {
    expect run_command("a b").stdout
      .starts_with("{drift}summary matched={all.size} differs=0 only-A=0 only-B=0 drift=1\n")
  })
}

test "a clock that's set back is followed, though no payload changes" {
  all = Bus { contents: [constant], start: 1m }.frames(3000)
  expect_jump(all, 1000, -1m)
}

test "a clock that jumps ahead is followed if the payloads are readings that last a few frames" {
  all = Bus { contents: [constant, Content { cycle: 256, hold: 7 }] }.frames(3000)
  expect_jump(all, 1000, 1m)
}

test "a jump costs no pairs for coming soon after two damaged payloads" {
  all = half_constant.frames(2000)
  flawed = damaged(shifted(all, 550, 1m), line => line is 501 | 506)
  with_loggers(prints(text_of(all)), prints(text_of(flawed)), () => {
    expect run_command("a b").stdout.contains("matched=2000 differs=2 only-A=0 only-B=0 drift=1")
  })
}

const four_bit_counters = Bus { ..ten_counters, contents: [wrapping(16)] }

// The same frames by a clock that's 37 s behind, and stamps every other one 100 us late.
fn behind_with_jitter(seen: [Frame]) -> List<Frame> {
  every_other_late(shifted(seen, 0, -37s), 100us)
}

const behind = "offset id=100 A:1@1000.000000 B:1@963.000000 offset=-37.000000\n"
const behind_clocks = "clocks first=-37.000000 last=-36.999900 min=-37.000000 max=-36.999900\n"

fn differs_lines(a: [Frame], b: [Frame], from: Int, to: Int) -> Text {
  numbers(from, to).map(at => Finding.differs(Pair { a: a[at], b: b[at] }).line()).join("")
}

fn expect_report(a: [Frame], b: [Frame], options: Str, exit_code: Int, stdout: Text) {
  with_loggers(prints(text_of(a)), prints(text_of(b)), () => {
    expect run_command("a b {options}") == CommandResult { exit_code, stdout }
  })
}

test "damage at the start isn't excused as a lead, though the counters wrap" {
  a = four_bit_counters.frames(2000)
  b = damaged(a, line => line <= 2)
  expected = differs_lines(a, b, 0, 2)
    + "summary matched=2000 differs=2 only-A=0 only-B=0 drift=0\n{steady_clocks}"
    + "edges lead-A=0 lead-B=0 tail-A=0 tail-B=0 head-start=0.000000\n"
  expect_report(a, b, "--margin 1s", 1, expected)
}

test "damage partway through isn't blamed on the clock, though the counters wrap" {
  a = four_bit_counters.frames(2000)
  b = damaged(a, line => 500 < line <= 510)
  expected = differs_lines(a, b, 500, 510)
    + "summary matched=2000 differs=10 only-A=0 only-B=0 drift=0\n{steady_clocks}"
  expect_report(a, b, "--offset 0s", 1, expected)
}

test "damage isn't blamed on the clock though the clocks are apart and jitter" {
  all = four_bit_counters.frames(2000)
  (a, b) = (damaged(all, line => 500 < line <= 530), behind_with_jitter(all))
  expected = behind
    + differs_lines(a, b, 500, 530)
    + "summary matched=2000 differs=30 only-A=0 only-B=0 drift=0\n{behind_clocks}"
  expect_report(a, b, "--offset -37s", 1, expected)
}

test "a clock that jumps by whole periods of a bus with four-bit counters is followed" {
  expect_jump(four_bit_counters.frames(2000), 500, 50ms)
}

fn only_lines(side: Side, seen: [Frame]) -> Text {
  seen.map(one => Finding.only(side, one).line()).join("")
}

test "a gap in each logger is all that's found, though most payloads are constant" {
  gap = each(10, 20, 1500)
  all = ten_counters.sending(id => if id == 0 { counter } else { constant }).frames(1980 + 2 * gap)
  a = renumbered(without(all, 500, 500 + gap))
  b = renumbered(without(all, 500 + gap, 500 + 2 * gap))
  expected = only_lines(:b, b[500..500 + gap])
    + only_lines(:a, a[500..500 + gap])
    + "summary matched=1980 differs=0 only-A={gap} only-B={gap} drift=0\n{steady_clocks}"
  with_loggers(prints(text_of(a)), prints(text_of(b)), () => {
    result = run_command("a b --offset 0s")
    expect result.stdout == expected and result.exit_code == 1
  })
}

test "a gap in each logger is all that's found, with counters that wrap and clocks that jitter" {
  all = four_bit_counters.frames(2000)
  a = renumbered(without(all, 700, 900))
  b = renumbered(without(behind_with_jitter(all), 500, 700))
  expected = behind
    + only_lines(:a, a[500..700])
    + only_lines(:b, b[500..700])
    + "summary matched=1600 differs=0 only-A=200 only-B=200 drift=0\n{behind_clocks}"
  with_loggers(prints(text_of(a)), prints(text_of(b)), () => {
    result = run_command("a b --offset -37s")
    expect result.stdout == expected and result.exit_code == 1
  })
}

test "timestamps in batches that the tolerance covers give no finding" {
  a = Bus { ..ten_counters, contents: [held(2)] }.frames(1200)
  b = a.map(one => Frame { ..one, time: one.time.round_down(16ms) + 16ms })
  expected = "summary matched=1200 differs=0 only-A=0 only-B=0 drift=0\n"
    + "clocks first=+0.016000 last=+0.001000 min=+0.001000 max=+0.016000\n"
  expect_report(a, b, "--tolerance 32ms {each("", "--reorder 0", "--offset 0s")}", 0, expected)
}

test "a logger that reboots and loses over a window of frames is paired again" {
  a = ten_counters.frames(3000)
  b = shifted(without(a, 500, 1600), 500, -1000.5s)
  expected = only_lines(:a, a[500..1600])
    + "drift id=100 A:1601@1001.600000 B:501@1.100000 offset=-1000.500000 change=-1000.500000\n"
    + "summary matched=1900 differs=0 only-A=1100 only-B=0 drift=1\n"
    + "clocks first=+0.000000 last=-1000.500000 min=-1000.500000 max=+0.000000\n"
  expect_report(a, b, "--reorder 0", 1, expected)
}

test "a frame that's reordered too far is reported for each logger, and a nearer one for neither" {
  a = ten_counters.frames(40)
  var b = copy a
  for (from, to) in [(5, 7), (20, 23)] { b.insert(to, b.remove(from)) }
  expected = """
    only-A id=100 A:21@1000.020000 data=0002
    only-B id=100 B:24@1000.020000 data=0002
    summary matched=39 differs=0 only-A=1 only-B=1 drift=0

    """
  expect_report(a, b, "--reorder 2", 1, expected + steady_clocks)
}

test "a stray timestamp gives two drift lines, one away and one back" {
  a = ten_counters.frames(60)
  var b = copy a
  b[30].time += 1h
  expected = """
    drift id=100 A:31@1000.030000 B:31@4600.030000 offset=+3600.000000 change=+3600.000000
    drift id=101 A:32@1000.031000 B:32@1000.031000 offset=+0.000000 change=-3600.000000
    summary matched=60 differs=0 only-A=0 only-B=0 drift=2
    clocks first=+0.000000 last=+0.000000 min=+0.000000 max=+3600.000000

    """
  expect_report(a, b, "", 1, expected)
}

test "a clock that skips ahead and loses 32 frames gives those and one drift line" {
  a = ten_counters.frames(700)
  expected = only_lines(:a, a[200..232])
    + "drift id=102 A:233@1000.232000 B:201@1060.232000 offset=+60.000000 change=+60.000000\n"
    + "summary matched=668 differs=0 only-A=32 only-B=0 drift=1\n"
    + "clocks first=+0.000000 last=+60.000000 min=+0.000000 max=+60.000000\n"
  expect_report(a, shifted(without(a, 200, 232), 200, 1m), "--window 128 --reorder 0", 1, expected)
}

test "a few frames that one logger loses as the other is set back are reported as lost by it" {
  all = ten_counters.frames(700)
  (a, b) = (without(all, 200, 210), shifted(all, 200, -1m))
  expected = only_lines(:b, b[200..210])
    + "drift id=100 A:201@1000.210000 B:211@940.210000 offset=-60.000000 change=-60.000000\n"
    + "summary matched=690 differs=0 only-A=0 only-B=10 drift=1\n"
    + "clocks first=+0.000000 last=-60.000000 min=-60.000000 max=+0.000000\n"
  expect_report(a, b, "--window 128 --reorder 0", 1, expected)
}

test "a shared clock that's set back isn't drift, and a drop after it is still found" {
  a = shifted(ten_counters.frames(500), 200, -5s)
  expected = "only-A id=100 A:301@995.300000 data=001E\n"
    + "summary matched=499 differs=0 only-A=1 only-B=0 drift=0\n{steady_clocks}"
  expect_report(a, without(a, 300, 301), "--window 128", 1, expected)
}

test "a shared clock that's stated settles a late start, though the counters wrap" {
  all = Bus { ids: numbers(0, 40), contents: [constant, wrapping(16)] }.frames(1700)
  expect_only(all, 0, 1300, "--offset 0s")
}

test "a stated offset settles a late start, and the report has the loggers' own timestamps" {
  bus = Bus { ids: numbers(0, 4), pauses: [1s], contents: [constant, wrapping(4)], start: 63s }
  all = bus.frames(60)
  late = shifted(all[16..], 0, 37s)
  expected = only_lines(:b, all[..16])
    + "offset id=100 A:1@116.000000 B:17@79.000000 offset=-37.000000\n"
    + "summary matched=44 differs=0 only-A=0 only-B=16 drift=0\n"
    + "clocks first=-37.000000 last=-37.000000 min=-37.000000 max=-37.000000\n"
  with_loggers(prints(text_of(late)), prints(text_of(all)), () => {
    expect run_command("--offset -37s a b") == CommandResult { exit_code: 1, stdout: expected }
  })
}

test "the first pair is within the tolerance of a stated offset, inclusive" {
  a = prints("1 100 01\n1.01 200 02\n1.02 300 03\n")
  b = prints("3.001001 100 01\n3.011 200 02\n3.0205 300 03\n")
  expected = """
    only-A id=100 A:1@1.000000 data=01
    only-B id=100 B:1@3.001001 data=01
    offset id=200 A:2@1.010000 B:2@3.011000 offset=+2.001000
    summary matched=2 differs=0 only-A=1 only-B=1 drift=0
    clocks first=+2.001000 last=+2.000500 min=+2.000500 max=+2.001000

    """
  with_loggers(a, b, () => {
    expect run_command("--offset 2s a b") == CommandResult { exit_code: 1, stdout: expected }
  })
}

const out_of_step = "busdiff: many payloads differ, or each logger lacks many frames, so the"
  + " loggers may not be lined up. A larger --window may help, or --offset if you know their clocks\n"

// The bus from frame 2,000 on, by a clock that counts from there.
fn restarted(to: Int) -> List<Frame> { shifted(half_constant.frames(to)[2000..], 0, -2s) }

test "a run that's out of step gets one warning, while the loggers are still running" {
  with_loggers(live(text_of(half_constant.frames(4500))), live(text_of(restarted(6500))), () => {
    process = start_command("a b")
    wait(1s)
    expect process.stderr() == out_of_step and process.exit_code() is none
  })
}

test "a window that spans the head start and 32 frames more lines the loggers up" {
  with_loggers(
    prints(text_of(half_constant.frames(4500))),
    prints(text_of(restarted(4500))),
    () => {
      result = run_command("a b --window 2032")
      expect result.stdout.contains("matched=2500 differs=0 only-A=2000 only-B=0")
      expect result.stderr == ""
    },
  )
}

// Runs the bus against a copy that lacks the first `lacked` frames, and has damage in the pairs
// that `damage` picks, counting from 0. Expects `count` warnings, and just the findings that are
// due.
fn expect_warnings(count: Int, lacked: Int, pairs: Int, damage: fn(Int) -> Bool) {
  all = half_constant.frames(lacked + pairs)
  flawed = damaged(all[lacked..], line => damage(line - 1 - lacked))
  differing = numbers(0, pairs).count(index => damage(index))
  with_loggers(prints(text_of(all)), prints(text_of(flawed)), () => {
    result = run_command("a b")
    expect result.stderr == out_of_step.repeat(count) and result.exit_code == 1
    expect result.stdout.lines().size == lacked + differing + 2
    expect result.stdout.contains("matched={pairs} differs={differing} only-A={lacked} only-B=0")
  })
}

test "the 101st differing pair of a block gives the warning, and nothing else changes" {
  pairs = each(300, 303)
  expect_warnings(if pairs == 303 { 1 } else { 0 }, 0, pairs, index => index % 3 == 2)
}

test "100 differing pairs in every block give no warning, even where two blocks meet" {
  expect_warnings(0, each(0, 50), 3000, index => if index < 2000 {
    800 <= index < 1200 and index % 2 == 1
  } else {
    index % 10 == 0
  })
}

test "any block can give the warning, from its first pair to its last, and only one does" {
  blocks = each([0, 0], [1, 1], [1, 2])
  expect_warnings(
    1,
    50,
    3000,
    index => blocks.has(index / 1000) and (index % 10 == 0 or index % 1000 == 999),
  )
}

test "a run that pairs nothing gets the warning, once each logger lacks 101 frames" {
  (count_a, count_b) = each((101, 101), (100, 101), (101, 100), (300, 300))
  all = Bus { ..half_constant, ids: numbers(0, 40) }.frames(2000 + count_b)
  ahead = shifted(all[2000..], 0, 10m)
  with_loggers(prints(text_of(all[..count_a])), prints(text_of(ahead)), () => {
    result = run_command("a b")
    expect result.stderr == (if min(count_a, count_b) > 100 { out_of_step } else { "" })
    expect result.exit_code == 1 and result.stdout.lines().size == count_a + count_b + 1
  })
}

test "a run whose stated offset is wrong gets the warning" {
  all = Bus { ..half_constant, ids: numbers(0, 40), start: 5000s }.frames(101)
  expected = only_lines(:b, all)
    + only_lines(:a, all)
    + "summary matched=0 differs=0 only-A=101 only-B=101 drift=0\n"
  with_loggers(prints(text_of(all)), prints(text_of(all)), () => {
    expect run_command("--offset 1h a b")
      == CommandResult { exit_code: 1, stdout: expected, stderr: out_of_step }
  })
}

// Each payload is the frame's own number.
const numbered_bus = Bus {
  ids: numbers(0, 4),
  pauses: [10ms],
  contents: [Content { cycle: 256, counts_frames: true }],
}

// The lines for that bus's frames with these numbers, from 0, by a clock that starts at `start`.
fn picked(indexes: [Int], start: Duration = 1s) -> Text {
  all = Bus { ..numbered_bus, start }.frames((indexes.max() else 0) + 1)
  text_of(indexes.map(index => all[index]))
}

fn late_start(head_start: Str, margin: Str) -> Text {
  "busdiff: one logger had a head start of {head_start} s, which is beyond the --margin of"
    + " {margin}\n"
}

test "loggers that start and stop within the margin agree" {
  with_loggers(prints(picked(numbers(0, 8))), prints(picked(numbers(3, 11))), () => {
    expect run_command("--margin 30ms a b") == CommandResult {
      stdout: "summary matched=5 differs=0 only-A=0 only-B=0 drift=0\n{steady_clocks}"
        + "edges lead-A=3 lead-B=0 tail-A=0 tail-B=3 head-start=0.030000\n",
    }
  })
}

test "frames beyond the margin are missing" {
  expected = """
    only-A id=102 A:3@1.020000 data=02
    only-B id=101 B:7@1.090000 data=09
    only-B id=102 B:8@1.100000 data=0A
    summary matched=5 differs=0 only-A=1 only-B=2 drift=0
    clocks first=+0.000000 last=+0.000000 min=+0.000000 max=+0.000000
    edges lead-A=2 lead-B=0 tail-A=0 tail-B=1 head-start=0.030000

    """
  with_loggers(prints(picked(numbers(0, 8))), prints(picked(numbers(3, 11))), () => {
    expect run_command("--margin 10ms a b")
      == CommandResult { exit_code: 1, stdout: expected, stderr: late_start("0.030000", "10ms") }
  })
}

test "frames between pairs are missing, and so are those at an end while the other was printing" {
  expected = """
    only-B id=102 B:1@1.020000 data=02
    only-A id=103 A:3@1.030000 data=03
    only-A id=102 A:6@1.060000 data=06
    only-A id=101 A:9@1.090000 data=09
    only-B id=102 B:6@1.100000 data=0A
    summary matched=4 differs=0 only-A=3 only-B=2 drift=0
    clocks first=+0.000000 last=+0.000000 min=+0.000000 max=+0.000000
    edges lead-A=2 lead-B=0 tail-A=2 tail-B=0 head-start=0.040000

    """
  a = prints(picked([0, 1, 3, 4, 5, 6, 7, 8, 9, 11, 12]))
  with_loggers(a, prints(picked([2, 4, 5, 7, 8, 10])), () => {
    expect run_command("--offset 0s --margin 1s a b")
      == CommandResult { exit_code: 1, stdout: expected }
  })
}

test "a head start beyond the margin is a disagreement, even if the bus was quiet" {
  later = picked(numbers(3, 7), 600.97s)
  with_loggers(prints(picked([0, 1, 2]) + later), prints(later), () => {
    expect run_command("--offset 0s --margin 2s a b") == CommandResult {
      exit_code: 1,
      stdout: "summary matched=4 differs=0 only-A=0 only-B=0 drift=0\n{steady_clocks}"
        + "edges lead-A=3 lead-B=0 tail-A=0 tail-B=0 head-start=600.000000\n",
      stderr: late_start("600.000000", "2s"),
    }
  })
}

test "the margin is on each logger's own clock" {
  expected = """
    offset id=102 A:1@40.020000 B:3@3.020000 offset=-37.000000
    summary matched=6 differs=0 only-A=0 only-B=0 drift=0
    clocks first=-37.000000 last=-37.000000 min=-37.000000 max=-37.000000
    edges lead-A=0 lead-B=2 tail-A=1 tail-B=0 head-start=0.020000

    """
  with_loggers(
    prints(picked([2, 3, 4, 5, 7, 6, 8], 40s)),
    prints(picked(numbers(0, 8), 3s)),
    () => {
      expect run_command("--offset -37s --margin 20ms a b") == CommandResult { stdout: expected }
    },
  )
}

test "the margin applies when time runs out" {
  with_loggers(live(picked(numbers(0, 8))), live(picked(numbers(2, 6)) + "1.060000 10"), () => {
    expect run_command("--for 1s --margin 500ms a b") == CommandResult {
      stdout: "summary matched=4 differs=0 only-A=0 only-B=0 drift=0\n{steady_clocks}"
        + "edges lead-A=2 lead-B=0 tail-A=2 tail-B=0 head-start=0.020000\n",
    }
  })
}

test "the margin applies after a signal or a failure" {
  (b, exit_code) =
    each((live(picked([2, 3])), 130), (Script { ..prints(picked([2, 3])), code: 3 }, 2))
  with_loggers(live(picked(numbers(0, 5))), b, () => {
    process = start_command("--margin 10ms a b")
    wait(3s)
    if process.exit_code() is none { process.signal(:int) }
    expect process.wait_for_exit(1s) == exit_code
    expect process.stderr().ends_with(late_start("0.020000", "10ms"))
    expect process.stdout()
      == "summary matched=2 differs=0 only-A=0 only-B=0 drift=0\n{steady_clocks}"
        + "edges lead-A=2 lead-B=0 tail-A=1 tail-B=0 head-start=0.020000\n"
  })
}

test "a drop within the margin of the last pair is reported while the loggers are still running" {
  with_loggers(live(frames(1, 30)), live(frames(1, 3) + frames(4, 30)), () => {
    process = start_command("--margin 1h a b")
    wait(1s)
    expect process.stdout() == "only-A id=003 A:3@3.000000 data=\n" and process.exit_code() is none
  })
}

test "excused frames don't count toward the warning" {
  // A has a lead of 150 frames that are 10 ms apart, and B a tail of 150 that are 20 ms apart.
  all = Bus { ..half_constant, pauses: List.filled(200, 10ms) + List.filled(150, 20ms) }.frames(350)
  (a, b) = (all[..200], all[150..])
  (margin, only_a, only_b, warning) =
    each(("480ms", 101, 126, out_of_step), ("490ms", 100, 126, ""))
  with_loggers(prints(text_of(a)), prints(text_of(b)), () => {
    result = run_command("--margin {margin} a b")
    expect result.stdout.contains(" only-A={only_a} only-B={only_b} ")
    expect result.stderr == warning + late_start("1.500000", margin)
  })
}

const nothing_compared = "busdiff: no frames were paired, so nothing was compared\n"

test "a timed run that pairs nothing is trouble" {
  with_loggers(live(""), live(""), () => {
    expect run_command("--for 1s a b") == CommandResult {
      exit_code: 2,
      stdout: "summary matched=0 differs=0 only-A=0 only-B=0 drift=0\n",
      stderr: nothing_compared,
    }
  })
}

test "pairing nothing is trouble with --margin, or --for and an early end, but not with neither" {
  with_loggers(prints(picked([0, 1, 3])), prints(picked([2])), () => {
    expect run_command("--margin 1s a b") == CommandResult {
      exit_code: 2,
      stdout: "only-B id=102 B:1@1.020000 data=02\nonly-A id=103 A:3@1.030000 data=03\n"
        + "summary matched=0 differs=0 only-A=1 only-B=1 drift=0\n"
        + "edges lead-A=2 lead-B=0 tail-A=0 tail-B=0 head-start=0.000000\n",
      stderr: nothing_compared,
    }

    plain = run_command("a b")
    expect plain.exit_code == 1 and plain.stderr == ""
    expect run_command("--for 1h a b")
      == CommandResult { ..plain, exit_code: 2, stderr: nothing_compared }
  })
}

test "a run that a signal ends says that nothing was compared, and still ends by that signal" {
  with_loggers(live("1 1\n"), live(""), () => {
    process = start_command("--margin 0s a b")
    wait(1s)
    process.signal(:int)
    expect process.wait_for_exit(1s) == 130 and process.stderr() == nothing_compared
  })
}

fn stalled(side: Side, margin: Str) -> Text {
  "busdiff: logger {side.label} had printed no frame for over {margin} when time ran out, and the"
    + " other was being held back\n"
}

test "a logger that's silent when time runs out is trouble, though the other's tail is excused" {
  silent = each(Side.all)
  (loggers, tails) = if silent is :b {
    ("a b", "tail-A=17 tail-B=0")
  } else {
    ("b a", "tail-A=0 tail-B=17")
  }

  with_loggers(live(picked(numbers(0, 20))), live(picked(numbers(0, 3))), () => {
    expect run_command("--reorder 2 --window 8 --for 2s --margin 500ms {loggers}")
      == CommandResult {
        exit_code: 2,
        stdout: "summary matched=3 differs=0 only-A=0 only-B=0 drift=0\n{steady_clocks}"
          + "edges lead-A=0 lead-B=0 {tails} head-start=0.000000\n",
        stderr: stalled(silent, "500ms"),
      }
  })
}

test "a silence is trouble only if it's longer than the margin, and only a frame ends it" {
  sim.set_max_delay(0ms)  // The silence is exactly the margin, so starting can take no time.
  (output, margin, exit_code) = each(
    (picked([3]), "1s", 0),
    (picked([3]), "999ms", 2),
    ("\n", "1s", 2),
    ("1.030000 103", "1s", 2),
  )

  b = Script { steps: [:stdout(picked(numbers(0, 3))), :sleep(1s), :stdout(output), :sleep(24h)] }
  with_loggers(live(picked(numbers(0, 20))), b, () => {
    result = run_command("--window 10 --for 2s --margin {margin} a b")
    expect result.exit_code == exit_code
    expect result.stderr == if exit_code == 2 { stalled(:b, margin) } else { "" }
  })
}

test "the time that a logger was held back doesn't count toward its silence when time runs out" {
  // B is held back for 3 s, and then A is for exactly the last second.
  sim.set_max_delay(0ms)
  a = Script { steps: [:sleep(3s), :stdout(picked(numbers(0, 40))), :sleep(24h)] }
  (margin, exit_code) = each(("1s", 0), ("999ms", 2))
  with_loggers(a, live(picked(numbers(0, 10))), () => {
    expect run_command("--window 10 --for 4s --margin {margin} a b").exit_code == exit_code
  })
}

test "a silence isn't trouble if nothing is held back, if the logger finished, or with one option" {
  few = picked(numbers(0, 3))
  (b, options, exit_code) = each(
    (live(few), "--window 21 --for 2s --margin 500ms", 0),
    (prints(few), "--window 10 --for 2s --margin 500ms", 0),
    (live(few), "--window 10 --for 2s", 1),
    (Script { steps: [:stdout(few), :sleep(2s)] }, "--window 10 --margin 500ms", 0),
  )

  with_loggers(Script { steps: [:stdout(picked(numbers(0, 20))), :sleep(3s)] }, b, () => {
    result = run_command("{options} a b")
    expect result.exit_code == exit_code and result.stderr == ""
  })
}

test "--by-id puts each identifier's totals just before the summary" {
  expected = """
    differs id=300 A:3@1.020000 B:1@1.020000 data-A=FF data-B=FE
    only-A id=200 A:2@1.010000 data=AA
    drift id=100 A:4@1.040000 B:3@1.042000 offset=+0.002000 change=+0.002000
    totals id=100 matched=2 differs=0 only-A=0 only-B=0 drift=1
    totals id=200 matched=0 differs=0 only-A=1 only-B=0 drift=0
    totals id=300 matched=1 differs=1 only-A=0 only-B=0 drift=0
    summary matched=3 differs=1 only-A=1 only-B=0 drift=1
    clocks first=+0.000000 last=+0.002000 min=+0.000000 max=+0.002000

    """
  a = prints("1.00 100 01\n1.01 200 AA\n1.02 300 FF\n1.04 100 02\n")
  with_loggers(a, prints("1.02 300 FE\n1.00 100 01\n1.042 100 02\n"), () => {
    expect run_command("--by-id --reorder 2 a b")
      == CommandResult { exit_code: 1, stdout: expected }
  })
}

test "every identifier gets a totals line, in rising order, however the loggers write them" {
  a = "1.00 18FEF100 01\n1.01 7FF 02\n1.02 1A0 03\n1.03 5 04\n1.04 FFFFFFFF 05\n"
    + "1.05 000001A0 06\n1.06 0 07\n"
  b = "4.00 0x18fef100 01\n4.01 0x7ff 02\n4.02 0x1a0 03\n4.03 0x005 04\n4.04 0xffffffff 05\n"
    + "4.05 0x1a0 06\n4.06 0x000 07\n"
  expected = """
    offset id=18FEF100 A:1@1.000000 B:1@4.000000 offset=+3.000000
    totals id=000 matched=1 differs=0 only-A=0 only-B=0 drift=0
    totals id=005 matched=1 differs=0 only-A=0 only-B=0 drift=0
    totals id=1A0 matched=2 differs=0 only-A=0 only-B=0 drift=0
    totals id=7FF matched=1 differs=0 only-A=0 only-B=0 drift=0
    totals id=18FEF100 matched=1 differs=0 only-A=0 only-B=0 drift=0
    totals id=FFFFFFFF matched=1 differs=0 only-A=0 only-B=0 drift=0
    summary matched=7 differs=0 only-A=0 only-B=0 drift=0
    clocks first=+3.000000 last=+3.000000 min=+3.000000 max=+3.000000

    """
  with_loggers(prints(a), prints(b), () => {
    expect run_command("--by-id a b") == CommandResult { stdout: expected }
  })
}

test "excused frames aren't in the totals" {
  a = "1.00 050 00\n1.01 100 01\n1.02 100 02\n1.03 200 03\n1.04 100 04\n1.05 200 05\n"
  b = "1.02 100 02\n1.04 100 04\n1.05 200 05\n1.06 600 06\n1.07 200 07\n1.08 700 08\n"
  expected = """
    only-A id=200 A:4@1.030000 data=03
    only-B id=700 B:6@1.080000 data=08
    totals id=100 matched=2 differs=0 only-A=0 only-B=0 drift=0
    totals id=200 matched=1 differs=0 only-A=1 only-B=0 drift=0
    totals id=700 matched=0 differs=0 only-A=0 only-B=1 drift=0
    summary matched=3 differs=0 only-A=1 only-B=1 drift=0
    clocks first=+0.000000 last=+0.000000 min=+0.000000 max=+0.000000
    edges lead-A=2 lead-B=0 tail-A=0 tail-B=2 head-start=0.020000

    """
  with_loggers(prints(a), prints(b), () => {
    expect run_command("--by-id --margin 20ms --offset 0s a b")
      == CommandResult { exit_code: 1, stdout: expected }
  })
}

test "a run with no frames has no totals" {
  with_loggers(prints(""), prints(""), () => {
    expect run_command("--by-id a b")
      == CommandResult { stdout: "summary matched=0 differs=0 only-A=0 only-B=0 drift=0\n" }
  })
}

test "the totals are printed after a failure" {
  b = Script { ..prints("1.00 200 01\n1.01 100 0\n1.02 200 03\n"), code: 3 }
  with_loggers(prints("1.00 200 01\n1.01 100 02\n1.02 200 03\n"), b, () => {
    result = run_command("--by-id a b")
    expect result.exit_code == 2 and result.stderr.contains("code 3")
    expect result.stdout
      == "only-A id=100 A:2@1.010000 data=02\n"
        + "totals id=100 matched=0 differs=0 only-A=1 only-B=0 drift=0\n"
        + "totals id=200 matched=2 differs=0 only-A=0 only-B=0 drift=0\n"
        + "summary matched=2 differs=0 only-A=1 only-B=0 drift=0\n{steady_clocks}"
  })
}

test "the totals are printed when time runs out, or a signal comes" {
  (options, signal, exit_code) =
    each(("--for 1s", none, 1), ("", some(unix.SignalKind.int), 130), ("", some(:term), 143))
  b = live("1.00 200 01\n1.01 100 02\n1.02 100 03\n1.03 200 04\n1.04 300 0")
  with_loggers(live("1.00 200 01\n1.01 100 02\n1.03 200 04\n"), b, () => {
    process = start_command("--by-id a b {options}")
    wait(500ms)
    if signal is some(kind) { process.signal(kind) }
    expect process.wait_for_exit(1s) == exit_code
    expect process.stdout()
      == "only-B id=100 B:3@1.020000 data=03\n"
        + "totals id=100 matched=1 differs=0 only-A=0 only-B=1 drift=0\n"
        + "totals id=200 matched=2 differs=0 only-A=0 only-B=0 drift=0\n"
        + "summary matched=3 differs=0 only-A=0 only-B=1 drift=0\n{steady_clocks}"
  })
}

// A frame on the bus, and what each logger made of it.
data Sent { gap_us: u32, id: u32, payload: Payload, fate: Fate }
type Payload = List<u8> where it.size <= 8
type Traffic = List<Sent> where it.size <= 40

type Fate =
  | agreed
  | dropped(Side)
  | after_blank_line(Side)
  | damaged(Payload)
  // This logger's clock jumps ahead by some microseconds.
  | jumped(Side, u16)

// A line of a logger's output. The helpers below use none of the tool's own reading and writing.
data Logged { micros: Int, id: Int, payload: Text }

fn logs_of(traffic: [Sent], head_start_us: Int) -> [List<Logged?>; 2] {
  var logs = [List<Logged?>(), List<Logged?>()], clocks = [0, head_start_us]
  for sent in traffic {
    for side in Side.all {
      edit clock = clocks[Int(side)]
      clock += sent.gap_us
      var payload = sent.payload
      match sent.fate {
        :dropped(logger) if logger == side => continue
        :after_blank_line(logger) if logger == side => logs[Int(side)].push(none)
        :damaged(other) if side is :b => payload = other
        :jumped(logger, micros) if logger == side => clock += micros
        else => {}
      }

      digits = payload.map(byte => Int(byte).hex(2).upper_ascii()).join("")
      logs[Int(side)].push(Logged { micros: clock, id: sent.id, payload: digits })
    }
  }

  logs
}

fn log_text(log: [Logged?]) -> Text {
  log
    .map(entry => match entry {
      some(Logged { micros, id, payload }) =>
        "{micros / 1_000_000}.{(micros % 1_000_000).zero_pad(6)} {id.hex(1)} {payload}\n"
      none => "\n"
    })
    .join("")
}

// The value of a word such as "id=1A0" or "A:3@1.020000", in a line of the report.
fn field(line: Str, name: Str) -> Str {
  word = line.words().first_where(each => each.starts_with(name)) else panic("no {name} in {line}")
  word[name.size..]
}

fn micros_of(seconds: Str) -> Int {
  (whole, fraction) = seconds.cut('.')
  digits = fraction else ""
  expect digits.size == 6
  "{whole}{digits}".to_int() else panic("{seconds} isn't a time")
}

// Expects that a finding has the time and identifier of the line that it names, and returns that.
fn named(finding: Str, side: Side, log: [Logged?]) -> (Int, Logged) {
  (digits, time) = field(finding, "{side.label}:").cut('@')
  line = digits.to_int() else panic("{digits} isn't a line")
  logged = log[line - 1] else panic("line {line} is blank")
  expect micros_of(time else "") == logged.micros
  expect field(finding, "id=").parse_digits(16) == logged.id
  (line, logged)
}

test "the report reads back as the frames that it names, and hides none" (
  traffic: Traffic,
  head_start_us: u32,
) {
  logs = logs_of(traffic, head_start_us)
  with_loggers(prints(log_text(logs[0])), prints(log_text(logs[1])), () => {
    result = run_command("a b")
    lines = result.stdout.lines()
    var unreported = copy logs, offsets = List<Int>()
    for line in lines {
      kind = line.cut(' ').0
      if kind is "summary" | "clocks" { continue }
      if kind is "only-A" | "only-B" {
        side = if kind == "only-A" { Side.a } else { Side.b }
        (number, logged) = named(line, side, unreported[Int(side)])
        expect field(line, "data=") == logged.payload
        unreported[Int(side)][number - 1] = none
        continue
      }

      source = if kind == "differs" { unreported } else { logs }
      ((number_a, a), (number_b, b)) = (named(line, :a, source[0]), named(line, :b, source[1]))
      if kind == "differs" {
        expect field(line, "data-A=") == a.payload and field(line, "data-B=") == b.payload
        expect a.payload != b.payload
        unreported[0][number_a - 1] = none
        unreported[1][number_b - 1] = none
        continue
      }

      // With no line about the offset so far, drift is from the first pair's, on the last line.
      offset = b.micros - a.micros
      before = offsets.last() else micros_of(field(lines[lines.size - 1], "first="))
      expect micros_of(field(line, "offset=")) == offset
      if kind == "drift" {
        expect micros_of(field(line, "change=")) == offset - before
          and (offset - before).abs() > 1000
      } else {
        expect kind == "offset" and offsets.is_empty() and offset == before and offset.abs() > 1000
      }

      offsets.push(offset)
    }

    // Any frame that wasn't reported is one that both loggers have.
    rest = unreported.map(log => log.filter_map(entry => entry.map(one => (one.id, one.payload))))
    expect rest[0].sorted() == rest[1].sorted()

    kinds = lines.map(line => line.cut(' ').0)
    (differs, drift) =
      (kinds.count(kind => kind == "differs"), kinds.count(kind => kind == "drift"))
    (only_a, only_b) =
      (kinds.count(kind => kind == "only-A"), kinds.count(kind => kind == "only-B"))
    expect lines.has(
      "summary matched={rest[0].size + differs} differs={differs} only-A={only_a} only-B={only_b}"
        + " drift={drift}"
    )
    expect result.exit_code == (if differs + only_a + only_b + drift > 0 { 1 } else { 0 })
    expect result.stderr == ""
  })
}

// What follows is a slow model of --margin, from README.md's rules. It sees the whole run at once.
data Ends { lead: List<Frame>, tail: List<Frame>, head_start: Duration }

fn frame_of(outcome: Outcome, side: Side) -> Frame? {
  match outcome {
    :matched(pair) => if side is :a { pair.a } else { pair.b }
    :only(seen_by, lone) => if seen_by == side { lone } else { none }
  }
}

fn paired(settled: [Outcome], side: Side) -> List<Frame> {
  settled.filter(one => one is :matched(_)).filter_map(one => frame_of(one, side))
}

// A logger's frames before its first matched one, and those after its last.
fn outer_frames(settled: [Outcome], side: Side) -> (List<Frame>, List<Frame>) {
  all = settled.filter_map(one => frame_of(one, side)).sorted_by(one => one.line)
  matched = paired(settled, side)
  (
    all.filter(one => matched.all(other => one.line < other.line)),
    all.filter(one => not matched.is_empty() and matched.all(other => one.line > other.line)),
  )
}

fn while_within(run: [Frame], margin: Duration, of: Duration) -> List<Frame> {
  copy run[..run.find_where(one => (one.time - of).abs() > margin) else run.size]
}

// A logger's excused frames, and its head start.
fn model_ends(settled: [Outcome], side: Side, margin: Duration) -> Ends {
  var (lead, tail) = outer_frames(settled, side)
  (other_lead, other_tail) = outer_frames(settled, side.other())
  if not other_lead.is_empty() {
    first =
      settled.find_where(one => frame_of(one, side.other()) is not none) else panic("it has one")
    lead.retain(one => settled[..first].has(:only(side, one)))
  }

  if not other_tail.is_empty() {
    last = settled.find_last_where(one => frame_of(one, side.other()) is not none)
      else panic("it has one")
    tail.retain(one => settled[last..].has(:only(side, one)))
  }

  matched = paired(settled, side).sorted_by(one => one.line)
  Ends {
    lead: if lead.is_empty() { [] } else { while_within(lead, margin, lead[0].time) },
    tail: if matched.last() is some(last) { while_within(tail, margin, last.time) } else { [] },
    head_start: if lead.is_empty() or matched.is_empty() {
      0s
    } else {
      (matched[0].time - lead[0].time).abs()
    },
  }
}

// What a logger does with a frame on a bus that has one each millisecond.
type Slip = kept | dropped | swapped | stamped(Millis)
type Millis = Int where 0 <= it <= 40
type Count = Int where 0 <= it <= 6
type Slips = List<Slip> where it.size <= 6

// A logger that starts late, slips on its first and last few frames, and runs on for a while.
data Rig { skipped: Count, opening: Slips, closing: Slips, extra: Count }

fn Rig.log(self, middle: Count) -> List<Frame> {
  slips = @opening + List.filled(4 * middle, Slip.kept) + @closing + List.filled(@extra, Slip.kept)
  all = Bus { ..half_constant, ids: [0, 1, 2] }.frames(@skipped + slips.size)
  var log = List<Frame>()
  for at, slip in slips {
    seen = all[@skipped + at]
    match slip {
      :kept => log.push(seen)
      :dropped => {}
      :swapped => log.insert(max(log.size - 1, 0), seen)
      :stamped(ms) => log.push(Frame { ..seen, time: 1ms * ms })
    }
  }

  renumbered(log)
}

test "the margin takes just the model's frames out of the report, and changes nothing else" (
  rigs: [Rig; 2],
  middle: Count,
  margin_ms: Count,
  reorder: Count,
  room: Millis,
  is_stated: Bool,
) {
  logs = [rigs[0].log(middle), rigs[1].log(middle)]
  (limits, margin) = (Limits { limit: reorder + 1 + room, reorder }, 1ms * margin_ms)
  settled = align(logs[0], logs[1], limits, stated: if is_stated { 0s } else { none })
  (a, b) = (model_ends(settled, :a, margin), model_ends(settled, :b, margin))
  excused = (a.lead + a.tail).map(one => Finding.only(:a, one).line())
    + (b.lead + b.tail).map(one => Finding.only(:b, one).line())
  matched = paired(settled, :a).size
  only_a = logs[0].size - matched - a.lead.size - a.tail.size
  only_b = logs[1].size - matched - b.lead.size - b.tail.size
  head_start = max(a.head_start, b.head_start)
  options =
    "a b --reorder {reorder} --window {limits.limit}{if is_stated { " --offset 0s" } else { "" }}"
  with_loggers(prints(text_of(logs[0])), prints(text_of(logs[1])), () => {
    var expected = "", disagrees = head_start > margin
    for line in run_command(options).stdout.lines() {
      if excused.has("{line}\n") { continue }
      kind = line.cut(' ').0
      if kind is not "summary" | "clocks" | "offset" { disagrees = true }
      expected.add(
        if kind == "summary" {
          "summary matched={matched} differs={field(line, "differs=")} only-A={only_a} only-B={only_b}"
            + " drift={field(line, "drift=")}\n"
        } else {
          "{line}\n"
        }
      )
    }

    expect run_command("{options} --margin {margin}") == CommandResult {
      exit_code: if matched == 0 { 2 } else if disagrees { 1 } else { 0 },
      stdout: "{expected}edges lead-A={a.lead.size} lead-B={b.lead.size} tail-A={a.tail.size}"
        + " tail-B={b.tail.size} head-start={seconds_text(head_start)}\n",
      stderr: if matched == 0 {
        nothing_compared
      } else if head_start > margin {
        late_start(seconds_text(head_start), "{margin}")
      } else {
        ""
      },
    }
  })
}

// How many lines of a report are of this kind, and about this identifier.
fn count_lines(report: Str, kind: Str, id: Int) -> Int {
  report.lines()
    .count(line => line.starts_with("{kind} ") and field(line, "id=").parse_digits(16) == id)
}

// A slow model of --by-id, from README.md's rules. It works from the report without the flag, and
// from the identifiers of each logger's frames. `margin` is that option, or is empty.
fn expect_model_totals(ids: [List<Int>; 2], options: Str, margin: Str) {
  unexcused = run_command(options).stdout
  plain = run_command("{options} {margin}")
  var lines = ""
  for id in Set.of(ids[0] + ids[1]).keys().sorted() {
    // Without a margin, each of A's frames is either matched or reported.
    matched = ids[0].count(other => other == id) - count_lines(unexcused, "only-A", id)
    [differs, only_a, only_b, drift] = ["differs", "only-A", "only-B", "drift"].map(
      kind => count_lines(plain.stdout, kind, id)
    ) else panic("there are four kinds")
    if matched + only_a + only_b == 0 { continue }
    lines.add("totals id={id.hex(3).upper_ascii()} matched={matched} differs={differs}")
    lines.add(" only-A={only_a} only-B={only_b} drift={drift}\n")
  }

  result = run_command("{options} {margin} --by-id")
  expect result
    == CommandResult { ..plain, stdout: plain.stdout.replace("summary ", "{lines}summary ") }

  printed = result.stdout.lines()
  summary = printed.first_where(line => line.starts_with("summary ")) else panic("it has one")
  rows = printed.filter(line => line.starts_with("totals "))
  for name in ["matched=", "differs=", "only-A=", "only-B=", "drift="] {
    sum = rows.sum(row => field(row, name).to_int() else panic("{row} has a bad count"))
    expect field(summary, name) == "{sum}"
  }
}

test "--by-id adds just the model's lines, which add up to the summary" (
  traffic: Traffic,
  head_start_us: u32,
  has_few_ids: Bool,
) {
  sent = traffic.map(one => if has_few_ids { Sent { ..one, id: one.id % 3 } } else { one })
  logs = logs_of(sent, head_start_us)
  ids = [logs[0].filter_map(entry => entry?.id), logs[1].filter_map(entry => entry?.id)]
  with_loggers(prints(log_text(logs[0])), prints(log_text(logs[1])), () => {
    expect_model_totals(ids, "a b", "")
  })
}

test "--by-id adds just the model's lines when there's a margin" (
  rigs: [Rig; 2],
  middle: Count,
  margin_ms: Count,
) {
  (a, b) = (rigs[0].log(middle), rigs[1].log(middle))
  ids = [a.map(one => Int(one.id)), b.map(one => Int(one.id))]
  with_loggers(prints(text_of(a)), prints(text_of(b)), () => {
    expect_model_totals(ids, "a b --offset 0s", "--margin {margin_ms}ms")
  })
}
