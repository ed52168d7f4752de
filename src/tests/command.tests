// Runs the whole command on frames from a bus, and writes the lines that it should print.
import server/scenarios { CommandResult, run_command }
import ../frame { Frame, Pair, Side, seconds_text }
import ../main { prints, with_loggers }
import ../report { Finding }
import ./buses { Bus, Content, every_other_late, numbers, shifted, without }

pub const steady_clocks = "clocks first=+0.000000 last=+0.000000 min=+0.000000 max=+0.000000\n"

// Frames with these numbers, a second apart.
pub fn frames(from: Int, to: Int) -> Text {
  List.filled_by(to - from, index => "{from + index} {from + index}\n").join("")
}

pub fn text_of(seen: [Frame]) -> Text {
  seen.map(one => "{seconds_text(one.time)} {one.id_text()} {one.payload_text()}\n").join("")
}

pub fn only_lines(side: Side, seen: [Frame]) -> Text {
  seen.map(one => Finding.only(side, one).line()).join("")
}

pub fn differs_lines(a: [Frame], b: [Frame], from: Int, to: Int) -> Text {
  numbers(from, to).map(at => Finding.differs(Pair { a: a[at], b: b[at] }).line()).join("")
}

// The line for pairs with these offsets.
fn clocks_line(offsets: [Duration]) -> Text {
  rising = offsets.sorted()
  "clocks first={signed(offsets[0])} last={signed(offsets[offsets.size - 1])}"
    + " min={signed(rising[0])} max={signed(rising[rising.size - 1])}\n"
}

fn signed(time: Duration) -> Text { "{if time < 0s { "" } else { "+" }}{seconds_text(time)}" }

pub fn expect_report(a: [Frame], b: [Frame], options: Str, exit_code: Int, stdout: Text) {
  with_loggers(prints(text_of(a)), prints(text_of(b)), () => {
    expect run_command("a b {options}") == CommandResult { exit_code, stdout }
  })
}

// Expects that a logger that lacks these frames, and prints the rest, gives just them as findings.
// It may stamp every other frame late, by a `jitter` that's within the tolerance.
pub fn expect_only(all: [Frame], from: Int, to: Int, options: Str = "", jitter: Duration = 0s) {
  side = each(Side.all)
  lacking = every_other_late(without(all, from, to), jitter)
  offsets =
    lacking.map(one => (one.time - all[one.line - 1].time) * (if side is :a { 1 } else { -1 }))
  expected = only_lines(side, all[from..to])
    + "summary matched={lacking.size} differs=0"
    + (if side is :a { " only-A={to - from} only-B=0" } else { " only-A=0 only-B={to - from}" })
    + " drift=0\n{clocks_line(offsets)}"
  with_loggers(prints(text_of(all)), prints(text_of(lacking)), () => {
    expect run_command("{if side is :a { "a b" } else { "b a" }} {options}")
      == CommandResult { exit_code: 1, stdout: expected }
  })
}

// Expects that every frame is paired with itself, when B's clock jumps at the frame with index
// `at`.
pub fn expect_jump(all: [Frame], at: Size, by: Duration) {
  jumped = shifted(all, at, by)
  drift = Finding.drift(Pair { a: all[at], b: jumped[at] }, 0s).line()
  with_loggers(prints(text_of(all)), prints(text_of(jumped)), () => {
    expect run_command("a b").stdout
      .starts_with("{drift}summary matched={all.size} differs=0 only-A=0 only-B=0 drift=1\n")
  })
}

// The same frames by a clock that's 37 s behind, and stamps every other one 100 us late.
pub fn behind_with_jitter(seen: [Frame]) -> List<Frame> {
  every_other_late(shifted(seen, 0, -37s), 100us)
}

pub const behind = "offset id=100 A:1@1000.000000 B:1@963.000000 offset=-37.000000\n"
pub const behind_clocks = "clocks first=-37.000000 last=-36.999900 min=-37.000000 max=-36.999900\n"

pub const out_of_step = "busdiff: many payloads differ, or each logger lacks many frames, so the"
  + " loggers may not be lined up. A larger --window may help, or --offset if you know their clocks\n"

// Each payload is the frame's own number.
const numbered_bus = Bus {
  ids: numbers(0, 4),
  pauses: [10ms],
  contents: [Content { cycle: 256, counts_frames: true }],
}

// The lines for that bus's frames with these numbers, from 0, by a clock that starts at `start`.
pub fn picked(indexes: [Int], start: Duration = 1s) -> Text {
  all = Bus { ..numbered_bus, start }.frames((indexes.max() else 0) + 1)
  text_of(indexes.map(index => all[index]))
}

pub fn late_start(head_start: Str, margin: Str) -> Text {
  "busdiff: one logger had a head start of {head_start} s, which is beyond the --margin of"
    + " {margin}\n"
}

pub const nothing_compared = "busdiff: no frames were paired, so nothing was compared\n"
