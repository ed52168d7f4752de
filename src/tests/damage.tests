// Damaged payloads, and stretches that mix damage with loss.
import server/scenarios { run_command }
import ../frame { Frame, Pair, Side }
import ../main { prints, with_loggers }
import ../window { Limits }
import ./aligning { Doublings, Roomy, align, expect_the_truth_by_any_clock }
import ./buses {
  Bus, Few, Latenesses, Length, Pauses, Schedule, ShortCycle, Stretch, constant, damaged,
  four_bit_counters, shifted, without, wrapping,
}
import ./command {
  behind, behind_clocks, behind_with_jitter, differs_lines, expect_report, steady_clocks, text_of,
}

with scenarios

test "on any bus, a run of damaged payloads never parts a frame from its partner" (
  pauses: Pauses,
  cycle: ShortCycle,
  constants: Few,
  before: Length?,
  length: Stretch,
  pattern: Latenesses,
  offset_ms: i32?,
  limit: Roomy,
) {
  start = before else 0
  counters = pauses.size - constants
  bus = Bus.paced(pauses).sending(id => if id < counters { wrapping(cycle) } else { constant })
  all = bus.frames(start + length + limit)
  flawed = damaged(all, line => start < line <= start + length)
  offset = offset_ms.map(count => 1ms * Int(count))
  limits = Limits { limit, reorder: 8 }
  expect_the_truth_by_any_clock(all, flawed, limits, bus.shortest_pause(), pattern, offset)
}

test "damage at the start isn't excused as a lead, though the counters wrap" {
  a = four_bit_counters.frames(2000)
  b = damaged(a, line => line <= 2)
  expected = differs_lines(a, b, 0, 2)
    + "summary matched=2000 differs=2 only-A=0 only-B=0 drift=0\n{steady_clocks}"
    + "edges lead-A=0 lead-B=0 tail-A=0 tail-B=0 head-start=0.000000\n"
  expect_report(a, b, "--margin 1s", 1, expected)
}

test "damage partway through isn't blamed on the clock, though the counters wrap" {
  a = four_bit_counters.frames(2000)
  b = damaged(a, line => 500 < line <= 510)
  expected = differs_lines(a, b, 500, 510)
    + "summary matched=2000 differs=10 only-A=0 only-B=0 drift=0\n{steady_clocks}"
  expect_report(a, b, "--offset 0s", 1, expected)
}

test "damage isn't blamed on the clock though the clocks are apart and jitter" {
  all = four_bit_counters.frames(2000)
  (a, b) = (damaged(all, line => 500 < line <= 530), behind_with_jitter(all))
  expected = behind
    + differs_lines(a, b, 500, 530)
    + "summary matched=2000 differs=30 only-A=0 only-B=0 drift=0\n{behind_clocks}"
  expect_report(a, b, "--offset -37s", 1, expected)
}

test "frames that the loggers lose in turn aren't taken for a jump of the clock" {
  all = Bus.paced([:usual], constant).frames(200)
  (a, b) = (
    all.filter(frame => not (50 < frame.line <= 80 and frame.line % 2 == 0)),
    all.filter(frame => not (50 < frame.line <= 80 and frame.line % 2 == 1)),
  )

  outcomes = align(a, b, Limits { limit: 64, reorder: 8 })
  for frame in all[80..] { expect outcomes.has(:matched(Pair { a: frame, b: frame })) }
}

// This is a limit that README.md gives.
test "constant frames that the loggers lose in turn are paired with each other" {
  all = Bus { ids: [0], pauses: [10ms], contents: [constant] }.frames(200)
  a = all.filter(frame => not (50 < frame.line <= 80 and frame.line % 2 == 0))
  b = all.filter(frame => not (50 < frame.line <= 80 and frame.line % 2 == 1))
  (options, drifts, exit_code) = each(("", 2, 1), ("--tolerance 10ms", 0, 0))
  with_loggers(prints(text_of(a)), prints(text_of(b)), () => {
    result = run_command("a b {options}")
    expect result.stdout.contains("matched=185 differs=0 only-A=0 only-B=0 drift={drifts}\n")
    expect result.exit_code == exit_code
  })
}

// What the loggers make of some frames in a row.
data Spell { length: Length, fate: Fate }
type Fate = seen | lost(Side) | lost_by_both | lost_in_turn | garbled(Side) | as_previous(Side)
type Spells = List<Spell> where 1 <= it.size <= 12

// One logger's stream, if the frames from `start` on meet these fates.
fn fated(all: [Frame], side: Side, start: Size, fates: [Fate]) -> List<Frame> {
  all.filter_map(frame => match fates.get(frame.line - 1 - start) else :seen {
    :lost(logger) if logger == side => none
    :lost_by_both => none
    :lost_in_turn if frame.line % 2 == Int(side) => none
    :garbled(logger) if logger == side => Frame { ..frame, payload: [0xEE] }
    :as_previous(logger) if logger == side => Frame {
      ..frame,
      payload: all[max(frame.line - 2, 0)].payload,
    }
    else => frame
  })
}

test "whatever is lost or damaged in half a window, the frames outside it are paired rightly" (
  schedule: Schedule,
  before: Length?,
  spells: Spells,
  after: Length?,
  spare: Few,
  reorder: u8,
  doublings: Doublings,
  offset_ms: i32?,
) {
  fates = spells.flat_map(spell => List.filled(spell.length.ceil_div(4), spell.fate))
  limit = 2 * fates.size + spare * spare
  limits = Limits { limit, reorder: Int(reorder) % limit }
  start = before else 0
  all = Bus.of(schedule).frames(start + fates.size + limit.ceil_div(2) + (after else 0))
  (a, b) = (fated(all, :a, start, fates), fated(all, :b, start, fates))

  // Frames that are lost at the very start are a late start, which has limits of its own.
  stated = offset_ms.map(count => 1ms * Int(count))
  if stated is none and a[0].line != b[0].line { return }

  outcomes = align(a, shifted(b, 0, stated else 0s), limits, 1us * 2.pow(doublings), stated)
  paired = Set.of(outcomes.filter_map(outcome => {
    if outcome is :matched(pair) and pair.a.line == pair.b.line { pair.a.line } else { none }
  }))

  for frame in without(all, start, start + fates.size) { expect paired.has(frame.line) }
}
