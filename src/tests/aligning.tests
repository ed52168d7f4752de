// Runs the aligner by itself, on whole streams of frames.
import ../aligner { Aligner, Outcome }
import ../frame { Frame, Side }
import ../gauge { Tolerance }
import ../window { Limits }
import ./buses { Few, Latenesses, Length, jittered, shifted }

pub const default_limits = Limits { limit: 1024, reorder: 8 }

pub type Reorder = Int where 0 <= it <= 12

// A window that's at least twice as long as a gap.
pub fn limits_for(gap: Length, spare: Few, reorder: Reorder) -> Limits {
  Limits { limit: max(2 * gap + spare * spare, reorder + 1), reorder }
}

// From the smallest window in which jumps are looked for.
pub type Roomy = Int where 64 <= it <= 200

// A tolerance is the shortest time between frames, doubled this many times.
pub type Doublings = Int where 0 <= it <= 20

// Aligns two whole streams, with each side of the window kept as full as it can be.
pub fn align(
  a: [Frame],
  b: [Frame],
  limits: Limits,
  tolerance: Tolerance = 1ms,
  stated: Duration? = none,
) -> List<Outcome> {
  var aligner = Aligner.new(limits, tolerance, stated), outcomes = List<Outcome>(), given = [0, 0]
  loop {
    for side in Side.all {
      frames = if side is :a { a } else { b }
      edit count = given[Int(side)]
      while count < frames.size and not aligner.window.is_full(side) {
        aligner.add(side, frames[count])
        count += 1
      }

      if count == frames.size { aligner.end(side) }
    }

    outcomes.push(aligner.next() else return outcomes)
  }
}

// Reads frames that have commas between them.
fn frames_of(text: Str) -> List<Frame> {
  var frames = List<Frame>()
  for line in text.split(',') {
    if not line.is_blank() { frames.push(frame.parse(line, frames.size + 1)) }
  }

  frames
}

// Names frames by their lines: "1=2" is a pair, and "A3" is a frame that only A saw.
pub fn outline(a: Str, b: Str, reorder: Size = 2) -> Text {
  align(frames_of(a), frames_of(b), Limits { limit: 32, reorder })
    .map(outcome => match outcome {
      :matched(pair) => "{pair.a.line}={pair.b.line}"
      :only(side, frame) => "{side.label}{frame.line}"
    })
    .join(" ")
}

// Expects that each frame of a bus was paired with itself if both loggers saw it, and was reported
// otherwise.
pub fn expect_true_outcomes(a: [Frame], b: [Frame], outcomes: [Outcome]) {
  lines = [Set.of(a.map(frame => frame.line)), Set.of(b.map(frame => frame.line))]
  expect outcomes.size == lines[0].union(lines[1]).size
  for outcome in outcomes {
    match outcome {
      :matched(pair) => expect pair.a.line == pair.b.line
      :only(side, frame) => expect not lines[Int(side.other())].has(frame.line)
    }
  }
}

// Expects true outcomes, whichever logger is A. `stated` is the second's clock minus the first's.
pub fn expect_the_truth(
  first: [Frame],
  second: [Frame],
  limits: Limits,
  tolerance: Tolerance = 1ms,
  stated: Duration? = none,
) {
  swapped = stated.map(offset => -offset)
  expect_true_outcomes(first, second, align(first, second, limits, tolerance, stated))
  expect_true_outcomes(second, first, align(second, first, limits, tolerance, swapped))
}

// Expects the truth if the second stream's clock is `offset` ahead and has a little jitter. If the
// offset is none, the loggers share a clock, but the user doesn't say so.
pub fn expect_the_truth_by_any_clock(
  first: [Frame],
  second: [Frame],
  limits: Limits,
  spacing: Duration,
  pattern: Latenesses,
  offset: Duration?,
) {
  other = jittered(shifted(second, 0, offset else 0s), spacing, pattern)
  expect_the_truth(first, other, limits, spacing, offset)
}
