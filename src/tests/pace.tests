// The outcomes don't depend on which logger is faster.
import ../aligner { Aligner, Outcome }
import ../frame { Frame, Side }
import ../gauge { Tolerance }
import ../window { Limits }
import ./aligning { Reorder, align }
import ./buses { Bus, Few, Message, Pause, Schedule, Stretch, shifted }

// Aligns two streams with as few frames in the window as the aligner will settle for. Whenever it
// waits, the eager logger gives one more if it can. A logger's end takes a turn of its own.
fn align_slowly(
  a: [Frame],
  b: [Frame],
  limits: Limits,
  tolerance: Tolerance,
  stated: Duration?,
  eager: Side?,
) -> List<Outcome> {
  var aligner = Aligner.new(limits, tolerance, stated), outcomes = List<Outcome>(), given = [0, 0]
  loop {
    while aligner.next() is some(outcome) { outcomes.push(outcome) }
    first = eager
      else if aligner.window.size(:a) <= aligner.window.size(:b) { Side.a } else { Side.b }
    side = if aligner.window.awaits(first) { first } else { first.other() }
    if not aligner.window.awaits(side) { return outcomes }
    frames = if side is :a { a } else { b }
    edit count = given[Int(side)]
    if count < frames.size { aligner.add(side, frames[count]) } else { aligner.end(side) }
    count += 1
  }
}

// Something that befalls one logger's stream, from some frame on.
data Flaw { side: Side, at: u8, kind: FlawKind }
type FlawKind = gap(u8) | jump(i16, Pause) | stray(Pause) | damage | swap(Few) | batch(Few) | end
type Flaws = List<Flaw> where it.size <= 6

fn with_flaws(frames: [Frame], side: Side, flaws: [Flaw]) -> List<Frame> {
  var seen = copy frames
  for flaw in flaws {
    at = Int(flaw.at)
    if flaw.side != side or at >= seen.size { continue }
    match flaw.kind {
      :gap(size) => seen.remove_range(at, min(at + size, seen.size))
      :jump(count, unit) => seen = shifted(seen, at, unit.length * Int(count))
      :stray(by) => seen[at].time += by.length * 100
      :damage => seen[at].payload = [0xEE]
      :swap(distance) => seen.swap(at, min(at + distance, seen.size - 1))
      :batch(extra) => {
        last = min(at + 4 * extra, seen.size - 1)
        for index in at..last { seen[index].time = seen[last].time }
      }
      :end => seen.truncate(at)
    }
  }

  seen
}

fn expect_same_at_any_pace(
  a: [Frame],
  b: [Frame],
  limits: Limits,
  tolerance: Tolerance = 1ms,
  stated: Duration? = none,
) {
  at_once = align(a, b, limits, tolerance, stated)
  for eager in [none, some(Side.a), some(Side.b)] {
    expect align_slowly(a, b, limits, tolerance, stated, eager) == at_once
  }
}

// The windows here are large enough for the deep searches after a gap or a jump, which have to stop
// and wait for frames.
test "the outcomes are the same whether frames come all at once or one at a time" (
  schedule: Schedule,
  flaws: Flaws,
  room: Stretch,
  reorder: Reorder,
  doublings: Few,
  stated_ms: i16?,
) {
  all = Bus.of(schedule).frames(400)
  limits = Limits { limit: reorder + room, reorder }
  (a, b) = (with_flaws(all, :a, flaws), with_flaws(all, :b, flaws))
  expect_same_at_any_pace(
    a,
    b,
    limits,
    1ms * 2.pow(doublings),
    stated_ms.map(count => 1ms * Int(count)),
  )
}

// It takes a long run of the generated test to draw cases like these two.
test "the outcomes are the same at any pace if a logger's last frame just fills the window" {
  all = Bus.of([Message { id: 0, kind: :counter, pause: :long }]).frames(400)
  expect_same_at_any_pace(shifted(all[..4], 0, 2100ms), all, Limits { limit: 4, reorder: 0 })
}

test "the outcomes are the same at any pace if frames just past a deep search would change it" {
  all = Bus.of([Message { id: 0, kind: :constant, pause: :burst }]).frames(400)
  var b = shifted(all, 19, 1ms)
  b[33].time += 25ms
  expect_same_at_any_pace(shifted(all, 95, 2ms), b, Limits { limit: 89, reorder: 10 })
}
