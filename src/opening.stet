// Tells a logger that started late from one whose clock counts from a different moment.
//
// Either way, the first timestamps are apart. But if it's only the clocks, then the two loggers
// open with the same traffic, and payloads that change can show that they don't.
import ./aligner { Outcome }
import ./frame { Frame, Side }
import ./landmarks
import ./pairing { View }
import ./sampling

// First frames that are no further apart than this are presumed to be from clocks that agree.
const max_prompt_start = 10s

// First frames that are further apart than this are always from clocks that don't.
pub const max_late_start = 1h

// A payload with no more values than this may be a rolling counter, which usually has four bits.
const max_cycle = 16

// Fewer frames than this may agree by luck, or all be damaged.
const min_evidence = 8

// This many frames in a row aren't twins by luck.
const min_twins = 32

pub type Reading =
  // Nothing shows a late start, and B's clock is guessed to be this far ahead of A's.
  | guess(Duration)
  // A logger started this much later than the other, by clocks that agree.
  | late(Duration)

pub fn Reading.offset(self) -> Duration {
  if self is :guess(offset) { offset } else { 0s }
}

// Whether only the timestamps can say where the late logger joins the other. In a long wait a
// counter may wrap, and so repeat the late logger's opening too soon.
pub fn Reading.is_long_wait(self) -> Bool { self is :late(wait) and wait > max_prompt_start }

// Reads a view of the first frames, whose offset is zero. Returns none if that takes a deeper one.
// `rehearse` says what would become of those frames, starting from a guess.
pub fn read(view: View, rehearse: fn(Reading) -> List<Outcome>) -> Reading? {
  claim if view.depth >= view.window.limits.limit { result is not none }
  spec starts_with_twins = view.gauge.offset == 0s and view.starts_with_twins()
  claim if result is some(reading) and (starts_with_twins or view.window.size(:a) == 0) {
    reading.offset() == 0s
  }

  (a, b) = (view.frames(:a), view.frames(:b))
  if a.is_empty() or b.is_empty() { return :guess(0s) }
  apart = b[0].time - a[0].time
  if apart.abs() > max_late_start { return :guess(apart) }
  is_prompt = apart.abs() <= max_prompt_start
  guess = Reading.guess(if is_prompt { 0s } else { apart })

  // The search for an offset can be trusted if it sees the sides meet before it sees one end.
  is_cut_short = view.depth >= sampling.min_depth and Side.all.any(side => view.is_whole(side))
  have_met = a.any(frame => frame.time >= b[0].time) and b.any(frame => frame.time >= a[0].time)
  if is_prompt and have_met and not is_cut_short { return guess }

  changing = changing_ids(a, b)
  is_alike = are_alike_in_order(a, b)
  if is_alike and changing.any((_, values) => values > max_cycle) { return guess }
  if not view.is_deepest() { return none }
  if is_alike or changing.is_empty() { return guess }
  if is_exactly_late(view) { return :late(apart.abs()) }

  // An offset that's below this still leaves a late start to account for the first timestamps.
  small = min(apart.abs() / 2, max_prompt_start)

  // Rolling counters can make a stretch in any two openings, so its offset is rehearsed too.
  var guesses = List<Reading>()
  if offset_of_stretch(view, small) is some(offset) { guesses.push(:guess(offset)) }
  guesses.push(guess)
  if guesses.all(each => disagree(view, changing, compared(rehearse(each), small))) {
    :late(apart.abs())
  } else {
    guess
  }
}

// How many frames a logger printed with one identifier, and their payloads.
data Payloads { count: Size = 0, values: Set<List<u8>> = Set() }

fn payloads_by_id(frames: [read Frame]) -> Map<u32, Payloads> {
  var all = Map<u32, Payloads>()
  for frame in frames {
    edit payloads = all.get_or_insert(frame.id, Payloads {})
    payloads.count += 1
    payloads.values.add(frame.payload)
  }

  all
}

// The identifiers whose payloads change, each with the most values that either logger has for it.
fn changing_ids(a: [read Frame], b: [read Frame]) -> Map<u32, Size> {
  var changing = Map<u32, Size>()
  for side in [payloads_by_id(a), payloads_by_id(b)] {
    for id, payloads in side {
      if payloads.values.size > (changing.get(id) else 1) { changing[id] = payloads.values.size }
    }
  }

  changing
}

// Whether the frames are alike, one for one, as far as both sides go.
fn are_alike_in_order(a: [read Frame], b: [read Frame]) -> Bool {
  for index in 0..min(a.size, b.size) {
    if not a[index].is_like(b[index]) { return false }
  }

  true
}

// Whether one side has twins of all but the other's first frames, for long enough to be sure.
fn is_exactly_late(view: View) -> Bool {
  Side.all.any(side => {
    count = view.skipped(side) else return false
    overlap = view.size(side) - count
    overlap >= min(view.size(side.other()), min_twins) or 2 * overlap >= view.window.limits.limit
  })
}

// Finds a steady offset that isn't small, at which the sides have the same changing payloads.
fn offset_of_stretch(view: View, small: Duration) -> Duration? {
  marks = landmarks.find(view).filter(mark => mark.is_changing and mark.offset.abs() >= small)
  var steady = 0
  for index in 1..marks.size {
    if (marks[index].offset - marks[index - 1].offset).abs() <= view.gauge.on_time { steady += 1 }
  }

  if steady <= max_cycle or 2 * steady <= marks.size { return none }
  marks.map(mark => mark.offset).sorted()[marks.size / 2]
}

// The outcomes from the first pair to the last. They stop short if the aligner comes round to a
// small offset, since it has then found the late start by itself.
fn compared(outcomes: [Outcome], small: Duration) -> [Outcome] {
  end = outcomes.find_where(each => each is :matched(pair) and pair.offset().abs() < small)
  before = outcomes[..end else outcomes.size]
  first = before.find_where(each => each is :matched(_)) else return []
  last = before.find_last_where(each => each is :matched(_)) else panic("there's a first pair")
  before[first..last + 1]
}

// Whether the changing payloads disagree, even where the aligner did its best to pair them.
fn disagree(view: View, changing: Map<u32, Size>, outcomes: [Outcome]) -> Bool {
  enough_pairs = min(min_evidence, min(view.size(:a), view.size(:b)).ceil_div(2))
  if outcomes.count(each => each is :matched(_)) < enough_pairs { return true }
  witnesses = witnesses_of(outcomes, view.gauge.on_time).filter(each => changing.has(each.id))

  // Rolling counters agree under many offsets, and all at once, so they can't outvote a denial.
  // Nor can the constant pages of an identifier, so only the values that agreed are counted.
  are_all_rolling = not witnesses.any(each => each.agrees() and each.alike.values.size > max_cycle)
  if are_all_rolling and witnesses.any(each => each.denies()) { return true }
  witnesses.sum(each => if each.agrees() { each.values } else { -each.values }) < 0
}

// How an identifier fared. `frames` and `values` are from the logger that has fewer.
data Witness {
  id: u32,
  frames: Size,
  values: Size,
  // Its pairs whose frames are alike.
  alike: Payloads,
  // How many of those kept the offset of the pair before them.
  steady: Int,
}

// A quarter has to agree, beyond what would by chance, which leaves room for a lot of damage. If a
// few values keep recurring, any frame has an alike one nearby, and one in `values` is on time.
fn Witness.agrees(self) -> Bool {
  if @values == 1 { return 4 * @alike.count > @frames }
  if 4 * @values > @frames { return 4 * @alike.values.size > @values }
  4 * (@steady - @frames / @values) > @frames
}

// It changes for both loggers and never agrees, for longer than damage would explain.
fn Witness.denies(self) -> Bool {
  @values > 1 and @alike.count == 0 and @frames >= min_evidence
}

fn witnesses_of(outcomes: [Outcome], on_time: Duration) -> List<Witness> {
  var frames = [List<read Frame>(), List<read Frame>()], previous: Duration? = none
  var alike = List<read Frame>(), steady = Map<u32, Int>()
  for outcome in outcomes {
    match outcome {
      :only(side, frame) => frames[Int(side)].push(frame)
      :matched(pair) => {
        frames[0].push(pair.a)
        frames[1].push(pair.b)
        step = pair.offset() - (previous else pair.offset())
        previous = pair.offset()
        if pair.a.payload != pair.b.payload { continue }
        alike.push(pair.a)
        if step.abs() <= on_time { steady.increment(pair.a.id) }
      }
    }
  }

  payloads_b = payloads_by_id(frames[1])
  agreed = payloads_by_id(alike)
  payloads_by_id(frames[0]).filter_map((id, a) => {
    b = try payloads_b.get(id)
    Witness {
      id,
      frames: min(a.count, b.count),
      values: min(a.values.size, b.values.size),
      alike: agreed.get(id) else Payloads {},
      steady: steady.get(id) else 0,
    }
  })
}
