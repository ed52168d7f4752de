// Judges an offset by all of the frames in view.
//
// A moment's trouble makes the first frames fit the right offset badly, and since a bus repeats
// itself, they may fit a wrong one well. The frames that follow tell the two apart.
import ./frame { Frame, Side }
import ./gauge { Gauge }
import ./likeness { time_across }
import ./pairing { View }

// A working offset may have another gap for each time that this many frames agree.
const frames_per_gap = 128

// The times at which a logger printed each identifier and payload, in rising order.
type Repeats { times: Map<(u32, List<u8>), List<Duration>> }

fn Repeats.of(frames: [read Frame]) -> Repeats {
  var times = Map<(u32, List<u8>), List<Duration>>()
  for frame in frames {
    times.get_or_insert((frame.id, frame.payload), []).push(frame.time)
  }

  for _, edit list in times { list.sort() }
  Repeats { times }
}

fn Repeats.has(self, frame: Frame, time: Duration, margin: Duration) -> Bool {
  times = @times.get((frame.id, frame.payload)) else return false
  next = times.get(times.partition_point(each => each < time - margin)) else return false
  next <= time + margin
}

pub type Survey { gauge: Gauge, frames: [List<read Frame>; 2], repeats: [Repeats; 2] }

pub fn Survey.of(view: View) -> Survey {
  (a, b) = (view.frames(:a), view.frames(:b))

  // A wide tolerance would find a repeat of each frame on time, under any offset.
  Survey {
    gauge: view.gauge.without_slack(),
    repeats: [Repeats.of(a), Repeats.of(b)],
    frames: [a, b],
  }
}

// Whether the other side has an alike frame that's on time.
fn Survey.agrees(self, side: Side, frame: Frame, offset: Duration) -> Bool {
  @repeats[Int(side.other())].has(frame, time_across(side, frame, offset), @gauge.on_time)
}

// Whether the other side goes as far as a frame's time, under the offset in use.
fn Survey.reaches(self, side: Side, frame: Frame) -> Bool {
  last = @frames[Int(side.other())].last() else return false
  time_across(side, frame, @gauge.offset) <= last.time
}

// Whether a frame is on time for some part of the other side.
fn Survey.covers(self, side: Side, frame: Frame, offset: Duration) -> Bool {
  others = @frames[Int(side.other())]
  (some(first), some(last)) = (others.first(), others.last()) else return false
  first.time - @gauge.on_time <= time_across(side, frame, offset) <= last.time + @gauge.on_time
}

// Whether a frame is seen to agree with none, under the offset in use.
fn Survey.is_lone(self, side: Side, frame: Frame) -> Bool {
  @reaches(side, frame) and not @agrees(side, frame, @gauge.offset)
}

// Whether the offset in use calls for no more than a gap in each logger, and the odd lost frame.
// Under a wrong one, the sides keep taking turns to have frames that the other lacks.
pub fn Survey.shows_only_gaps(self) -> Bool {
  // Each frame's time by A's clock, and its side if it's lone.
  var merged = List<(Duration, Side?)>()
  for side in Side.all {
    for frame in @frames[Int(side)] {
      if not @reaches(side, frame) { continue }
      lone = if @agrees(side, frame, @gauge.offset) { none } else { some(side) }
      merged.push((@gauge.time_of(side, frame.time), lone))
    }
  }

  merged.sort_by(each => each.0)
  runs = merged.map(each => each.1).chunks_by(lone => lone)
  gaps = runs.count(run => run[0] is not none)
  agreed = merged.count(each => each.1 is none)

  // If one side is simply before the other, that says nothing for the offset.
  runs.size > 1 and gaps <= 2 + agreed / frames_per_gap
}

// Whether a new offset pairs a quarter of a side's first `count` frames, and takes only lone ones
// for that. After a jump, it does. After damage, it takes frames that agree with others already.
pub fn Survey.pairs_lone_frames(self, offset: Duration, count: Size) -> Bool {
  Side.all.any(side => {
    lone = Repeats.of(@frames[Int(side.other())].filter(frame => @is_lone(side.other(), frame)))
    samples = @frames[Int(side)].first_items(count)
    paired = samples
      .filter(frame => @is_lone(side, frame))
      .count(frame => lone.has(frame, time_across(side, frame, offset), @gauge.on_time))
    4 * paired >= samples.size
  })
}

// Whether the later half of a side agrees under the offset in use, and no better under a new one.
pub fn Survey.recovers_without(self, offset: Duration) -> Bool {
  Side.all.any(side => {
    frames = @frames[Int(side)]
    var agreed = 0, gained = 0, lost = 0
    for frame in frames[frames.size / 2..] {
      if not @covers(side, frame, @gauge.offset) or not @covers(side, frame, offset) { continue }
      (before, after) = (@agrees(side, frame, @gauge.offset), @agrees(side, frame, offset))
      if before { agreed += 1 }
      if after and not before { gained += 1 }
      if before and not after { lost += 1 }
    }

    // Scattered flaws make any two offsets gain and lose about as many.
    agreed > 0 and gained <= 2 * lost
  })
}

// How far the other side bears out the frames of some identifiers.
pub data Agreement {
  ids: Int = 0,
  // How many of their frames the other side covers, and how many of those it agrees with.
  covered: Int = 0,
  agreed: Int = 0,
  // Whether it agrees with three quarters of them, for each identifier.
  is_unanimous: Bool = true,
}

// Constant frames agree under many offsets, so this counts only identifiers whose payloads change.
pub fn Survey.agreement_of_changing_ids(self, side: Side, offset: Duration) -> Agreement {
  var total = Agreement {}
  for _, frames in @frames[Int(side)].group_by(frame => frame.id) {
    if frames.all(frame => frame.is_like(frames[0])) { continue }
    agreed = frames.count(frame => @agrees(side, frame, offset))
    covered = max(agreed, frames.count(frame => @covers(side, frame, offset)))
    total.ids += 1
    total.covered += covered
    total.agreed += agreed
    if 4 * agreed < 3 * covered { total.is_unanimous = false }
  }

  total
}

// Whether any changing payload is where it should be, if there are any.
pub fn Agreement.has_turned_up(self) -> Bool { @agreed > 0 or @ids == 0 }

// Whether a smaller share agrees, by more than the odd flaw would explain.
pub fn Agreement.is_worse_than(self, other: Agreement) -> Bool { @percent() < other.percent() - 2 }

fn Agreement.percent(self) -> Int {
  if @covered == 0 { 100 } else { 100 * @agreed / @covered }
}
