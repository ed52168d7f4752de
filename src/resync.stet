// Finds the offset between the clocks again, when the frames stop fitting the one that's in use.
//
// A clock that jumps ahead looks like a logger that dropped a run of frames, and a bus repeats
// itself enough for a wrong offset to fit many of them. So a new offset needs good evidence.
import ./clocks { Basis, LastPair }
import ./frame { Frame, Side }
import ./gauge { Gauge }
import ./jitter
import ./opening
import ./pairing { View }
import ./survey { Survey }

// How many of a side's oldest frames an offset is tried on.
const max_samples = 32

// How deep a view has to be for other offsets to be tried, if it can get that deep.
pub const min_depth = 2 * max_samples

// How many offsets to try, of each kind.
const max_candidates = 8

// How many frames a logger may lose as its clock jumps ahead, and that not be taken for a gap.
const max_lost_in_jump = 32

// Returns the offset to go on with, or none if that takes a deeper view.
pub fn search(view: View, basis: Basis) -> Duration? {
  // The deepest view always gets an answer, so the search never waits for what can't come.
  claim if view.depth >= view.window.limits.limit { result is not none }
  claim if basis is :stated { result == view.gauge.offset }

  if basis is :stated or Side.all.any(side => view.size(side) == 0) { return view.gauge.offset }

  // After a long wait, another offset can only be judged once the earlier logger has caught up.
  if basis is :opening(reading) and reading.is_long_wait() and not overlaps(view) {
    return if view.is_deepest() { view.gauge.offset } else { none }
  }

  // What's treated as a gap has to be tried as a jump, even if it's within the tolerance.
  is_established = basis is :pair(_)
  is_gap = jitter.needs_tolerance(view, is_established) != true
    and not overlaps(view)
    and not view.has_both_ends()
  judged = if is_gap { view.narrowed() } else { view }
  (a, b) = (fit_of_side(judged, :a), fit_of_side(judged, :b))
  current = better(a, b)
  if current.is_convincing() and 2 * current.on_time > current.samples { return current.offset }

  // A side that ends soon after a gap has too few samples to outweigh the frames that it dropped.
  if a.is_perfect() or b.is_perfect() { return current.offset }

  // While no offset could do far better for the first frames, a deep search would only lead to a
  // rest, in which a jump is missed.
  flawless = Fit { offset: current.offset, samples: current.samples, on_time: current.samples }
  if is_established and not flawless.is_far_better_than(current) { return current.offset }

  is_deepest = view.is_deepest()
  if view.depth < min_depth and not is_deepest { return none }

  // Until the two sides overlap in time, dropped frames would explain everything. They can't
  // overlap any better once both have ended, but a late start accounts for that.
  is_cut_short = match basis {
    :pair(_) => view.has_both_ends()
    :opening(:guess(_)) => Side.all.any(side => view.is_whole(side))
    :opening(:late(_)) | :unknown | :stated => false
  }

  // A side may also pass the time of the other's samples by having a gap there.
  is_refuted = (overlaps(view) or is_cut_short)
    and (2 * current.conflicts > current.samples or not Survey.of(view).shows_only_gaps())
  if not is_refuted and not is_deepest { return none }
  is_back = basis is :pair(last) and has_gone_back(view, last)
  offsets = if is_refuted or is_back {
    candidates(view, is_established)
  } else {
    offsets_despite_gap(view, basis)
  }

  var best = current
  for offset in offsets {
    candidate = fit(view, offset)
    if candidate.points() > best.points() { best = candidate }
  }

  // A first offset only has to beat a guess.
  is_accepted = if is_refuted and not is_established {
    best.is_convincing() or (is_deepest and best.points() > 0)
  } else {
    best.is_far_better_than(current)
  }

  if is_accepted {
    return if is_back { best.offset } else { second_opinion(view, best.offset) }
  }

  if is_deepest or current.is_convincing() { current.offset } else { none }
}

// Returns a new offset that suits the first frames, or else the one in use, if they only had a
// moment's trouble. Returns none if it takes a deeper view to tell.
fn second_opinion(view: View, offset: Duration) -> Duration? {
  claim if view.depth >= view.window.limits.limit { result is not none }

  if offset == view.gauge.offset { return offset }
  seen = Survey.of(view)
  if seen.pairs_spare_frames(offset, sample_count(view)) { return offset }
  if not view.is_deepest() { return none }
  if seen.recovers_without(offset) { view.gauge.offset } else { offset }
}

// How a side's samples fare under an offset. Each has an identical frame that's on time, or else a
// conflicting one that's on time, or else an identical one that's further off, or none of those.
data Fit {
  offset: Duration,
  samples: Size,
  on_time: Size = 0,
  off_time: Size = 0,
  conflicts: Size = 0,
}

fn Fit.agreed(self) -> Int { @on_time + @off_time }
fn Fit.points(self) -> Int { 2 * @on_time + @off_time - @conflicts }
fn Fit.is_perfect(self) -> Bool { @samples > 0 and @on_time == @samples }

// Under a wrong offset the constant frames may still agree, but counters and readings conflict.
fn Fit.is_convincing(self) -> Bool { 2 * @agreed() > @samples and 16 * @conflicts <= @agreed() }

// The margins keep a lucky repeat from moving the clocks.
fn Fit.is_far_better_than(self, other: Fit) -> Bool {
  @is_convincing() and @agreed() >= 3 and 4 * (@points() - other.points()) >= 3 * @samples
}

// Either side's samples may be frames that the other dropped, so this takes the better side.
fn fit(view: View, offset: Duration) -> Fit {
  shifted = View { ..view, gauge: Gauge { ..view.gauge, offset } }
  better(fit_of_side(shifted, :a), fit_of_side(shifted, :b))
}

pub fn is_convincing(view: View, offset: Duration) -> Bool { fit(view, offset).is_convincing() }

fn better(a: Fit, b: Fit) -> Fit {
  if a.points() >= b.points() { a } else { b }
}

fn fit_of_side(view: View, side: Side) -> Fit {
  frames = samples(view, side)
  var total = Fit { offset: view.gauge.offset, samples: frames.size }
  for frame in frames {
    costs = view.costs(side, frame)
    if costs.any(cost => view.gauge.agrees(cost)) {
      total.on_time += 1
    } else if costs.any(cost => cost.payloads_differ) {
      total.conflicts += 1
    } else if not costs.is_empty() {
      total.off_time += 1
    }
  }

  total
}

// These come from the front half of the view, which leaves room for their partners.
pub fn samples(view: View, side: Side) -> List<read Frame> {
  view.first_frames(side, sample_count(view))
}

fn sample_count(view: View) -> Size { min(max_samples, view.depth.ceil_div(2)) }

// Whether each side has reached the time of the other's samples.
fn overlaps(view: View) -> Bool {
  Side.all.all(side => {
    sample = samples(view, side).last() else return false
    time = view.gauge.time_of(side, sample.time)
    other = side.other()
    for index in 0..view.size(other) {
      if view.window.get(other, index) is not none and view.time_at(other, index) >= time {
        return true
      }
    }

    false
  })
}

// Whether a side's clock is now well before the last pair, which no gap could explain.
fn has_gone_back(view: View, last: LastPair) -> Bool {
  Side.all.any(side => {
    sample = samples(view, side).last() else return false
    sample.time < last.times[Int(side)] - view.gauge.reach
  })
}

// A frame that each side has just once, which is probably the same frame. If its identifier also
// comes with other payloads, it isn't merely a constant frame with a long period. `shift` is how
// many more frames come before it on B's side than on A's.
pub data Landmark { offset: Duration, shift: Int, is_changing: Bool }

// Once frames have been paired, a reading that lasts for a run of frames marks the one at which it
// changed. Openings may be an hour apart, where too many such readings would agree by chance.
pub fn landmarks(view: View, is_established: Bool = false) -> List<Landmark> {
  (a, b) = (view.frames(:a), view.frames(:b))
  var counts = Map<u32, Int>()
  for frame in a { counts.increment(frame.id) }

  indexes_b = unique_indexes(b, skips_held: is_established)
  unique_indexes(a, skips_held: is_established).filter_map((content, index) => {
    (index_a, index_b) = (try index, try (try indexes_b.get(content)))
    Landmark {
      offset: b[index_b].time - a[index_a].time,
      shift: index_b - index_a,
      is_changing: counts[content.0] > 1,
    }
  })
}

// The index of each identifier and payload, or none if it's there more than once. A payload is
// held if its identifier was seen to change to it, and hasn't changed since. Such an identifier's
// first frame marks nothing, since it may be the last of a reading.
fn unique_indexes(frames: [read Frame], skips_held: Bool) -> Map<(u32, List<u8>), Size?> {
  var indexes = Map<(u32, List<u8>), Size?>()
  var first = Map<u32, Size>(), latest = Map<u32, Size>(), has_changed = Set<u32>()
  for index, frame in frames {
    if skips_held {
      start = first.get_or_insert(frame.id, index)
      is_same = frames[latest.get_or_insert(frame.id, index)].payload == frame.payload
      if is_same and has_changed.has(frame.id) {
        indexes[(frame.id, frames[start].payload)] = none
        continue
      }

      if not is_same { has_changed.add(frame.id) }
      latest[frame.id] = index
    }

    content = (frame.id, frame.payload)
    indexes[content] = if indexes.has(content) { none } else { index }
  }

  indexes
}

// The offsets to try, if the first frames may be anywhere on the other side.
pub fn candidates(view: View, is_established: Bool) -> List<Duration> {
  offsets_of(landmarks(view, is_established)) + offsets_of_first_frames(view)
}

fn offsets_of(marks: [Landmark]) -> List<Duration> {
  marks.first_items(max_candidates).map(mark => mark.offset)
}

// Constant frames look the same after a gap as after a jump, so this goes by changing ones, unless
// the traffic hardly repeats at all. It takes a long stretch of that to overrule a working offset.
fn offsets_despite_gap(view: View, basis: Basis) -> List<Duration> {
  marks = landmarks(view, is_established: basis is :pair(_))
  is_varied = 2 * marks.size > view.size(:a) and (marks.size >= 256 or basis is :opening(_))
  telling = marks.filter(mark => mark.is_changing or is_varied)
  :pair(last) = basis else return offsets_of(telling)
  offsets_of(telling.filter(mark => mark.shows_jump(last, view.gauge.offset)))
}

// A counter may wrap during a gap, and so make a landmark of two frames that are whole turns apart.
// But a jump leaves the frames where they were, and a gap is presumed no longer than a late start.
fn Landmark.shows_jump(self, last: LastPair, old_offset: Duration) -> Bool {
  lost = @shift + last.given_up[Int(Side.b)] - last.given_up[Int(Side.a)]
  lost.abs() <= max_lost_in_jump or (@offset - old_offset).abs() > opening.max_late_start
}

// If everything repeats, the likeliest partner for a frame is the first one like it.
fn offsets_of_first_frames(view: View) -> List<Duration> {
  var offsets = List<Duration>()
  for side in Side.all {
    others = view.frames(side.other())
    for own in view.first_frames(side, max_candidates / 2) {
      other = others.first_where(each => each.is_like(own)) else continue
      offsets.push(if side is :a { other.time - own.time } else { own.time - other.time })
    }
  }

  offsets
}
