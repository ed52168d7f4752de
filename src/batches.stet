// Tells when frames belong together in the order that they came, though their timestamps wander.
//
// A logger that stamps frames in batches puts some of them nearer to a repeat than to their own
// partners. But its frames are like the other's, one for one, and each batch ends on time.
// After a gap they may be alike too, on a bus that repeats, but they stay late.
import ./frame { Frame, Side }
import ./gauge { Tolerance }
import ./likeness
import ./pairing { View }

// How many of the first frames to pair in order, which may be 0. Returns none if that takes a
// deeper view.
pub fn run_length(view: View, tolerance: Tolerance) -> Size? {
  claim if view.depth >= view.window.limits.limit { result is not none }

  lags = lags_in_order(view, tolerance)
  nearest = lags.find_min_by(lag => lag.abs()) else return 0

  // If they're all that's left of both streams, neither has lost any.
  if view.has_both_ends() and Side.all.all(side => lags.size == view.size(side)) {
    return lags.size
  }

  a = Rhythm.of(view.first_frames(:a, lags.size))
  b = Rhythm.of(view.first_frames(:b, lags.size))

  // Only bunched frames show that the offset may have swung from one extreme to the other.
  is_bunched = is_one_tiny(a.shortest, b.shortest)
  if not is_bunched and lags.any(lag => lag.abs() > tolerance) { return 0 }

  // Frames that share a timestamp for just one logger are a batch, whatever comes after them.
  if (a.shortest == 0s) == (b.shortest == 0s) {
    if Side.all.all(side => lags.size < view.size(side)) { return 0 }
    if try is_like_gap(view, lags.size, is_bunched) { return 0 }
  }

  if comes_back(lags, min(a.longest, b.longest), is_bunched) { return nearest + 1 }
  if lags.size == view.depth and not view.is_deepest() { return none }

  // A batch may be longer than the window, or be cut short by the end of its stream.
  if lags.size > 2 and is_one_tiny(a.span, b.span) { lags.size } else { 0 }
}

// How far from the offset in use each pair would be, for as long as the frames are alike.
fn lags_in_order(view: View, tolerance: Tolerance) -> List<Duration> {
  var lags = List<Duration>()
  for index in 0..view.depth {
    a = view.window.get(:a, index) else break
    b = view.window.get(:b, index) else break
    lag = likeness.lag(:a, a, b, view.gauge.offset)

    // Drift is measured from one pair, and the others may be the tolerance to either side of that.
    if not a.is_like(b) or lag.abs() > tolerance * 2 { break }
    lags.push(lag)
  }

  lags
}

// The time that some frames cover, and the least and the most from one of them to the next.
data Rhythm { span: Duration, shortest: Duration, longest: Duration }

fn Rhythm.of(frames: [read Frame]) -> Rhythm {
  (first, last) = bounds(frames.map(frame => frame.time))
  steps = List.filled_by(frames.size - 1, at => (frames[at + 1].time - frames[at].time).abs())
  Rhythm { span: last - first, shortest: steps.min() else 0s, longest: steps.max() else 0s }
}

fn bounds(times: [Duration]) -> (Duration, Duration) {
  (times.min() else panic("there are times"), times.max() else panic("there are times"))
}

fn is_one_tiny(a: Duration, b: Duration) -> Bool { min(a, b) <= max(a, b) / 8 }

// Whether the lags come as near to zero as the end of a batch would bring them: within the time
// between frames, and within their own spread. Either will do if one side's frames are bunched up.
fn comes_back(lags: [Duration], step: Duration, is_bunched: Bool) -> Bool {
  (low, high) = bounds(lags)
  max(low, -high) <= (if is_bunched { max(step, high - low) } else { min(step, high - low) })
}

// Whether most of the later side's first `count` frames are just where the other side has them, as
// they would be if it had lost some. Of bunched frames, it takes three quarters. Returns none if
// that takes a deeper view.
fn is_like_gap(view: View, count: Size, is_bunched: Bool) -> Bool? {
  claim if view.depth >= view.window.limits.limit { result is not none }

  side = if view.time_at(:a, 0) > view.time_at(:b, 0) { Side.a } else { Side.b }
  others = view.frames(side.other())
  times = others.map(other => view.gauge.time_of(side.other(), other.time))
  margin = max(Rhythm.of(view.frames(side)).shortest, Rhythm.of(others).shortest) / 2
  var at = 0, reached = 0, moved = 0, lone = 0
  for index, own in view.first_frames(side, count) {
    time = view.gauge.time_of(side, own.time)
    while at < times.size and times[at] < time - margin { at += 1 }
    if at == times.size { break }
    reached += 1
    if times[at] > time + margin or not others[at].is_like(own) {
      lone += 1
      continue
    }

    // An alike frame that's in the same position says nothing about a gap.
    if at != index { moved += 1 }
    at += 1
  }

  is_informed = 2 * reached >= count or view.is_deepest() or view.is_whole(side.other())
  if is_informed {
    moved > 0 and moved + 1 >= (if is_bunched { 3 } else { 1 }) * lone
  } else {
    none
  }
}
