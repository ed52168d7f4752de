// Tries an offset on each side's samples, which are its oldest frames in view.
import ./frame { Frame, Side }
import ./gauge { Gauge }
import ./pairing { View }

// How many of a side's oldest frames an offset is tried on.
const max_samples = 32

// How deep a view has to be for other offsets to be tried, if it can get that deep.
pub const min_depth = 2 * max_samples

// These come from the front half of the view, which leaves room for their partners.
pub fn samples(view: View, side: Side) -> List<read Frame> {
  view.first_frames(side, sample_count(view))
}

pub fn sample_count(view: View) -> Size { min(max_samples, view.depth.ceil_div(2)) }

// Whether each side has reached the time of the other's samples.
pub fn overlaps(view: View) -> Bool {
  Side.all.all(side => {
    sample = samples(view, side).last() else return false
    time = view.gauge.time_of(side, sample.time)
    other = side.other()
    for index in 0..view.size(other) {
      if view.window.get(other, index) is not none and view.time_at(other, index) >= time {
        return true
      }
    }

    false
  })
}

// How a side's samples fare under an offset. Each has an alike frame that's on time, or else a
// conflicting one that's on time, or else an alike one that's further off, or none of those.
pub data Fit {
  offset: Duration,
  samples: Size,
  on_time: Size = 0,
  off_time: Size = 0,
  conflicts: Size = 0,
}

fn Fit.agreed(self) -> Int { @on_time + @off_time }
pub fn Fit.points(self) -> Int { 2 * @on_time + @off_time - @conflicts }
pub fn Fit.is_perfect(self) -> Bool { @samples > 0 and @on_time == @samples }

// Under a wrong offset the constant frames may still agree, but counters and readings conflict.
pub fn Fit.is_convincing(self) -> Bool { 2 * @agreed() > @samples and 16 * @conflicts <= @agreed() }

// The margins keep a lucky repeat from moving the clocks.
pub fn Fit.is_far_better_than(self, other: Fit) -> Bool {
  @is_convincing() and @agreed() >= 3 and 4 * (@points() - other.points()) >= 3 * @samples
}

// Either side's samples may be frames that the other dropped, so this takes the better side.
pub fn Fit.of(view: View, offset: Duration) -> Fit {
  shifted = View { ..view, gauge: Gauge { ..view.gauge, offset } }
  Fit.of_side(shifted, :a).or_better(Fit.of_side(shifted, :b))
}

pub fn Fit.or_better(self, other: Fit) -> Fit {
  if @points() >= other.points() { self } else { other }
}

// How one side's samples fare under the view's own offset.
pub fn Fit.of_side(view: View, side: Side) -> Fit {
  frames = samples(view, side)
  var total = Fit { offset: view.gauge.offset, samples: frames.size }
  for frame in frames {
    costs = view.costs(side, frame)
    if costs.any(cost => view.gauge.agrees(cost)) {
      total.on_time += 1
    } else if costs.any(cost => cost.payloads_differ) {
      total.conflicts += 1
    } else if not costs.is_empty() {
      total.off_time += 1
    }
  }

  total
}
