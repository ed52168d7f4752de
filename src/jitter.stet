// Tells when the timestamps need all of the tolerance.
//
// A tolerance may cover many repeats of a frame. Around a gap, a lost frame would then take one of
// those for its partner. So what's beyond the time between frames is only used if it's called for.
import ./frame { Frame, Side }
import ./gauge { Tolerance }
import ./pairing { View }

// How many of the later side's first frames are looked at.
const max_samples = 8

// How many of those may be damaged or lost, and the stream still be seen to carry on.
const max_flaws = 2

// The jitter to allow for, after a pair whose offset is `step` away from that of the one before.
// It's a few times the largest recent step, leaving out those that are reported as drift.
pub fn after_step(jitter: Duration, step: Duration, tolerance: Tolerance) -> Duration {
  faded = jitter - jitter / 8
  if step.abs() <= tolerance { max(faded, step.abs() * 4) } else { faded }
}

// Whether the first frames call for the whole tolerance, or else are explained by frames that were
// lost. Returns none if that takes a deeper view. `is_established` says that there has been a pair.
pub fn needs_tolerance(view: View, is_established: Bool) -> Bool? {
  claim if view.depth >= view.window.limits.limit { result is not none }

  narrow = view.narrowed()
  if view.gauge.slack == 0s or narrow.agrees_at(0) { return true }
  start_a = first_index(view, :a) else return true
  start_b = first_index(view, :b) else return true

  // The side whose first frame is later is the one that may have lost some.
  apart = view.time_at(:b, start_b) - view.time_at(:a, start_a)
  (side, start) = if apart < 0s { (Side.a, start_a) } else { (Side.b, start_b) }
  other = side.other()
  samples = view.first_frames(side, start + max_samples)
  end = latest_time(view, other)
  reached = samples.filter(frame => view.gauge.time_of(side, frame.time) <= end)

  // If it did, its frames are just where the other side has them.
  lone = reached.count(frame => is_lone(narrow, side, frame))
  is_first_lone = (view.time_at(side, start) <= end or view.is_whole(other))
    and is_lone(narrow, side, samples[0])
    and not is_damaged(narrow, side, samples[0], reached)
  if is_first_lone or 2 * lone >= samples.size {
    // They're lone too if the other side lost them in its turn, but then they aren't in place.
    near = view.first_frames(other, start + max_samples + view.window.limits.reorder)
    flaws = samples.count(own => not near.any(each => each.is_like(own)))
    if flaws <= max_flaws or not is_established { return true }
  }

  is_informed = reached.size == samples.size or apart.abs() > view.gauge.reach
  if is_informed or view.is_whole(other) or view.is_deepest() { false } else { none }
}

fn first_index(view: View, side: Side) -> Size? {
  for index in 0..view.size(side) {
    if view.window.get(side, index) is not none { return index }
  }

  none
}

// How far a side that has frames in view has got, by A's clock.
fn latest_time(view: View, side: Side) -> Duration {
  var latest: Duration? = none
  for index in 0..view.size(side) {
    if view.window.get(side, index) is none { continue }
    time = view.time_at(side, index)
    latest = max(time, latest else time)
  }

  latest else panic("the side has a frame")
}

// Whether no frame that's like `own` is within the gauge's reach.
fn is_lone(view: View, side: Side, own: Frame) -> Bool {
  view.costs(side, own).all(cost => cost.payloads_differ)
}

fn has_agreeing_frame(view: View, side: Side, own: Frame) -> Bool {
  view.costs(side, own).any(cost => view.gauge.agrees(cost))
}

// Whether a differing frame is on time for `own`, and agrees with no other. That may be chance,
// unless its neighbors are on time too.
fn is_damaged(view: View, side: Side, own: Frame, neighbors: [read Frame]) -> Bool {
  on_time = neighbors.count(frame => has_agreeing_frame(view, side, frame))
  2 * (on_time + 1) > neighbors.size and view.frames(side.other()).any(other => {
    view.gauge.cost(side, own, other) is not none
      and not has_agreeing_frame(view, side.other(), other)
  })
}
