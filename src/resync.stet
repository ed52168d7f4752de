// Finds the offset between the clocks again, when the frames stop fitting the one that's in use.
//
// A clock that jumps ahead looks like a logger that dropped a run of frames, and a bus repeats
// itself enough for a wrong offset to fit many of them. So a new offset needs good evidence.
import ./candidates
import ./clocks { Basis, LastPair }
import ./frame { Side }
import ./jitter
import ./pairing { View }
import ./sampling { Fit, min_depth, overlaps, sample_count, samples }
import ./survey { Survey }

// Returns the offset to go on with, or none if that takes a deeper view.
pub fn search(view: View, basis: Basis) -> Duration? {
  // The deepest view always gets an answer, so the search never waits for what can't come.
  claim if view.depth >= view.window.limits.limit { result is not none }
  claim if basis is :stated { result == view.gauge.offset }

  if basis is :stated or Side.all.any(side => view.size(side) == 0) { return view.gauge.offset }

  // After a long wait, another offset can only be judged once the earlier logger has caught up.
  if basis is :opening(reading) and reading.is_long_wait() and not overlaps(view) {
    return if view.is_deepest() { view.gauge.offset } else { none }
  }

  // What's treated as a gap has to be tried as a jump, even if it's within the tolerance.
  is_established = basis is :pair(_)
  is_gap = jitter.needs_tolerance(view, is_established) != true
    and not overlaps(view)
    and not view.has_both_ends()
  judged = if is_gap { view.narrowed() } else { view }
  (a, b) = (Fit.of_side(judged, :a), Fit.of_side(judged, :b))
  current = a.or_better(b)
  if current.is_convincing() and 2 * current.on_time > current.samples { return current.offset }

  // A side that ends soon after a gap has too few samples to outweigh the frames that it dropped.
  if a.is_perfect() or b.is_perfect() { return current.offset }

  // While no offset could do far better for the first frames, a deep search would only lead to a
  // rest, in which a jump is missed.
  flawless = Fit { offset: current.offset, samples: current.samples, on_time: current.samples }
  if is_established and not flawless.is_far_better_than(current) { return current.offset }

  is_deepest = view.is_deepest()
  if view.depth < min_depth and not is_deepest { return none }

  // Until the two sides overlap in time, dropped frames would explain everything. They can't
  // overlap any better once both have ended, but a late start accounts for that.
  is_cut_short = match basis {
    :pair(_) => view.has_both_ends()
    :opening(:guess(_)) => Side.all.any(side => view.is_whole(side))
    :opening(:late(_)) | :unknown | :stated => false
  }

  // A side may also pass the time of the other's samples by having a gap there.
  is_refuted = (overlaps(view) or is_cut_short)
    and (2 * current.conflicts > current.samples or not Survey.of(view).shows_only_gaps())
  if not is_refuted and not is_deepest { return none }
  is_back = basis is :pair(last) and has_gone_back(view, last)
  offsets = if is_refuted or is_back {
    candidates.anywhere(view, is_established)
  } else {
    candidates.despite_gap(view, basis)
  }

  var best = current
  for offset in offsets {
    candidate = Fit.of(view, offset)
    if candidate.points() > best.points() { best = candidate }
  }

  // A first offset only has to beat a guess.
  is_accepted = if is_refuted and not is_established {
    best.is_convincing() or (is_deepest and best.points() > 0)
  } else {
    best.is_far_better_than(current)
  }

  if is_accepted {
    return if is_back { best.offset } else { second_opinion(view, best.offset) }
  }

  if is_deepest or current.is_convincing() { current.offset } else { none }
}

// Returns a new offset that suits the first frames, or else the one in use, if they only had a
// moment's trouble. Returns none if it takes a deeper view to tell.
fn second_opinion(view: View, offset: Duration) -> Duration? {
  claim if view.depth >= view.window.limits.limit { result is not none }

  if offset == view.gauge.offset { return offset }
  seen = Survey.of(view)
  if seen.pairs_spare_frames(offset, sample_count(view)) { return offset }
  if not view.is_deepest() { return none }
  if seen.recovers_without(offset) { view.gauge.offset } else { offset }
}

// Whether a side's clock is now well before the last pair, which no gap could explain.
fn has_gone_back(view: View, last: LastPair) -> Bool {
  Side.all.any(side => {
    sample = samples(view, side).last() else return false
    sample.time < last.times[Int(side)] - view.gauge.reach
  })
}
