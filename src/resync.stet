// Finds the offset between the clocks again, when the frames stop fitting the one that's in use.
//
// A clock that jumps ahead looks like a logger that dropped a run of frames, and a bus repeats
// itself enough for a wrong offset to fit many of them. So a new offset needs good evidence.
import ./candidates
import ./clocks { Basis, LastPair }
import ./frame { Side }
import ./jitter
import ./opening { Reading }
import ./pairing { View }
import ./sampling { Fit, min_depth, overlaps, sample_count }
import ./setback
import ./survey { Survey }

pub type Answer =
  // Go on with this offset, which may be the one in use.
  | offset(Duration)
  // The other logger lost this side's first frames.
  | give_up(Side)

// Returns how to go on, or none if that takes a deeper view.
pub fn search(view: View, basis: Basis) -> Answer? {
  // The deepest view always gets an answer, so the search never waits for what can't come.
  claim if view.depth >= view.window.limits.limit { result is not none }
  claim if basis is :stated { result == :offset(view.gauge.offset) }

  if Side.all.any(side => view.size(side) == 0) { return :offset(view.gauge.offset) }
  match basis {
    :unknown | :stated => :offset(view.gauge.offset)
    :opening(reading) => :offset(try first_offset(view, reading))
    :pair(last) => search_after_pair(view, last)
  }
}

// Only a pair gives a time that a clock can be set back from, and that's the one case in which
// frames are given up without an offset to show that they were lost.
fn search_after_pair(view: View, last: LastPair) -> Answer? {
  claim if view.depth >= view.window.limits.limit { result is not none }

  // A search now would find nothing, and then rest while the set-back frames were given up.
  if setback.is_imminent(view, last) { return :offset(view.gauge.offset) }
  best = try next_offset(view, last)
  side = setback.side_set_back(view, last) else return :offset(best)
  if not view.is_deepest() { return none }
  offset = setback.rejoining_offset(view, side, best) else return :give_up(side.other())
  :offset(offset)
}

// The offset to go on with, before any pair has borne out the one in use. Returns none if that
// takes a deeper view.
fn first_offset(view: View, reading: Reading) -> Duration? {
  claim if view.depth >= view.window.limits.limit { result is not none }

  // After a long wait, another offset can only be judged once the earlier logger has caught up.
  if reading.is_long_wait() and not overlaps(view) {
    return if view.is_deepest() { view.gauge.offset } else { none }
  }

  current = doubtful_fit(view, is_established: false) else return view.gauge.offset

  // A side may end before the two overlap, but a late start accounts for that.
  is_cut_short = reading is :guess(_) and Side.all.any(side => view.is_whole(side))
  is_refuted = try refutes(view, current, is_cut_short)
  offsets = if is_refuted {
    candidates.anywhere(view, is_established: false)
  } else {
    candidates.despite_gap(view, last: none)
  }

  // Once the guess is refuted, a first offset has nothing to beat.
  best = best_fit(view, current, offsets)
  is_accepted = if is_refuted {
    best.is_convincing() or (view.is_deepest() and best.points() > 0)
  } else {
    best.is_far_better_than(current)
  }

  if is_accepted { second_opinion(view, best.offset) } else { keep(view, current) }
}

// The offset to go on with, when the one in use has given pairs. Returns none if that takes a
// deeper view.
fn next_offset(view: View, last: LastPair) -> Duration? {
  claim if view.depth >= view.window.limits.limit { result is not none }

  current = doubtful_fit(view, is_established: true) else return view.gauge.offset

  // While no offset could do far better for the first frames, a deep search would only lead to a
  // rest, in which a jump is missed.
  flawless = Fit { offset: current.offset, samples: current.samples, on_time: current.samples }
  if not flawless.is_far_better_than(current) { return current.offset }

  is_refuted = try refutes(view, current, is_cut_short: view.has_both_ends())
  rules_out_gap = setback.is_suspected(view, last)
  offsets = if is_refuted or rules_out_gap {
    candidates.anywhere(view, is_established: true)
  } else {
    candidates.despite_gap(view, last)
  }

  best = best_fit(view, current, offsets)
  if not best.is_far_better_than(current) { return keep(view, current) }
  if rules_out_gap { best.offset } else { second_opinion(view, best.offset) }
}

// How the offset in use fits the first frames, unless that's too well to look for another.
fn doubtful_fit(view: View, is_established: Bool) -> Fit? {
  // What's treated as a gap has to be tried as a jump, even if it's within the tolerance.
  is_gap = jitter.needs_tolerance(view, is_established) != true
    and not overlaps(view)
    and not view.has_both_ends()
  judged = if is_gap { view.narrowed() } else { view }
  (a, b) = (Fit.of_side(judged, :a), Fit.of_side(judged, :b))
  current = a.or_better(b)
  if current.is_convincing() and 2 * current.on_time > current.samples { return none }

  // A side that ends soon after a gap has too few samples to outweigh the frames that it dropped.
  if a.is_perfect() or b.is_perfect() { none } else { current }
}

// Whether the view shows more wrong with the offset in use than lost frames would explain. Only the
// deepest view can say that it doesn't, so a shallower one returns none for that.
fn refutes(view: View, current: Fit, is_cut_short: Bool) -> Bool? {
  claim if view.depth >= view.window.limits.limit { result is not none }

  if view.depth < min_depth and not view.is_deepest() { return none }

  // Until the two sides overlap in time, dropped frames would explain everything, unless they're
  // cut short and never will. A side may also pass the time of the other's samples by having a gap
  // there.
  is_refuted = (overlaps(view) or is_cut_short)
    and (2 * current.conflicts > current.samples or not Survey.of(view).shows_only_gaps())
  if is_refuted or view.is_deepest() { is_refuted } else { none }
}

// The earliest wins a tie, starting with the offset in use.
fn best_fit(view: View, current: Fit, offsets: [Duration]) -> Fit {
  var best = current
  for offset in offsets { best = best.or_better(Fit.of(view, offset)) }
  best
}

// Returns the offset in use, or none if it fits poorly and a deeper view may show a better one.
fn keep(view: View, current: Fit) -> Duration? {
  if view.is_deepest() or current.is_convincing() { current.offset } else { none }
}

// Returns a new offset that suits the first frames, or else the one in use, if they only had a
// moment's trouble. Returns none if it takes a deeper view to tell.
fn second_opinion(view: View, offset: Duration) -> Duration? {
  claim if view.depth >= view.window.limits.limit { result is not none }

  if offset == view.gauge.offset { return offset }
  seen = Survey.of(view)
  if seen.pairs_lone_frames(offset, sample_count(view)) { return offset }
  if not view.is_deepest() { return none }
  if seen.recovers_without(offset) { view.gauge.offset } else { offset }
}
