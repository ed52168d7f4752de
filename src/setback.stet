// Finds a logger's place again after its clock is set back, as when an adapter reboots.
//
// Its timestamps then say nothing of how many frames it lost, and the window can't show who lost
// them. So if its next frames aren't in the other's window, they're taken to be yet to come.
import ./candidates
import ./clocks { Basis, LastPair }
import ./frame { Frame, Side }
import ./gauge { Gauge }
import ./pairing { View }
import ./resync
import ./sampling { Fit, samples }
import ./survey { Survey }

// Fewer frames than this may just have stray timestamps.
const min_set_back = 3

// If the frames fit either way, the other logger is taken to have lost no more than this.
const max_lost_by_other = 16

// This many changing payloads don't agree by luck, whatever the first few frames are like.
const min_evidence = 16

pub type Answer =
  // Go on with this offset.
  | offset(Duration)
  // The other logger lost this side's first frames.
  | give_up(Side)

// Does what `resync.search` does, unless just one clock has been set back. Returns none if that
// takes a deeper view.
pub fn search(view: View, basis: Basis) -> Answer? {
  claim if view.depth >= view.window.limits.limit { result is not none }
  claim if basis is :stated { result == :offset(view.gauge.offset) }

  :pair(last) = basis else return :offset(try resync.search(view, basis))
  if Side.all.any(side => is_due(view, side, last)) { return :offset(view.gauge.offset) }
  best = try resync.search(view, basis)
  [side] = Side.all.filter(each => is_set_back(view, each, last)) else return :offset(best)
  if samples(view, side.other()).is_empty() { return :offset(best) }
  if not view.is_deepest() { return none }
  offset = offset_after(view, side, best) else return :give_up(side.other())

  // Further on, too little of the window follows them to tell one reading's frames apart.
  is_near = 2 * lost_by(view, side, offset) <= view.depth or view.is_whole(side.other())
  if is_near { :offset(offset) } else { :give_up(side.other()) }
}

// Whether a frame is well before the last pair, even if one of that pair's timestamps was a stray.
fn is_back(view: View, side: Side, frame: Frame, last: LastPair) -> Bool {
  latest = min(last.times[Int(Side.a)], view.gauge.time_of(:b, last.times[Int(Side.b)]))
  view.gauge.time_of(side, frame.time) < latest - view.narrowed().gauge.reach
}

fn is_set_back(view: View, side: Side, last: LastPair) -> Bool {
  frames = samples(view, side)
  if frames.size < min_set_back or not frames.all(frame => is_back(view, side, frame, last)) {
    return false
  }

  // Frames that come before an empty slot are early only because a pair has overtaken them.
  empty_slots = view.size(side) - view.frames(side).size
  view.first_frames(side, empty_slots).is_empty()
}

// Whether a side's clock is about to be set back, after a few frames that are in trouble of their
// own. A search now would find nothing, and then rest while the frames after those were given up.
fn is_due(view: View, side: Side, last: LastPair) -> Bool {
  [first, .., latest] = samples(view, side) else return false
  other = samples(view, side.other()).last() else return false
  is_back(view, side, latest, last)
    and not is_back(view, side, first, last)
    and not view.agrees_at(0)
    and view.gauge.time_of(side, first.time) <= view.gauge.time_of(side.other(), other.time)
}

// The offset at which a side's frames have turned up, if they have. `best` is the one that suits
// the first frames best, though constant ones are enough for that.
fn offset_after(view: View, side: Side, best: Duration) -> Duration? {
  seen = Survey.of(view)
  of_best = seen.changes(side, best)
  is_sound =
    (best != view.gauge.offset or Fit.of(view, best).is_convincing()) and of_best.have_turned_up()
  if is_sound and best == view.gauge.offset { return best }
  if is_sound and lost_by(view, side.other(), best) <= max_lost_by_other { return best }

  for offset in candidates.anywhere(view, is_established: true) {
    if lost_by(view, side.other(), offset) > max_lost_by_other { continue }
    changes = seen.changes(side, offset)
    if not changes.have_turned_up() or not changes.are_unanimous { continue }
    if is_sound and changes.are_worse_than(of_best) { continue }
    if changes.agreed >= min_evidence or Fit.of(view.narrowed(), offset).is_convincing() {
      return offset
    }
  }

  if is_sound { best } else { none }
}

// How many of the other's first frames a side lacks, by an offset. A second jump or a gap among its
// samples would make that seem more, so this goes by the better of the first and the last.
fn lost_by(view: View, side: Side, offset: Duration) -> Int {
  gauge = Gauge { ..view.gauge, offset }
  own = samples(view, side).map(frame => gauge.time_of(side, frame.time))
  others = view.frames(side.other()).map(frame => gauge.time_of(side.other(), frame.time))
  min(count_before(others, own[0]), count_before(others, own[own.size - 1]) - (own.size - 1))
}

fn count_before(times: [Duration], end: Duration) -> Int {
  times.find_where(time => time >= end) else times.size
}
