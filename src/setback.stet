// Finds a logger's place again after its clock is set back, as when an adapter reboots.
//
// Its timestamps then say nothing of how many frames it lost, and the window can't show who lost
// them. So if its next frames aren't in the other's window, they're taken to be yet to come.
//
// There are two tests for a clock that's set back, since a mistake costs little in one place and
// much in the other. `is_suspected` only has the search try more offsets, each of which still has
// to fit far better than the one in use, so one early frame will do. `side_set_back` may have the
// other logger's frames given up without end, so it asks for many, and rules out the other
// explanations.
import ./candidates
import ./clocks { LastPair }
import ./frame { Frame, Side }
import ./gauge { Gauge }
import ./pairing { View }
import ./sampling { Fit, samples }
import ./survey { Survey }

// Fewer frames than this may just have stray timestamps.
const min_set_back = 3

// If the frames fit either way, the other logger is taken to have lost no more than this.
const max_lost_by_other = 16

// This many changing payloads don't agree by luck, whatever the first few frames are like.
const min_evidence = 16

// Whether either side's last sample is well before its own frame in the last pair, which no gap
// could explain. The whole tolerance is allowed for.
pub fn is_suspected(view: View, last: LastPair) -> Bool {
  Side.all.any(side => {
    sample = samples(view, side).last() else return false
    sample.time < last.times[Int(side)] - view.gauge.reach
  })
}

// The side whose clock has been set back, if just one has, and the other still has frames.
pub fn side_set_back(view: View, last: LastPair) -> Side? {
  [side] = Side.all.filter(each => all_predate(view, each, last)) else return none
  if samples(view, side.other()).is_empty() { none } else { side }
}

// Whether all of a side's samples predate the last pair, and not for being strays or reordered.
fn all_predate(view: View, side: Side, last: LastPair) -> Bool {
  frames = samples(view, side)
  if frames.size < min_set_back or not frames.all(frame => predates(view, side, frame, last)) {
    return false
  }

  // Frames that come before an empty slot are early only because a pair has overtaken them.
  empty_slots = view.size(side) - view.frames(side).size
  view.first_frames(side, empty_slots).is_empty()
}

// Whether a frame is well before both frames of the last pair, since one of those may be a stray.
// The slack in the tolerance is left out, or a wide one would hide a reboot.
fn predates(view: View, side: Side, frame: Frame, last: LastPair) -> Bool {
  earlier = min(last.times[Int(Side.a)], view.gauge.time_of(:b, last.times[Int(Side.b)]))
  view.gauge.time_of(side, frame.time) < earlier - view.narrowed().gauge.reach
}

// Whether a side's clock is set back partway through its samples, after a few frames that are in
// trouble of their own.
pub fn is_imminent(view: View, last: LastPair) -> Bool {
  Side.all.any(side => {
    [first, .., latest] = samples(view, side) else return false
    other = samples(view, side.other()).last() else return false
    predates(view, side, latest, last)
      and not predates(view, side, first, last)
      and not view.agrees_at(0)
      and view.gauge.time_of(side, first.time) <= view.gauge.time_of(side.other(), other.time)
  })
}

// The offset at which a set-back side rejoins the other, if that's in the front half of the view.
// Further on, too little of the window follows its frames to tell one reading's frames apart.
pub fn rejoining_offset(view: View, side: Side, best: Duration) -> Duration? {
  offset = try offset_turned_up(view, side, best)
  is_near = 2 * lost_by(view, side, offset) <= view.depth or view.is_whole(side.other())
  if is_near { offset } else { none }
}

// The offset at which a side's frames have turned up, if they have. `best` is the one that suits
// the first frames best, though constant ones are enough for that.
fn offset_turned_up(view: View, side: Side, best: Duration) -> Duration? {
  seen = Survey.of(view)
  of_best = seen.agreement_of_changing_ids(side, best)
  is_sound =
    (best != view.gauge.offset or Fit.of(view, best).is_convincing()) and of_best.has_turned_up()
  if is_sound and best == view.gauge.offset { return best }
  if is_sound and lost_by(view, side.other(), best) <= max_lost_by_other { return best }

  for offset in candidates.anywhere(view, is_established: true) {
    if lost_by(view, side.other(), offset) > max_lost_by_other { continue }
    agreement = seen.agreement_of_changing_ids(side, offset)
    if not agreement.has_turned_up() or not agreement.is_unanimous { continue }
    if is_sound and agreement.is_worse_than(of_best) { continue }
    if agreement.agreed >= min_evidence or Fit.of(view.narrowed(), offset).is_convincing() {
      return offset
    }
  }

  if is_sound { best } else { none }
}

// How many of the other's first frames a side lacks, by an offset. A second jump or a gap among its
// samples would make that seem more, so this goes by the better of the first and the last.
fn lost_by(view: View, side: Side, offset: Duration) -> Int {
  gauge = Gauge { ..view.gauge, offset }
  own = samples(view, side).map(frame => gauge.time_of(side, frame.time))
  others = view.frames(side.other()).map(frame => gauge.time_of(side.other(), frame.time))
  min(count_before(others, own[0]), count_before(others, own[own.size - 1]) - (own.size - 1))
}

fn count_before(times: [Duration], end: Duration) -> Int {
  times.find_where(time => time >= end) else times.size
}
