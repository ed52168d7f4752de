// Suggests the offsets for a search to try.
import ./clocks { LastPair }
import ./frame { Side }
import ./landmarks { Landmark }
import ./opening
import ./pairing { View }

// How many offsets to try, of each kind.
const max_candidates = 8

// It takes this many frames that don't repeat to overrule an offset that has given pairs.
const min_varied = 256

// How many frames a logger may lose as its clock jumps ahead, and that not be taken for a gap.
const max_lost_in_jump = 32

// The offsets to try, if the first frames may be anywhere on the other side.
pub fn anywhere(view: View, is_established: Bool) -> List<Duration> {
  offsets_of(landmarks.find(view, is_established)) + offsets_of_first_frames(view)
}

fn offsets_of(marks: [Landmark]) -> List<Duration> {
  marks.first_items(max_candidates).map(mark => mark.offset)
}

// The offsets to try, if a gap would explain the first frames too. Constant frames look the same
// after a gap as after a jump, so this goes by changing ones, unless the traffic hardly repeats at
// all.
pub fn despite_gap(view: View, last: LastPair?) -> List<Duration> {
  marks = landmarks.find(view, is_established: last is not none)
  is_varied = 2 * marks.size > view.size(:a) and (marks.size >= min_varied or last is none)
  telling = marks.filter(mark => mark.is_changing or is_varied)
  pair = last else return offsets_of(telling)
  offsets_of(telling.filter(mark => shows_jump(mark, pair, view.gauge.offset)))
}

// A counter may wrap during a gap, and so make a landmark of two frames that are whole turns apart.
// But a jump leaves the frames where they were, and a gap is presumed no longer than a late start.
fn shows_jump(mark: Landmark, last: LastPair, old_offset: Duration) -> Bool {
  lost = mark.shift + last.given_up[Int(Side.b)] - last.given_up[Int(Side.a)]
  lost.abs() <= max_lost_in_jump or (mark.offset - old_offset).abs() > opening.max_late_start
}

// If everything repeats, the likeliest partner for a frame is the first one like it.
fn offsets_of_first_frames(view: View) -> List<Duration> {
  var offsets = List<Duration>()
  for side in Side.all {
    others = view.frames(side.other())
    for own in view.first_frames(side, max_candidates / 2) {
      other = others.first_where(each => each.is_like(own)) else continue
      offsets.push(if side is :a { other.time - own.time } else { own.time - other.time })
    }
  }

  offsets
}
