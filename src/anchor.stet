// Keeps a stretch of trouble from costing the frames that come after it.
//
// What's left of a stretch may fit a wrong offset well enough to move the one in use. So this
// remembers the offset from before, and steps in when a move would part frames that are twins
// by that offset.
import ./frame { Side }
import ./likeness { are_twins, are_twins_or_empty, time_across }
import ./pairing { Move }
import ./window { Window }

pub type Anchor {
  // It's none for a while after it has been shown not to hold.
  offset: Duration?,
  moves_since_twins: Size = 0,
  // How many of each side's first slots are left of a stretch that twins are known to follow.
  stretch: [Size; 2]? = none,
}

// Whether there's no stretch, and no offset but this one to go back to.
pub spec fn Anchor.rests_at(self, offset: Duration) -> Bool {
  @stretch is none and @keeps_to(offset)
}

pub spec fn Anchor.keeps_to(self, offset: Duration) -> Bool { @offset is none or @offset == offset }

pub fn Anchor.new(offset: Duration?) -> Anchor { Anchor { offset } }

// The move to make, and the offset to go back to, if a stretch has just ended.
pub data Ruling { move: Move, offset: Duration? = none }

// Reviews a move by the first `depth` slots, or if need be by a full window. Returns none if those
// have yet to arrive.
pub fn Anchor.review(edit self, window: Window, depth: Size, move: Move) -> Ruling? {
  proved require move.is_allowed(window) and depth <= window.limits.limit
  claim if result is none { not window.shows(window.limits.limit) } else { window.shows(depth) }
  claim @offset is none or @offset == old @offset

  // It only ever overrules a move by giving up on a frame, or by pairing twins.
  claim if result is some(ruling) {
    ruling.move.is_allowed(window)
      and if ruling.offset is some(offset) {
        old @offset == offset and ruling.move == :pair(0, 0) and window.starts_with_twins(offset)
      } else {
        ruling.move == move or ruling.move is :give_up(_)
      }
  }

  // Outside a stretch, it lets twins be paired.
  spec is_twins = (old @offset) is not some(offset) or window.starts_with_twins(offset)
  claim if old @stretch is none and move == :pair(0, 0) and is_twins and result is some(ruling) {
    ruling == Ruling { move }
  }

  claim if old @stretch is none and move == :pair(0, 0) and is_twins { @stretch is none }

  if not window.shows(depth) { return none }
  offset = @offset else return Ruling { move }
  if @stretch is none {
    if not may_part_twins(window, depth, move, offset) { return Ruling { move } }
    if not window.shows(window.limits.limit) { return none }
    @stretch = find_stretch(window, offset)
  }

  stretch = @stretch else {
    @offset = none
    return Ruling { move }
  }

  if stretch != [0, 0] { return Ruling { move: confined(window, move, stretch) } }
  @stretch = none
  if are_twins(window, :a, 0, 0, offset) {
    Ruling { move: :pair(0, 0), offset }
  } else {
    Ruling { move }
  }
}

// Notes a move that freed these slots, and may have paired alike frames at some offset.
pub fn Anchor.note(edit self, freed: [Size; 2], paired_at: Duration?) {
  if edit @stretch is some(left) {
    for index in 0..2 { left[index] = max(left[index] - freed[index], 0) }
  } else if paired_at is not none and paired_at == @offset {
    @moves_since_twins = 0
  } else {
    @moves_since_twins += 1
  }
}

// A stretch takes no more than a window of moves. After more with no twins, the clocks have moved.
pub fn Anchor.is_stale(self, window: Window) -> Bool { @moves_since_twins > window.limits.limit }

// Timestamps only tell frames apart if they rise, so this leaves other streams alone.
fn may_part_twins(window: Window, depth: Size, move: Move, offset: Duration) -> Bool {
  takes_twin = match move {
    :pair(index_a, index_b) => not are_twins(window, :a, index_a, index_b, offset)
      and (may_have_twin(window, depth, :a, index_a, offset)
        or may_have_twin(window, depth, :b, index_b, offset))
    :give_up(side) => may_have_twin(window, depth, side, 0, offset)
  }

  takes_twin and Side.all.all(side => is_rising(window, depth, side))
}

// Whether a frame's twin is in the other side's first `depth` slots, or could be beyond them.
fn may_have_twin(window: Window, depth: Size, side: Side, index: Size, offset: Duration) -> Bool {
  own = window.get(side, index) else panic("a move takes a frame")
  due = time_across(side, own, offset)
  for at in 0..min(depth, window.size(side.other())) {
    other = window.get(side.other(), at) else continue
    if other.time >= due { return are_twins(window, side, index, at, offset) }
  }

  window.size(side.other()) >= depth
}

fn is_rising(window: Window, depth: Size, side: Side) -> Bool {
  var latest: Duration? = none
  for index in 0..min(depth, window.size(side)) {
    frame = window.get(side, index) else continue
    if latest is some(time) and frame.time <= time { return false }
    latest = frame.time
  }

  true
}

// How many of each side's slots come before a run of twins that lasts as far as a full window
// shows. That has to be half a window long, unless both loggers end with it.
fn find_stretch(window: Window, offset: Duration) -> [Size; 2]? {
  ends = try last_twins(window, offset)
  var [a, b] = ends
  while a > 0 and b > 0 and are_twins_or_empty(window, :a, a - 1, b - 1, offset) {
    a -= 1
    b -= 1
  }

  ends_both =
    Side.all.all(side => ends[Int(side)] == window.size(side) and not window.is_full(side))
  if ends_both or ends[0] - a >= window.limits.limit / 2 { [a, b] } else { none }
}

// How many of each side's slots go up to the last frame of one side, and its twin.
fn last_twins(window: Window, offset: Duration) -> [Size; 2]? {
  for side in Side.all {
    size = window.size(side)
    last = try Size.of(size - 1)
    for index in 0..window.size(side.other()) {
      if are_twins(window, side, last, index, offset) {
        return if side is :a { [size, index + 1] } else { [index + 1, size] }
      }
    }
  }

  none
}

// Keeps a move from reaching past a stretch, by giving up on one of the stretch's frames instead.
fn confined(window: Window, move: Move, stretch: [Size; 2]) -> Move {
  proved require move.is_allowed(window)
  claim result.is_allowed(window) and (result == move or result is :give_up(_))

  is_inside = match move {
    :pair(index_a, index_b) => index_a < stretch[0] and index_b < stretch[1]
    :give_up(side) => stretch[Int(side)] > 0
  }

  if is_inside { return move }
  for side in Side.all {
    if stretch[Int(side)] > 0 and window.get(side, 0) is not none { return :give_up(side) }
  }

  move
}
