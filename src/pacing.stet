// Paces the searches for an offset. A search may look at a whole window, so it's followed by a rest
// that's in step with how deep it went. That keeps the cost for each frame the same in any size of
// window.
import ./frame { Side }
import ./resync { Answer }

// A search that goes no deeper than this is cheap enough to make before every move.
const cheap_depth = 32

// The rest lasts one move for each time that a search went this many frames deeper than that.
const depth_per_move = 8

// The rest is shorter after a jump, which may be the first of two.
const depth_per_move_after_jump = 64

pub type Pacing {
  // How deep an unfinished search has got, while it waits for more frames.
  pub readonly depth: Size = 0,
  // How many moves to make before the next search, counting the one that the last search was for.
  moves_until_search: Size = 0,
  // The side whose frames are given up until then, if the last search said that they were lost.
  pub readonly giving_up: Side? = none,
}

pub fn Pacing.new() -> Pacing { Pacing {} }
pub fn Pacing.is_resting(self) -> Bool { @moves_until_search > 0 }

// Has the next search begin at this depth.
pub fn Pacing.resume_at(edit self, depth: Size) { @depth = depth }

// Begins the rest after a search that got its answer at `depth`. `offset` is the one it began with.
pub fn Pacing.rest_after(edit self, answer: Answer, depth: Size, offset: Duration) {
  is_jump = answer is :offset(found) and found != offset
  divisor = if is_jump { depth_per_move_after_jump } else { depth_per_move }
  @depth = 0
  @moves_until_search = 1 + max(depth - cheap_depth, 0) / divisor
  if answer is :give_up(side) { @giving_up = side }
}

pub fn Pacing.note_move(edit self) {
  if @moves_until_search > 0 { @moves_until_search -= 1 }
  if @moves_until_search == 0 { @giving_up = none }
}
