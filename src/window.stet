// The frames that are being aligned. This module has the rules that every alignment keeps, and
// knows nothing about which frames belong together.
//
// The two lanes are kept level, so that frames at the same index are at the same position, not
// counting frames that were reported missing. For that, a matched frame leaves an empty slot
// behind, and empty slots only leave in twos, one from the front of each lane.
import ./frame { Frame, Pair, Side }

// One logger's frames, oldest first, and a history of them for the claims.
type Lane {
  slots: Deque<Frame?> = Deque(),
  has_ended: Bool = false,
  received: ProofOnly<List<Frame>> = proof_only([]),
  matched: ProofOnly<List<Frame>> = proof_only([]),
  missing: ProofOnly<List<Frame>> = proof_only([]),
}
  // Each frame that was received is in exactly one place, so none is lost or matched twice.
  claim every frame: Frame {
    @received.count(each => each == frame)
      == @matched.count(each => each == frame)
        + @missing.count(each => each == frame)
        + @slots.count(slot => slot == frame)
  }

  // The slots stand for the latest frames, in the order that they were received.
  claim @slots.size <= @received.size
  claim every index in 0..@slots.size {
    if @slots[index] is some(frame) { frame == @received[@first_number() + index] }
  }

// How many frames the logger printed before the one in the first slot.
spec fn Lane.first_number(self) -> Int { @received.size - @slots.size }

// The position of the logger's frame number `number`, leaving out the frames reported missing.
spec fn Lane.position(self, number: Int) -> Int { number - @missing.size }

// How many frames have yet to be settled.
spec fn Lane.waiting(self) -> Int { @slots.size - @slots.count(slot => slot is none) }

spec fn Lane.is_in_step(self) -> Bool {
  @missing.is_empty() and @slots.count(slot => slot is none) == 0
}

spec fn Lane.has_same_frames_as(self, other: Lane) -> Bool {
  @received == other.received
    and @matched == other.matched
    and @missing == other.missing
    and @waiting() == other.waiting()
}

fn Lane.push(edit self, take frame: Frame) {
  @received = proof_only(@received + [frame])
  @slots.push_back(frame)
}

fn Lane.take_matched(edit self, index: Size) -> Frame {
  require index < @slots.size and @slots[index] is not none
  claim @slots.size == old @slots.size and @waiting() == old @waiting() - 1

  frame = @slots[index].take() else panic("the slot has a frame")
  @matched = proof_only(@matched + [frame])
  frame
}

fn Lane.take_missing(edit self) -> Frame {
  require @slots.size > 0 and @slots[0] is not none
  claim @slots.size == old @slots.size - 1 and @waiting() == old @waiting() - 1

  some(some(frame)) = @slots.pop_front() else panic("the first slot has a frame")
  @missing = proof_only(@missing + [frame])
  frame
}

fn Lane.starts_with_empty_slot(self) -> Bool { @slots.size > 0 and @slots[0] is none }

fn Lane.drop_empty_slot(edit self) {
  require @starts_with_empty_slot()

  @slots.pop_front()
}

// `limit` is the most frames to hold from each logger. It has to be above the reorder distance, for
// a frame and its farthest possible partner to be in the window together.
pub data Limits { limit: Size, reorder: Size } where reorder < limit

pub type Window { pub readonly limits: Limits, a: Lane = Lane {}, b: Lane = Lane {} }
  claim @a.slots.size <= @limits.limit and @b.slots.size <= @limits.limit

  // The lanes are level.
  claim @a.position(@a.first_number()) == @b.position(@b.first_number())
  claim @a.slots.count(slot => slot is none) == @b.slots.count(slot => slot is none)
  claim not (@a.starts_with_empty_slot() and @b.starts_with_empty_slot())

pub fn Window.new(limits: Limits) -> Window { Window { limits } }

fn Window.lane(self, side: Side) -> read Lane {
  if side is :a { @a } else { @b }
}

// A logger's history, for the claims of other modules.
pub spec fn Window.received(self, side: Side) -> [Frame] { @lane(side).received }
pub spec fn Window.matched(self, side: Side) -> [Frame] { @lane(side).matched }
pub spec fn Window.missing(self, side: Side) -> [Frame] { @lane(side).missing }

pub spec fn Window.is_new(self) -> Bool {
  every side: Side {
    @received(side).is_empty()
      and @matched(side).is_empty()
      and @missing(side).is_empty()
      and not @has_ended(side)
  }
}

// How many frames have yet to be settled, from both loggers.
pub spec fn Window.waiting(self) -> Int { @a.waiting() + @b.waiting() }

// Whether the loggers printed a pair's frames, with the same identifier, at positions that are
// within the reorder distance.
pub spec fn Window.allows(self, pair: Pair) -> Bool {
  opaque
  pair.a.id == pair.b.id and any number_a, a in @a.received {
    a == pair.a and any number_b, b in @b.received {
      b == pair.b and (@a.position(number_a) - @b.position(number_b)).abs() <= @limits.reorder
    }
  }
}

// Whether the loggers have printed twins in the same order, as far as both have got, and
// neither has ended short of the other. B's clock is `offset` ahead.
pub spec fn Window.has_twin_streams(self, offset: Duration) -> Bool {
  (every number in 0..min(@a.received.size, @b.received.size) {
    @a.received[number].is_twin_of(@b.received[number], offset)
  })
    and (not @a.has_ended or @a.received.size >= @b.received.size)
    and (not @b.has_ended or @b.received.size >= @a.received.size)
}

// Whether the frames that have left were all matched, and in order.
pub spec fn Window.is_in_step(self) -> Bool { @a.is_in_step() and @b.is_in_step() }

pub spec fn Window.starts_with_twins(self, offset: Duration) -> Bool {
  @get(:a, 0) is some(a) and @get(:b, 0) is some(b) and a.is_twin_of(b, offset)
}

// Once a logger's frames have all left, each has been matched or given up, and just once.
pub proof fn all_are_settled(window: Window, side: Side) {
  claim if window.size(side) == 0 {
    is_permutation(window.received(side), window.matched(side) + window.missing(side))
  }
}

// Whether there's room for a frame from a logger that may still print one.
pub fn Window.awaits(self, side: Side) -> Bool { not @is_full(side) and not @has_ended(side) }

// The number of slots that a logger's frames take up.
pub fn Window.size(self, side: Side) -> Size { @lane(side).slots.size }
pub fn Window.is_full(self, side: Side) -> Bool { @size(side) == @limits.limit }
pub fn Window.has_ended(self, side: Side) -> Bool { @lane(side).has_ended }

// Whether the first `depth` slots on both sides have all that they'll ever have.
pub fn Window.shows(self, depth: Size) -> Bool {
  (@size(:a) >= depth or @has_ended(:a)) and (@size(:b) >= depth or @has_ended(:b))
}

// Returns the frame at an index, unless it has been matched or hasn't arrived.
pub fn Window.get(self, side: Side, index: Size) -> read Frame? {
  if index < @size(side) and @lane(side).slots[index] is some(frame) { frame } else { none }
}

pub fn Window.add(edit self, side: Side, take frame: Frame) {
  proved require @awaits(side)
  claim @received(side) == old @received(side) + [frame]

  if side is :a { @a.push(frame) } else { @b.push(frame) }
}

// Notes that no more frames will come from a logger.
pub fn Window.end(edit self, side: Side) {
  if side is :a { @a.has_ended = true } else { @b.has_ended = true }
}

pub fn Window.can_match(self, index_a: Size, index_b: Size) -> Bool {
  a = @get(:a, index_a) else return false
  b = @get(:b, index_b) else return false
  a.id == b.id and (index_a - index_b).abs() <= @limits.reorder
}

// Takes out two frames as a pair.
pub fn Window.take_pair(edit self, index_a: Size, index_b: Size) -> Pair {
  proved require @can_match(index_a, index_b)
  spec number_a = (old @a).first_number() + index_a
  spec number_b = (old @b).first_number() + index_b
  claim result.a == @a.received[number_a] and result.b == @b.received[number_b]
  claim result.a.id == result.b.id
  claim (@a.position(number_a) - @b.position(number_b)).abs() <= @limits.reorder
  claim @allows(result)
  claim if old @is_in_step() and index_a == 0 and index_b == 0 { @is_in_step() }
  claim @a.matched == old @a.matched + [result.a] and @b.matched == old @b.matched + [result.b]

  pair = Pair { a: @a.take_matched(index_a), b: @b.take_matched(index_b) }
  drop_empty_slots(edit @a, edit @b)
  pair
}

// Takes out a logger's oldest frame, as missing from the other logger.
pub fn Window.take_missing(edit self, side: Side) -> Frame {
  proved require @get(side, 0) is not none
  claim result == old @get(side, 0)
  claim @missing(side) == old @missing(side) + [result]

  frame = if side is :a { @a.take_missing() } else { @b.take_missing() }
  drop_empty_slots(edit @a, edit @b)
  frame
}

fn drop_empty_slots(edit a: Lane, edit b: Lane) {
  claim a.has_same_frames_as(old a) and b.has_same_frames_as(old b)
  claim a.slots.size <= old a.slots.size
  claim if old a.starts_with_empty_slot() and old b.starts_with_empty_slot() {
    a.slots.size < old a.slots.size
  }

  claim old a.slots.size - a.slots.size == old b.slots.size - b.slots.size
  claim not (a.starts_with_empty_slot() and b.starts_with_empty_slot())

  while a.starts_with_empty_slot() and b.starts_with_empty_slot() {
    a.drop_empty_slot()
    b.drop_empty_slot()
  }
}
