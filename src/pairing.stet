// Decides what becomes of the frames at the front of the window.
import ./frame { Frame, Side }
import ./gauge { Cost, Gauge, LastTimes }
import ./likeness { are_twins_or_empty }
import ./window { Window }

// `pair` has an index from each side. `give_up` is for that side's oldest frame.
pub type Move = pair(Size, Size) | give_up(Side)

pub spec fn Move.is_allowed(self, window: Window) -> Bool {
  match self {
    :pair(index_a, index_b) => window.can_match(index_a, index_b)
    :give_up(side) => window.get(side, 0) is not none
  }
}

// A move is certain if it casts no doubt on the clocks. `run_left` pairs in order are to follow it.
pub data Choice { move: Move, is_certain: Bool, run_left: Size = 0 }

// The first `depth` slots on each side. A decision reads no further even if more has arrived, so it
// doesn't depend on which logger is faster.
pub data View { window: read Window, depth: Size, gauge: Gauge }

pub fn View.size(self, side: Side) -> Size { min(@depth, @window.size(side)) }

// The unmatched frames among a side's first `count` slots.
pub fn View.first_frames(self, side: Side, count: Size) -> List<read Frame> {
  claim if count > 0 and @depth > 0 and @window.get(side, 0) is some(first) {
    result.size > 0 and result[0] == first
  }

  claim if @window.size(side) == 0 { result.is_empty() }

  var frames = List<read Frame>()
  for index in 0..min(count, @size(side)) {
    invariant index > 0 or frames.is_empty()
    invariant if index > 0 and @window.get(side, 0) is some(first) {
      frames.size > 0 and frames[0] == first
    }

    if @window.get(side, index) is some(frame) { frames.push(frame) }
  }

  frames
}

pub fn View.frames(self, side: Side) -> List<read Frame> { @first_frames(side, @depth) }

// Whether the view has the rest of a logger's stream, given that the window `shows` its depth.
pub fn View.is_whole(self, side: Side) -> Bool { @window.size(side) < @depth }

pub fn View.has_both_ends(self) -> Bool { @is_whole(:a) and @is_whole(:b) }

// Whether looking deeper would show nothing more.
pub fn View.is_deepest(self) -> Bool { @depth >= @window.limits.limit or @has_both_ends() }

// The same frames, judged as if the tolerance were no wider than the timestamps seem to need.
pub fn View.narrowed(self) -> View { View { ..self, gauge: @gauge.without_slack() } }

// Whether the two frames at an index are alike and on time.
pub fn View.agrees_at(self, index: Size) -> Bool {
  if index >= @depth { return false }
  a = @window.get(:a, index) else return false
  b = @window.get(:b, index) else return false
  @gauge.cost(:a, a, b) is some(cost) and @gauge.agrees(cost)
}

// Whether the oldest frames are twins, by the offset that's in use.
pub spec fn View.starts_with_twins(self) -> Bool {
  @depth > 0
    and @gauge.on_time >= 0s
    and @gauge.reach >= 0s
    and (@gauge.cap else 0s) >= 0s
    and @window.starts_with_twins(@gauge.offset)
}

// Whether the frames at two indexes are within the gauge's cap of its offset, if it has one.
pub spec fn View.is_within_cap(self, index_a: Size, index_b: Size) -> Bool {
  cap = @gauge.cap else return true
  @window.get(:a, index_a) is some(a)
    and @window.get(:b, index_b) is some(b)
    and (b.time - a.time - @gauge.offset).abs() <= cap
}

spec fn View.has_first_frame(self) -> Bool {
  @window.get(:a, 0) is not none or @window.get(:b, 0) is not none
}

// Chooses a move by how the first frames fit. Returns none if that takes a deeper view.
pub fn View.choose(self, last: LastTimes) -> Choice? {
  proved require @window.size(:a) > 0 or @window.size(:b) > 0
  claim if @depth >= @window.limits.limit { result is not none }
  claim if result is some(choice) { choice.move.is_allowed(@window) and choice.run_left == 0 }
  claim if @starts_with_twins() and result is some(choice) {
    choice.move == :pair(0, 0) and choice.is_certain
  }

  claim if result?.move is some(:pair(index_a, index_b)) { @is_within_cap(index_a, index_b) }

  if not @shows_first_pair() or not @shows_repeats() { return none }
  likeliest = if @gauge.cap is none { @likeliest_move() } else { @earliest_move() }
  move = try @allow_for_gap(likeliest, last)
  Choice { move, is_certain: move is :pair(0, 0) and @agrees_at(0) }
}

// Pairs one of the first frames with its partner, or else gives up on one of them.
fn View.likeliest_move(self) -> Move {
  proved require @has_first_frame()
  claim result.is_allowed(@window)
  claim if @starts_with_twins() { result == :pair(0, 0) }

  partner_of_a = @partner_of_first(:a)
  if partner_of_a is some(index) and @window.can_match(0, index) { return :pair(0, index) }
  partner_of_b = @partner_of_first(:b)
  if partner_of_b is some(index) and @window.can_match(index, 0) { return :pair(index, 0) }

  first_a = @window.get(:a, 0) else return :give_up(:b)
  first_b = @window.get(:b, 0) else return :give_up(:a)

  // Alike frames in the same place, with no gap after them, only have a stray timestamp.
  is_stray = partner_of_a is none
    and partner_of_b is none
    and first_a.is_like(first_b)
    and (@agrees_at(1) or @has_both_ends())
  if is_stray { return :pair(0, 0) }

  // Giving up on one side's frames brings a distant partner closer. So keep the frame whose partner
  // is nearer, or else the later one, whose partner may be yet to come.
  distance_a = partner_of_a else @depth
  distance_b = partner_of_b else @depth
  if distance_a != distance_b {
    return :give_up(if distance_a > distance_b { :a } else { :b })
  }

  :give_up(if @time_at(:a, 0) <= @time_at(:b, 0) { :a } else { :b })
}

// The move while a stated offset has yet to give a pair. Frames are settled earliest first.
fn View.earliest_move(self) -> Move {
  proved require @has_first_frame()
  claim result.is_allowed(@window)
  claim if @starts_with_twins() { result == :pair(0, 0) }
  claim if result is :pair(index_a, index_b) { @is_within_cap(index_a, index_b) }

  if @window.get(:a, 0) is none or @window.get(:b, 0) is none { return @likeliest_move() }
  side = if @time_at(:a, 0) <= @time_at(:b, 0) { Side.a } else { Side.b }
  index = @partner_of_first(side) else return :give_up(side)
  (index_a, index_b) = if side is :a { (Size(0), index) } else { (index, Size(0)) }
  if @window.can_match(index_a, index_b) { return :pair(index_a, index_b) }

  // Giving up on the frames before its partner brings that within the reorder distance.
  :give_up(if @partner_of_first(side.other()) is none { side.other() } else { side })
}

// Whether the view is deep enough for `earliest_move`. No search will mend a stated offset that's a
// little out, so it has to show a later first frame, its partner, and a rival for that partner.
fn View.shows_first_pair(self) -> Bool {
  cap = @gauge.cap else return true
  if @is_deepest() or @window.get(:a, 0) is none or @window.get(:b, 0) is none { return true }
  time = min(@time_at(:a, 0), @time_at(:b, 0)) + min(cap, @gauge.reach) * 3
  Side.all.all(side => @extends_to(side, time))
}

// The time of the frame at an index by A's clock, but no later than that of the next one, since a
// stray timestamp isn't worth waiting for.
pub fn View.time_at(self, side: Side, index: Size) -> Duration {
  claim if @window.get(side, index) is some(own) { result <= @gauge.time_of(side, own.time) }

  own = @window.get(side, index) else panic("the slot has a frame")
  time = @gauge.time_of(side, own.time)
  if index + 1 >= @depth { return time }
  next = @window.get(side, index + 1) else return time
  min(time, @gauge.time_of(side, next.time))
}

// After a gap, a frame's partner may be beyond the view, while an earlier repeat is in it. So this
// returns the move to make in place of the likeliest one, or none if that takes a deeper view.
fn View.allow_for_gap(self, move: Move, last: LastTimes) -> Move? {
  proved require move.is_allowed(@window)
  claim if result is some(confirmed) { confirmed.is_allowed(@window) }
  claim if result is some(:pair(_, _)) { result == move }
  claim if @depth >= @window.limits.limit { result is not none }
  claim if @starts_with_twins() and move == :pair(0, 0) { result == move }

  is_informed = match move {
    :pair(index_a, index_b) => @has_reached(:a, index_a, last) and @has_reached(:b, index_b, last)
    :give_up(side) => @has_reached(side, 0, last)
  }

  if is_informed and move is :pair(_, _) { return move }
  for side in Side.all {
    if @window.get(side, 0) is not none and @skipped(side) is not none { return :give_up(side) }
  }

  if is_informed { return move }
  if not @is_deepest() { return none }

  // The window is full, but giving up on a frame that has no partner makes room to see further.
  if move is :pair(index_a, index_b) and index_a != index_b {
    side = if index_a > index_b { Side.a } else { Side.b }
    if @window.get(side, 0) is not none and @partner_of_first(side) is none {
      return :give_up(side)
    }
  }

  move
}

// Whether the other side has got as far as the time of the frame at an index, or never will.
fn View.has_reached(self, side: Side, index: Size, last: LastTimes) -> Bool {
  claim if @starts_with_twins() and index == 0 { result }

  time = @time_at(side, index)
  other = side.other()
  @extends_to(other, time)
    or (last[Int(other)] is some(left) and @gauge.time_of(other, left) >= time)
}

// Whether a side's frames in view go as far as a time by A's clock, or are all that there will be.
fn View.extends_to(self, side: Side, time: Duration) -> Bool {
  claim if @depth > 0 and @window.get(side, 0) is some(first) {
    if @gauge.time_of(side, first.time) >= time { result }
  }

  for at in 0..@size(side) {
    frame = @window.get(side, at) else continue
    if @gauge.time_of(side, frame.time) >= time { return true }
  }

  @is_whole(side)
}

// How many of `side`'s first slots the other logger skipped, if the rest in view are twins.
pub fn View.skipped(self, side: Side) -> Size? {
  first = try @window.get(side, 0)
  other = side.other()
  if @size(other) == 0 { return none }
  for index in 0..@size(other) {
    frame = @window.get(other, index) else continue
    if @gauge.time_of(other, frame.time) <= @gauge.time_of(side, first.time) { return none }
  }

  for count in 1..@size(side) {
    if not are_twins_or_empty(@window, side, count, 0, @gauge.offset) { continue }
    for index in 1..min(@size(side) - count, @size(other)) {
      if not are_twins_or_empty(@window, side, count + index, index, @gauge.offset) { return none }
    }

    return count
  }

  none
}

// Finds the other side's best fit for a side's oldest frame, among those that no rival fits better.
fn View.partner_of_first(self, side: Side) -> Size? {
  claim if @starts_with_twins() { result == 0 }
  claim if result is some(index) {
    if side is :a { @is_within_cap(0, index) } else { @is_within_cap(index, 0) }
  }

  first = try @window.get(side, 0)
  spec best = (Cost { payloads_differ: false, gap: 0s }, Size(0))
  var candidates = List<(Cost, Size)>()
  for index in 0..@size(side.other()) {
    invariant every candidate in candidates { candidate.0.gap >= 0s }
    invariant every candidate in candidates {
      if side is :a { @is_within_cap(0, candidate.1) } else { @is_within_cap(candidate.1, 0) }
    }

    invariant if @starts_with_twins() and index > 0 { candidates.has(best) }

    other = @window.get(side.other(), index) else continue
    if @gauge.cost(side, first, other) is some(cost) { candidates.push((cost, index)) }
  }

  candidates.sort()
  prove if @starts_with_twins() { candidates[0] == best }
  for at, (cost, index) in candidates {
    invariant if @starts_with_twins() { at == 0 }

    other = @window.get(side.other(), index) else panic("a candidate is in the window")
    is_repeat = @repeats_within(side, first, cost) or @repeats_within(side.other(), other, cost)
    if not is_repeat and not @has_rival(side, other, cost) { return index }
  }

  none
}

// Whether one of `side`'s later frames has a better claim to `wanted` than one at this cost. That's
// how a dropped frame is kept from taking the partner of its own next repeat.
fn View.has_rival(self, side: Side, wanted: Frame, cost: Cost) -> Bool {
  claim if cost == Cost { payloads_differ: false, gap: 0s } { not result }

  for index in 1..@size(side) {
    rival = @window.get(side, index) else continue
    rival_cost = @gauge.cost(side, rival, wanted) else continue
    if rival_cost >= cost { continue }

    // A damaged payload may happen to equal that of another frame, which has a partner of its own.
    if rival_cost.payloads_differ == cost.payloads_differ { return true }
    if @costs(side, rival).min() == rival_cost { return true }
  }

  false
}

// Whether a frame comes again about as soon as a partner at this cost would, or sooner. That
// partner is then another repeat, whose rival was lost, as when each logger has a gap.
fn View.repeats_within(self, side: Side, own: Frame, cost: Cost) -> Bool {
  claim if cost.gap <= @gauge.on_time { not result }

  if cost.gap <= @gauge.on_time { return false }
  for index in 0..@size(side) {
    other = @window.get(side, index) else continue
    if 0s < (other.time - own.time).abs() < @with_leeway(cost.gap) and other.is_like(own) {
      return true
    }
  }

  false
}

// A bus's periods aren't exact, and nor are the timestamps.
fn View.with_leeway(self, period: Duration) -> Duration { period + max(period / 4, @gauge.on_time) }

// Whether the view is deep enough for `repeats_within` to judge the oldest frames' partners.
fn View.shows_repeats(self) -> Bool {
  if @is_deepest() or @agrees_at(0) { return true }
  Side.all.all(side => {
    index = @partner_of_first(side) else return true
    time = @time_at(side.other(), index)
    gap = time - @time_at(side, 0)
    gap <= @gauge.on_time or @extends_to(side.other(), time + @with_leeway(gap))
  })
}

// The cost of each of the other side's frames that could be the same as one of `side`'s.
pub fn View.costs(self, side: Side, own: Frame) -> List<Cost> {
  var costs = List<Cost>()
  for index in 0..@size(side.other()) {
    other = @window.get(side.other(), index) else continue
    if @gauge.cost(side, own, other) is some(cost) { costs.push(cost) }
  }

  costs
}
