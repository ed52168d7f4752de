// Decides what becomes of the frames at the front of the window.
import ./frame { Frame, Side }
import ./gauge { Cost, Gauge }
import ./window { Window }

// `pair` has an index from each side. `give_up` is for that side's oldest frame.
pub type Move = pair(Size, Size) | give_up(Side)

// The first `depth` slots on each side. A decision reads no further even if more has arrived, so it
// doesn't depend on which logger is faster.
pub data View { window: read Window, depth: Size, gauge: Gauge }

pub fn View.size(self, side: Side) -> Size { min(@depth, @window.size(side)) }

// Chooses a move, if there's any frame to make one with.
pub fn View.choose(self) -> Move? {
  partner_of_a = @partner_of_first(:a)
  if partner_of_a is some(index) and @window.can_match(0, index) { return :pair(0, index) }
  partner_of_b = @partner_of_first(:b)
  if partner_of_b is some(index) and @window.can_match(index, 0) { return :pair(index, 0) }

  first_a = @window.get(:a, 0) else {
    return if @window.get(:b, 0) is none { none } else { :give_up(:b) }
  }

  first_b = @window.get(:b, 0) else return :give_up(:a)

  // Giving up on one side's frames brings a distant partner closer. So keep the frame whose partner
  // is nearer, or else the later one, whose partner may be yet to come.
  distance_a = partner_of_a else @depth
  distance_b = partner_of_b else @depth
  if distance_a != distance_b {
    return :give_up(if distance_a > distance_b { :a } else { :b })
  }

  :give_up(if @gauge.time_of(:a, first_a) <= @gauge.time_of(:b, first_b) { :a } else { :b })
}

// Finds the other side's best fit for a side's oldest frame, among those that no rival fits better.
fn View.partner_of_first(self, side: Side) -> Size? {
  first = try @window.get(side, 0)
  var candidates = List<(Cost, Size)>()
  for index in 0..@size(side.other()) {
    other = @window.get(side.other(), index) else continue
    if @gauge.cost(side, first, other) is some(cost) { candidates.push((cost, index)) }
  }

  candidates.sort()
  for (cost, index) in candidates {
    other = @window.get(side.other(), index) else panic("a candidate is in the window")
    if not @has_rival(side, other, cost) { return index }
  }

  none
}

// Whether one of `side`'s later frames has a better claim to `wanted` than one at this cost. That's
// how a dropped frame is kept from taking the partner of its own next repeat.
fn View.has_rival(self, side: Side, wanted: Frame, cost: Cost) -> Bool {
  for index in 1..@size(side) {
    rival = @window.get(side, index) else continue
    rival_cost = @gauge.cost(side, rival, wanted) else continue
    if rival_cost >= cost { continue }

    // A damaged payload may happen to equal that of another frame, which has a partner of its own.
    if rival_cost.payloads_differ == cost.payloads_differ { return true }
    if @best_cost(side, rival) == rival_cost { return true }
  }

  false
}

// How well the best of the other side's frames fits one of `side`'s.
pub fn View.best_cost(self, side: Side, own: Frame) -> Cost? {
  var best: Cost? = none
  for index in 0..@size(side.other()) {
    other = @window.get(side.other(), index) else continue
    cost = @gauge.cost(side, own, other) else continue
    best = min(best else cost, cost)
  }

  best
}
