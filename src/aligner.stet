// Aligns two streams of frames, one decision at a time. It uses no ports.
//
// Four things have a say in each move, and each may overrule those before it:
// 1. How the first frames fit, under the offset in use (pairing.stet). If they agree, the move is
//    certain, and only the anchor is asked about it.
// 2. A run of frames that were stamped in batches (batches.stet). Once it's found, its frames are
//    paired in order, and those moves are certain too.
// 3. A search for another offset (resync.stet). If it finds one, the move is chosen again by that.
//    Or it may find that a logger's frames were lost, and have them given up until the next search.
// 4. The anchor (anchor.stet), which keeps twins from being parted. It has the last word.
//
// likeness.stet says what it means for frames to be alike, to agree, or to be twins.
import ./anchor { Anchor }
import ./batches
import ./clocks { Clocks }
import ./frame { Frame, Pair, Side }
import ./gauge { Tolerance }
import ./jitter
import ./opening { Reading }
import ./pacing { Pacing }
import ./pairing { Choice, Move, View }
import ./resync
import ./window { Limits, Window }

// What became of a frame. `only` has the logger that saw it.
pub type Outcome = matched(Pair) | only(Side, Frame)

pub type Aligner {
  pub readonly window: Window,
  clocks: Clocks,
  pacing: Pacing = Pacing.new(),
  // How many more frames to pair in the order that they came, whatever their timestamps.
  run_left: Size = 0,
  anchor: Anchor,
  // A rehearsal starts from an offset that it's given, which may not suit its frames.
  is_rehearsal: ProofOnly<Bool> = proof_only(false),
  // The offset that the user stated, for the claims.
  stated: ProofOnly<Duration?> = proof_only(none),
}
  claim @pacing.depth <= @window.limits.limit
  claim if @has_twin_streams() { @window.is_in_step() and @clocks.rests_at(@start_offset()) }
  claim if @stated is not none { @clocks.basis is not :unknown }
  claim if @awaits_stated_pair() {
    @clocks.basis is :stated and @clocks.rests_at(@start_offset())
  }

  // What's kept for getting through trouble leaves those two cases as they are.
  claim if @has_twin_streams() {
    @pacing.giving_up is none and @run_left == 0 and @anchor.rests_at(@start_offset())
  }
  claim if @awaits_stated_pair() { @run_left == 0 and @anchor.keeps_to(@start_offset()) }

  claim every method {
    @is_rehearsal == old @is_rehearsal
      and @window.limits == old @window.limits
      and @stated == old @stated
      and @clocks.tolerance == old @clocks.tolerance
  }

spec fn Aligner.start_offset(self) -> Duration { @stated else 0s }

// Whether an offset was stated, and there has been no pair yet.
spec fn Aligner.awaits_stated_pair(self) -> Bool {
  @stated is not none and @window.matched(:a).is_empty()
}

// Whether the loggers have printed only twins so far, by any stated offset.
pub spec fn Aligner.has_twin_streams(self) -> Bool {
  not @is_rehearsal and @window.has_twin_streams(@start_offset())
}

// `stated` is how far B's clock is ahead of A's at the start. If it's none, that's guessed.
pub fn Aligner.new(limits: Limits, tolerance: Tolerance, stated: Duration? = none) -> Aligner {
  claim result.window.limits == limits and result.window.is_new() and result.has_twin_streams()
  claim result.stated == stated and result.clocks.tolerance == tolerance

  Aligner {
    window: Window.new(limits),
    clocks: Clocks.new(tolerance, stated),
    anchor: Anchor.new(stated),
    stated: proof_only(stated),
  }
}

pub fn Aligner.add(edit self, side: Side, take frame: Frame) {
  proved require @window.awaits(side)

  @window.add(side, frame)
}

// Notes that no more frames will come from a logger.
pub fn Aligner.end(edit self, side: Side) { @window.end(side) }

// Settles a frame or a pair. Returns none if that takes more frames, or if there are none left.
pub fn Aligner.next(edit self) -> Outcome? {
  // It never waits for a logger that's held back or has ended, so the run can't get stuck.
  claim if result is none { can_wait(@window) }
  claim terminates

  // Frames leave the window only as the result says.
  claim every side: Side {
    @window.received(side) == old @window.received(side)
      and @window.matched(side) == old @window.matched(side) + matched_by(result, side)
      and @window.missing(side) == old @window.missing(side) + missed_by(result, side)
  }

  // A pair has one identifier, and is within the reorder distance.
  claim if result is some(:matched(pair)) { @window.allows(pair) }

  // Twin streams are paired frame by frame, and none of their frames is given up.
  claim if old @has_twin_streams() and result is some(outcome) { @is_pair_of_twins(outcome) }

  // With a stated offset, the first pair is within the tolerance of it.
  claim if old @awaits_stated_pair() and result is some(:matched(pair)) {
    @is_as_stated(pair.a, pair.b)
  }

  if @clocks.basis is :unknown { @begin(try @read_opening()) }
  @step()
}

fn Aligner.begin(edit self, start: Reading) {
  proved require @stated is none
  proved require if @has_twin_streams() { start.offset() == 0s }

  @clocks.begin(start)
  @anchor = Anchor.new(start.offset())
}

// Settles a frame or a pair, once there is an offset to go by.
fn Aligner.step(edit self) -> Outcome? {
  claim if result is none { can_wait(@window) }
  claim if result is some(:matched(pair)) { @window.allows(pair) }
  claim if old @has_twin_streams() and result is some(outcome) { @is_pair_of_twins(outcome) }
  claim if old @awaits_stated_pair() and result is some(:matched(pair)) {
    @is_as_stated(pair.a, pair.b)
  }

  claim if result is not none { @window.waiting() < old @window.waiting() }

  choice = try @decide()
  (size_a, size_b) = (@window.size(:a), @window.size(:b))
  outcome = @make(choice.move)
  @note(outcome, [size_a - @window.size(:a), size_b - @window.size(:b)])
  @run_left = choice.run_left
  outcome
}

// Whether a move can be made, and keeps what's claimed for twin streams and a stated offset.
spec fn Aligner.is_proper(self, move: Move) -> Bool {
  move.is_allowed(@window)
    and (not @has_twin_streams()
      or (move == :pair(0, 0) and @window.starts_with_twins(@start_offset())))
    and (not @awaits_stated_pair() or @keeps_to_stated(move))
}

spec fn Aligner.is_proper_choice(self, choice: Choice) -> Bool {
  @is_proper(choice.move)
    and (not @has_twin_streams() or (choice.is_certain and choice.run_left == 0))
    and (choice.run_left == 0 or choice.move == :pair(0, 0))
}

// Decides on the next move. Returns none if that takes more frames, or if there are none left.
fn Aligner.decide(edit self) -> Choice? {
  claim if result is some(choice) { @is_proper_choice(choice) } else { can_wait(@window) }

  var choice = try @choose()
  if not choice.is_certain and not @pacing.is_resting() {
    has_news = try @search()
    if has_news { choice = try @choose() }
  }

  ruling = try @anchor.review(@window, lookahead(@window.limits), choice.move)
  if ruling.offset is some(offset) { @clocks.move_to(offset) }
  if ruling.move == choice.move { choice } else { Choice { move: ruling.move, is_certain: true } }
}

// Chooses a move under the offset in use. Returns none if that takes more frames, or if there are
// none left.
fn Aligner.choose(self) -> Choice? {
  claim if result is some(choice) { @is_proper_choice(choice) } else { can_wait(@window) }

  if @pacing.giving_up is some(side) and @window.get(side, 0) is not none {
    return Choice { move: :give_up(side), is_certain: true }
  }

  if @run_left > 0 { return @pair_in_run(@run_left) }
  by_fit = try @choose_by_fit()
  if by_fit.is_certain { return by_fit }
  length = try @find_run()
  if length > 0 { @pair_in_run(length) } else { by_fit }
}

// Chooses by how the first frames fit. Returns none if that takes more frames, or there are none.
fn Aligner.choose_by_fit(self) -> Choice? {
  claim if result is some(choice) { @is_proper_choice(choice) } else { can_wait(@window) }

  if @window.size(:a) == 0 and @window.size(:b) == 0 { return none }
  @look_deeper(wide => {
    is_needed = try jitter.needs_tolerance(wide, @clocks.basis is :pair(_))
    view = if is_needed { wide } else { wide.narrowed() }
    view.choose(@clocks.last_times)
  }).answer
}

// Looks ever deeper for a run of frames to pair in order. Returns none if that takes more frames.
fn Aligner.find_run(self) -> Size? {
  claim if result is none { can_wait(@window) }
  claim if @awaits_stated_pair() and result is some(length) and length > 0 {
    @keeps_to_stated(:pair(0, 0))
  }

  @look_deeper(view => {
    if @clocks.basis is :stated and not view.agrees_at(0) { return 0 }
    batches.run_length(view, @clocks.tolerance)
  }).answer
}

// Pairs the first frames of a run that has `length` left on each side.
fn Aligner.pair_in_run(self, length: Size) -> Choice {
  proved require length > 0

  if not @window.can_match(0, 0) { panic("a run's frames are alike, one for one") }
  Choice { move: :pair(0, 0), is_certain: true, run_left: length - 1 }
}

// Looks for the offset to go on with, and returns whether that has changed how to go on. Returns
// none if that takes more frames.
fn Aligner.search(edit self) -> Bool? {
  proved require not @has_twin_streams()
  claim if @awaits_stated_pair() { result != true }

  Look { answer, depth } =
    @look_deeper(view => resync.search(view, @clocks.basis), from: @pacing.depth)
  found = answer else {
    @pacing.resume_at(depth)
    return none
  }

  in_use = @clocks.offset()
  @pacing.rest_after(found, depth, in_use)
  if found == :offset(in_use) { return false }
  if found is :offset(offset) { @clocks.move_to(offset) }
  true
}

fn Aligner.make(edit self, move: Move) -> Outcome {
  proved require move.is_allowed(@window)
  proved require if @has_twin_streams() {
    move == :pair(0, 0) and @window.starts_with_twins(@start_offset())
  }

  claim if old @has_twin_streams() { @is_pair_of_twins(result) }
  claim if old @keeps_to_stated(move) and result is :matched(pair) { @is_as_stated(pair.a, pair.b) }
  claim @window.waiting() < old @window.waiting()
  claim if result is :matched(pair) { @window.allows(pair) }

  match move {
    :pair(index_a, index_b) => {
      pair = @window.take_pair(index_a, index_b)
      @clocks.note_pair(pair, is_level: index_a == index_b)
      :matched(pair)
    }
    :give_up(side) => {
      frame = @window.take_missing(side)
      @clocks.note_given_up(side, frame)
      :only(side, frame)
    }
  }
}

// Counts a move that has been made, and that freed this many of each side's slots.
fn Aligner.note(edit self, outcome: Outcome, freed: [Size; 2]) {
  @pacing.note_move()
  paired_at = if outcome is :matched(pair) and pair.a.is_like(pair.b) {
    some(pair.offset())
  } else {
    none
  }

  @anchor.note(freed, paired_at)
  if @anchor.is_stale(@window) { @anchor = Anchor.new(@clocks.offset()) }
}

// A running logger has room in the window, or there's nothing to settle.
spec fn can_wait(window: Window) -> Bool {
  window.awaits(:a) or window.awaits(:b) or (window.size(:a) == 0 and window.size(:b) == 0)
}

spec fn Aligner.is_pair_of_twins(self, outcome: Outcome) -> Bool {
  outcome is :matched(pair) and pair.a.is_twin_of(pair.b, @start_offset())
}

// Whether a pair's offset is within the tolerance of the stated one, inclusive.
spec fn Aligner.is_as_stated(self, a: Frame, b: Frame) -> Bool {
  (b.time - a.time - @start_offset()).abs() <= @clocks.tolerance
}

spec fn Aligner.keeps_to_stated(self, move: Move) -> Bool {
  :pair(index_a, index_b) = move else return true
  @window.get(:a, index_a) is some(a)
    and @window.get(:b, index_b) is some(b)
    and @is_as_stated(a, b)
}

// A logger's frames that some outcomes have in pairs, and those that they have alone.
pub spec fn matched_in(outcomes: [Outcome], side: Side) -> [Frame] {
  outcomes.flat_map(outcome => matched_by(outcome, side))
}

pub spec fn missed_in(outcomes: [Outcome], side: Side) -> [Frame] {
  outcomes.flat_map(outcome => missed_by(outcome, side))
}

spec fn matched_by(outcome: Outcome?, side: Side) -> [Frame] {
  if outcome is some(:matched(pair)) {
    [if side is :a { pair.a } else { pair.b }]
  } else {
    []
  }
}

spec fn missed_by(outcome: Outcome?, side: Side) -> [Frame] {
  if outcome is some(:only(seen_by, frame)) and seen_by == side { [frame] } else { [] }
}

// A frame's partner may be the reorder distance away, and a rival for that partner as far again.
// Even with no reordering, it takes a few frames to see which side dropped some.
fn lookahead(limits: Limits) -> Size { min(max(2 * limits.reorder + 2, 16), limits.limit) }

// What came of looking ever deeper: an answer and the depth that gave it, or else the depth that
// the window has yet to show.
data Look<T> { answer: T?, depth: Size }

// Doubles the depth of the view until `judge` has an answer. An unfinished look may go on `from`
// where it stopped.
inline fn Aligner.look_deeper<T>(self, judge: fn(View) -> T?, from: Size = 0) -> Look<T> {
  var depth = max(from, lookahead(@window.limits))
  while @window.shows(depth) {
    // Every judge has an answer for the deepest view.
    decreases @window.limits.limit - depth

    answer = judge(View { window: @window, depth, gauge: @clocks.gauge(@window) })
    if answer is not none { return Look { answer, depth } }
    depth = min(2 * depth, @window.limits.limit)
  }

  Look { answer: none, depth }
}

// Looks ever deeper at the first frames. Returns none if that takes more of them.
fn Aligner.read_opening(edit self) -> Reading? {
  proved require @stated is none
  claim if @has_twin_streams() and result is some(reading) { reading.offset() == 0s }

  look = @look_deeper(
    view => opening.read(view, guess => rehearse(view, @clocks.tolerance, guess)),
    from: @pacing.depth,
  )

  @pacing.resume_at(if look.answer is none { look.depth } else { 0 })
  look.answer
}

// What would become of the frames in view, if no more came.
fn rehearse(view: View, tolerance: Tolerance, start: Reading) -> List<Outcome> {
  var aligner = Aligner.new(view.window.limits, tolerance), outcomes = List<Outcome>()
  aligner.is_rehearsal = proof_only(true)
  for side in Side.all {
    for frame in view.frames(side) {
      if not aligner.window.awaits(side) { panic("the frames came from a window of this size") }
      aligner.add(side, frame)
    }

    aligner.end(side)
  }

  aligner.begin(start)
  while aligner.step() is some(outcome) {
    decreases aligner.window.waiting()

    outcomes.push(outcome)
  }

  outcomes
}
