// Excuses the frames that a logger has only because it started first or stopped last.
//
// Each frame is judged as it's settled, so none has to be kept. A frame is only given up once all
// that its logger printed before it have been settled, so no later pair can take it out of a lead.
// And it's only in a tail if the other logger has nothing left, so no later pair can come at all.
import ./aligner { Outcome, matched_in, missed_in }
import ./frame { Frame, Pair, Side, seconds_text }

// How far apart the loggers may start, and how far apart they may stop.
pub type Margin = Duration where it >= 0s, "can't be negative"

// Where a frame is in its logger's output, and its timestamp.
data Mark { line: Size, time: Duration }

// A logger's first and last matched frames. Reordering may have had them paired in any order.
data Span { first: Mark, last: Mark }

// The logger that has a lead, and the timestamp of its first frame.
data Lead { side: Side, start: Duration }

pub type Edges {
  pub readonly margin: Margin,
  spans: [Span; 2]? = none,
  lead: Lead? = none,
  // Whether the rest of the lead or the tail is to be reported as missing.
  is_lead_over: Bool = false,
  is_tail_over: Bool = false,
  // How many frames of each logger have been excused.
  in_lead: [Size; 2] = [0, 0],
  in_tail: [Size; 2] = [0, 0],
  // The last line of each logger's lead that has been excused.
  lead_ends: [Size; 2] = [0, 0],
  // Every outcome that was judged, those that weren't excused and those that were, for the claims.
  pub readonly outcomes: ProofOnly<List<Outcome>> = proof_only([]),
  pub readonly unexcused: ProofOnly<List<Outcome>> = proof_only([]),
  excused: ProofOnly<List<(Side, Frame)>> = proof_only([]),
}
  // No pair is excused, and each frame that's excused is counted.
  claim every side: Side {
    matched_in(@outcomes, side) == matched_in(@unexcused, side)
      and missed_in(@outcomes, side).size == missed_in(@unexcused, side).size + @excused_count(side)
  }

  // No excused frame lies between two matched frames of its logger.
  claim every (side, frame) in @excused {
    (frame.line <= @lead_ends[Int(side)] and are_paired_after(@outcomes, side, frame.line))
      or (@excused_count(side) > @in_lead[Int(side)]
        and are_paired_before(@outcomes, side, frame.line))
  }

  claim (@spans is none) == not @outcomes.any(outcome => outcome is :matched(_))
  claim every side: Side {
    if @spans is some(spans) { spans[Int(side)].describes(@outcomes, side) }
  }

spec fn own_frame(pair: Pair, side: Side) -> Frame {
  if side is :a { pair.a } else { pair.b }
}

// Whether all of a logger's matched frames are after a line of its output, or are all before it.
spec fn are_paired_after(outcomes: [Outcome], side: Side, line: Int) -> Bool {
  every outcome in outcomes {
    if outcome is :matched(pair) { own_frame(pair, side).line > line }
  }
}

spec fn are_paired_before(outcomes: [Outcome], side: Side, line: Int) -> Bool {
  every outcome in outcomes {
    if outcome is :matched(pair) { own_frame(pair, side).line < line }
  }
}

spec fn Span.describes(self, outcomes: [Outcome], side: Side) -> Bool {
  are_paired_after(outcomes, side, @first.line - 1)
    and are_paired_before(outcomes, side, @last.line + 1)
}

pub spec fn Edges.excused_count(self, side: Side) -> Int {
  @in_lead[Int(side)] + @in_tail[Int(side)]
}

pub fn Edges.new(margin: Margin) -> Edges {
  claim result.margin == margin and result.outcomes.is_empty() and result.unexcused.is_empty()

  Edges { margin }
}

// Takes each outcome in the order that it's settled, and returns whether it's excused. `is_alone`
// says that one logger had already ended, and all of its frames had been settled.
pub fn Edges.excuse(edit self, outcome: Outcome, is_alone: Bool) -> Bool {
  require if outcome is :matched(pair) { @can_follow(pair) }
  claim @outcomes == old @outcomes + [outcome]
  claim if result {
    outcome is :only(side, frame) and @excused == old @excused + [(side, frame)]
  }

  claim @unexcused == if result { old @unexcused } else { old @unexcused + [outcome] }

  var is_excused = false
  match outcome {
    :matched(pair) => @spans = [@span_with(:a, pair.a), @span_with(:b, pair.b)]
    :only(side, frame) => {
      span = @spans.map(spans => spans[Int(side)])
      if span is some(Span { first, last }) and frame.line >= first.line {
        is_excused = frame.line > last.line and is_alone and @tail_excuses(frame, last)
        if is_excused { @in_tail[Int(side)] += 1 }
      } else {
        is_excused = @lead_excuses(side, frame)
        if is_excused {
          @in_lead[Int(side)] += 1
          @lead_ends[Int(side)] = max(@lead_ends[Int(side)], frame.line)
        }
      }

      if is_excused { @excused = proof_only(@excused + [(side, frame)]) }
    }
  }

  @outcomes = proof_only(@outcomes + [outcome])
  if not is_excused { @unexcused = proof_only(@unexcused + [outcome]) }
  is_excused
}

// Whether a pair leaves each frame that has been excused at an end. The window sees to that.
fn Edges.can_follow(self, pair: Pair) -> Bool {
  @in_tail == [0, 0] and pair.a.line > @lead_ends[0] and pair.b.line > @lead_ends[1]
}

fn Edges.span_with(self, side: Side, frame: Frame) -> Span {
  mark = Mark { line: frame.line, time: frame.time }
  spans = @spans else return Span { first: mark, last: mark }
  Span { first, last } = spans[Int(side)]
  Span {
    first: if mark.line < first.line { mark } else { first },
    last: if mark.line > last.line { mark } else { last },
  }
}

// If both loggers have frames before their first matched ones, the other's first ends the lead.
fn Edges.lead_excuses(edit self, side: Side, frame: Frame) -> Bool {
  lead = @lead else Lead { side, start: frame.time }
  @lead = lead
  if side != lead.side or (frame.time - lead.start).abs() > @margin { @is_lead_over = true }
  not @is_lead_over
}

fn Edges.tail_excuses(edit self, frame: Frame, last_matched: Mark) -> Bool {
  if (frame.time - last_matched.time).abs() > @margin { @is_tail_over = true }
  not @is_tail_over
}

// The time between the lead's first frame and that logger's first matched one.
pub fn Edges.head_start(self) -> Duration {
  lead = @lead else return 0s
  spans = @spans else return 0s
  (spans[Int(lead.side)].first.time - lead.start).abs()
}

// Even if all of the lead was excused, the late logger may have slept through a burst.
pub fn Edges.has_late_start(self) -> Bool { @head_start() > @margin }

pub fn Edges.line(self) -> Text {
  "edges lead-A={@in_lead[Int(Side.a)]} lead-B={@in_lead[Int(Side.b)]}"
    + " tail-A={@in_tail[Int(Side.a)]} tail-B={@in_tail[Int(Side.b)]}"
    + " head-start={seconds_text(@head_start())}\n"
}
