// Decides whether a run agreed, disagreed or had trouble. It uses no ports.
import exec
import ./edges { Margin }
import ./frame { Problem, Side }
import ./session { Event }
import ./tally { Tally }

// What counts against a run, besides its findings. A late start is a disagreement, and the rest are
// trouble.
pub type Complaint =
  | unreadable(Side, line: Size, Problem)
  | failed(Side, exec.ExitStatus)
  // Time ran out while this logger had been silent for longer than the margin.
  | stalled(Side, Margin)
  | nothing_compared
  | late_start(head_start: Duration, Margin)

pub type Verdict { margin: Margin?, needs_pair: Bool, had_trouble: Bool = false }

// `is_timed` says that the run has a time limit.
pub fn Verdict.new(margin: Margin?, is_timed: Bool) -> Verdict {
  Verdict { margin, needs_pair: is_timed or margin is not none }
}

// Notes the trouble that an event shows, if any, and returns it.
pub fn Verdict.note(edit self, event: Event) -> Complaint? {
  trouble: Complaint = match event {
    :unreadable(side, line, problem) => :unreadable(side, line, problem)
    :failed(side, status) => :failed(side, status)
    :stalled(side, silence) if @margin is some(limit) and silence > limit => :stalled(side, limit)
    :stalled(_, _) | :silent(_) | :entered(_, _) | :settled(_, _) => return none
  }

  @had_trouble = true
  trouble
}

// What can only be known at the end of the run.
pub fn Verdict.closing_complaints(self, tally: Tally) -> List<Complaint> {
  var complaints = List<Complaint>()
  if @lacks_pair(tally) { complaints.push(:nothing_compared) }
  if tally.edges is some(edges) and edges.has_late_start() {
    complaints.push(:late_start(edges.head_start(), edges.margin))
  }

  complaints
}

pub fn Verdict.exit_code(self, tally: Tally) -> u8 {
  spec is_trouble = @had_trouble or (@needs_pair and tally.report.pairs.is_empty())
  spec is_late = tally.edges is some(edges) and edges.head_start() > edges.margin
  claim result
    == if is_trouble { 2 } else if tally.report.has_disagreement() or is_late { 1 } else { 0 }

  if @had_trouble or @lacks_pair(tally) { return 2 }
  has_late_start = tally.edges?.has_late_start() else false
  if tally.report.has_disagreement() or has_late_start { 1 } else { 0 }
}

fn Verdict.lacks_pair(self, tally: Tally) -> Bool { @needs_pair and not tally.report.has_pair() }
