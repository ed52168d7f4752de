// Counts what became of each frame, in the report and the totals, unless the margin excuses it.
import ./aligner { Outcome }
import ./edges { Edges, Margin }
import ./frame { Side }
import ./gauge { Tolerance }
import ./report { Finding, Report }
import ./totals { Row, Totals, add_up_to, keeps_up, pairs_in, rows_add_up }

pub type Tally { pub readonly report: Report, pub readonly edges: Edges?, totals: Totals? }
  // The report gets whatever the margin doesn't excuse.
  claim if @edges is some(edges) { @report.outcomes == edges.unexcused }

  // The totals count just what the report does, overall and for each identifier.
  claim if @totals is some(totals) { totals.describes(@report.pairs, @report.findings) }

// Every outcome that the tally has been given.
pub spec fn Tally.outcomes(self) -> [Outcome] {
  if @edges is some(edges) { edges.outcomes } else { @report.outcomes }
}

pub spec fn Tally.excused_count(self, side: Side) -> Int {
  if @edges is some(edges) { edges.excused_count(side) } else { 0 }
}

pub fn Tally.new(tolerance: Tolerance, margin: Margin?, by_id: Bool) -> Tally {
  claim result.outcomes().is_empty()

  Tally {
    report: Report.new(tolerance),
    edges: margin.map(length => Edges.new(length)),
    totals: if by_id { Totals.new() } else { none },
  }
}

// Counts an outcome unless it's excused, and returns what there is to say about it.
pub fn Tally.add(edit self, outcome: Outcome, is_alone: Bool) -> List<Finding> {
  claim @outcomes() == old @outcomes() + [outcome]

  if edit @edges is some(edges) and edges.excuse(outcome, is_alone) { return [] }
  findings = @report.add(outcome)
  if edit @totals is some(totals) {
    spec before = totals
    totals.add(outcome, findings)
    proof keeps_up(before, totals, old @report, pairs_in(outcome), findings)
  }

  findings
}

pub fn Tally.totals_rows(self) -> List<Row> {
  // Each count, added up over the `totals` lines, equals the summary's.
  claim if @totals is none { result.is_empty() } else { add_up_to(result, @report) }

  totals = @totals else return []
  proof rows_add_up(totals, @report)
  totals.rows()
}
