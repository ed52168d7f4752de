// Keeps the summary's five counts for each identifier.
import ./aligner { Outcome }
import ./frame { Pair, hex_id }
import ./report { Finding, Report }

// The most identifiers that get their own counts. A fuzzer on the bus may send a new one with every
// frame, and memory mustn't grow with the length of the run.
const max_ids = 1_000_000

// What's counted, in the order of the summary.
pub type Kind = matched | differs | only_a | only_b | drift

// A count of each kind.
type Counts = [Size; 5]

// What one `totals` line says. The one with no `id` is for all the identifiers beyond the limit.
pub data Row { id: u32?, counts: Counts }

pub type Totals {
  limit: Size,
  by_id: Map<u32, Counts> = Map(),
  others: Counts = [0; 5],
  // Everything that was counted, for the claims.
  counted: ProofOnly<List<(u32, Kind)>> = proof_only([]),
}
  claim @by_id.size <= @limit
  claim every kind: Kind {
    @by_id.values().sum(counts => counts[Int(kind)]) + @others[Int(kind)] == @total(kind)
  }

  // An identifier's counts are exact, and it has them if there's room.
  claim every id, counts in @by_id {
    counts != [0; 5] and every kind: Kind { counts[Int(kind)] == @total_for(id, kind) }
  }

  claim if @by_id.size < @limit { @others == [0; 5] }
  claim every (id, _) in @counted { @by_id.has(id) or @others != [0; 5] }

spec fn Totals.total(self, kind: Kind) -> Int { @counted.count(one => one.1 == kind) }

spec fn Totals.total_for(self, id: u32, kind: Kind) -> Int {
  @counted.count(one => one == (id, kind))
}

// How many of these pairs and findings are of a kind, and have this identifier.
spec fn count_for(pairs: [Pair], findings: [Finding], id: u32, kind: Kind) -> Int {
  if kind is :matched { return pairs.count(pair => pair.a.id == id) }
  findings.count(finding => is_about(finding, id) and kind_of(finding) == kind)
}

spec fn count_of(pairs: [Pair], findings: [Finding], kind: Kind) -> Int {
  if kind is :matched { pairs.size } else { findings.count(finding => kind_of(finding) == kind) }
}

// Whether the totals count just these pairs and findings, overall and for each identifier.
pub spec fn Totals.describes(self, pairs: [Pair], findings: [Finding]) -> Bool {
  opaque
  (every kind: Kind { @total(kind) == count_of(pairs, findings, kind) })
    and every id: u32, kind: Kind { @total_for(id, kind) == count_for(pairs, findings, id, kind) }
}

pub spec fn pairs_in(outcome: Outcome) -> [Pair] {
  if outcome is :matched(pair) { [pair] } else { [] }
}

spec fn is_about(finding: Finding, id: u32) -> Bool {
  match finding {
    :only(_, frame) => frame.id == id
    :differs(pair) | :offset(pair) | :drift(pair, _) => pair.a.id == id
  }
}

spec fn kind_of(finding: Finding) -> Kind? {
  match finding {
    :only(:a, _) => :only_a
    :only(:b, _) => :only_b
    :differs(_) => :differs
    :drift(_, _) => :drift
    :offset(_) => none
  }
}

pub fn Totals.new(limit: Size = max_ids) -> Totals {
  claim result.describes([], [])

  Totals { limit }
}

pub spec fn Totals.has_gained(self, before: Totals, pairs: [Pair], findings: [Finding]) -> Bool {
  opaque
  (every kind: Kind {
    @total(kind) == before.total(kind) + count_of(pairs, findings, kind)
  })
    and every id: u32, kind: Kind {
      @total_for(id, kind) == before.total_for(id, kind) + count_for(pairs, findings, id, kind)
    }
}

// Totals that gain what a report does still describe it.
pub proof fn keeps_up(
  before: Totals,
  after: Totals,
  report: Report,
  pairs: [Pair],
  findings: [Finding],
) {
  require before.describes(report.pairs, report.findings)
  require after.has_gained(before, pairs, findings)
  claim after.describes(report.pairs + pairs, report.findings + findings)

  prove every id: u32, kind: Kind {
    count_for(report.pairs + pairs, report.findings + findings, id, kind)
      == count_for(report.pairs, report.findings, id, kind) + count_for(pairs, findings, id, kind)
  }
}

// Counts an outcome, and the findings that the report made of it.
pub fn Totals.add(edit self, outcome: Outcome, findings: [Finding]) {
  spec pairs = pairs_in(outcome)
  claim @has_gained(old self, pairs, findings)

  if outcome is :matched(pair) { @count(pair.a.id, :matched) }
  for at, finding in findings {
    invariant every kind: Kind {
      @total(kind) == old @total(kind) + count_of(pairs, findings[..at], kind)
    }

    invariant every id: u32, kind: Kind {
      @total_for(id, kind) == old @total_for(id, kind) + count_for(pairs, findings[..at], id, kind)
    }

    match finding {
      :only(side, frame) => @count(frame.id, if side is :a { :only_a } else { :only_b })
      :differs(pair) => @count(pair.a.id, :differs)
      :drift(pair, _) => @count(pair.a.id, :drift)
      :offset(_) => {}
    }
  }
}

fn Totals.count(edit self, id: u32, kind: Kind) {
  claim @counted == old @counted + [(id, kind)]

  @counted = proof_only(@counted + [(id, kind)])
  if @by_id.size < @limit or @by_id.has(id) {
    @by_id.get_or_insert(id, [0; 5])[Int(kind)] += 1
  } else {
    @others[Int(kind)] += 1
  }
}

// A row for each identifier that has been counted, in rising order, and then one for any others.
pub fn Totals.rows(self) -> List<Row> {
  claim every kind: Kind { column(result, kind) == @total(kind) }
  claim every row in result {
    if row.id is some(id) {
      every kind: Kind { row.counts[Int(kind)] == @total_for(id, kind) }
    }
  }

  claim result.size <= @limit + 1 and every row in result { row.counts != [0; 5] }
  claim every at in 1..result.size {
    result[at - 1].id is some(before) and if result[at].id is some(id) { before < id }
  }

  // Unless the limit has been passed, no identifier lacks a row, and there's no other row.
  claim if result.size <= @limit {
    (every row in result { row.id is not none }) and every id: u32, kind: Kind {
      if @total_for(id, kind) > 0 { result.any(row => row.id == id) }
    }
  }

  ids = @by_id.keys().sorted()
  var rows = ids.map(id => Row { id, counts: @by_id[id] })
  prove every kind: Kind {
    rows.sum(row => row.counts[Int(kind)]) == @by_id.values().sum(counts => counts[Int(kind)])
  } by {
    permutation_sum(ids, @by_id.keys(), id => @kept(id, kind))
    prove rows.map(row => row.counts[Int(kind)]) == ids.map(id => @kept(id, kind))
    prove @by_id.keys().map(id => @kept(id, kind))
      == @by_id.values().map(counts => counts[Int(kind)])
  }

  if @others != [0; 5] { rows.push(Row { id: none, counts: @others }) }
  rows
}

// Whether each count, added up over these rows, equals the summary's.
pub spec fn add_up_to(rows: [Row], report: Report) -> Bool {
  opaque
  column(rows, :matched) == report.pairs.size
    and column(rows, :differs) == report.differs_count()
    and column(rows, :only_a) == report.only_count(:a)
    and column(rows, :only_b) == report.only_count(:b)
    and column(rows, :drift) == report.drift_count()
}

spec fn column(rows: [Row], kind: Kind) -> Int { rows.sum(row => row.counts[Int(kind)]) }

pub proof fn rows_add_up(totals: Totals, report: Report) {
  require totals.describes(report.pairs, report.findings)
  claim add_up_to(totals.rows(), report)

  prove count_of(report.pairs, report.findings, :differs) == report.differs_count()
  prove count_of(report.pairs, report.findings, :only_a) == report.only_count(:a)
  prove count_of(report.pairs, report.findings, :only_b) == report.only_count(:b)
  prove count_of(report.pairs, report.findings, :drift) == report.drift_count()
}

spec fn Totals.kept(self, id: u32, kind: Kind) -> Int {
  if @by_id.get(id) is some(counts) { counts[Int(kind)] } else { 0 }
}

pub fn Row.line(self) -> Text {
  [matched, differs, only_a, only_b, drift] = @counts
  name = @id.map(id => hex_id(id)) else "other"
  "totals id={name} matched={matched} differs={differs} only-A={only_a} only-B={only_b}"
    + " drift={drift}\n"
}
