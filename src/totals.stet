// Keeps the summary's five counts for each identifier.
import ./aligner { Outcome }
import ./frame { hex_id }
import ./report { Finding }

// What's counted, in the order of the summary.
pub type Kind = matched | differs | only_a | only_b | drift

// A count of each kind.
type Counts = [Size; 5]

// What one `totals` line says.
pub data Row { id: u32, counts: Counts }

pub type Totals { by_id: Map<u32, Counts> = Map() }

pub fn Totals.new() -> Totals { Totals {} }

// Counts an outcome, and the findings that the report made of it.
pub fn Totals.add(edit self, outcome: Outcome, findings: [Finding]) {
  if outcome is :matched(pair) { @count(pair.a.id, :matched) }
  for finding in findings {
    match finding {
      :only(side, frame) => @count(frame.id, if side is :a { :only_a } else { :only_b })
      :differs(pair) => @count(pair.a.id, :differs)
      :drift(pair, _) => @count(pair.a.id, :drift)
      :offset(_) => {}
    }
  }
}

fn Totals.count(edit self, id: u32, kind: Kind) { @by_id.get_or_insert(id, [0; 5])[Int(kind)] += 1 }

// A row for each identifier that has been counted, in rising order.
pub fn Totals.rows(self) -> List<Row> {
  var rows = @by_id.map((id, counts) => Row { id, counts })
  rows.sort_by(row => row.id)
  rows
}

pub fn Row.line(self) -> Text {
  [matched, differs, only_a, only_b, drift] = @counts
  "totals id={hex_id(@id)} matched={matched} differs={differs} only-A={only_a} only-B={only_b}"
    + " drift={drift}\n"
}
