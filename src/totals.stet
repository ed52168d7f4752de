// Keeps the summary's five counts for each identifier.
import ./aligner { Outcome }
import ./frame { hex_id }
import ./report { Finding }

// The most identifiers that get their own counts. A fuzzer on the bus may send a new one with every
// frame, and memory mustn't grow with the length of the run.
const max_ids = 1_000_000

// What's counted, in the order of the summary.
pub type Kind = matched | differs | only_a | only_b | drift

// A count of each kind.
type Counts = [Size; 5]

// What one `totals` line says. The one with no `id` is for all the identifiers beyond the limit.
pub data Row { id: u32?, counts: Counts }

pub type Totals { limit: Size, by_id: Map<u32, Counts> = Map(), others: Counts = [0; 5] }

pub fn Totals.new(limit: Size = max_ids) -> Totals { Totals { limit } }

// Counts an outcome, and the findings that the report made of it.
pub fn Totals.add(edit self, outcome: Outcome, findings: [Finding]) {
  if outcome is :matched(pair) { @count(pair.a.id, :matched) }
  for finding in findings {
    match finding {
      :only(side, frame) => @count(frame.id, if side is :a { :only_a } else { :only_b })
      :differs(pair) => @count(pair.a.id, :differs)
      :drift(pair, _) => @count(pair.a.id, :drift)
      :offset(_) => {}
    }
  }
}

fn Totals.count(edit self, id: u32, kind: Kind) {
  if @by_id.size < @limit or @by_id.has(id) {
    @by_id.get_or_insert(id, [0; 5])[Int(kind)] += 1
  } else {
    @others[Int(kind)] += 1
  }
}

// A row for each identifier that has been counted, in rising order, and then one for any others.
pub fn Totals.rows(self) -> List<Row> {
  var rows = @by_id.keys().sorted().map(id => Row { id, counts: @by_id[id] })
  if @others != [0; 5] { rows.push(Row { id: none, counts: @others }) }
  rows
}

pub fn Row.line(self) -> Text {
  [matched, differs, only_a, only_b, drift] = @counts
  name = @id.map(id => hex_id(id)) else "other"
  "totals id={name} matched={matched} differs={differs} only-A={only_a} only-B={only_b}"
    + " drift={drift}\n"
}
