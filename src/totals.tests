import ./frame { Pair, Side }
import ./report { Report }

fn matched(a: Str, b: Str) -> Outcome {
  :matched(Pair { a: frame.parse(a, 1), b: frame.parse(b, 1) })
}

fn only(side: Side, line: Str) -> Outcome { :only(side, frame.parse(line, 1)) }

fn lines_for(outcomes: [Outcome], limit: Size = max_ids) -> Text {
  var report = Report.new(1ms), totals = Totals.new(limit)
  for outcome in outcomes { totals.add(outcome, report.add(outcome)) }
  totals.rows().map(row => row.line()).join("")
}

test "no frames give no lines" { expect lines_for([]) == "" }

test "a pair is matched even if it differs or drifts, and an offset isn't counted" {
  outcomes = [
    matched("1 A 00", "5 A 00"),
    matched("2 B 00", "7 B 01"),
    matched("3 B 00", "8 B 01"),
    matched("4 B 00", "9 B 00"),
  ]

  expect lines_for(outcomes)
    == "totals id=00A matched=1 differs=0 only-A=0 only-B=0 drift=0\n"
      + "totals id=00B matched=3 differs=2 only-A=0 only-B=0 drift=1\n"
}

test "missing frames are counted for each logger, in rising order of the identifier's number" {
  expect lines_for([
    only(:b, "1 18FEF100"),
    only(:a, "2 7FF"),
    only(:b, "3 7ff"),
    only(:a, "4 7FF"),
  ])
    == "totals id=7FF matched=0 differs=0 only-A=2 only-B=1 drift=0\n"
      + "totals id=18FEF100 matched=0 differs=0 only-A=0 only-B=1 drift=0\n"
}

test "identifiers beyond the limit share a last line, and the earlier ones are still counted" {
  outcomes = [
    matched("1 C 00", "1 C 00"),
    only(:a, "2 B"),
    matched("3 A 00", "4 A 01"),
    only(:b, "5 D"),
    only(:b, "6 C"),
  ]

  own = "totals id=00B matched=0 differs=0 only-A=1 only-B=0 drift=0\n"
    + "totals id=00C matched=1 differs=0 only-A=0 only-B=1 drift=0\n"
  expect lines_for(outcomes, limit: 2)
    == own + "totals id=other matched=1 differs=1 only-A=0 only-B=1 drift=1\n"
  expect lines_for(outcomes, limit: 4) == lines_for(outcomes)
}
