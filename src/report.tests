import ./frame

fn matched(a: Str, b: Str) -> Outcome {
  :matched(Pair { a: frame.parse(a, 1), b: frame.parse(b, 2) })
}

fn Report.lines(edit self, outcome: Outcome) -> Text {
  @add(outcome).map(finding => finding.line()).join("")
}

test "a pair that agrees is only counted" {
  var report = Report.new(1ms)
  expect report.summary() == "summary matched=0 differs=0 only-A=0 only-B=0 drift=0\n"
  expect report.lines(matched("1 A 00", "1.001 A 00")) == ""
  expect report.summary().starts_with("summary matched=1 ") and not report.has_disagreement()
}

test "missing frames and differing payloads are reported" {
  var report = Report.new(1ms)
  expect report.lines(:only(:b, frame.parse("1.5 1A0 DE AD", 7)))
    == "only-B id=1A0 B:7@1.500000 data=DEAD\n"
  expect report.lines(matched("2 A 00", "2 A 00 00"))
    == "differs id=00A A:1@2.000000 B:2@2.000000 data-A=00 data-B=0000\n"
  expect report.summary().starts_with("summary matched=1 differs=1 only-A=0 only-B=1 drift=0\n")
}

test "a steady offset is mentioned once, and isn't a disagreement" {
  var report = Report.new(1ms)
  expect report.lines(matched("9 A", "4 A"))
    == "offset id=00A A:1@9.000000 B:2@4.000000 offset=-5.000000\n"
  expect report.lines(matched("10 A", "5 A")) == "" and not report.has_disagreement()
}

test "a first offset is mentioned only if it's beyond the tolerance" {
  (time, count) = each(("1.001", 0), ("0.999", 0), ("1.001001", 1), ("0.998999", 1))
  var report = Report.new(1ms)
  expect report.add(matched("1 A", "{time} A")).size == count
}

test "small steps add up to drift, in either direction" {
  var report = Report.new(1ms)
  for time in ["1", "1.0005", "1.001"] { expect report.lines(matched("1 A", "{time} A")) == "" }
  expect report.lines(matched("1 A", "1.0015 A"))
    == "drift id=00A A:1@1.000000 B:2@1.001500 offset=+0.001500 change=+0.001500\n"
  expect report.lines(matched("1 A", "1.002 A")) == ""
  expect report.lines(matched("1 A", "0.999 A"))
    == "drift id=00A A:1@1.000000 B:2@0.999000 offset=-0.001000 change=-0.002500\n"
  _ = report.add(matched("1 A", "0.9995 A"))
  expect report.summary()
    == "summary matched=7 differs=0 only-A=0 only-B=0 drift=2\n"
      + "clocks first=+0.000000 last=-0.000500 min=-0.001000 max=+0.002000\n"
}

test "a missing frame is counted in the block that the next pair would belong to" {
  // Some pairs come before A's 101 frames, and some more before B's.
  (before, between, is_due) = each(
    (0, 999, true),
    (0, 1000, false),
    (999, 0, true),
    (999, 1, false),
    (1000, 1, true),
    (1000, 999, true),
  )

  var report = Report.new(1ms)
  for (side, pairs) in [(Side.a, before), (Side.b, between)] {
    for _ in 0..pairs { _ = report.add(matched("1 A", "1 A")) }
    for _ in 0..101 {
      expect not report.seems_out_of_step
      _ = report.add(:only(side, frame.parse("1 A", 1)))
    }
  }

  expect report.seems_out_of_step == is_due
}
