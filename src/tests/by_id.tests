// The totals that --by-id adds.
import exec { Script }
import unix
import server/scenarios { CommandResult, run_command, start_command, wait }
import ../main { live, prints, with_loggers }
import ./command { steady_clocks, text_of }
import ./margin { Count, Rig }
import ./read_back { Sent, Traffic, field, log_text, logs_of }

with scenarios

test "--by-id puts each identifier's totals just before the summary" {
  expected = """
    differs id=300 A:3@1.020000 B:1@1.020000 data-A=FF data-B=FE
    only-A id=200 A:2@1.010000 data=AA
    drift id=100 A:4@1.040000 B:3@1.042000 offset=+0.002000 change=+0.002000
    totals id=100 matched=2 differs=0 only-A=0 only-B=0 drift=1
    totals id=200 matched=0 differs=0 only-A=1 only-B=0 drift=0
    totals id=300 matched=1 differs=1 only-A=0 only-B=0 drift=0
    summary matched=3 differs=1 only-A=1 only-B=0 drift=1
    clocks first=+0.000000 last=+0.002000 min=+0.000000 max=+0.002000

    """
  a = prints("1.00 100 01\n1.01 200 AA\n1.02 300 FF\n1.04 100 02\n")
  with_loggers(a, prints("1.02 300 FE\n1.00 100 01\n1.042 100 02\n"), () => {
    expect run_command("--by-id --reorder 2 a b")
      == CommandResult { exit_code: 1, stdout: expected }
  })
}

test "every identifier gets a totals line, in rising order, however the loggers write them" {
  a = "1.00 18FEF100 01\n1.01 7FF 02\n1.02 1A0 03\n1.03 5 04\n1.04 FFFFFFFF 05\n"
    + "1.05 000001A0 06\n1.06 0 07\n"
  b = "4.00 0x18fef100 01\n4.01 0x7ff 02\n4.02 0x1a0 03\n4.03 0x005 04\n4.04 0xffffffff 05\n"
    + "4.05 0x1a0 06\n4.06 0x000 07\n"
  expected = """
    offset id=18FEF100 A:1@1.000000 B:1@4.000000 offset=+3.000000
    totals id=000 matched=1 differs=0 only-A=0 only-B=0 drift=0
    totals id=005 matched=1 differs=0 only-A=0 only-B=0 drift=0
    totals id=1A0 matched=2 differs=0 only-A=0 only-B=0 drift=0
    totals id=7FF matched=1 differs=0 only-A=0 only-B=0 drift=0
    totals id=18FEF100 matched=1 differs=0 only-A=0 only-B=0 drift=0
    totals id=FFFFFFFF matched=1 differs=0 only-A=0 only-B=0 drift=0
    summary matched=7 differs=0 only-A=0 only-B=0 drift=0
    clocks first=+3.000000 last=+3.000000 min=+3.000000 max=+3.000000

    """
  with_loggers(prints(a), prints(b), () => {
    expect run_command("--by-id a b") == CommandResult { stdout: expected }
  })
}

test "excused frames aren't in the totals" {
  a = "1.00 050 00\n1.01 100 01\n1.02 100 02\n1.03 200 03\n1.04 100 04\n1.05 200 05\n"
  b = "1.02 100 02\n1.04 100 04\n1.05 200 05\n1.06 600 06\n1.07 200 07\n1.08 700 08\n"
  expected = """
    only-A id=200 A:4@1.030000 data=03
    only-B id=700 B:6@1.080000 data=08
    totals id=100 matched=2 differs=0 only-A=0 only-B=0 drift=0
    totals id=200 matched=1 differs=0 only-A=1 only-B=0 drift=0
    totals id=700 matched=0 differs=0 only-A=0 only-B=1 drift=0
    summary matched=3 differs=0 only-A=1 only-B=1 drift=0
    clocks first=+0.000000 last=+0.000000 min=+0.000000 max=+0.000000
    edges lead-A=2 lead-B=0 tail-A=0 tail-B=2 head-start=0.020000

    """
  with_loggers(prints(a), prints(b), () => {
    expect run_command("--by-id --margin 20ms --offset 0s a b")
      == CommandResult { exit_code: 1, stdout: expected }
  })
}

test "a run with no frames has no totals" {
  with_loggers(prints(""), prints(""), () => {
    expect run_command("--by-id a b")
      == CommandResult { stdout: "summary matched=0 differs=0 only-A=0 only-B=0 drift=0\n" }
  })
}

test "the totals are printed after a failure" {
  b = Script { ..prints("1.00 200 01\n1.01 100 0\n1.02 200 03\n"), code: 3 }
  with_loggers(prints("1.00 200 01\n1.01 100 02\n1.02 200 03\n"), b, () => {
    result = run_command("--by-id a b")
    expect result.exit_code == 2 and result.stderr.contains("code 3")
    expect result.stdout
      == "only-A id=100 A:2@1.010000 data=02\n"
        + "totals id=100 matched=0 differs=0 only-A=1 only-B=0 drift=0\n"
        + "totals id=200 matched=2 differs=0 only-A=0 only-B=0 drift=0\n"
        + "summary matched=2 differs=0 only-A=1 only-B=0 drift=0\n{steady_clocks}"
  })
}

test "the totals are printed when time runs out, or a signal comes" {
  (options, signal, exit_code) =
    each(("--for 1s", none, 1), ("", some(unix.SignalKind.int), 130), ("", some(:term), 143))
  b = live("1.00 200 01\n1.01 100 02\n1.02 100 03\n1.03 200 04\n1.04 300 0")
  with_loggers(live("1.00 200 01\n1.01 100 02\n1.03 200 04\n"), b, () => {
    process = start_command("--by-id a b {options}")
    wait(500ms)
    if signal is some(kind) { process.signal(kind) }
    expect process.wait_for_exit(1s) == exit_code
    expect process.stdout()
      == "only-B id=100 B:3@1.020000 data=03\n"
        + "totals id=100 matched=1 differs=0 only-A=0 only-B=1 drift=0\n"
        + "totals id=200 matched=2 differs=0 only-A=0 only-B=0 drift=0\n"
        + "summary matched=3 differs=0 only-A=0 only-B=1 drift=0\n{steady_clocks}"
  })
}

// How many lines of a report are of this kind, and about this identifier.
fn count_lines(report: Str, kind: Str, id: Int) -> Int {
  report.lines()
    .count(line => line.starts_with("{kind} ") and field(line, "id=").parse_digits(16) == id)
}

// A slow model of --by-id, from README.md's rules. It works from the report without the flag, and
// from the identifiers of each logger's frames. `margin` is that option, or is empty.
fn expect_model_totals(ids: [List<Int>; 2], options: Str, margin: Str) {
  unexcused = run_command(options).stdout
  plain = run_command("{options} {margin}")
  var lines = ""
  for id in Set.of(ids[0] + ids[1]).keys().sorted() {
    // Without a margin, each of A's frames is either matched or reported.
    matched = ids[0].count(other => other == id) - count_lines(unexcused, "only-A", id)
    [differs, only_a, only_b, drift] = ["differs", "only-A", "only-B", "drift"].map(
      kind => count_lines(plain.stdout, kind, id)
    ) else panic("there are four kinds")
    if matched + only_a + only_b == 0 { continue }
    lines.add("totals id={id.hex(3).upper_ascii()} matched={matched} differs={differs}")
    lines.add(" only-A={only_a} only-B={only_b} drift={drift}\n")
  }

  result = run_command("{options} {margin} --by-id")
  expect result
    == CommandResult { ..plain, stdout: plain.stdout.replace("summary ", "{lines}summary ") }

  printed = result.stdout.lines()
  summary = printed.first_where(line => line.starts_with("summary ")) else panic("it has one")
  rows = printed.filter(line => line.starts_with("totals "))
  for name in ["matched=", "differs=", "only-A=", "only-B=", "drift="] {
    sum = rows.sum(row => field(row, name).to_int() else panic("{row} has a bad count"))
    expect field(summary, name) == "{sum}"
  }
}

test "--by-id adds just the model's lines, which add up to the summary" (
  traffic: Traffic,
  head_start_us: u32,
  has_few_ids: Bool,
) {
  sent = traffic.map(one => if has_few_ids { Sent { ..one, id: one.id % 3 } } else { one })
  logs = logs_of(sent, head_start_us)
  ids = [logs[0].filter_map(entry => entry?.id), logs[1].filter_map(entry => entry?.id)]
  with_loggers(prints(log_text(logs[0])), prints(log_text(logs[1])), () => {
    expect_model_totals(ids, "a b", "")
  })
}

test "--by-id adds just the model's lines when there's a margin" (
  rigs: [Rig; 2],
  middle: Count,
  margin_ms: Count,
) {
  (a, b) = (rigs[0].log(middle), rigs[1].log(middle))
  ids = [a.map(one => Int(one.id)), b.map(one => Int(one.id))]
  with_loggers(prints(text_of(a)), prints(text_of(b)), () => {
    expect_model_totals(ids, "a b --offset 0s", "--margin {margin_ms}ms")
  })
}
