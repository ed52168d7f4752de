// What --margin excuses.
import exec { Script }
import server/scenarios { CommandResult, run_command, start_command, wait }
import ../aligner { Outcome }
import ../frame { Frame, Side, seconds_text }
import ../main { live, prints, with_loggers }
import ../report { Finding }
import ../window { Limits }
import ./aligning { align }
import ./buses { Bus, half_constant, numbers, renumbered }
import ./command { frames, late_start, nothing_compared, picked, steady_clocks, text_of }
import ./read_back { field }

with scenarios

test "loggers that start and stop within the margin agree" {
  with_loggers(prints(picked(numbers(0, 8))), prints(picked(numbers(3, 11))), () => {
    expect run_command("--margin 30ms a b") == CommandResult {
      stdout: "summary matched=5 differs=0 only-A=0 only-B=0 drift=0\n{steady_clocks}"
        + "edges lead-A=3 lead-B=0 tail-A=0 tail-B=3 head-start=0.030000\n",
    }
  })
}

test "frames beyond the margin are missing" {
  expected = """
    only-A id=102 A:3@1.020000 data=02
    only-B id=101 B:7@1.090000 data=09
    only-B id=102 B:8@1.100000 data=0A
    summary matched=5 differs=0 only-A=1 only-B=2 drift=0
    clocks first=+0.000000 last=+0.000000 min=+0.000000 max=+0.000000
    edges lead-A=2 lead-B=0 tail-A=0 tail-B=1 head-start=0.030000

    """
  with_loggers(prints(picked(numbers(0, 8))), prints(picked(numbers(3, 11))), () => {
    expect run_command("--margin 10ms a b")
      == CommandResult { exit_code: 1, stdout: expected, stderr: late_start("0.030000", "10ms") }
  })
}

test "frames between pairs are missing, and so are those at an end while the other was printing" {
  expected = """
    only-B id=102 B:1@1.020000 data=02
    only-A id=103 A:3@1.030000 data=03
    only-A id=102 A:6@1.060000 data=06
    only-A id=101 A:9@1.090000 data=09
    only-B id=102 B:6@1.100000 data=0A
    summary matched=4 differs=0 only-A=3 only-B=2 drift=0
    clocks first=+0.000000 last=+0.000000 min=+0.000000 max=+0.000000
    edges lead-A=2 lead-B=0 tail-A=2 tail-B=0 head-start=0.040000

    """
  a = prints(picked([0, 1, 3, 4, 5, 6, 7, 8, 9, 11, 12]))
  with_loggers(a, prints(picked([2, 4, 5, 7, 8, 10])), () => {
    expect run_command("--offset 0s --margin 1s a b")
      == CommandResult { exit_code: 1, stdout: expected }
  })
}

test "a head start beyond the margin is a disagreement, even if the bus was quiet" {
  later = picked(numbers(3, 7), 600.97s)
  with_loggers(prints(picked([0, 1, 2]) + later), prints(later), () => {
    expect run_command("--offset 0s --margin 2s a b") == CommandResult {
      exit_code: 1,
      stdout: "summary matched=4 differs=0 only-A=0 only-B=0 drift=0\n{steady_clocks}"
        + "edges lead-A=3 lead-B=0 tail-A=0 tail-B=0 head-start=600.000000\n",
      stderr: late_start("600.000000", "2s"),
    }
  })
}

test "the margin is on each logger's own clock" {
  expected = """
    offset id=102 A:1@40.020000 B:3@3.020000 offset=-37.000000
    summary matched=6 differs=0 only-A=0 only-B=0 drift=0
    clocks first=-37.000000 last=-37.000000 min=-37.000000 max=-37.000000
    edges lead-A=0 lead-B=2 tail-A=1 tail-B=0 head-start=0.020000

    """
  with_loggers(
    prints(picked([2, 3, 4, 5, 7, 6, 8], 40s)),
    prints(picked(numbers(0, 8), 3s)),
    () => {
      expect run_command("--offset -37s --margin 20ms a b") == CommandResult { stdout: expected }
    },
  )
}

test "the margin applies when time runs out" {
  with_loggers(live(picked(numbers(0, 8))), live(picked(numbers(2, 6)) + "1.060000 10"), () => {
    expect run_command("--for 1s --margin 500ms a b") == CommandResult {
      stdout: "summary matched=4 differs=0 only-A=0 only-B=0 drift=0\n{steady_clocks}"
        + "edges lead-A=2 lead-B=0 tail-A=2 tail-B=0 head-start=0.020000\n",
    }
  })
}

test "the margin applies after a signal or a failure" {
  (b, exit_code) =
    each((live(picked([2, 3])), 130), (Script { ..prints(picked([2, 3])), code: 3 }, 2))
  with_loggers(live(picked(numbers(0, 5))), b, () => {
    process = start_command("--margin 10ms a b")
    wait(3s)
    if process.exit_code() is none { process.signal(:int) }
    expect process.wait_for_exit(1s) == exit_code
    expect process.stderr().ends_with(late_start("0.020000", "10ms"))
    expect process.stdout()
      == "summary matched=2 differs=0 only-A=0 only-B=0 drift=0\n{steady_clocks}"
        + "edges lead-A=2 lead-B=0 tail-A=1 tail-B=0 head-start=0.020000\n"
  })
}

test "a drop within the margin of the last pair is reported while the loggers are still running" {
  with_loggers(live(frames(1, 30)), live(frames(1, 3) + frames(4, 30)), () => {
    process = start_command("--margin 1h a b")
    wait(1s)
    expect process.stdout() == "only-A id=003 A:3@3.000000 data=\n" and process.exit_code() is none
  })
}

// What follows is a slow model of --margin, from README.md's rules. It sees the whole run at once.
data Ends { lead: List<Frame>, tail: List<Frame>, head_start: Duration }

fn frame_of(outcome: Outcome, side: Side) -> Frame? {
  match outcome {
    :matched(pair) => if side is :a { pair.a } else { pair.b }
    :only(seen_by, lone) => if seen_by == side { lone } else { none }
  }
}

fn paired(settled: [Outcome], side: Side) -> List<Frame> {
  settled.filter(one => one is :matched(_)).filter_map(one => frame_of(one, side))
}

// A logger's frames before its first matched one, and those after its last.
fn outer_frames(settled: [Outcome], side: Side) -> (List<Frame>, List<Frame>) {
  all = settled.filter_map(one => frame_of(one, side)).sorted_by(one => one.line)
  matched = paired(settled, side)
  (
    all.filter(one => matched.all(other => one.line < other.line)),
    all.filter(one => not matched.is_empty() and matched.all(other => one.line > other.line)),
  )
}

fn while_within(run: [Frame], margin: Duration, of: Duration) -> List<Frame> {
  copy run[..run.find_where(one => (one.time - of).abs() > margin) else run.size]
}

// A logger's excused frames, and its head start.
fn model_ends(settled: [Outcome], side: Side, margin: Duration) -> Ends {
  var (lead, tail) = outer_frames(settled, side)
  (other_lead, other_tail) = outer_frames(settled, side.other())
  if not other_lead.is_empty() {
    first =
      settled.find_where(one => frame_of(one, side.other()) is not none) else panic("it has one")
    lead.retain(one => settled[..first].has(:only(side, one)))
  }

  if not other_tail.is_empty() {
    last = settled.find_last_where(one => frame_of(one, side.other()) is not none)
      else panic("it has one")
    tail.retain(one => settled[last..].has(:only(side, one)))
  }

  matched = paired(settled, side).sorted_by(one => one.line)
  Ends {
    lead: if lead.is_empty() { [] } else { while_within(lead, margin, lead[0].time) },
    tail: if matched.last() is some(last) { while_within(tail, margin, last.time) } else { [] },
    head_start: if lead.is_empty() or matched.is_empty() {
      0s
    } else {
      (matched[0].time - lead[0].time).abs()
    },
  }
}

// What a logger does with a frame on a bus that has one each millisecond.
pub type Slip = kept | dropped | swapped | stamped(Millis)
pub type Millis = Int where 0 <= it <= 40
pub type Count = Int where 0 <= it <= 6
pub type Slips = List<Slip> where it.size <= 6

// A logger that starts late, slips on its first and last few frames, and runs on for a while.
pub data Rig { skipped: Count, opening: Slips, closing: Slips, extra: Count }

pub fn Rig.log(self, middle: Count) -> List<Frame> {
  slips = @opening + List.filled(4 * middle, Slip.kept) + @closing + List.filled(@extra, Slip.kept)
  all = Bus { ..half_constant, ids: [0, 1, 2] }.frames(@skipped + slips.size)
  var log = List<Frame>()
  for at, slip in slips {
    seen = all[@skipped + at]
    match slip {
      :kept => log.push(seen)
      :dropped => {}
      :swapped => log.insert(max(log.size - 1, 0), seen)
      :stamped(ms) => log.push(Frame { ..seen, time: 1ms * ms })
    }
  }

  renumbered(log)
}

test "the margin takes just the model's frames out of the report, and changes nothing else" (
  rigs: [Rig; 2],
  middle: Count,
  margin_ms: Count,
  reorder: Count,
  room: Millis,
  is_stated: Bool,
) {
  logs = [rigs[0].log(middle), rigs[1].log(middle)]
  (limits, margin) = (Limits { limit: reorder + 1 + room, reorder }, 1ms * margin_ms)
  settled = align(logs[0], logs[1], limits, stated: if is_stated { 0s } else { none })
  (a, b) = (model_ends(settled, :a, margin), model_ends(settled, :b, margin))
  excused = (a.lead + a.tail).map(one => Finding.only(:a, one).line())
    + (b.lead + b.tail).map(one => Finding.only(:b, one).line())
  matched = paired(settled, :a).size
  only_a = logs[0].size - matched - a.lead.size - a.tail.size
  only_b = logs[1].size - matched - b.lead.size - b.tail.size
  head_start = max(a.head_start, b.head_start)
  options =
    "a b --reorder {reorder} --window {limits.limit}{if is_stated { " --offset 0s" } else { "" }}"
  with_loggers(prints(text_of(logs[0])), prints(text_of(logs[1])), () => {
    var expected = "", disagrees = head_start > margin
    for line in run_command(options).stdout.lines() {
      if excused.has("{line}\n") { continue }
      kind = line.cut(' ').0
      if kind is not "summary" | "clocks" | "offset" { disagrees = true }
      expected.add(
        if kind == "summary" {
          "summary matched={matched} differs={field(line, "differs=")} only-A={only_a} only-B={only_b}"
            + " drift={field(line, "drift=")}\n"
        } else {
          "{line}\n"
        }
      )
    }

    expect run_command("{options} --margin {margin}") == CommandResult {
      exit_code: if matched == 0 { 2 } else if disagrees { 1 } else { 0 },
      stdout: "{expected}edges lead-A={a.lead.size} lead-B={b.lead.size} tail-A={a.tail.size}"
        + " tail-B={b.tail.size} head-start={seconds_text(head_start)}\n",
      stderr: if matched == 0 {
        nothing_compared
      } else if head_start > margin {
        late_start(seconds_text(head_start), "{margin}")
      } else {
        ""
      },
    }
  })
}
