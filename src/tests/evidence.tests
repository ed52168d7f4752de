// A run with --for or --margin doesn't pass without evidence.
import exec { Script }
import sim
import server/scenarios { CommandResult, run_command, start_command, wait }
import ../frame { Side }
import ../main { live, prints, with_loggers }
import ./buses { numbers }
import ./command { nothing_compared, picked, steady_clocks }

with scenarios

test "a timed run that pairs nothing is trouble" {
  with_loggers(live(""), live(""), () => {
    expect run_command("--for 1s a b") == CommandResult {
      exit_code: 2,
      stdout: "summary matched=0 differs=0 only-A=0 only-B=0 drift=0\n",
      stderr: nothing_compared,
    }
  })
}

test "pairing nothing is trouble with --margin, or --for and an early end, but not with neither" {
  with_loggers(prints(picked([0, 1, 3])), prints(picked([2])), () => {
    expect run_command("--margin 1s a b") == CommandResult {
      exit_code: 2,
      stdout: "only-B id=102 B:1@1.020000 data=02\nonly-A id=103 A:3@1.030000 data=03\n"
        + "summary matched=0 differs=0 only-A=1 only-B=1 drift=0\n"
        + "edges lead-A=2 lead-B=0 tail-A=0 tail-B=0 head-start=0.000000\n",
      stderr: nothing_compared,
    }

    plain = run_command("a b")
    expect plain.exit_code == 1 and plain.stderr == ""
    expect run_command("--for 1h a b")
      == CommandResult { ..plain, exit_code: 2, stderr: nothing_compared }
  })
}

test "a run that a signal ends says that nothing was compared, and still ends by that signal" {
  with_loggers(live("1 1\n"), live(""), () => {
    process = start_command("--margin 0s a b")
    wait(1s)
    process.signal(:int)
    expect process.wait_for_exit(1s) == 130 and process.stderr() == nothing_compared
  })
}

fn stalled(side: Side, margin: Str) -> Text {
  "busdiff: logger {side.label} had printed no frame for over {margin} when time ran out, and the"
    + " other was being held back\n"
}

test "a logger that's silent when time runs out is trouble, though the other's tail is excused" {
  silent = each(Side.all)
  (loggers, tails) = if silent is :b {
    ("a b", "tail-A=17 tail-B=0")
  } else {
    ("b a", "tail-A=0 tail-B=17")
  }

  with_loggers(live(picked(numbers(0, 20))), live(picked(numbers(0, 3))), () => {
    expect run_command("--reorder 2 --window 8 --for 2s --margin 500ms {loggers}")
      == CommandResult {
        exit_code: 2,
        stdout: "summary matched=3 differs=0 only-A=0 only-B=0 drift=0\n{steady_clocks}"
          + "edges lead-A=0 lead-B=0 {tails} head-start=0.000000\n",
        stderr: stalled(silent, "500ms"),
      }
  })
}

test "a silence is trouble only if it's longer than the margin, and only a frame ends it" {
  sim.set_max_delay(0ms)  // The silence is exactly the margin, so starting can take no time.
  (output, margin, exit_code) = each(
    (picked([3]), "1s", 0),
    (picked([3]), "999ms", 2),
    ("\n", "1s", 2),
    ("1.030000 103", "1s", 2),
  )

  b = Script { steps: [:stdout(picked(numbers(0, 3))), :sleep(1s), :stdout(output), :sleep(24h)] }
  with_loggers(live(picked(numbers(0, 20))), b, () => {
    result = run_command("--window 10 --for 2s --margin {margin} a b")
    expect result.exit_code == exit_code
    expect result.stderr == if exit_code == 2 { stalled(:b, margin) } else { "" }
  })
}

test "the time that a logger was held back doesn't count toward its silence when time runs out" {
  // B is held back for 3 s, and then A is for exactly the last second.
  sim.set_max_delay(0ms)
  a = Script { steps: [:sleep(3s), :stdout(picked(numbers(0, 40))), :sleep(24h)] }
  (margin, exit_code) = each(("1s", 0), ("999ms", 2))
  with_loggers(a, live(picked(numbers(0, 10))), () => {
    expect run_command("--window 10 --for 4s --margin {margin} a b").exit_code == exit_code
  })
}

test "a silence isn't trouble if nothing is held back, if the logger finished, or with one option" {
  few = picked(numbers(0, 3))
  (b, options, exit_code) = each(
    (live(few), "--window 21 --for 2s --margin 500ms", 0),
    (prints(few), "--window 10 --for 2s --margin 500ms", 0),
    (live(few), "--window 10 --for 2s", 1),
    (Script { steps: [:stdout(few), :sleep(2s)] }, "--window 10 --margin 500ms", 0),
  )

  with_loggers(Script { steps: [:stdout(picked(numbers(0, 20))), :sleep(3s)] }, b, () => {
    result = run_command("{options} a b")
    expect result.exit_code == exit_code and result.stderr == ""
  })
}
