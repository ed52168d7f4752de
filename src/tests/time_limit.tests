// Runs that --for ends.
import exec { Script, ScriptStep }
import server/scenarios { CommandResult, run_command, start_command, wait }
import ../main { live, prints, with_loggers }
import ./command { frames, steady_clocks }

with scenarios

test "--for stops both loggers on time, and the exit code is as usual" {
  limit = each(1ms, 5s, 7s, 3h)
  (count_b, exit_code, findings) = each((3, 0, ""), (2, 1, "only-A id=003 A:3@3.000000 data=\n"))
  with_loggers(live(frames(1, 4)), live(frames(1, count_b + 1)), () => {
    process = start_command("a b --for {limit}")
    wait(limit - 1ms)
    expect process.exit_code() is none and Exec.signals.is_empty()
    expect process.wait_for_exit(20ms) == exit_code and process.stderr() == ""
    expect process.stdout()
      == "{findings}summary matched={count_b} differs=0 only-A={3 - count_b} only-B=0 drift=0\n"
        + steady_clocks
  })
}

test "traffic doesn't put off the stop for --for" {
  steps = List.filled_by(100, at => [ScriptStep.stdout(frames(at + 1, at + 2)), :sleep(100ms)])
  busy = Script { steps: steps.flat_map(pair => pair) }
  with_loggers(busy, busy, () => {
    process = start_command("a b --for 2.95s")
    expect process.wait_for_exit(3s) == 0 and process.stdout().starts_with("summary matched=30 ")
  })
}

test "a stop for --for isn't a failure, however the logger ends, and a cut-off line is ignored" {
  // It dies of SIGTERM, exits with a code of its own, or has to be killed.
  (ignores_signals, lifetime, code) =
    each((false, 24h, 0), (true, 2s, 0), (true, 2s, 3), (true, 24h, 0))
  cut = Script { steps: [:stdout("1 1\n2 2 0"), :sleep(lifetime)], ignores_signals, code }
  with_loggers(live("1 1\n2 2"), cut, () => {
    expect run_command("a b --for 1s") == CommandResult {
      stdout: "summary matched=1 differs=0 only-A=0 only-B=0 drift=0\n{steady_clocks}",
    }
  })
}

test "a line that a failure cut off is still trouble, though it's only read after time runs out" {
  with_loggers(Script { ..prints(frames(1, 21) + "21 2"), code: 3 }, live("1 1\n2 2"), () => {
    result = run_command("a b --window 10 --for 1s")
    expect result.exit_code == 2
    expect result.stderr
      == "busdiff: logger A exited with code 3\n"
        + "busdiff: logger A, line 21: the logger was stopped partway through the line\n"
  })
}

test "a line that a signal cut off is trouble, though time runs out while the logger is stopped" {
  with_loggers(live("1 1\n"), Script { ..live("1 1\n2 2"), ignores_signals: true }, () => {
    process = start_command("a b --for 2s")
    wait(1s)
    process.signal(:int)
    expect process.wait_for_exit(3s) == 130
    expect process.stderr()
      == "busdiff: logger B, line 2: the logger was stopped partway through the line\n"
  })
}

test "loggers that finish or fail end the run before --for is up" {
  (code, other, exit_code) = each((0, prints("1 1"), 0), (3, live("1 1\n"), 2))
  with_loggers(Script { ..prints("1 1\n"), code }, other, () => {
    process = start_command("a b --for {each("1h", "999999999999s")}")
    expect process.wait_for_exit(3s) == exit_code
    expect process.stdout().starts_with("summary matched=1 ")
  })
}

test "a logger is only said to be silent if the time limit leaves 5 s for that" {
  (limit, count) = each((4.9s, 0), (5.1s, 1), (1m, 1))
  with_loggers(live(frames(1, 20)), live("1 1\n"), () => {
    expect run_command("a b --window 10 --for {limit}").stderr
      == "busdiff: logger B has printed nothing for 5s, so logger A is being held back\n".repeat(
        count
      )
  })
}
