// Loggers that fail, finish, fall silent or are stopped by a signal.
import exec { Script, ScriptStep }
import unix
import server/scenarios { CommandResult, run_command, start_command, wait }
import ../frame { Side }
import ../main { live, prints, with_loggers }
import ./command { frames, steady_clocks }

with scenarios

test "a logger that fails is trouble, even if the frames agree" {
  with_loggers(Script { ..prints("1 A\n"), code: 3 }, prints("1 A\n"), () => {
    expect run_command("a b") == CommandResult {
      exit_code: 2,
      stdout: "summary matched=1 differs=0 only-A=0 only-B=0 drift=0\n{steady_clocks}",
      stderr: "busdiff: logger A exited with code 3\n",
    }
  })
}

test "a logger that can't be started is trouble, and the other isn't left running" {
  with_loggers(Script { runnable: false }, live(""), () => {
    process = start_command("a b")
    expect process.wait_for_exit(10s) == 2 and Exec.signals.has(:term)
    expect process.stderr() == "busdiff: logger A couldn't be started\n"
    expect process.stdout() == "summary matched=0 differs=0 only-A=0 only-B=0 drift=0\n"
  })
}

test "a signal stops the loggers, and the frames in the window are still settled" {
  (signal, exit_code) = each((unix.SignalKind.int, 130), (:term, 143), (:hup, 129))
  stubborn = Script { ..live("1 1\n"), ignores_signals: each(false, true) }
  with_loggers(live("1 1\n2 2\n"), stubborn, () => {
    process = start_command("a b")
    wait(1s)
    process.signal(signal)
    expect process.wait_for_exit(10s) == exit_code and process.stderr() == ""
    expect process.stdout()
      == "only-A id=002 A:2@2.000000 data=\n"
        + "summary matched=1 differs=0 only-A=1 only-B=0 drift=0\n{steady_clocks}"
  })
}

test "when one logger fails, the other is stopped once the failed one's frames are settled" {
  slow = Script { steps: [:sleep(1s), :stdout(frames(1, 21)), :sleep(24h)] }
  with_loggers(Script { ..prints("1 1\n2 2\n3 3 0"), code: 1 }, slow, () => {
    process = start_command("a b")
    expect process.wait_for_exit(10s) == 2
    expect process.stdout().contains("summary matched=2 differs=0 only-A=0 only-B=18 drift=0\n")
    expect process.stderr()
      == "busdiff: logger A exited with code 1\n"
        + "busdiff: logger A, line 3: the logger was stopped partway through the line\n"
  })
}

test "when one logger fails, the other is stopped if the bus goes quiet with frames unsettled" {
  with_loggers(Script { ..prints(frames(1, 4)), code: 3 }, live(frames(1, 5)), () => {
    process = start_command("a b")
    expect process.wait_for_exit(3s) == 2
    expect process.stdout()
      == "only-B id=004 B:4@4.000000 data=\n"
        + "summary matched=3 differs=0 only-A=0 only-B=1 drift=0\n{steady_clocks}"
    expect process.stderr() == "busdiff: logger A exited with code 3\n"
  })
}

// What a logger prints after a pause of some multiple of 700 ms. There are too few of these to
// settle the other's frames.
data Print { pause: Beats, output: Output }
type Beats = Int where 0 <= it <= 4
type Output = frame | blank_line | junk | part_of_line
type Prints = List<Print> where it.size <= 10
type FailureTime = Int where 0 <= it <= 40

test "whenever a logger fails, the run ends when the other has printed no frame for 2 s" (
  output: Prints,
  failure_time: FailureTime,
  failed_side: Side,
) {
  failed_at = 50ms + 300ms * failure_time
  var steps = List<ScriptStep>(), now = 0s, count = 0, ends_at = max(failed_at, 2s)
  for print in output {
    now += 700ms * print.pause
    steps.extend([
      :sleep(700ms * print.pause),
      :stdout(match print.output {
        :frame => frames(count + 1, count + 2)
        :blank_line => "\n"
        :junk => "listening\n"
        :part_of_line => " "
      }),
    ])

    if print.output is :frame and now < ends_at {
      count += 1
      ends_at = max(failed_at, now + 2s)
    }
  }

  failing = Script { steps: [:stdout(frames(1, 12)), :sleep(failed_at)], code: 3 }
  with_loggers(failing, Script { steps: steps + [:sleep(24h)] }, () => {
    process = start_command(if failed_side is :a { "a b" } else { "b a" })
    wait(ends_at - 20ms)
    expect process.exit_code() is none and Exec.signals.is_empty()
    expect process.wait_for_exit(40ms) == 2
    expect process.stdout().contains("summary matched={count} differs=0 ")
  })
}

test "after a failure, the time that the other logger was held back isn't counted as silence" {
  failing = Script { steps: [:sleep(4s), :stdout(frames(1, 40))], code: 3 }
  waiting = Script {
    steps: [:stdout(frames(1, 11)), :sleep(5.9s), :stdout(frames(11, 12)), :sleep(24h)],
  }

  with_loggers(failing, waiting, () => {
    process = start_command("a b --window 10")
    expect process.wait_for_exit(8s) == 2
    expect process.stdout().contains("summary matched=11 differs=0 only-A=28 only-B=0 ")
    expect process.stderr() == "busdiff: logger A exited with code 3\n"
  })
}

test "a logger that finishes doesn't end the run, however quiet the bus is" {
  with_loggers(prints(frames(1, 4)), live(frames(1, 4)), () => {
    process = start_command("a b")
    wait(1h)
    expect process.exit_code() is none and Exec.signals.is_empty()
  })
}

test "a silent logger is mentioned once, and the other loses nothing by waiting for it" {
  late = Script { steps: [:sleep(1h), :stdout(frames(1, 100))] }
  with_loggers(prints(frames(1, 100)), late, () => {
    process = start_command("a b --window 10")
    expect process.wait_for_exit(2h) == 0
    expect process.stdout().starts_with("summary matched=99 ")
    expect process.stderr()
      == "busdiff: logger B has printed nothing for 5s, so logger A is being held back\n"
  })
}

test "a reader that goes away ends the run" {
  with_loggers(live(frames(1, 30)), prints(""), () => {
    process = start_command("a b")
    process.close_output()
    expect process.wait_for_exit(10s) == 2
    expect process.stderr().starts_with("busdiff: the report is incomplete: ")
    expect Exec.signals.has(:term)
  })
}
