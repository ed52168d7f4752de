// These tests run the real main on a simulated machine, with scripted loggers named a and b.
// Those for each topic are in tests/.
import exec { Script }
import server/scenarios { CommandResult, run_command, start_command, wait }
import ./tests/command { frames, steady_clocks }

with scenarios

pub fn with_loggers(a: Script, b: Script, scene: fn()) {
  scenarios.run(main, autostart: false, () => {
    Exec.register("sh", a, ["a"])
    Exec.register("sh", b, ["b"])
    scene()
  })
}

pub fn prints(text: Str) -> Script { Script { steps: [:stdout(text)] } }

// A logger that prints this, and then keeps running.
pub fn live(text: Str) -> Script { Script { steps: [:stdout(text), :sleep(24h)] } }

test "loggers that agree give just a summary" {
  with_loggers(prints("1 A 00\n2 B 01\n"), prints("2 B 01\n1 A 00"), () => {
    expect run_command("a b") == CommandResult {
      stdout: "summary matched=2 differs=0 only-A=0 only-B=0 drift=0\n{steady_clocks}",
    }
  })
}

test "each kind of disagreement is reported" {
  a = prints("1.00 100 01\n1.01 200 AA\n1.02 300 FF\n1.04 100 02\n")
  b = prints("1.00 100 01\n1.02 300 FE\n1.03 400\n1.042 100 02\n")
  expected = """
    only-A id=200 A:2@1.010000 data=AA
    differs id=300 A:3@1.020000 B:2@1.020000 data-A=FF data-B=FE
    drift id=100 A:4@1.040000 B:4@1.042000 offset=+0.002000 change=+0.002000
    only-B id=400 B:3@1.030000 data=
    summary matched=3 differs=1 only-A=1 only-B=1 drift=1
    clocks first=+0.000000 last=+0.002000 min=+0.000000 max=+0.002000

    """
  with_loggers(a, b, () => {
    result = run_command("a b --reorder 1")
    expect result.exit_code == 1 and result.stderr == ""
    expect result.stdout.lines().sorted() == expected.lines().sorted()
    expect run_command("a b --tolerance 2ms").stdout.contains("only-B=1 drift=0\n")
  })
}

test "drift is reported once the offset is over the tolerance from where it was last reported" {
  a = prints(
    "1.000000 100 00\n1.100000 101 01\n1.200000 100 02\n1.300000 101 03\n"
      + "1.400000 100 04\n1.500000 101 05\n1.600000 100 06\n1.700000 101 07\n"
  )
  b = prints(
    "1.000000 100 00\n1.100500 101 01\n1.201000 100 02\n1.301001 101 03\n"
      + "1.402001 100 04\n1.501000 101 05\n1.600000 100 06\n1.699999 101 07\n"
  )
  expected = """
    drift id=101 A:4@1.300000 B:4@1.301001 offset=+0.001001 change=+0.001001
    drift id=100 A:7@1.600000 B:7@1.600000 offset=+0.000000 change=-0.001001
    summary matched=8 differs=0 only-A=0 only-B=0 drift=2
    clocks first=+0.000000 last=-0.000001 min=-0.000001 max=+0.002001

    """
  with_loggers(a, b, () => {
    expect run_command("a b") == CommandResult { exit_code: 1, stdout: expected }
  })
}

test "a line that isn't a frame is trouble, and the rest are still compared" {
  with_loggers(prints("1 A\n"), prints("listening\n1 A\n"), () => {
    expect run_command("a b") == CommandResult {
      exit_code: 2,
      stdout: "summary matched=1 differs=0 only-A=0 only-B=0 drift=0\n{steady_clocks}",
      stderr: "busdiff: logger B, line 1: expected a timestamp in seconds, such as 12.000345\n",
    }
  })
}

test "a frame may be written in any of its forms, and skipped lines count toward its number" {
  a = prints("1.000000 1A0 DE AD\n1.01 200 01\n1.02 300\n")
  b = prints("listening on can1\r\n\r\n1.000000999 0x1a0 dead\r\n1.01 200 02\r\n1.02 300")
  with_loggers(a, b, () => {
    expect run_command("a b") == CommandResult {
      exit_code: 2,
      stdout: "differs id=200 A:2@1.010000 B:4@1.010000 data-A=01 data-B=02\n"
        + "summary matched=3 differs=1 only-A=0 only-B=0 drift=0\n{steady_clocks}",
      stderr: "busdiff: logger B, line 1: expected a timestamp in seconds, such as 12.000345\n",
    }
  })
}

test "bad options are refused before a logger is started" {
  with_loggers(prints(""), prints(""), () => {
    bad = each(
      "a",
      "a b --window 8",
      "a b --reorder -1",
      "a b --tolerance=-1ms",
      "a b --offset",
      "a b --offset 5",
      "a b --offset -100000000000s",
      "a b --for 0s",
      "a b --for=-1s",
      "a b --for 5",
      "a b --margin=-1ms",
      "a b --margin 5",
    )
    expect run_command(bad).exit_code == 2 and Exec.calls.is_empty()
  })
}

test "a window that's no larger than the reorder distance is refused by name" {
  with_loggers(prints("1 100\n"), prints("1 100\n"), () => {
    result = run_command("--window 8 a b")
    expect result.exit_code == 2 and result.stdout == "" and result.stderr.contains("--window")
  })
}

test "a disagreement is reported while the loggers are still running" {
  with_loggers(live(frames(1, 30)), live(frames(1, 3) + frames(4, 30)), () => {
    process = start_command("a b")
    wait(1s)
    expect process.stdout() == "only-A id=003 A:3@3.000000 data=\n" and process.exit_code() is none
  })
}
