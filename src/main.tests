// These tests run the real main on a simulated machine, with scripted loggers named a and b.
import exec { Script }
import server/scenarios { CommandResult, run_command }

with scenarios

fn with_loggers(a: Script, b: Script, scene: fn()) {
  scenarios.run(main, autostart: false, () => {
    Exec.register("sh", a, ["a"])
    Exec.register("sh", b, ["b"])
    scene()
  })
}

fn prints(text: Str) -> Script { Script { steps: [:stdout(text)] } }

const steady_clocks = "clocks first=+0.000000 last=+0.000000 min=+0.000000 max=+0.000000\n"

test "loggers that agree give just a summary" {
  with_loggers(prints("1 A 00\n2 B 01\n"), prints("2 B 01\n1 A 00"), () => {
    expect run_command("a b") == CommandResult {
      stdout: "summary matched=2 differs=0 only-A=0 only-B=0 drift=0\n{steady_clocks}",
    }
  })
}

test "each kind of disagreement is reported" {
  a = prints("1.00 100 01\n1.01 200 AA\n1.02 300 FF\n1.04 100 02\n")
  b = prints("1.00 100 01\n1.02 300 FE\n1.03 400\n1.042 100 02\n")
  expected = """
    only-A id=200 A:2@1.010000 data=AA
    differs id=300 A:3@1.020000 B:2@1.020000 data-A=FF data-B=FE
    drift id=100 A:4@1.040000 B:4@1.042000 offset=+0.002000 change=+0.002000
    only-B id=400 B:3@1.030000 data=
    summary matched=3 differs=1 only-A=1 only-B=1 drift=1
    clocks first=+0.000000 last=+0.002000 min=+0.000000 max=+0.002000

    """
  with_loggers(a, b, () => {
    result = run_command("a b --reorder 1")
    expect result.exit_code == 1 and result.stderr == ""
    expect result.stdout.lines().sorted() == expected.lines().sorted()
    expect run_command("a b --tolerance 2ms").stdout.contains("only-B=1 drift=0\n")
  })
}

test "a line that isn't a frame is trouble, and the rest are still compared" {
  with_loggers(prints("1 A\n"), prints("listening\n1 A\n"), () => {
    expect run_command("a b") == CommandResult {
      exit_code: 2,
      stdout: "summary matched=1 differs=0 only-A=0 only-B=0 drift=0\n{steady_clocks}",
      stderr: "busdiff: logger B, line 1: expected a timestamp in seconds, such as 12.000345\n",
    }
  })
}

test "a logger that fails is trouble, even if the frames agree" {
  with_loggers(Script { ..prints("1 A\n"), code: 3 }, prints("1 A\n"), () => {
    expect run_command("a b") == CommandResult {
      exit_code: 2,
      stdout: "summary matched=1 differs=0 only-A=0 only-B=0 drift=0\n{steady_clocks}",
      stderr: "busdiff: logger A exited with code 3\n",
    }
  })
}

test "bad options are refused before a logger is started" {
  with_loggers(prints(""), prints(""), () => {
    bad = each("a", "a b --window 8", "a b --reorder -1", "a b --tolerance=-1ms")
    expect run_command(bad).exit_code == 2 and Exec.calls.is_empty()
  })
}
