// The warning that the loggers may not be lined up.
import server/scenarios { CommandResult, run_command, start_command, wait }
import ../main { live, prints, with_loggers }
import ./buses { Bus, damaged, half_constant, numbers, shifted }
import ./command { late_start, only_lines, out_of_step, text_of }
import ./starts { restarted }

with scenarios

test "a run that's out of step gets one warning, while the loggers are still running" {
  with_loggers(live(text_of(half_constant.frames(4500))), live(text_of(restarted(6500))), () => {
    process = start_command("a b")
    wait(1s)
    expect process.stderr() == out_of_step and process.exit_code() is none
  })
}

// Runs the bus against a copy that lacks the first `lacked` frames, and has damage in the pairs
// that `damage` picks, counting from 0. Expects `count` warnings, and just the findings that are
// due.
fn expect_warnings(count: Int, lacked: Int, pairs: Int, damage: fn(Int) -> Bool) {
  all = half_constant.frames(lacked + pairs)
  flawed = damaged(all[lacked..], line => damage(line - 1 - lacked))
  differing = numbers(0, pairs).count(index => damage(index))
  with_loggers(prints(text_of(all)), prints(text_of(flawed)), () => {
    result = run_command("a b")
    expect result.stderr == out_of_step.repeat(count) and result.exit_code == 1
    expect result.stdout.lines().size == lacked + differing + 2
    expect result.stdout.contains("matched={pairs} differs={differing} only-A={lacked} only-B=0")
  })
}

test "the 101st differing pair of a block gives the warning, and nothing else changes" {
  pairs = each(300, 303)
  expect_warnings(if pairs == 303 { 1 } else { 0 }, 0, pairs, index => index % 3 == 2)
}

test "100 differing pairs in every block give no warning, even where two blocks meet" {
  expect_warnings(0, each(0, 50), 3000, index => if index < 2000 {
    800 <= index < 1200 and index % 2 == 1
  } else {
    index % 10 == 0
  })
}

test "any block can give the warning, from its first pair to its last, and only one does" {
  blocks = each([0, 0], [1, 1], [1, 2])
  expect_warnings(
    1,
    50,
    3000,
    index => blocks.has(index / 1000) and (index % 10 == 0 or index % 1000 == 999),
  )
}

test "a run that pairs nothing gets the warning, once each logger lacks 101 frames" {
  (count_a, count_b) = each((101, 101), (100, 101), (101, 100), (300, 300))
  all = Bus { ..half_constant, ids: numbers(0, 40) }.frames(2000 + count_b)
  ahead = shifted(all[2000..], 0, 10m)
  with_loggers(prints(text_of(all[..count_a])), prints(text_of(ahead)), () => {
    result = run_command("a b")
    expect result.stderr == (if min(count_a, count_b) > 100 { out_of_step } else { "" })
    expect result.exit_code == 1 and result.stdout.lines().size == count_a + count_b + 1
  })
}

test "a run whose stated offset is wrong gets the warning" {
  all = Bus { ..half_constant, ids: numbers(0, 40), start: 5000s }.frames(101)
  expected = only_lines(:b, all)
    + only_lines(:a, all)
    + "summary matched=0 differs=0 only-A=101 only-B=101 drift=0\n"
  with_loggers(prints(text_of(all)), prints(text_of(all)), () => {
    expect run_command("--offset 1h a b")
      == CommandResult { exit_code: 1, stdout: expected, stderr: out_of_step }
  })
}

test "excused frames don't count toward the warning" {
  // A has a lead of 150 frames that are 10 ms apart, and B a tail of 150 that are 20 ms apart.
  all = Bus { ..half_constant, pauses: List.filled(200, 10ms) + List.filled(150, 20ms) }.frames(350)
  (a, b) = (all[..200], all[150..])
  (margin, only_a, only_b, warning) =
    each(("480ms", 101, 126, out_of_step), ("490ms", 100, 126, ""))
  with_loggers(prints(text_of(a)), prints(text_of(b)), () => {
    result = run_command("--margin {margin} a b")
    expect result.stdout.contains(" only-A={only_a} only-B={only_b} ")
    expect result.stderr == warning + late_start("1.500000", margin)
  })
}
