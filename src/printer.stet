// Prints the report to standard output, and everything else to standard error.
import exec
import io
import tasks
import ./frame { Side, seconds_text }
import ./session
import ./tally { Tally }
import ./verdict { Complaint }

// There may be a million `totals` lines, so they're written about this many bytes at a time.
const write_size = 65_536

pub fn print_findings(lines: Str) {
  // These frames have left the window, so a signal mustn't cut their lines short.
  if not lines.is_empty() { tasks.uncanceled(forever, () => io.write_stdout(lines)) }
}

pub fn print_summary(tally: Tally) {
  var lines = ""
  for row in tally.totals_rows() {
    lines.add(row.line())
    if lines.size >= write_size { io.write_stdout(replace(edit lines, "")) }
  }

  io.write_stdout(lines + tally.report.summary() + (tally.edges?.line() else ""))
}

pub fn tell_of_silence(side: Side) {
  io.print_error(
    "busdiff: logger {side.label} has printed nothing for {session.patience},"
      + " so logger {side.other().label} is being held back"
  )
}

pub fn warn_out_of_step() {
  io.print_error(
    "busdiff: many payloads differ, or each logger lacks many frames, so the loggers may not be"
      + " lined up. A larger --window may help, or --offset if you know their clocks"
  )
}

pub fn complain(complaint: Complaint) { io.print_error("busdiff: {message(complaint)}") }

fn message(complaint: Complaint) -> Text {
  match complaint {
    :unreadable(side, line, problem) => "logger {side.label}, line {line}: {problem.message}"
    :failed(side, status) => "logger {side.label} {describe(status)}"
    :stalled(side, margin) =>
      "logger {side.label} had printed no frame for over {margin} when time ran out, and the other"
        + " was being held back"
    :nothing_compared => "no frames were paired, so nothing was compared"
    :late_start(head_start, margin) =>
      "one logger had a head start of {seconds_text(head_start)} s, which is beyond the --margin of"
        + " {margin}"
  }
}

fn describe(status: exec.ExitStatus) -> Text {
  match status {
    :exited(0) => "exited and left a process running, so some of its frames may be lost"
    :exited(code) => "exited with code {code}"
    :killed(signal) => "was killed by signal {signal}"
    :not_runnable => "couldn't be started"
    :failed(cause) => "couldn't be started: {cause}"
    :needs_terminal => "needed the terminal, as to ask for a password"
    :timed_out | :too_large | :canceled => "was stopped"
  }
}
