// busdiff [OPTIONS] LOGGER_A LOGGER_B
//
// Runs two bus loggers, and reports where their frames disagree. As with diff, the exit code is 0
// if they agree, 1 if they don't, and 2 if there was trouble.
import cli
import exec
import io
import sockets
import tasks
import ./aligner { Aligner, Outcome }
import ./edges { Edges, Margin }
import ./frame { Side, seconds_text }
import ./gauge { Tolerance }
import ./offset { Offset }
import ./report { Finding, Report }
import ./session { Event, Session, outcomes_in }
import ./totals { Row, Totals, add_up_to, keeps_up, pairs_in, rows_add_up }
import ./window { Limits }

// There may be a million `totals` lines, so they're written about this many bytes at a time.
const write_size = 65_536

type TimeLimit = Duration where it > 0s, "has to be more than zero"

// Runs two bus loggers, and reports where they disagree. Each logger is a shell command that prints
// a frame on each line, such as "12.000345 1A0 DE AD BE EF".
data Options {
  logger_a: cli.Setting,
  logger_b: cli.Setting,
  reorder: Size = 8,  // how many positions apart a frame may be in the two streams
  window: Size = 1024,  // the most frames to hold from each logger
  tolerance: Tolerance = 1ms,  // how far the clocks may move apart before that's reported as drift
  offset: Offset?,  // B's clock minus A's at the start, such as 0s or -37s
  time_limit: TimeLimit?,  // stop both loggers after this long
  margin: Margin?,  // how far apart the loggers may start, and how far apart they may stop
  by_id: Bool,  // before the summary, print its counts for each identifier
} where reorder < window, "--window has to be larger than --reorder"

Options is cli.Cli {
  logger_a as "LOGGER_A"
  logger_b as "LOGGER_B"
  window as "--window FRAMES"
  tolerance as "--tolerance DURATION"
  offset as "--offset DURATION"
  time_limit as "--for DURATION"
  margin as "--margin DURATION"
}

// Findings go to standard output, and trouble goes to standard error.
type Printer { report: Report, edges: Edges?, totals: Totals?, had_trouble: Bool = false }
  // The report gets whatever the margin doesn't excuse.
  claim if @edges is some(edges) { @report.outcomes == edges.unexcused }

  // The totals count just what the report does, overall and for each identifier.
  claim if @totals is some(totals) { totals.describes(@report.pairs, @report.findings) }

// Every outcome that the printer has been given.
spec fn Printer.outcomes(self) -> [Outcome] {
  if @edges is some(edges) { edges.outcomes } else { @report.outcomes }
}

spec fn Printer.excused_count(self, side: Side) -> Int {
  if @edges is some(edges) { edges.excused_count(side) } else { 0 }
}

fn Printer.print(edit self, events: [Event]) {
  claim @outcomes() == old @outcomes() + outcomes_in(events)

  var lines = ""
  has_warned = @report.seems_out_of_step
  for at, event in events {
    invariant @outcomes() == old @outcomes() + outcomes_in(events[..at])

    match event {
      :entered(_, _) => {}
      :settled(outcome, is_alone) => {
        for finding in @settle(outcome, is_alone) { lines.add(finding.line()) }
      }
      :unreadable(side, line, problem) => {
        @complain("logger {side.label}, line {line}: {problem.message}")
      }
      :failed(side, status) => @complain("logger {side.label} {describe(status)}")
      :silent(side) => io.print_error(
        "busdiff: logger {side.label} has printed nothing for {session.patience},"
          + " so logger {side.other().label} is being held back"
      )
      :stalled(side, silence) => if @edges is some(edges) and silence > edges.margin {
        @complain(
          "logger {side.label} had printed no frame for over {edges.margin} when time ran out, and"
            + " the other was being held back"
        )
      }
    }
  }

  if @report.seems_out_of_step and not has_warned {
    io.print_error(
      "busdiff: many payloads differ, or each logger lacks many frames, so the loggers may not be"
        + " lined up. A larger --window may help, or --offset if you know their clocks"
    )
  }

  // These frames have left the window, so a signal mustn't cut their lines short.
  if not lines.is_empty() { tasks.uncanceled(forever, () => io.write_stdout(lines)) }
}

// Counts an outcome unless it's excused, and returns what there is to say about it.
fn Printer.settle(edit self, outcome: Outcome, is_alone: Bool) -> List<Finding> {
  claim @outcomes() == old @outcomes() + [outcome]

  if edit @edges is some(edges) and edges.excuse(outcome, is_alone) { return [] }
  findings = @report.add(outcome)
  if edit @totals is some(totals) {
    spec before = totals
    totals.add(outcome, findings)
    proof keeps_up(before, totals, old @report, pairs_in(outcome), findings)
  }

  findings
}

fn Printer.totals_rows(self) -> List<Row> {
  // Each count, added up over the `totals` lines, equals the summary's.
  claim if @totals is none { result.is_empty() } else { add_up_to(result, @report) }

  totals = @totals else return []
  proof rows_add_up(totals, @report)
  totals.rows()
}

fn Printer.complain(edit self, message: Str) {
  @had_trouble = true
  io.print_error("busdiff: {message}")
}

// Says what can only be known at the end of the run, and returns the exit code.
fn Printer.verdict(edit self, needs_pair: Bool) -> u8 {
  spec is_trouble = old @had_trouble or (needs_pair and (old @report).pairs.is_empty())
  spec is_late = (old @edges) is some(edges) and edges.head_start() > edges.margin
  claim result == if is_trouble { 2 } else if @report.has_disagreement() or is_late { 1 } else { 0 }

  if needs_pair and not @report.has_pair() {
    @complain("no frames were paired, so nothing was compared")
  }

  var disagrees = @report.has_disagreement()
  if @edges is some(edges) and edges.has_late_start() {
    disagrees = true
    io.print_error(
      "busdiff: one logger had a head start of {seconds_text(edges.head_start())} s, which is"
        + " beyond the --margin of {edges.margin}"
    )
  }

  if @had_trouble { 2 } else if disagrees { 1 } else { 0 }
}

fn describe(status: exec.ExitStatus) -> Text {
  match status {
    :exited(0) => "exited and left a process running, so some of its frames may be lost"
    :exited(code) => "exited with code {code}"
    :killed(signal) => "was killed by signal {signal}"
    :not_runnable => "couldn't be started"
    :failed(cause) => "couldn't be started: {cause}"
    :needs_terminal => "needed the terminal, as to ask for a password"
    :timed_out | :too_large | :canceled => "was stopped"
  }
}

// Reports until both loggers have ended. If the task is canceled, this ends them, and still
// accounts for every frame that they printed.
fn report_all(edit run: Session, edit printer: Printer) {
  proved require printer.outcomes() == run.outcomes

  while not run.is_over() and not tasks.is_canceled() { printer.print(run.advance()) }
  tasks.uncanceled(forever, () => {
    run.stop()
    while not run.is_over() { printer.print(run.advance()) }
    print_summary(run, printer)
  })
}

fn print_summary(run: Session, printer: Printer) {
  proved require run.is_over() and printer.outcomes() == run.outcomes

  // The summary accounts for every frame that was read from each logger.
  claim every side: Side {
    printer.report.pairs.size + printer.report.only_count(side) + printer.excused_count(side)
      == run.frames_read(side).size
  }

  var lines = ""
  for row in printer.totals_rows() {
    lines.add(row.line())
    if lines.size >= write_size { io.write_stdout(replace(edit lines, "")) }
  }

  io.write_stdout(lines + printer.report.summary() + (printer.edges?.line() else ""))
}

fn compare(options: Options) -> u8 {
  limits = Limits { limit: options.window, reorder: options.reorder }
  commands: [Text; 2] = [options.logger_a.text(), options.logger_b.text()]
  aligner = Aligner.new(limits, options.tolerance, options.offset?.duration)
  var run = Session.start(commands, aligner, options.time_limit)
  edges = options.margin.map(margin => Edges.new(margin))
  totals = if options.by_id { Totals.new() } else { none }
  var printer = Printer { report: Report.new(options.tolerance), edges, totals }
  report_all(edit run, edit printer) catch e {
    run.abandon()
    return io.report(2, "busdiff: the report is incomplete: {e}")
  }

  printer.verdict(needs_pair: options.time_limit is not none or options.margin is not none)
}

fn main() -> u8 {
  options = cli.read<Options>("busdiff") catch e { return cli.report(e) }
  (exit_code, received) = sockets.until_signal([:int, :term, :hup], 1m, () => compare(options))
  if received is some(signal) { Signals.exit_with_signal(signal) }
  exit_code
}
