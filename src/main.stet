// busdiff [OPTIONS] LOGGER_A LOGGER_B
//
// Runs two bus loggers, and reports where their frames disagree. As with diff, the exit code is 0
// if they agree, 1 if they don't, and 2 if there was trouble.
import cli
import io
import sockets
import tasks
import ./aligner { Aligner }
import ./edges { Margin }
import ./frame { Side }
import ./gauge { Tolerance }
import ./offset { Offset }
import ./printer
import ./session { Event, Session, outcomes_in }
import ./tally { Tally }
import ./verdict { Verdict }
import ./window { Limits }

type TimeLimit = Duration where it > 0s, "has to be more than zero"

// Runs two bus loggers, and reports where they disagree. Each logger is a shell command that prints
// a frame on each line, such as "12.000345 1A0 DE AD BE EF".
data Options {
  logger_a: cli.Setting,
  logger_b: cli.Setting,
  reorder: Size = 8,  // how many positions apart a frame may be in the two streams
  window: Size = 1024,  // the most frames to hold from each logger
  tolerance: Tolerance = 1ms,  // how far the clocks may move apart before that's reported as drift
  offset: Offset?,  // B's clock minus A's at the start, such as 0s or -37s
  time_limit: TimeLimit?,  // stop both loggers after this long
  margin: Margin?,  // how far apart the loggers may start, and how far apart they may stop
  by_id: Bool,  // before the summary, print its counts for each identifier
} where reorder < window, "--window has to be larger than --reorder"

Options is cli.Cli {
  logger_a as "LOGGER_A"
  logger_b as "LOGGER_B"
  window as "--window FRAMES"
  tolerance as "--tolerance DURATION"
  offset as "--offset DURATION"
  time_limit as "--for DURATION"
  margin as "--margin DURATION"
}

// Hands each event to what deals with it, and prints what there is to say.
fn report(events: [Event], edit tally: Tally, edit verdict: Verdict) {
  claim tally.outcomes() == old tally.outcomes() + outcomes_in(events)

  var lines = ""
  has_warned = tally.report.seems_out_of_step
  for at, event in events {
    invariant tally.outcomes() == old tally.outcomes() + outcomes_in(events[..at])

    match event {
      :entered(_, _) => {}
      :settled(outcome, is_alone) => {
        for finding in tally.add(outcome, is_alone) { lines.add(finding.line()) }
      }
      :silent(side) => printer.tell_of_silence(side)
      else => if verdict.note(event) is some(complaint) { printer.complain(complaint) }
    }
  }

  if tally.report.seems_out_of_step and not has_warned { printer.warn_out_of_step() }
  printer.print_findings(lines)
}

// Reports until both loggers have ended. If the task is canceled, this ends them, and still
// accounts for every frame that they printed.
fn report_all(edit run: Session, edit tally: Tally, edit verdict: Verdict) {
  proved require tally.outcomes() == run.outcomes

  while not run.is_over() and not tasks.is_canceled() {
    report(run.advance(), edit tally, edit verdict)
  }

  tasks.uncanceled(forever, () => {
    run.stop()
    while not run.is_over() { report(run.advance(), edit tally, edit verdict) }
    summarize(run, tally)
  })
}

fn summarize(run: Session, tally: Tally) {
  proved require run.is_over() and tally.outcomes() == run.outcomes

  // The summary accounts for every frame that was read from each logger.
  claim every side: Side {
    tally.report.pairs.size + tally.report.only_count(side) + tally.excused_count(side)
      == run.frames_read(side).size
  }

  printer.print_summary(tally)
}

fn compare(options: Options) -> u8 {
  limits = Limits { limit: options.window, reorder: options.reorder }
  commands: [Text; 2] = [options.logger_a.text(), options.logger_b.text()]
  aligner = Aligner.new(limits, options.tolerance, options.offset?.duration)
  var run = Session.start(commands, aligner, options.time_limit)
  var tally = Tally.new(options.tolerance, options.margin, options.by_id)
  var verdict = Verdict.new(options.margin, is_timed: options.time_limit is not none)
  report_all(edit run, edit tally, edit verdict) catch e {
    run.abandon()
    return io.report(2, "busdiff: the report is incomplete: {e}")
  }

  for complaint in verdict.closing_complaints(tally) { printer.complain(complaint) }
  verdict.exit_code(tally)
}

fn main() -> u8 {
  options = cli.read<Options>("busdiff") catch e { return cli.report(e) }
  (exit_code, received) = sockets.until_signal([:int, :term, :hup], 1m, () => compare(options))
  if received is some(signal) { Signals.exit_with_signal(signal) }
  exit_code
}
