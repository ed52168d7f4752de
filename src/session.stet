// Runs the two loggers, and passes their frames through the aligner as they come.
import children { Children }
import exec
import tasks
import ./aligner { Aligner, Outcome, matched_in, missed_in }
import ./feed { Feed }
import ./frame { Frame, Problem, Side }
import ./window

pub type Event =
  // The frame on this line entered the window.
  | entered(Side, line: Size)
  // `is_alone` says that one logger had already ended, and all of its frames had been settled.
  | settled(Outcome, is_alone: Bool)
  | unreadable(Side, line: Size, Problem)
  // If it exited with 0, it left a process running, which had to be killed.
  | failed(Side, exec.ExitStatus)
  // This logger has printed nothing for `patience`, while the other is held back.
  | silent(Side)
  // Time ran out while the other was held back, and this logger had printed no frame for this long.
  | stalled(Side, Duration)

pub const patience = 5s

// How long a logger may go without a frame, once the other has failed.
const max_lull = 2s

// How long a logger has to flush its output, between SIGTERM and SIGKILL.
const grace = 2s

pub type Session {
  loggers: Children<Side>,
  feeds: [Feed; 2],
  aligner: Aligner,
  // When each logger last printed a frame or was held back, or else when it started.
  active_at: [MonotonicTime; 2],
  // When the loggers are to be stopped, if the run has a time limit.
  deadline: MonotonicTime?,
  is_stopping: Bool = false,
  // Whether it was the deadline that stopped them.
  is_out_of_time: Bool = false,
  has_told_of_silence: Bool = false,
  // Every outcome that `advance` has returned, for the claims.
  pub readonly outcomes: ProofOnly<List<Outcome>> = proof_only([]),
}
  // No frame is discarded on its way from a logger's output to the window.
  claim @aligner.window.received(:a) == @frames_read(:a)
  claim @aligner.window.received(:b) == @frames_read(:b)

  // The aligner isn't told of an end that hasn't come, which would have it give frames up.
  claim every side: Side {
    if @aligner.window.has_ended(side) { @feeds[Int(side)].ending is not none }
  }

  // No frame leaves the window untold.
  claim every side: Side {
    @aligner.window.matched(side) == matched_in(@outcomes, side)
      and @aligner.window.missing(side) == missed_in(@outcomes, side)
  }

pub spec fn Session.frames_read(self, side: Side) -> [Frame] { @feeds[Int(side)].frames }

pub spec fn outcomes_in(events: [Event]) -> [Outcome] {
  events.flat_map(event => if event is :settled(outcome, _) { [outcome] } else { [] })
}

// `commands` has a shell command line for each side.
pub fn Session.start(
  commands: [Text; 2],
  take aligner: Aligner,
  time_limit: Duration? = none,
) -> Session {
  proved require aligner.window.is_new()
  claim result.outcomes.is_empty()

  var loggers = Children<Side>.new(0)

  // In a tree, whatever a logger started ends with it. A process that outlived it could keep
  // writing, and an ended child's output can't be paused.
  options = exec.Start { output: :pipe, error: :inherit, group: :tree(0s) }
  for side in Side.all {
    started = exec.start(exec.any_shell("sh", commands[Int(side)]), options)
    if not loggers.add(side, started, stop: exec.StopOptions { grace }) {
      panic("each side is started once")
    }
  }

  now = Clock.monotonic()
  deadline = time_limit.map(limit => now + limit)
  Session { loggers, feeds: [Feed.new(), Feed.new()], aligner, active_at: [now; 2], deadline }
}

// True once both loggers have ended, and all of their frames have been settled.
pub fn Session.is_over(self) -> Bool {
  claim if result {
    every side: Side {
      is_permutation(@frames_read(side), matched_in(@outcomes, side) + missed_in(@outcomes, side))
    }
  }

  // Both sides of the window are empty by then.
  proof window.all_are_settled(@aligner.window, :a)

  // The proof can do without this, but only by a long search.
  proof window.all_are_settled(@aligner.window, :b)
  Side.all.all(side => @is_exhausted(side))
}

fn Session.is_exhausted(self, side: Side) -> Bool {
  @aligner.window.has_ended(side) and @aligner.window.size(side) == 0
}

// Asks both loggers to end. Keep calling `advance`, for the frames that they've already printed.
pub fn Session.stop(edit self) {
  if @is_stopping { return }
  @is_stopping = true
  for side in Side.all { @loggers.stop(side) }
}

// Ends both loggers, and discards what's left.
pub fn Session.abandon(edit self) { @loggers.stop_all() }

// Waits for either logger, and returns what came of that. It handles at most one read from each.
pub fn Session.advance(edit self) -> List<Event> {
  claim @outcomes == old @outcomes + outcomes_in(result)

  // A logger is held back just when its side of the window is full, and until the run is over, one
  // that's still running isn't.
  claim Children<Side>.pause.calls.size <= 2
  claim every side: Side {
    any Children<Side>.pause(_, logger, stream, is_paused) returned _ {
      logger == side and stream is :output and is_paused == @aligner.window.is_full(side)
    }
  }

  claim @is_over() or @aligner.window.awaits(:a) or @aligner.window.awaits(:b)

  var events = List<Event>()
  time_left = @time_left(Clock.monotonic())
  tasks.limit_waits(min(time_left, patience), () => @loggers.wait())
  now = Clock.monotonic()
  held_back = Side.all.filter(side => @aligner.window.is_full(side))
  var is_quiet = time_left >= patience and not tasks.is_canceled()
  while @loggers.next() is some(news) {
    is_quiet = false
    match news {
      :output(side, chunk) => @feeds[Int(side)].add(chunk)
      :exited(side, result) => @handle_exit(side, result, edit events)
      :error(_, _) | :writable(_) => panic("only a logger's output is a pipe")
    }
  }

  loop {
    invariant @outcomes == old @outcomes + outcomes_in(events)

    for side in Side.all { @fill_window(side, edit events) }
    is_alone = Side.all.any(side => @is_exhausted(side))
    outcome = @aligner.next() else break
    @outcomes = proof_only(@outcomes + [outcome])
    events.push(:settled(outcome, is_alone))
  }

  // A paused logger blocks once its pipe is full, so it's held back and loses nothing.
  for side in Side.all { @loggers.pause(side, :output, @aligner.window.is_full(side)) }

  for side in Side.all {
    has_printed = events.any(event => event is :entered(logger, _) and logger == side)
    if has_printed or held_back.has(side) { @active_at[Int(side)] = now }
  }

  // After a logger has failed, the rest of the other's frames would only be reported as missing.
  // And on a quiet bus, the failed one's would never be settled.
  if Side.all.any(side => @has_failed(side) and @is_exhausted(side)) or @lull_left(now) == 0s {
    @stop()
  }

  @keep_deadline(now, edit events)
  @tell_of_silence(is_quiet, edit events)
  events
}

fn Session.keep_deadline(edit self, now: MonotonicTime, edit events: List<Event>) {
  claim outcomes_in(events) == outcomes_in(old events)

  deadline = @deadline else return
  if @is_stopping or now < deadline { return }
  @is_out_of_time = true
  @stop()

  // The window only stays full while the other logger is running.
  for side in Side.all {
    if @aligner.window.is_full(side.other()) {
      events.push(:stalled(side, deadline - @active_at[Int(side)]))
    }
  }
}

fn Session.has_failed(self, side: Side) -> Bool { @feeds[Int(side)].ending == :interrupted }

// How long it is until the loggers are stopped, if neither prints anything.
fn Session.time_left(self, now: MonotonicTime) -> Duration {
  if @is_stopping { return forever }
  until_deadline = @deadline.map(deadline => max(deadline - now, 0s))
  min(until_deadline else forever, @lull_left(now) else forever)
}

// If a logger has failed, how long the other has to print a frame before it's stopped.
fn Session.lull_left(self, now: MonotonicTime) -> Duration? {
  failed = try Side.all.first_where(side => @has_failed(side))
  max(max_lull - (now - @active_at[Int(failed.other())]), 0s)
}

// Without this, a logger that has come unplugged would look like one that agrees.
fn Session.tell_of_silence(edit self, is_quiet: Bool, edit events: List<Event>) {
  claim outcomes_in(events) == outcomes_in(old events)

  if is_quiet and not @has_told_of_silence {
    for side in Side.all {
      if @aligner.window.is_full(side) { events.push(:silent(side.other())) }
    }
  }

  @has_told_of_silence = is_quiet
}

fn Session.handle_exit(edit self, side: Side, result: exec.RunResult, edit events: List<Event>) {
  claim outcomes_in(events) == outcomes_in(old events)

  has_finished = result.status is :exited(0) and result.complete
  was_stopped = @is_stopping and result.status is :canceled
  @feeds[Int(side)].end(
    if has_finished {
      :finished
    } else if was_stopped and @is_out_of_time {
      :out_of_time
    } else {
      :interrupted
    }
  )

  if not has_finished and not was_stopped { events.push(:failed(side, result.status)) }
}

fn Session.fill_window(edit self, side: Side, edit events: List<Event>) {
  claim outcomes_in(events) == outcomes_in(old events)

  edit feed = @feeds[Int(side)]
  while @aligner.window.awaits(side) {
    match feed.next() {
      some(:frame(frame)) => {
        events.push(:entered(side, frame.line))
        @aligner.add(side, frame)
      }
      some(:unreadable(line, problem)) => events.push(:unreadable(side, line, problem))
      none => if feed.ending is none { return } else { @aligner.end(side) }
    }
  }
}
