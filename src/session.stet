// Runs the two loggers, and passes their frames through the aligner as they come.
import children { Children }
import exec
import ./aligner { Aligner, Outcome }
import ./feed { Feed }
import ./frame { Problem, Side }

pub type Event =
  // The frame on this line entered the window.
  | entered(Side, line: Size)
  | settled(Outcome)
  | unreadable(Side, line: Size, Problem)
  | failed(Side, exec.ExitStatus)

pub type Session { loggers: Children<Side>, feeds: [Feed; 2], aligner: Aligner }

// `commands` has a shell command line for each side.
pub fn Session.start(commands: [Text; 2], take aligner: Aligner) -> Session {
  var loggers = Children<Side>.new(0)

  // In a tree, whatever a logger started ends with it. A process that outlived it could keep
  // writing, and an ended child's output can't be paused.
  options = exec.Start { output: :pipe, error: :inherit, group: :tree(0s) }
  for side in Side.all {
    started = exec.start(exec.any_shell("sh", commands[Int(side)]), options)
    if not loggers.add(side, started) { panic("each side is started once") }
  }

  Session { loggers, feeds: [Feed.new(), Feed.new()], aligner }
}

// True once both loggers have ended, and all of their frames have been settled.
pub fn Session.is_over(self) -> Bool { Side.all.all(side => @is_exhausted(side)) }

fn Session.is_exhausted(self, side: Side) -> Bool {
  @aligner.window.has_ended(side) and @aligner.window.size(side) == 0
}

// Waits for either logger, and returns what came of that. It handles at most one read from each.
pub fn Session.advance(edit self) -> List<Event> {
  var events = List<Event>()
  @loggers.wait()
  while @loggers.next() is some(news) {
    match news {
      :output(side, chunk) => @feeds[Int(side)].add(chunk)
      :exited(side, result) => @handle_exit(side, result.status, edit events)
      :error(_, _) | :writable(_) => panic("only a logger's output is a pipe")
    }
  }

  loop {
    for side in Side.all { @fill_window(side, edit events) }
    events.push(:settled(@aligner.next() else break))
  }

  // A paused logger blocks once its pipe is full, so it's held back and loses nothing.
  for side in Side.all { @loggers.pause(side, :output, @aligner.window.is_full(side)) }

  events
}

fn Session.handle_exit(edit self, side: Side, status: exec.ExitStatus, edit events: List<Event>) {
  @feeds[Int(side)].end(if status is :exited(0) { :finished } else { :interrupted })
  if status is not :exited(0) { events.push(:failed(side, status)) }
}

fn Session.fill_window(edit self, side: Side, edit events: List<Event>) {
  edit feed = @feeds[Int(side)]
  edit window = @aligner.window
  while not window.is_full(side) and not window.has_ended(side) {
    match feed.next() {
      some(:frame(frame)) => {
        events.push(:entered(side, frame.line))
        window.add(side, frame)
      }
      some(:unreadable(line, problem)) => events.push(:unreadable(side, line, problem))
      none => if feed.ending is none { return } else { window.end(side) }
    }
  }
}
