// Cuts one logger's output into frames. The bytes wait here until the window has room.
import streams
import ./frame { Frame, Problem }

// This keeps a logger that never ends its line from filling the memory. It's enough for an Ethernet
// frame, several times over.
const max_line_bytes = 16 << 10

pub type Item = frame(Frame) | unreadable(line: Size, Problem)

// A logger that didn't finish by itself may have printed only part of its last line, and part of a
// payload would pass for a different one. That's only to be expected if the run's time ran out.
pub type Ending = finished | interrupted | out_of_time

pub type Feed {
  unread: List<u8> = [],
  lines: streams.LineReader = streams.LineReader.new(max_line_bytes),
  pub readonly ending: Ending? = none,
  // Every frame that `next` has returned, for the claims.
  pub readonly frames: ProofOnly<List<Frame>> = proof_only([]),
}

pub fn Feed.new() -> Feed { Feed {} }
pub fn Feed.add(edit self, chunk: [u8]) { @unread.extend(chunk) }
pub fn Feed.end(edit self, ending: Ending) { @ending = ending }

// Returns none if there isn't another whole line. Blank lines are skipped.
pub fn Feed.next(edit self) -> Item? {
  claim @frames == if result is some(:frame(given)) { old @frames + [given] } else { old @frames }

  loop {
    has_line = @lines.next_from_buffer(edit @unread, @ending is not none) catch _ {
      return :unreadable(@lines.number, :too_long)
    }

    if not has_line { return none }
    if @lines.line().trim().is_empty() { continue }
    if @ending is some(:interrupted | :out_of_time)
        and not @lines.line_with_ending().ends_with("\n") {
      return if @ending == :out_of_time { none } else { :unreadable(@lines.number, :cut_off) }
    }

    parsed = frame.parse(@lines.line(), @lines.number) catch problem {
      return :unreadable(@lines.number, problem)
    }

    @frames = proof_only(@frames + [parsed])
    return :frame(parsed)
  }
}
