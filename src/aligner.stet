// Aligns two streams of frames, one decision at a time. It uses no ports.
import ./frame { Frame, Pair, Side }
import ./gauge { Gauge, LastTimes }
import ./pairing { Move, View }
import ./window { Limits, Window }

// What became of a frame. `only` has the logger that saw it.
pub type Outcome = matched(Pair) | only(Side, Frame)

pub type Aligner { pub window: Window, tolerance: Duration, last_times: LastTimes = [none, none] }

pub fn Aligner.new(limits: Limits, tolerance: Duration) -> Aligner {
  Aligner { window: Window.new(limits), tolerance }
}

// Settles a frame or a pair. Returns none if that takes more frames, or if there are none left.
pub fn Aligner.next(edit self) -> Outcome? {
  depth = lookahead(@window.limits)
  if not @window.shows(depth) { return none }
  gauge = Gauge.new(@window, @last_times, 0s, @tolerance)
  move = try View { window: @window, depth, gauge }.choose()
  @make(move)
}

// A frame's partner may be the reorder distance away, and a rival for that partner as far again.
// Even with no reordering, it takes a few frames to see which side dropped some.
fn lookahead(limits: Limits) -> Size { min(max(2 * limits.reorder + 2, 16), limits.limit) }

fn Aligner.make(edit self, move: Move) -> Outcome {
  match move {
    :pair(index_a, index_b) => {
      pair = @window.take_pair(index_a, index_b)
      @last_times = [pair.a.time, pair.b.time]
      :matched(pair)
    }
    :give_up(side) => {
      frame = @window.take_missing(side)
      @last_times[Int(side)] = frame.time
      :only(side, frame)
    }
  }
}
