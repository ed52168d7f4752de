// What's known of the two loggers' clocks, from the frames that have been settled so far.
import ./frame { Frame, Pair, Side }
import ./gauge { Gauge, LastTimes, Tolerance }
import ./jitter
import ./opening { Reading }
import ./window { Window }

// What the offset in use rests on.
pub type Basis =
  // Nothing, since the first frames have yet to be read. The offset is zero until they are.
  | unknown
  // The user's word, until there's a pair.
  | stated
  // How the first frames were read, until there's a pair.
  | opening(Reading)
  | pair(LastPair)

// Each side's timestamp in the last pair, and how many of its frames have been given up since.
pub data LastPair { times: [Duration; 2], given_up: [Size; 2] = [0, 0] }

pub fn LastPair.offset(self) -> Duration { @times[Int(Side.b)] - @times[Int(Side.a)] }

pub type Clocks {
  pub readonly tolerance: Tolerance,
  pub readonly basis: Basis = :unknown,
  pub readonly last_times: LastTimes = [none, none],
  // The offsets at the latest five pairs. Their median follows drift, but not a stray timestamp.
  offsets: [Duration; 5] = [0s, 0s, 0s, 0s, 0s],
  // The offset at the latest pair whose frames had the same position. Reordered frames may be
  // stamped early or late, and several in a row pull the median away from this.
  level_offset: Duration? = none,
  // How much jitter the latest pairs give reason to allow for.
  recent_jitter: Duration = 0s,
}

// Whether none of the latest pairs has been at any other offset.
pub spec fn Clocks.rests_at(self, offset: Duration) -> Bool { @offsets == [offset; 5] }

// `stated` is how far B's clock is ahead of A's at the start, if the user has said.
pub fn Clocks.new(tolerance: Tolerance, stated: Duration?) -> Clocks {
  var clocks = Clocks { tolerance }
  if stated is some(offset) {
    clocks.basis = :stated
    clocks.move_to(offset)
  }

  clocks
}

// Starts from the offset that the first frames suggest.
pub fn Clocks.begin(edit self, start: Reading) {
  @basis = :opening(start)
  @move_to(start.offset())
}

// How far B's clock is thought to be ahead of A's.
pub fn Clocks.offset(self) -> Duration { median(@offsets) }

// This is asked for with every view, so it doesn't sort. Neither the least nor the greatest of the
// first four can be the median, which leaves the middle one of the other three.
fn median(values: [Duration; 5]) -> Duration {
  [a, b, c, d, last] = values
  (one, other) = (max(min(a, b), min(c, d)), min(max(a, b), max(c, d)))
  last.clamp(min(one, other), max(one, other))
}

test "the median is the middle one in sorted order" (values: [Duration; 5]) {
  expect median(values) == values.sorted()[2]
}

// Goes on with this offset, whatever those of the latest pairs were.
pub fn Clocks.move_to(edit self, offset: Duration) { @offsets = [offset; 5] }

// `is_level` says that the pair's frames had the same position.
pub fn Clocks.note_pair(edit self, pair: Pair, is_level: Bool) {
  offset = pair.offset()
  @last_times = [pair.a.time, pair.b.time]
  @offsets = [@offsets[1], @offsets[2], @offsets[3], @offsets[4], offset]
  if is_level { @level_offset = offset }
  if @basis is :pair(last) {
    @recent_jitter = jitter.after_step(@recent_jitter, offset - last.offset(), @tolerance)
  }

  @basis = :pair(LastPair { times: [pair.a.time, pair.b.time] })
}

pub fn Clocks.note_given_up(edit self, side: Side, frame: Frame) {
  @last_times[Int(side)] = frame.time
  if edit @basis is :pair(last) { last.given_up[Int(side)] += 1 }
}

// How to judge the frames at the front of the window.
pub fn Clocks.gauge(self, window: Window) -> Gauge {
  offset = @offset()
  doubt = (offset - (@level_offset else offset)).abs()
  var gauge = Gauge.new(window, @last_times, offset, doubt, @recent_jitter, @tolerance)
  if @basis is :stated { gauge.cap = @tolerance }
  gauge
}
