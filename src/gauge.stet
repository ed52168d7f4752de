// Judges whether two frames could be the same one. Most of a bus's traffic repeats, often with the
// same payload, so it takes the timestamps to tell one repeat from the next.
import ./frame { Frame, Side }
import ./likeness { lag }
import ./window { Window }

// How far the clocks may move apart before that counts as drift.
pub type Tolerance = Duration where it >= 0s, "can't be negative"

pub data Gauge {
  // How far B's clock is thought to be ahead of A's.
  offset: Duration,
  // Frames that are this close are on time, and may be the same one even if their payloads differ.
  on_time: Duration,
  // Alike frames may be this far apart, since a logger may stamp a reordered frame late.
  reach: Duration,
  // How much of those two is tolerance beyond both the time between frames and the recent jitter.
  slack: Duration,
  // While a stated offset has yet to give a pair, no frames may be further apart than this.
  cap: Duration? = none,
}

// How poorly two frames fit. An equal payload counts for more than a closer timestamp.
pub data Cost { payloads_differ: Bool, gap: Duration }

pub Cost is Ordered

// The time of the frame that last left each side of the window.
pub type LastTimes = [Duration?; 2]

// Scales the limits to the traffic at the front of the window, so that they suit both a bus with
// ten frames a second and one with ten thousand. `doubt` is how far off the offset may be.
pub fn Gauge.new(
  window: Window,
  last: LastTimes,
  offset: Duration,
  doubt: Duration,
  jitter: Duration,
  tolerance: Tolerance,
) -> Gauge {
  require doubt >= 0s
  claim result.offset == offset and result.cap is none
  claim 0s <= result.slack <= result.on_time and result.slack <= result.reach

  // A side that dropped frames seems slower than the bus is, so go by the faster one.
  a = pace(window, :a, last[Int(Side.a)])
  b = pace(window, :b, last[Int(Side.b)])
  span = min(a.span, b.span)
  spacing = min(a.spacing, b.spacing)
  Gauge {
    offset,
    on_time: max(tolerance, spacing / 2),
    reach: tolerance + span + min(doubt, span),
    slack: max(tolerance - max(spacing, jitter), 0s),
  }
}

pub fn Gauge.without_slack(self) -> Gauge {
  Gauge { ..self, on_time: @on_time - @slack, reach: @reach - @slack, slack: 0s }
}

// The time that the frames within the reorder distance cover, and the average between two of them.
data Pace { span: Duration = 0s, spacing: Duration = 0s }

fn pace(window: Window, side: Side, last: Duration?) -> Pace {
  claim result.span >= 0s

  var times = Times {}
  for index in 0..min(window.limits.reorder + 2, window.size(side)) {
    if window.get(side, index) is some(frame) { times.add(frame.time) }
  }

  ahead = times.pace()
  times.add(last else return ahead)
  whole = times.pace()

  // A gap just before these frames isn't the time between frames, and the other side may be no
  // guide to that, if it has a gap too.
  follows_gap = times.count > 2 and ahead.span < whole.span / 3
  if follows_gap { Pace { ..whole, spacing: ahead.spacing } } else { whole }
}

data Times { count: Size = 0, earliest: Duration = 0s, latest: Duration = 0s }

fn Times.add(edit self, time: Duration) {
  if @count == 0 or time < @earliest { @earliest = time }
  if @count == 0 or time > @latest { @latest = time }
  @count += 1
}

fn Times.pace(self) -> Pace {
  claim result.span >= 0s

  if @count < 2 { return Pace {} }
  span = (@latest - @earliest).abs()
  Pace { span, spacing: span / (@count - 1) }
}

// One of `side`'s timestamps, by A's clock.
pub fn Gauge.time_of(self, side: Side, time: Duration) -> Duration {
  if side is :a { time } else { time - @offset }
}

// Compares `own`, which is from `side`, with a frame from the other logger. Returns none if they
// can't be the same frame.
pub fn Gauge.cost(self, side: Side, own: Frame, other: Frame) -> Cost? {
  claim if result is not none { own.id == other.id }

  if own.id != other.id { return none }
  gap = lag(side, own, other, @offset).abs()
  if @cap is some(cap) and gap > cap { return none }
  payloads_differ = own.payload != other.payload
  if gap > (if payloads_differ { @on_time } else { @reach }) { return none }
  Cost { payloads_differ, gap }
}

// Whether two frames that fit at this cost are alike and on time.
pub fn Gauge.agrees(self, cost: Cost) -> Bool { not cost.payloads_differ and cost.gap <= @on_time }
