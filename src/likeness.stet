// Compares a frame from one logger with a frame from the other, across the offset between the
// clocks.
//
// The modules that pair frames use these words, and only in these senses:
// - Two frames are *alike* if they have the same identifier and payload, whenever they came. That's
//   `Frame.is_like`. Alike frames from one logger are *repeats*.
// - They *agree* if they're alike and on time, as a gauge judges that.
// - They're *twins* if they're alike, and their timestamps differ by exactly the offset. README.md
//   calls those identical.
// - A frame is *lone* if the other logger has none that's like it near its time.
// - A *stray* timestamp is a wild one, far from those on either side of it.
import ./frame { Frame, Side }
import ./window { Window }

// This is in microseconds, since a Duration is clamped, and twins have to be exact.
fn micros_across(side: Side, own: Frame, offset: Duration) -> Int {
  if side is :a { own.time.micros() + offset.micros() } else { own.time.micros() - offset.micros() }
}

// When the other logger would have stamped `own`, which is from `side`.
pub fn time_across(side: Side, own: Frame, offset: Duration) -> Duration {
  1us * micros_across(side, own, offset)
}

// How much later than that it stamped `other`.
pub fn lag(side: Side, own: Frame, other: Frame, offset: Duration) -> Duration {
  1us * (other.time.micros() - micros_across(side, own, offset))
}

// Whether one of `side`'s slots and one of the other's hold twins.
pub inline fn are_twins(
  window: Window,
  side: Side,
  index: Size,
  other_index: Size,
  offset: Duration,
) -> Bool {
  own = window.get(side, index) else return false
  other = window.get(side.other(), other_index) else return false
  other.time.micros() == micros_across(side, own, offset) and own.is_like(other)
}

// Slots that are both empty, since their frames have been paired, don't break a run of twins.
pub inline fn are_twins_or_empty(
  window: Window,
  side: Side,
  index: Size,
  other_index: Size,
  offset: Duration,
) -> Bool {
  if window.get(side, index) is none { return window.get(side.other(), other_index) is none }
  are_twins(window, side, index, other_index, offset)
}
