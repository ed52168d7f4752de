// Finds the frames that suggest an offset by themselves, whatever their timestamps.
import ./frame { Frame }
import ./pairing { View }

// A frame that each side has just once, which is probably the same frame. If its identifier also
// comes with other payloads, it isn't merely a constant frame with a long period. `shift` is how
// many more frames come before it on B's side than on A's.
pub data Landmark { offset: Duration, shift: Int, is_changing: Bool }

// Once frames have been paired, a reading that lasts for a run of frames marks the one at which it
// changed. Openings may be an hour apart, where too many such readings would agree by chance.
pub fn find(view: View, is_established: Bool = false) -> List<Landmark> {
  (a, b) = (view.frames(:a), view.frames(:b))
  var counts = Map<u32, Int>()
  for frame in a { counts.increment(frame.id) }

  indexes_b = unique_indexes(b, skips_held: is_established)
  unique_indexes(a, skips_held: is_established).filter_map((content, index) => {
    (index_a, index_b) = (try index, try (try indexes_b.get(content)))
    Landmark {
      offset: b[index_b].time - a[index_a].time,
      shift: index_b - index_a,
      is_changing: counts[content.0] > 1,
    }
  })
}

// The index of each identifier and payload, or none if it's there more than once. A payload is
// held if its identifier was seen to change to it, and hasn't changed since. Such an identifier's
// first frame marks nothing, since it may be the last of a reading.
fn unique_indexes(frames: [read Frame], skips_held: Bool) -> Map<(u32, List<u8>), Size?> {
  var indexes = Map<(u32, List<u8>), Size?>()
  var first = Map<u32, Size>(), latest = Map<u32, Size>(), has_changed = Set<u32>()
  for index, frame in frames {
    if skips_held {
      start = first.get_or_insert(frame.id, index)
      is_same = frames[latest.get_or_insert(frame.id, index)].payload == frame.payload
      if is_same and has_changed.has(frame.id) {
        indexes[(frame.id, frames[start].payload)] = none
        continue
      }

      if not is_same { has_changed.add(frame.id) }
      latest[frame.id] = index
    }

    content = (frame.id, frame.payload)
    indexes[content] = if indexes.has(content) { none } else { index }
  }

  indexes
}
