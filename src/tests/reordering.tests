// Frames that come out of order.
import server/scenarios
import ../frame { Frame }
import ./aligning { default_limits, expect_the_truth, outline }
import ./buses { Bus, Pauses, ten_counters }
import ./command { expect_report, steady_clocks }

with scenarios

test "a late frame is matched within the reorder distance, and not beyond it" {
  a = "1 A, 2 B, 3 C, 4 D, 5 E"
  b = each("2 B, 3 C, 4 D, 1 A, 5 E", "1 B, 2 C, 3 D, 4 A, 5 E")  // It's stamped early or late.
  expect outline(a, b, reorder: 3) == "1=4 2=1 3=2 4=3 5=5"
  expect outline(a, b, reorder: 2) == "2=1 A1 3=2 4=3 5=5 B4"
}

test "drops don't use up the reorder distance" {
  expect outline("1 1, 2 2, 3 3, 4 4, 5 A, 6 B", "6 B, 5 A", reorder: 1) == "A1 A2 A3 A4 5=2 6=1"
}

test "a frame that's reordered too far is reported for each logger, and a nearer one for neither" {
  a = ten_counters.frames(40)
  var b = copy a
  for (from, to) in [(5, 7), (20, 23)] { b.insert(to, b.remove(from)) }
  expected = """
    only-A id=100 A:21@1000.020000 data=0002
    only-B id=100 B:24@1000.020000 data=0002
    summary matched=39 differs=0 only-A=1 only-B=1 drift=0

    """
  expect_report(a, b, "--reorder 2", 1, expected + steady_clocks)
}

test "swapped frames that were stamped on arrival aren't taken for damaged ones" {
  expect outline("1 A 01, 2 A 02, 3 A 03", "1 A 02, 2 A 01, 3 A 03") == "1=2 2=1 3=3"
}

// Moves each frame from one index to another, for a logger that stamps frames as it prints them.
fn reordered(frames: [Frame], moves: [(Size, Size)]) -> List<Frame> {
  var moved = copy frames
  for (from, to) in moves { moved.insert(to, moved.remove(from)) }
  for index, edit frame in moved { frame.time = frames[index].time }
  moved
}

test "a frame is matched at the reorder distance just after another was reordered" {
  all = Bus.paced([:usual, :long, :long]).frames(40)
  expect_the_truth(all, reordered(all, [(5, 2), (14, 6)]), default_limits)
}

// A frame that comes early or late, after some that are in order.
data Detour { calm: Calm, distance: Distance, is_early: Bool }
type Calm = Int where 0 <= it <= 2
type Distance = Int where 1 <= it <= 8
type Detours = List<Detour> where 10 <= it.size <= 40

test "frames within the reorder distance are all matched, though they're stamped as they come" (
  pauses: Pauses,
  detours: Detours,
) {
  // The run opens and closes in order. There, a few displaced frames can pass for a new offset.
  var moves = List<(Size, Size)>(), count = 32
  for Detour { calm, distance, is_early } in detours {
    (first, last) = (count + calm, count + calm + distance)
    moves.push(if is_early { (last, first) } else { (first, last) })
    count = last + 1
  }

  all = Bus.paced(pauses).frames(count + 32)
  expect_the_truth(all, reordered(all, moves), default_limits)
}
