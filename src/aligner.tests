// The plainest cases of pairing.
// Those for each topic are in tests/.
import ./tests/aligning { Reorder, align, expect_the_truth, limits_for, outline }
import ./tests/buses { Few, damaged, traffic }

test "streams that agree are paired in order" {
  expect outline("1 A 00, 2 B 01", "1 A 00, 2 B 01") == "1=1 2=2"
  expect outline("", "") == ""
}

test "identical streams are paired in order, whatever their timestamps" (
  frames: List<Frame>,
  spare: Few,
  reorder: Reorder,
) {
  expect align(frames, frames, limits_for(1, spare, reorder))
    == frames.map(frame => Outcome.matched(Pair { a: frame, b: frame }))
}

test "a frame that one logger dropped is reported for the other" {
  expect outline("1 A, 2 B, 3 C", "1 A, 3 C", reorder: 0) == "1=1 A2 3=2"
  expect outline("1 A, 3 C", "1 A, 2 B, 3 C", reorder: 0) == "1=1 B2 2=3"
  expect outline("1 A, 2 B", "") == "A1 A2"
}

test "a dropped frame doesn't take the place of its next repeat" {
  expect outline("1 A 00, 2 A 00, 3 A 00", "1 A 00, 3 A 00") == "1=1 3=2 A2"
  expect outline("1 A 01, 2 A 02, 3 A 03", "1 A 01, 3 A 03") == "1=1 3=2 A2"
}

test "frames that are on time are paired though their payloads differ" {
  expect outline("1 A 00, 2 A 00, 3 A 00", "1 A 00, 2.01 A FF, 3 A 00") == "1=1 2=2 3=3"
  expect outline("1 A 00, 2 A 01, 3 A 02", "1 A 00, 2 A 02, 3 A 02") == "1=1 2=2 3=3"
}

test "two drops in a row aren't taken for a damaged payload" {
  expect outline("1 A 01, 2 A 02, 4 A 04", "1 A 01, 3 A 03, 4 A 04") == "1=1 A2 3=3 B2"
}

test "drops are found even if the timestamps are all the same" {
  expect outline("0 D, 0 E", "0 A, 0 B, 0 C, 0 D, 0 E", reorder: 0) == "B1 B2 B3 1=4 2=5"
}

type Mishap = nothing | dropped(Side) | damaged | swapped(Side)
type Mishaps = List<Mishap> where it.size <= 60

test "a bus with known mishaps is aligned exactly" (mishaps: Mishaps) {
  var streams = [List<Frame>(), List<Frame>()]
  all = traffic.frames(2 * mishaps.size)

  // Each mishap befalls the first of two frames.
  for index, mishap in mishaps {
    (first, second) = (all[2 * index], all[2 * index + 1])
    for side in Side.all {
      streams[Int(side)].extend(match mishap {
        :dropped(logger) if logger == side => copy [second][..]
        :damaged if side is :b => [Frame { ..first, payload: [0xEE] }, second]
        :swapped(logger) if logger == side => [second, first]
        else => [first, second]
      })
    }
  }

  expect_the_truth(streams[0], streams[1], Limits { limit: 32, reorder: 4 })
}
