import ./tests/aligning {
  Doublings, Reorder, Roomy, align, default_limits, expect_the_truth, expect_the_truth_by_any_clock,
  expect_true_outcomes, limits_for, outline,
}
import ./tests/buses {
  Bus, Content, Few, Hold, Latenesses, Length, LongGap, Message, Pause, Pauses, Schedule,
  ShortCycle, Stretch, Wait, constant, counter, damaged, held, jittered, numbers, running_fast,
  shifted, ten_counters, traffic, without, wrapping,
}

test "streams that agree are paired in order" {
  expect outline("1 A 00, 2 B 01", "1 A 00, 2 B 01") == "1=1 2=2"
  expect outline("", "") == ""
}

test "identical streams are paired in order, whatever their timestamps" (
  frames: List<Frame>,
  spare: Few,
  reorder: Reorder,
) {
  expect align(frames, frames, limits_for(1, spare, reorder))
    == frames.map(frame => Outcome.matched(Pair { a: frame, b: frame }))
}

test "a frame that one logger dropped is reported for the other" {
  expect outline("1 A, 2 B, 3 C", "1 A, 3 C", reorder: 0) == "1=1 A2 3=2"
  expect outline("1 A, 3 C", "1 A, 2 B, 3 C", reorder: 0) == "1=1 B2 2=3"
  expect outline("1 A, 2 B", "") == "A1 A2"
}

test "a late frame is matched within the reorder distance, and not beyond it" {
  a = "1 A, 2 B, 3 C, 4 D, 5 E"
  b = each("2 B, 3 C, 4 D, 1 A, 5 E", "1 B, 2 C, 3 D, 4 A, 5 E")  // It's stamped early or late.
  expect outline(a, b, reorder: 3) == "1=4 2=1 3=2 4=3 5=5"
  expect outline(a, b, reorder: 2) == "2=1 A1 3=2 4=3 5=5 B4"
}

test "drops don't use up the reorder distance" {
  expect outline("1 1, 2 2, 3 3, 4 4, 5 A, 6 B", "6 B, 5 A", reorder: 1) == "A1 A2 A3 A4 5=2 6=1"
}

test "a dropped frame doesn't take the place of its next repeat" {
  expect outline("1 A 00, 2 A 00, 3 A 00", "1 A 00, 3 A 00") == "1=1 3=2 A2"
  expect outline("1 A 01, 2 A 02, 3 A 03", "1 A 01, 3 A 03") == "1=1 3=2 A2"
}

test "frames that are on time are paired though their payloads differ" {
  expect outline("1 A 00, 2 A 00, 3 A 00", "1 A 00, 2.01 A FF, 3 A 00") == "1=1 2=2 3=3"
  expect outline("1 A 00, 2 A 01, 3 A 02", "1 A 00, 2 A 02, 3 A 02") == "1=1 2=2 3=3"
}

test "two drops in a row aren't taken for a damaged payload" {
  expect outline("1 A 01, 2 A 02, 4 A 04", "1 A 01, 3 A 03, 4 A 04") == "1=1 A2 3=3 B2"
}

test "drops are found even if the timestamps are all the same" {
  expect outline("0 D, 0 E", "0 A, 0 B, 0 C, 0 D, 0 E", reorder: 0) == "B1 B2 B3 1=4 2=5"
}

test "a gap is found exactly, even if it's longer than the window" {
  size = each(1, 3, 5, 30, 31, 200)
  all = traffic.frames(300)
  with_gap = without(all, 50, 50 + size)
  limits = Limits { limit: 32, reorder: each(0, 4) }
  expect_the_truth(all, with_gap, limits)
}

type Mishap = nothing | dropped(Side) | damaged | swapped(Side)
type Mishaps = List<Mishap> where it.size <= 60

test "a bus with known mishaps is aligned exactly" (mishaps: Mishaps) {
  var streams = [List<Frame>(), List<Frame>()]
  all = traffic.frames(2 * mishaps.size)

  // Each mishap befalls the first of two frames.
  for index, mishap in mishaps {
    (first, second) = (all[2 * index], all[2 * index + 1])
    for side in Side.all {
      streams[Int(side)].extend(match mishap {
        :dropped(logger) if logger == side => copy [second][..]
        :damaged if side is :b => [Frame { ..first, payload: [0xEE] }, second]
        :swapped(logger) if logger == side => [second, first]
        else => [first, second]
      })
    }
  }

  expect_the_truth(streams[0], streams[1], Limits { limit: 32, reorder: 4 })
}

test "the clocks may start anywhere, and either logger may start late" {
  all = traffic.frames(400)
  late = shifted(all[each(0, 1, 7, 60)..], 0, each(0s, 3ms, 6ms, -120ms, 5s, 24h))
  limits = Limits { limit: 256, reorder: each(0, 4) }
  expect_the_truth(all, late, limits)
}

test "a short run with clocks that are apart is aligned despite its flaws" {
  expect outline("1 A 00, 1.1 B 00, 1.2 C 00", "6 A 00, 6.1 B FF, 6.3 D 00") == "1=1 2=2 A3 B3"
}

test "a clock that jumps is followed" {
  all = traffic.frames(600)
  jumped = shifted(all, each(100..103), each(3ms, 6ms, -6ms, 60ms, -60ms, 1s, 1h, -1h))
  limits = Limits { limit: 256, reorder: each(0, 4) }
  expect_the_truth(all, jumped, limits)
}

test "a jump is followed if 32 frames are lost, or more if the clock goes back or gains an hour" {
  all = traffic.frames(600)
  (lost, by) = each((32, 1m), (100, -1m), (100, 1h + 1ms))
  jumped = shifted(without(all, 100, 100 + lost), 100, by)
  expect_the_truth(all, jumped, Limits { limit: 256, reorder: 4 })
}

test "a clock that runs fast is followed through many periods of the traffic" {
  all = traffic.frames(2000)
  fast = running_fast(all.filter(frame => frame.line % 17 != 0))
  expect_the_truth(all, fast, Limits { limit: 64, reorder: 4 })
}

test "a gap in traffic that never changes isn't taken for a clock that jumped" {
  all = Bus { ..traffic, contents: [constant] }.frames(600)
  expect_the_truth(all, without(all, 50, 50 + each(3, 30, 120, 300)), Limits {
    limit: 128,
    reorder: 4,
  })
}

test "swapped frames that were stamped on arrival aren't taken for damaged ones" {
  expect outline("1 A 01, 2 A 02, 3 A 03", "1 A 02, 2 A 01, 3 A 03") == "1=2 2=1 3=3"
}

test "a gap isn't taken for a jump if constant frames repeat too slowly for the window to show" {
  all = Bus { ..traffic, ids: numbers(0, 100), contents: [constant] }.frames(600)
  limits = Limits { limit: each(9, 64), reorder: 4 }
  expect_the_truth(all, without(all, 50, 350), limits)
}

test "a frame with a stray timestamp is still paired" {
  expect outline("1 A, 2 B, 3 C, 4 D", "1 A, 500 B, 3 C, 4 D") == "1=1 2=2 3=3 4=4"
  expect outline("1 A, 2 B, 3 C, 4 D", "1 A, 2 B, 3 C, 500 D") == "1=1 2=2 3=3 4=4"
  all = traffic.frames(100)
  var stray = copy all
  stray[each(40..43)].time += 1h
  expect_the_truth(all, stray, Limits { limit: 32, reorder: 4 })
}

test "a clock's jump is followed in traffic that never repeats" {
  all = Bus { ..traffic, ids: numbers(0, 600) }.frames(600)
  expect_the_truth(all, shifted(all, each(0, 100, 590), 5s), Limits { limit: 300, reorder: 4 })
}

test "on any bus, a gap of up to half a window is all that's found" (
  schedule: Schedule,
  before: Length,
  gap: Length,
  after: Length,
  spare: Few,
  reorder: Reorder,
) {
  all = Bus.of(schedule).frames(before + gap + after)
  with_gap = without(all, before, before + gap)
  expect_the_truth(all, with_gap, limits_for(gap, spare, reorder))
}

test "a gap of any length is found though the clocks are apart and jitter" {
  gap = each(1..=130)
  all = Bus {}.sending(id => if id == 0 { counter } else { constant }).frames(400)
  with_gap = without(all, 50, 50 + gap)
    .map(frame => Frame { ..frame, time: frame.time + 24h + 70us * (frame.line % 5) })

  expect_the_truth(all, with_gap, Limits { limit: 256, reorder: 8 })
}

test "a gap just before the end isn't taken for a clock that jumped" {
  all = Bus { ..traffic, ids: [1], contents: [constant] }.frames(60)
  expect_the_truth(all, without(all, 5, 58), Limits { limit: 128, reorder: 8 })
}

test "on any bus, a clock that's set back by more than a window covers is followed" (
  schedule: Schedule,
  before: Length,
  further_ms: u32,
  limit: Roomy,
  reorder: Reorder,
) {
  all = Bus.of(schedule).frames(before + 2 * limit)
  by = all[all.size - 1].time + 1s + 1ms * Int(further_ms)
  set_back = shifted(all, before, -by)
  expect_the_truth(all, set_back, Limits { limit, reorder })
}

test "on any bus with a counter, a late start is all that's found" (
  schedule: Schedule,
  late: Wait,
) {
  count = Message { id: 9, kind: :counter, pause: :long }
  others = schedule.map(message => Message { ..message, id: message.id % 9 })
  all = Bus.of(others + [count]).frames(late + 300)
  limits = Limits { limit: 256, reorder: 8 }
  expect_the_truth(all, all[late..], limits)
}

test "a late start is found if an identifier's constant pages agree, though its counter doesn't" {
  page = Message { id: 0, kind: :constant, pause: :burst }
  count = Message { id: 0, kind: :counter, pause: :long }
  pages = [count, Message { ..page, kind: :rolling }, page, page, page]
  all = Bus.of(pages + [Message { ..count, id: 9 }]).frames(762)
  expect_the_truth(all, all[462..], Limits { limit: 256, reorder: 8 })
}

test "a late start is found though a few frames of the two openings agree by luck" {
  rolling = Message { id: 0, kind: :rolling, pause: :short }
  count = Message { id: 0, kind: :counter, pause: :long }
  schedule = [
    rolling,
    count,
    Message { ..count, pause: :short },
    Message { ..rolling, pause: :burst },
    Message { id: 0, kind: :constant, pause: :burst },
    Message { ..count, pause: :short },
    Message { ..rolling, id: 1, pause: :long },
    Message { ..rolling, id: 1, pause: :long },
    Message { ..rolling, id: 1 },
    Message { ..count, id: 9 },
  ]

  shorter = [
    Message { ..rolling, pause: :long },
    Message { ..count, kind: :constant },
    rolling,
    Message { ..count, id: 9 },
  ]

  (all, late) = each((Bus.of(schedule).frames(501), 201), (Bus.of(shorter).frames(477), 177))
  expect_the_truth(all, all[late..], Limits { limit: 256, reorder: 8 })
}

const slow_traffic = Bus { ..traffic, pauses: [1s] }

test "a late start is found despite drops, damage and clocks that are a little apart" {
  all = slow_traffic.frames(900)
  late = damaged(shifted(all[each(30, 100, 600)..], 0, each(0s, 50ms)), line => line % 23 == 0)
    .filter(frame => frame.line % 29 != 0)
  expect_the_truth(all, late, Limits { limit: 128, reorder: 4 })
}

test "a counter that wraps during the wait for a late logger doesn't end that wait early" {
  all = Bus { ..slow_traffic, contents: [wrapping(256), constant, constant] }.frames(1400)
  expect_the_truth(all, all[1000..], Limits { limit: 64, reorder: 4 })
}

test "a late start is found if an identifier's constant pages outnumber its changing one" {
  all = Bus { ..slow_traffic, ids: [1, 1, 1] }.frames(900)
  expect_the_truth(all, all[600..], Limits { limit: 128, reorder: 4 })
}

// The clocks' offset at the first pair.
fn first_offset(a: [Frame], b: [Frame]) -> Duration? {
  align(a, b, Limits { limit: 64, reorder: 4 })
    .filter_map(outcome => if outcome is :matched(pair) { pair.offset() } else { none })
    .first()
}

test "a start is late up to an hour, and beyond that the clocks are apart" {
  all = slow_traffic.frames(3700)
  expect first_offset(all, all[3600..]) == 0s and first_offset(all[3600..], all) == 0s
  expect first_offset(all, shifted(all[3600..], 0, 1us)) == 1h + 1us
  expect first_offset(shifted(all[3600..], 0, 1us), all) == -1h - 1us
}

test "if no payload changes, first frames over ten seconds apart are taken for separate clocks" {
  all = Bus { ..slow_traffic, contents: [constant] }.frames(400)
  late = each(12, 30, 300)
  expect first_offset(all, all[late..]) == 1s * late
}

test "openings of the same traffic aren't taken for a late start, whatever their flaws" {
  all = each(traffic, Bus { ..traffic, contents: [constant] }).frames(600)
  flawed = match each(0..5) {
    0 => all
    1 => damaged(all, line => line % 5 == 0)
    2 => damaged(all, line => line % 4 == 0).filter(frame => frame.line % 17 != 0)
    3 => without(all, 40, 400)
    else => all[..100]
  }

  apart = shifted(flawed, 0, each(11s, 30m))
  expect_the_truth(all, apart, Limits { limit: 256, reorder: 4 })
}

test "separate clocks aren't taken for a late start if one is a little late, drifts or is reset" {
  all = traffic.frames(600)
  apart = shifted(all, 0, 30s)
  other = match each(0..3) {
    0 => apart[each(1, 7, 60)..]
    1 => running_fast(apart)
    else => shifted(apart, 100, -30s)
  }

  expect_the_truth(all, other, Limits { limit: 256, reorder: 4 })
}

// How the late logger's clock was set: to the other's first timestamp, or some way off.
type Setting = restarted | micros_off(i32) | millis_off(i32)

test "if every payload is new, a window of the head start plus 32 lines up separate clocks" (
  pauses: Pauses,
  head_start: Stretch,
  setting: Setting,
  spare: Few,
) {
  limits = Limits { limit: head_start + 32 + spare * spare, reorder: 8 }
  spaced = pauses.map(pause => if pause is :burst { Pause.short } else { pause })
  all = Bus.paced(spaced).frames(head_start + limits.limit)
  late = shifted(all[head_start..], 0, match setting {
    :restarted => all[0].time - all[head_start].time
    :micros_off(count) => 1us * Int(count)
    :millis_off(count) => 1ms * Int(count)
  })

  expect_the_truth(all, late, limits)
}

type Cycle = Int where 2 <= it <= 256

test "a gap of any length is all that's found, however soon the counters wrap" (
  pauses: Pauses,
  cycle: Cycle,
  before: Length,
  gap: LongGap,
  limit: Roomy,
) {
  // A gap of about a whole number of turns leaves just what a jump of the clock would.
  turn = cycle * pauses.size
  if gap > limit / 2 and min(gap % turn, turn - gap % turn) <= 32 and turn > limit / 2 { return }

  all = Bus.paced(pauses, wrapping(cycle)).frames(before + gap + limit)

  // If a whole window goes by within the tolerance, an earlier turn is on time too.
  if all[limit - pauses.size].time - all[0].time <= 1ms { return }

  with_gap = without(all, before, before + gap)
  expect_the_truth(all, with_gap, Limits { limit, reorder: 8 })
}

test "on any bus with a little jitter, a gap is all that's found, however wide the tolerance" (
  schedule: Schedule,
  pattern: Latenesses,
  doublings: Doublings,
  before: Length,
  gap: Length,
  after: Length,
  spare: Few,
  reorder: Reorder,
) {
  bus = Bus.of(schedule)
  (all, spacing) = (bus.frames(before + gap + after), bus.shortest_pause())
  with_gap = jittered(without(all, before, before + gap), spacing, pattern)

  // With jitter, a window that's too small for a frame's partner and that one's rival can mislead
  // at any tolerance.
  limits = Limits { limit: max(2 * gap + spare * spare, 2 * reorder + 4), reorder }
  expect_the_truth(all, with_gap, limits, spacing * 2.pow(doublings))
}

// Whether each frame that both streams have was paired with itself, and no other frame was paired.
fn is_true(outcomes: [Outcome], shared_count: Size) -> Bool {
  outcomes.count(each => each is :matched(_)) == shared_count
    and not outcomes.any(each => each is :matched(pair) and pair.a.line != pair.b.line)
}

// Some of these gaps can't be told from a jump, nor some starts from separate clocks.
test "a gap or a late start of any length that a narrow tolerance gets right, a wide one does too" (
  pauses: Pauses,
  cycle: Cycle,
  pattern: Latenesses,
  doublings: Doublings,
  before: Length?,
  gap: LongGap,
  limit: Roomy,
) {
  start = before else 0
  bus = Bus.paced(pauses).sending(id => if id % 2 == 0 { wrapping(cycle) } else { constant })
  (all, spacing) = (bus.frames(start + gap + limit), bus.shortest_pause())
  with_gap = jittered(without(all, start, start + gap), spacing, pattern)
  limits = Limits { limit, reorder: 8 }
  for (a, b) in [(all, with_gap), (with_gap, all)] {
    if is_true(align(a, b, limits, spacing), with_gap.size) {
      expect_true_outcomes(a, b, align(a, b, limits, spacing * 2.pow(doublings)))
    }
  }
}

test "a wide tolerance still pairs frames whose timestamps need it" {
  all = Bus { ids: numbers(0, 40), start: 1ms }.frames(600)

  // The logger jitters, stamps in batches, is late twice, or stalls for more or less than a window.
  flaw = each(0..5)
  late = all.map(frame => Frame {
    ..frame,
    time: match flaw {
      0 => frame.time + 1ms * (frame.line * frame.line % 41)
      1 => frame.time.round_up(40ms)
      2 => if frame.line is 100 | 101 { frame.time + 40ms } else { frame.time }
      3 => if frame.line >= 100 { max(frame.time, 140ms) } else { frame.time }
      else => if frame.line >= 100 { max(frame.time, 400ms) } else { frame.time }
    },
  })

  expect_the_truth(all, late, Limits { limit: 128, reorder: 8 }, 1s)
}

test "a wide tolerance pairs a first frame that jitter puts on another with its identifier" {
  all = ten_counters.frames(100)
  delays = [20, 3, 12, 5, 7, 2, 14, 4]
  late = all.map(frame => Frame { ..frame, time: frame.time + 1ms * delays[(frame.line - 1) % 8] })
  expect_the_truth(
    all,
    late,
    Limits { limit: 128, reorder: each(4, 8) },
    50ms,
    each(none, some(0s)),
  )
}

type IdCount = Int where 2 <= it <= 20

test "one counter that doesn't wrap shows a late start, however many rolling ones there are" (
  ids: IdCount,
  cycle: ShortCycle,
  spare: Few,
  late: Wait,
) {
  // However far the rolling counters are moved to agree, the openings overlap by eight rounds.
  limits = Limits { limit: ids * (cycle + 8 + spare), reorder: 8 }
  all = Bus.paced(List.filled(ids, Pause.long))
    .sending(id => if id == 0 { counter } else { wrapping(cycle) })
    .frames(late + limits.limit)
  expect_the_truth(all, all[late..], limits)
}

test "a clock's jump is followed however long each reading lasts, if the window shows it change" (
  pauses: Pauses,
  hold: Hold,
  before: Length,
  further_ms: u32,
  limit: Roomy,
) {
  limits = Limits { limit: max(limit, 4 * hold * pauses.size), reorder: 8 }
  all = Bus.paced(pauses, held(hold)).frames(before + 2 * limits.limit)
  jumped = shifted(all, before, all[all.size - 1].time + 1s + 1ms * Int(further_ms))
  expect_the_truth(all, jumped, limits)
}

// Moves each frame from one index to another, for a logger that stamps frames as it prints them.
fn reordered(frames: [Frame], moves: [(Size, Size)]) -> List<Frame> {
  var moved = copy frames
  for (from, to) in moves { moved.insert(to, moved.remove(from)) }
  for index, edit frame in moved { frame.time = frames[index].time }
  moved
}

test "a frame is matched at the reorder distance just after another was reordered" {
  all = Bus.paced([:usual, :long, :long]).frames(40)
  expect_the_truth(all, reordered(all, [(5, 2), (14, 6)]), default_limits)
}

// A frame that comes early or late, after some that are in order.
data Detour { calm: Calm, distance: Distance, is_early: Bool }
type Calm = Int where 0 <= it <= 2
type Distance = Int where 1 <= it <= 8
type Detours = List<Detour> where 10 <= it.size <= 40

test "frames within the reorder distance are all matched, though they're stamped as they come" (
  pauses: Pauses,
  detours: Detours,
) {
  // The run opens and closes in order. There, a few displaced frames can pass for a new offset.
  var moves = List<(Size, Size)>(), count = 32
  for Detour { calm, distance, is_early } in detours {
    (first, last) = (count + calm, count + calm + distance)
    moves.push(if is_early { (last, first) } else { (first, last) })
    count = last + 1
  }

  all = Bus.paced(pauses).frames(count + 32)
  expect_the_truth(all, reordered(all, moves), default_limits)
}

test "on any bus, the frames after a gap are paired though one in it has a stray timestamp" (
  schedule: Schedule,
  before: Length,
  gap: Length,
  place: u8,
  by_ms: i32,
  spare: Few,
) {
  limits = Limits { limit: 128 + spare * spare, reorder: 8 }
  var all = Bus.of(schedule).frames(before + gap + 300)

  // If a whole window goes by within a few tolerances, any repeat is a fair partner.
  if all[limits.limit].time - all[0].time <= 8ms { return }

  with_gap = without(all, before, before + gap)
  all[before + Int(place) % gap].time += 1ms * Int(by_ms)

  // The stray may pass for one of the first few, or widen their reach to an earlier repeat.
  clear = with_gap[before + 32..].map(frame => Outcome.matched(Pair { a: frame, b: frame }))
  for outcomes in [align(all, with_gap, limits), align(with_gap, all, limits)] {
    expect clear.count(pair => not outcomes.has(pair)) <= 1
  }
}

type Spacing = Int where 4 <= it <= 40
type Lull = Int where 9 <= it <= 200

test "a jump is followed at once, however much damage ended a few frames before it" (
  before: Stretch,
  spacing: Spacing,
  lull: Lull,
  by_ms: i32,
) {
  all = traffic.frames(before + lull + 300)
  by = 1ms * Int(by_ms) + (if by_ms < 0 { -1s } else { 1s })
  flawed = shifted(damaged(all, line => line <= before and line % spacing == 0), before + lull, by)
  expect_the_truth(all, flawed, Limits { limit: 256, reorder: 8 })
}

test "the default window lines up separate clocks after a head start of 992 frames" {
  head_start = each(900, 992)
  all = ten_counters.frames(head_start + 1024)
  late = shifted(all[head_start..], 0, each(3s, -3s, 30m))
  expect_the_truth(all, late, default_limits)
}

// This is a limit that README.md gives. The whole bus repeats every 160 ms, so an offset that's
// wrong by a multiple of that fits the payloads as well as the right one does.
test "with four-bit counters, a head start leaves separate clocks out of step, and none differs" {
  all = Bus { contents: [wrapping(16)] }.frames(6000)
  outcomes = align(all, shifted(all[900..], 0, 3s), default_limits)
  pairs = outcomes.filter_map(outcome => if outcome is :matched(pair) { pair } else { none })
  expect pairs.size == 3000
  expect pairs.all(pair => pair.a.payload == pair.b.payload and pair.offset() == 3s - 160ms * 13)
}

test "with a stated offset, a late start is all that's found, on any bus and at any tolerance" (
  schedule: Schedule,
  late: Wait,
  after: Length,
  offset_ms: i32,
  doublings: Doublings?,
  spare: Few,
  reorder: Reorder,
) {
  offset = 1ms * Int(offset_ms)
  tolerance = doublings.map(count => 10us * 2.pow(count)) else 0s
  all = Bus.of(schedule).frames(late + after)

  // A window that's all within reach of an earlier repeat can hide a frame's own partner.
  limits = Limits { limit: 2 * reorder + 16 + spare * spare, reorder }
  expect_the_truth(all, shifted(all[late..], 0, offset), limits, tolerance, offset)
}

test "with a stated offset, a gap of up to half a window is all that's found, even at the start" (
  schedule: Schedule,
  before: Length?,
  gap: Length,
  after: Length,
  offset_ms: i32,
  spare: Few,
  reorder: Reorder,
) {
  offset = 1ms * Int(offset_ms)
  start = before else 0
  all = Bus.of(schedule).frames(start + gap + after)
  with_gap = shifted(without(all, start, start + gap), 0, offset)
  expect_the_truth(all, with_gap, limits_for(gap, spare, reorder), stated: offset)
}

test "a stated offset may be out by the tolerance, though that covers many frames" {
  all = ten_counters.frames(400)
  late = shifted(all[each(0, 5, 25, 100)..], 0, 1h + each(-50ms, -20ms, 30ms, 50ms))
  expect_the_truth(all, late, default_limits, 50ms, 1h)
}

test "a stated offset that's out by over the tolerance leaves every frame missing, earliest first" (
  pauses: Pauses,
  offset_ms: i32,
  further_us: u16,
  spare: Few,
  reorder: Reorder,
) {
  offset = 1ms * Int(offset_ms)
  all = Bus { ..Bus.paced(pauses, constant), ids: numbers(0, 100) }.frames(100)
  apart = shifted(all, 0, offset + 1001us + 1us * Int(further_us))
  timed = all.map(frame => (frame.time, Outcome.only(:a, frame)))
    + apart.map(frame => (frame.time - offset, Outcome.only(:b, frame)))
  expect align(all, apart, limits_for(1, spare, reorder), stated: offset)
    == timed.sorted_by(each => each.0).map(each => each.1)
}

test "after the first pair, a clock that drifts or jumps is followed from a stated offset" {
  all = traffic.frames(1200)
  moved = if each(true, false) {
    running_fast(all)
  } else {
    shifted(all, each(1, 100), each(-1m, 60ms, 1m))
  }

  expect_the_truth(all, shifted(moved, 0, -37s), Limits { limit: 256, reorder: 4 }, stated: -37s)
}

test "on any bus, a run of damaged payloads never parts a frame from its partner" (
  pauses: Pauses,
  cycle: ShortCycle,
  constants: Few,
  before: Length?,
  length: Stretch,
  pattern: Latenesses,
  offset_ms: i32?,
  limit: Roomy,
) {
  start = before else 0
  counters = pauses.size - constants
  bus = Bus.paced(pauses).sending(id => if id < counters { wrapping(cycle) } else { constant })
  all = bus.frames(start + length + limit)
  flawed = damaged(all, line => start < line <= start + length)
  offset = offset_ms.map(count => 1ms * Int(count))
  limits = Limits { limit, reorder: 8 }
  expect_the_truth_by_any_clock(all, flawed, limits, bus.shortest_pause(), pattern, offset)
}

// How many frames there are from the end of one gap to the start of another. They may overlap.
type Interval = Int where -40 <= it <= 40

test "on any bus, a gap of any length in each logger is all that's found" (
  pauses: Pauses,
  counters: Few,
  before: Length,
  gaps: [Stretch; 2],
  interval: Interval,
  pattern: Latenesses,
  offset_ms: i32?,
  limit: Roomy,
) {
  // With one identifier, the frames on either side of a gap are within the tolerance.
  bus = Bus.paced(pauses + [Pause.usual])
    .sending(id => if id < counters { counter } else { constant })
  all = bus.frames(before + gaps[0] + gaps[1] + 40 + limit)
  second = before + max(gaps[0] + interval, 0)

  // Gaps that overlap may leave one frame on each side, identical and in the same position. That's
  // just what a stray timestamp looks like, and those are paired.
  first_end = before + gaps[0]
  is_one_left = before < second < first_end and second + gaps[1] == first_end + 1
  if is_one_left and all[second - 1].is_like(all[first_end]) { return }

  expect_the_truth_by_any_clock(
    without(all, before, first_end),
    without(all, second, second + gaps[1]),
    Limits { limit, reorder: 8 },
    bus.shortest_pause(),
    pattern,
    offset_ms.map(count => 1ms * Int(count)),
  )
}

test "a gap in each logger is found though jitter brings a frame nearer a repeat than a period" {
  all = Bus.paced([:usual, :usual], constant).frames(100)
  (first, second) = (without(all, 1, 2), without(all, 2, 4))
  expect_the_truth_by_any_clock(first, second, default_limits, 1ms, [40], none)
}

test "a gap in each logger is found though they leave alike frames twice the tolerance apart" {
  all = Bus.paced([:usual, :usual], constant).frames(100)
  expect_the_truth(without(all, 1, 3), without(all, 3, 5), default_limits)
}

test "frames that the loggers lose in turn aren't taken for a jump of the clock" {
  all = Bus.paced([:usual], constant).frames(200)
  (a, b) = (
    all.filter(frame => not (50 < frame.line <= 80 and frame.line % 2 == 0)),
    all.filter(frame => not (50 < frame.line <= 80 and frame.line % 2 == 1)),
  )

  outcomes = align(a, b, Limits { limit: 64, reorder: 8 })
  for frame in all[80..] { expect outcomes.has(:matched(Pair { a: frame, b: frame })) }
}

// What the loggers make of some frames in a row.
data Spell { length: Length, fate: Fate }
type Fate = seen | lost(Side) | lost_by_both | lost_in_turn | garbled(Side) | as_previous(Side)
type Spells = List<Spell> where 1 <= it.size <= 12

// One logger's stream, if the frames from `start` on meet these fates.
fn fated(all: [Frame], side: Side, start: Size, fates: [Fate]) -> List<Frame> {
  all.filter_map(frame => match fates.get(frame.line - 1 - start) else :seen {
    :lost(logger) if logger == side => none
    :lost_by_both => none
    :lost_in_turn if frame.line % 2 == Int(side) => none
    :garbled(logger) if logger == side => Frame { ..frame, payload: [0xEE] }
    :as_previous(logger) if logger == side => Frame {
      ..frame,
      payload: all[max(frame.line - 2, 0)].payload,
    }
    else => frame
  })
}

test "whatever is lost or damaged in half a window, the frames outside it are paired rightly" (
  schedule: Schedule,
  before: Length?,
  spells: Spells,
  after: Length?,
  spare: Few,
  reorder: u8,
  doublings: Doublings,
  offset_ms: i32?,
) {
  fates = spells.flat_map(spell => List.filled(spell.length.ceil_div(4), spell.fate))
  limit = 2 * fates.size + spare * spare
  limits = Limits { limit, reorder: Int(reorder) % limit }
  start = before else 0
  all = Bus.of(schedule).frames(start + fates.size + limit.ceil_div(2) + (after else 0))
  (a, b) = (fated(all, :a, start, fates), fated(all, :b, start, fates))

  // Frames that are lost at the very start are a late start, which has limits of its own.
  stated = offset_ms.map(count => 1ms * Int(count))
  if stated is none and a[0].line != b[0].line { return }

  outcomes = align(a, shifted(b, 0, stated else 0s), limits, 1us * 2.pow(doublings), stated)
  paired = Set.of(outcomes.filter_map(outcome => {
    if outcome is :matched(pair) and pair.a.line == pair.b.line { pair.a.line } else { none }
  }))

  for frame in without(all, start, start + fates.size) { expect paired.has(frame.line) }
}

type Polls = Int where 2 <= it <= 300

test "on any bus, batches that the tolerance covers are paired in order, whatever the limits" (
  schedule: Schedule,
  hold: Hold,
  polls: Polls,
  phase: u8,
  doublings: Few,
  offset_ms: i32?,
  spare: Few,
  reorder: Reorder,
) {
  all = Bus.of(schedule, counting: Content { cycle: 256, hold }).frames(400)

  // The logger is polled at no more than half of the rate at which the frames come.
  period = all[schedule.size - 1].time * polls / schedule.size
  stated = offset_ms.map(count => 1ms * Int(count))
  polled = all.map(frame => Frame {
    ..frame,
    time: (frame.time + period * Int(phase) / 256).round_down(period)
      + period
      - period * Int(phase) / 256
      + (stated else 0s),
  })

  limits = Limits { limit: reorder + 16 + spare * spare, reorder }
  tolerance = period * 2.pow(doublings)
  expect_the_truth(all, polled, limits, tolerance, stated)
}

test "a constant frame that each logger drops isn't taken for a batch" {
  all = Bus.paced([:usual], constant).frames(80)
  expect_the_truth(without(all, 26, 27), without(all, 24, 25), default_limits, 50ms)
}

test "on any bus with a counter, a logger whose clock is set back may lose any number of frames" (
  pauses: Pauses,
  constants: Few,
  hold: Hold,
  before: Length,
  lost: LongGap,
  further_ms: u32,
  pattern: Latenesses,
  limit: Roomy,
) {
  set_time_limit(120s)

  // Half a window shows each reading change.
  limits = Limits { limit: max(limit, 4 * hold * pauses.size), reorder: 8 }
  bus = Bus.paced(pauses).sending(id => if 0 < id <= constants { constant } else { held(hold) })
  all = bus.frames(before + lost + limits.limit)
  by = all[all.size - 1].time * 2 + 1ms * Int(further_ms)
  rebooted = shifted(without(all, before, before + lost), before, -by)
  expect_the_truth_by_any_clock(all, rebooted, limits, bus.shortest_pause(), pattern, 0s)
}

// The logger loses `lost` frames after the first 500, and its clock is set back by a minute.
fn rebooted(all: [Frame], lost: Size) -> List<Frame> {
  shifted(without(all, 500, 500 + lost), 500, -1m)
}

test "constant frames, however many, don't show that a rebooted logger's next ones have turned up" {
  bus = Bus { ids: numbers(0, 40) }.sending(id => if id == 0 { wrapping(256) } else { constant })
  all = bus.frames(3000)
  expect_the_truth(all, rebooted(all, 1500), default_limits)
}

test "a rebooted logger's frames aren't given up for a flaw just before its clock is set back" {
  all = ten_counters.frames(3000)
  var flawed = rebooted(all, 1500)
  flawed[each(480, 495, 499)].payload = [0xEE]
  expect_the_truth(all, flawed, default_limits)
}

test "frames that a later pair has overtaken aren't from a clock that was set back" {
  all = Bus.paced([:usual, :burst], constant).frames(32)
  with_gap = shifted(without(all, 5, 30), 0, 1us)
  expect_the_truth(with_gap, all, Limits { limit: 50, reorder: 7 }, 2560us)
}

test "frames after a stray timestamp aren't from a set-back clock, if the offset in use fits" {
  var all = Bus.of([Message { id: 0, kind: :rolling, pause: :short }]).frames(346)
  with_gap = without(all, 1, 46)
  all[1].time += 16ms
  outcomes = align(all, with_gap, Limits { limit: 128, reorder: 8 })
  for frame in with_gap[33..] { expect outcomes.has(:matched(Pair { a: frame, b: frame })) }
}

// This is a limit that README.md gives. The bus repeats every 160 frames.
test "four-bit counters line a rebooted logger up some turns early, and all its frames are paired" {
  all = Bus { contents: [wrapping(16)] }.frames(3000)
  outcomes = align(all, rebooted(all, 1100), default_limits)
  pairs = outcomes.filter_map(outcome => if outcome is :matched(pair) { pair } else { none })
  expect pairs.size == 1900 and pairs[500..].all(pair => pair.b.line - pair.a.line == 6 * 160)
}

test "when one logger reboots, the other may be the one to lose frames, or be set back too" {
  all = ten_counters.frames(3000)
  other = each(without(all, 500, 800), shifted(all, 540, -1m), shifted(all, 1200, -1m))
  expect_the_truth(other, rebooted(all, 0), default_limits)
}

// Aligns two streams with as few frames in the window as the aligner will settle for. Whenever it
// waits, the eager logger gives one more if it can. A logger's end takes a turn of its own.
fn align_slowly(
  a: [Frame],
  b: [Frame],
  limits: Limits,
  tolerance: Tolerance,
  stated: Duration?,
  eager: Side?,
) -> List<Outcome> {
  var aligner = Aligner.new(limits, tolerance, stated), outcomes = List<Outcome>(), given = [0, 0]
  loop {
    while aligner.next() is some(outcome) { outcomes.push(outcome) }
    first = eager
      else if aligner.window.size(:a) <= aligner.window.size(:b) { Side.a } else { Side.b }
    side = if aligner.window.awaits(first) { first } else { first.other() }
    if not aligner.window.awaits(side) { return outcomes }
    frames = if side is :a { a } else { b }
    edit count = given[Int(side)]
    if count < frames.size { aligner.add(side, frames[count]) } else { aligner.end(side) }
    count += 1
  }
}

// Something that befalls one logger's stream, from some frame on.
data Flaw { side: Side, at: u8, kind: FlawKind }
type FlawKind = gap(u8) | jump(i16, Pause) | stray(Pause) | damage | swap(Few) | batch(Few) | end
type Flaws = List<Flaw> where it.size <= 6

fn with_flaws(frames: [Frame], side: Side, flaws: [Flaw]) -> List<Frame> {
  var seen = copy frames
  for flaw in flaws {
    at = Int(flaw.at)
    if flaw.side != side or at >= seen.size { continue }
    match flaw.kind {
      :gap(size) => seen.remove_range(at, min(at + size, seen.size))
      :jump(count, unit) => seen = shifted(seen, at, unit.length * Int(count))
      :stray(by) => seen[at].time += by.length * 100
      :damage => seen[at].payload = [0xEE]
      :swap(distance) => seen.swap(at, min(at + distance, seen.size - 1))
      :batch(extra) => {
        last = min(at + 4 * extra, seen.size - 1)
        for index in at..last { seen[index].time = seen[last].time }
      }
      :end => seen.truncate(at)
    }
  }

  seen
}

fn expect_same_at_any_pace(
  a: [Frame],
  b: [Frame],
  limits: Limits,
  tolerance: Tolerance = 1ms,
  stated: Duration? = none,
) {
  at_once = align(a, b, limits, tolerance, stated)
  for eager in [none, some(Side.a), some(Side.b)] {
    expect align_slowly(a, b, limits, tolerance, stated, eager) == at_once
  }
}

// The windows here are large enough for the deep searches after a gap or a jump, which have to stop
// and wait for frames.
test "the outcomes are the same whether frames come all at once or one at a time" (
  schedule: Schedule,
  flaws: Flaws,
  room: Stretch,
  reorder: Reorder,
  doublings: Few,
  stated_ms: i16?,
) {
  all = Bus.of(schedule).frames(400)
  limits = Limits { limit: reorder + room, reorder }
  (a, b) = (with_flaws(all, :a, flaws), with_flaws(all, :b, flaws))
  expect_same_at_any_pace(
    a,
    b,
    limits,
    1ms * 2.pow(doublings),
    stated_ms.map(count => 1ms * Int(count)),
  )
}

// It takes a long run of the generated test to draw cases like these two.
test "the outcomes are the same at any pace if a logger's last frame just fills the window" {
  all = Bus.of([Message { id: 0, kind: :counter, pause: :long }]).frames(400)
  expect_same_at_any_pace(shifted(all[..4], 0, 2100ms), all, Limits { limit: 4, reorder: 0 })
}

test "the outcomes are the same at any pace if frames just past a deep search would change it" {
  all = Bus.of([Message { id: 0, kind: :constant, pause: :burst }]).frames(400)
  var b = shifted(all, 19, 1ms)
  b[33].time += 25ms
  expect_same_at_any_pace(shifted(all, 95, 2ms), b, Limits { limit: 89, reorder: 10 })
}
