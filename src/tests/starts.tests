// Late starts and separate clocks, when the offset has to be guessed.
import server/scenarios { CommandResult, run_command }
import ../frame { Frame, Pair }
import ../main { prints, with_loggers }
import ../report { Finding }
import ../window { Limits }
import ./aligning { align, default_limits, expect_the_truth, outline }
import ./buses {
  Bus, Content, Few, Message, Pause, Pauses, Schedule, ShortCycle, Stretch, Wait, constant, counter,
  damaged, half_constant, numbers, running_fast, shifted, ten_counters, traffic, without, wrapping,
}
import ./command { expect_only, text_of }

with scenarios

const slow_traffic = Bus { ..traffic, pauses: [1s] }

// The clocks' offset at the first pair.
fn first_offset(a: [Frame], b: [Frame]) -> Duration? {
  align(a, b, Limits { limit: 64, reorder: 4 })
    .filter_map(outcome => if outcome is :matched(pair) { pair.offset() } else { none })
    .first()
}

test "the clocks may start anywhere, and either logger may start late" {
  all = traffic.frames(400)
  late = shifted(all[each(0, 1, 7, 60)..], 0, each(0s, 3ms, 6ms, -120ms, 5s, 24h))
  limits = Limits { limit: 256, reorder: each(0, 4) }
  expect_the_truth(all, late, limits)
}

test "the first frame of a logger that starts late isn't paired with an earlier repeat" {
  late = each(20, 100, 1000)
  expect_only(half_constant.frames(late + 100), 0, late)
}

test "on any bus with a counter, a late start is all that's found" (
  schedule: Schedule,
  late: Wait,
) {
  count = Message { id: 9, kind: :counter, pause: :long }
  others = schedule.map(message => Message { ..message, id: message.id % 9 })
  all = Bus.of(others + [count]).frames(late + 300)
  limits = Limits { limit: 256, reorder: 8 }
  expect_the_truth(all, all[late..], limits)
}

test "a late start is found if an identifier's constant pages agree, though its counter doesn't" {
  page = Message { id: 0, kind: :constant, pause: :burst }
  count = Message { id: 0, kind: :counter, pause: :long }
  pages = [count, Message { ..page, kind: :rolling }, page, page, page]
  all = Bus.of(pages + [Message { ..count, id: 9 }]).frames(762)
  expect_the_truth(all, all[462..], Limits { limit: 256, reorder: 8 })
}

test "a late start is found though a few frames of the two openings agree by luck" {
  rolling = Message { id: 0, kind: :rolling, pause: :short }
  count = Message { id: 0, kind: :counter, pause: :long }
  schedule = [
    rolling,
    count,
    Message { ..count, pause: :short },
    Message { ..rolling, pause: :burst },
    Message { id: 0, kind: :constant, pause: :burst },
    Message { ..count, pause: :short },
    Message { ..rolling, id: 1, pause: :long },
    Message { ..rolling, id: 1, pause: :long },
    Message { ..rolling, id: 1 },
    Message { ..count, id: 9 },
  ]

  shorter = [
    Message { ..rolling, pause: :long },
    Message { ..count, kind: :constant },
    rolling,
    Message { ..count, id: 9 },
  ]

  (all, late) = each((Bus.of(schedule).frames(501), 201), (Bus.of(shorter).frames(477), 177))
  expect_the_truth(all, all[late..], Limits { limit: 256, reorder: 8 })
}

test "a late start is found if an identifier's constant pages outnumber its changing one" {
  all = Bus { ..slow_traffic, ids: [1, 1, 1] }.frames(900)
  expect_the_truth(all, all[600..], Limits { limit: 128, reorder: 4 })
}

test "a late start is found despite drops, damage and clocks that are a little apart" {
  all = slow_traffic.frames(900)
  late = damaged(shifted(all[each(30, 100, 600)..], 0, each(0s, 50ms)), line => line % 23 == 0)
    .filter(frame => frame.line % 29 != 0)
  expect_the_truth(all, late, Limits { limit: 128, reorder: 4 })
}

test "a counter that wraps during the wait for a late logger doesn't end that wait early" {
  all = Bus { ..slow_traffic, contents: [wrapping(256), constant, constant] }.frames(1400)
  expect_the_truth(all, all[1000..], Limits { limit: 64, reorder: 4 })
}

type IdCount = Int where 2 <= it <= 20

test "one counter that doesn't wrap shows a late start, however many rolling ones there are" (
  ids: IdCount,
  cycle: ShortCycle,
  spare: Few,
  late: Wait,
) {
  // However far the rolling counters are moved to agree, the openings overlap by eight rounds.
  limits = Limits { limit: ids * (cycle + 8 + spare), reorder: 8 }
  all = Bus.paced(List.filled(ids, Pause.long))
    .sending(id => if id == 0 { counter } else { wrapping(cycle) })
    .frames(late + limits.limit)
  expect_the_truth(all, all[late..], limits)
}

test "a start more than ten seconds late isn't blamed on payloads and clocks" {
  expect_only(half_constant.frames(13_000), 0, 11_000)
}

test "a late start is found though four-bit counters agree at the wrong offset" {
  all = Bus { ids: numbers(0, 40), pauses: [10ms] }
    .sending(id => if id == 0 { counter } else { wrapping(16) })
    .frames(3000)
  expect_only(all, 0, 1500)
}

test "a late start is found on a slow bus, whether or not the window spans the wait" {
  (count, step, late, options) = each((120, 500ms, 24, ""), (320, 5s, 120, "--window 64"))
  bus = Bus { ..half_constant, ids: numbers(0, each(4, 10)), pauses: [step] }
  expect_only(bus.frames(count), 0, late, options)
}

test "a start is late up to an hour, and beyond that the clocks are apart" {
  all = slow_traffic.frames(3700)
  expect first_offset(all, all[3600..]) == 0s and first_offset(all[3600..], all) == 0s
  expect first_offset(all, shifted(all[3600..], 0, 1us)) == 1h + 1us
  expect first_offset(shifted(all[3600..], 0, 1us), all) == -1h - 1us
}

test "if no payload changes, first frames over ten seconds apart are taken for separate clocks" {
  all = Bus { ..slow_traffic, contents: [constant] }.frames(400)
  late = each(12, 30, 300)
  expect first_offset(all, all[late..]) == 1s * late
}

test "a short run with clocks that are apart is aligned despite its flaws" {
  expect outline("1 A 00, 1.1 B 00, 1.2 C 00", "6 A 00, 6.1 B FF, 6.3 D 00") == "1=1 2=2 A3 B3"
}

test "openings of the same traffic aren't taken for a late start, whatever their flaws" {
  all = each(traffic, Bus { ..traffic, contents: [constant] }).frames(600)
  flawed = match each(0..5) {
    0 => all
    1 => damaged(all, line => line % 5 == 0)
    2 => damaged(all, line => line % 4 == 0).filter(frame => frame.line % 17 != 0)
    3 => without(all, 40, 400)
    else => all[..100]
  }

  apart = shifted(flawed, 0, each(11s, 30m))
  expect_the_truth(all, apart, Limits { limit: 256, reorder: 4 })
}

test "separate clocks aren't taken for a late start if one is a little late, drifts or is reset" {
  all = traffic.frames(600)
  apart = shifted(all, 0, 30s)
  other = match each(0..3) {
    0 => apart[each(1, 7, 60)..]
    1 => running_fast(apart)
    else => shifted(apart, 100, -30s)
  }

  expect_the_truth(all, other, Limits { limit: 256, reorder: 4 })
}

test "separate clocks aren't taken for a late start, with constant payloads or damaged ones" {
  (is_constant, count, seconds, differing) = each((true, 200, 30, 0), (false, 100, 86400, 20))
  contents: List<Content> = if is_constant { [constant] } else { [constant, counter] }
  a = Bus { ids: numbers(0, 4), pauses: [10ms], contents }.frames(count)
  b = damaged(shifted(a, 0, 1s * seconds), line => not is_constant and line % 5 == 0)
  var expected = "offset id=100 A:1@0.000000 B:1@{seconds}.000000 offset=+{seconds}.000000\n"
  for index in 0..differing {
    expected.add(Finding.differs(Pair { a: a[5 * index + 4], b: b[5 * index + 4] }).line())
  }

  apart = "+{seconds}.000000"
  expected.add("summary matched={count} differs={differing} only-A=0 only-B=0 drift=0\n")
  expected.add("clocks first={apart} last={apart} min={apart} max={apart}\n")
  with_loggers(prints(text_of(a)), prints(text_of(b)), () => {
    expect run_command("a b --window 64")
      == CommandResult { exit_code: if is_constant { 0 } else { 1 }, stdout: expected }
  })
}

// How the late logger's clock was set: to the other's first timestamp, or some way off.
type Setting = restarted | micros_off(i32) | millis_off(i32)

test "if every payload is new, a window of the head start plus 32 lines up separate clocks" (
  pauses: Pauses,
  head_start: Stretch,
  setting: Setting,
  spare: Few,
) {
  limits = Limits { limit: head_start + 32 + spare * spare, reorder: 8 }
  spaced = pauses.map(pause => if pause is :burst { Pause.short } else { pause })
  all = Bus.paced(spaced).frames(head_start + limits.limit)
  late = shifted(all[head_start..], 0, match setting {
    :restarted => all[0].time - all[head_start].time
    :micros_off(count) => 1us * Int(count)
    :millis_off(count) => 1ms * Int(count)
  })

  expect_the_truth(all, late, limits)
}

test "the default window lines up separate clocks after a head start of 992 frames" {
  head_start = each(900, 992)
  all = ten_counters.frames(head_start + 1024)
  late = shifted(all[head_start..], 0, each(3s, -3s, 30m))
  expect_the_truth(all, late, default_limits)
}

// This is a limit that README.md gives. The whole bus repeats every 160 ms, so an offset that's
// wrong by a multiple of that fits the payloads as well as the right one does.
test "with four-bit counters, a head start leaves separate clocks out of step, and none differs" {
  all = Bus { contents: [wrapping(16)] }.frames(6000)
  outcomes = align(all, shifted(all[900..], 0, 3s), default_limits)
  pairs = outcomes.filter_map(outcome => if outcome is :matched(pair) { pair } else { none })
  expect pairs.size == 3000
  expect pairs.all(pair => pair.a.payload == pair.b.payload and pair.offset() == 3s - 160ms * 13)
}

// The bus from frame 2,000 on, by a clock that counts from there.
pub fn restarted(to: Int) -> List<Frame> { shifted(half_constant.frames(to)[2000..], 0, -2s) }

test "a window that spans the head start and 32 frames more lines the loggers up" {
  with_loggers(
    prints(text_of(half_constant.frames(4500))),
    prints(text_of(restarted(4500))),
    () => {
      result = run_command("a b --window 2032")
      expect result.stdout.contains("matched=2500 differs=0 only-A=2000 only-B=0")
      expect result.stderr == ""
    },
  )
}
