# busdiff

busdiff is for an engineer who has two loggers on the same bus, such as a vehicle's CAN bus, and
wants to know where they disagree. It starts both loggers and pairs up their frames as they come. It
reports the frames that only one logger saw, the payloads that differ, and any drift between the two
clocks. A run can last for hours, since busdiff holds only a window of frames from each logger, and
makes the faster one wait.

## A first run
Build it with `stet build`, which writes tmp/main. Each logger is a shell command, so `cat` will do
for a saved log:

    $ printf '1.00 100 01\n1.01 200 AA\n1.02 300 FF\n1.04 100 02\n' > tmp/a.log
    $ printf '1.02 300 FE\n1.00 100 01\n1.042 100 02\n' > tmp/b.log
    $ tmp/main --reorder 2 'cat tmp/a.log' 'cat tmp/b.log'
    differs id=300 A:3@1.020000 B:1@1.020000 data-A=FF data-B=FE
    only-A id=200 A:2@1.010000 data=AA
    drift id=100 A:4@1.040000 B:3@1.042000 offset=+0.002000 change=+0.002000
    summary matched=3 differs=1 only-A=1 only-B=0 drift=1
    clocks first=+0.000000 last=+0.002000 min=+0.000000 max=+0.002000
    $ echo $?
    1

The first logger is called A, and the second is B. A logger prints one frame on each line: a
timestamp in seconds, an identifier in hex, and payload bytes in hex, as in
`12.000345 1A0 DE AD BE EF` or `12.000345 0x1a0 deadbeef`.

The run lasts until both loggers end, or until you press Ctrl-C or `--for` is up. Those two stop the
loggers, and busdiff then deals with the remaining frames and prints the summary. If one logger
fails, the other is stopped in the same way, at the latest when it has printed no frame for 2 seconds.

The exit code is 0 if the loggers agree, and 1 if they don't. It's 2 if there was trouble, such as a
logger that failed or a line that isn't a frame, and standard error then says what it was.

## Reading the report
In the report, `A:3@1.020000` means line 3 of logger A's output, which had that timestamp. An
*offset* is B's clock minus A's, in seconds.

| Line | What it means |
|-|-|
| `only-A`, `only-B` | Only that logger saw this frame, so it's *missing* from the other. |
| `differs` | Both loggers saw this frame, but with different payloads. |
| `drift` | At this pair, the offset is more than `--tolerance` from where it was at the last `drift` line, or else at the first pair. `change` says by how much. |
| `offset` | The clocks were already more than `--tolerance` apart at the first pair. That isn't a disagreement. |
| `totals` | These are the summary's counts for one identifier. They're printed only with `--by-id`. |
| `summary` | `matched` is the number of pairs, including those that differ. The other four count the lines of those kinds, and each such line is a disagreement. |
| `clocks` | These are the first, last, lowest and highest offsets of the pairs. It's left out if nothing was paired. |
| `edges` | This counts the frames that were excused at each end of the run. It's printed only with `--margin`. |

If many frames disagree, standard error warns that the loggers may not be lined up. The report is
then probably wrong, and `--offset` or a larger `--window` may help.

## Options
| Option | Default | Meaning |
|-|-|-|
| `--reorder N` | 8 | A frame may be this many positions apart in the two streams. Frames that have been reported missing don't count. |
| `--window FRAMES` | 1024 | At most this many frames are held from each logger. At that point, the logger is held back. |
| `--tolerance DURATION` | 1ms | The offset may move this far before that's reported as drift. Set it above the loggers' jitter, and above the length of a batch if one stamps frames in batches. |
| `--offset DURATION` | guessed | This is B's clock minus A's at the start, such as `0s` or `-37s`. Its size is below 10^11 seconds. |
| `--for DURATION` | no limit | Both loggers are stopped after this much real time. It can't be zero. |
| `--margin DURATION` | none | The loggers may start this far apart, and stop this far apart. |
| `--by-id` | off | The summary's counts are also printed for each identifier. |

**Give `--offset` whenever you know how the clocks stand,** as with `--offset 0s` for a shared clock.
On a bus whose payloads repeat, the frames alone can't tell a logger that started late from a clock
that's apart. With it, the start is never guessed, however late either logger is. The first pair's
offset is within `--tolerance` of the one you gave, and until there's such a pair, frames are reported
as missing. After it, drift and jumps are followed as usual. Your value may be out by up to the
tolerance, so long as that's less than a window of frames covers, and less than half of the time in
which a frame repeats.

## A verdict on a live run
Two live loggers never start or stop on the same frame. For an exit code that a test rig can go by,
give the run a length and a margin. The script here stands in for a live logger. It prints some
frames of a bus that has 1,000 a second, and then keeps running. B starts 0.293 s late, and gets 10
frames further than A:

    $ cat > tmp/logger <<'END'
    awk -v first="$1" -v last="$2" 'BEGIN {
      for (n = first; n <= last; n++) printf "%.6f %X %04X\n", n / 1000, 256 + n % 10, n / 10
    }'
    exec sleep 60
    END
    $ tmp/main --for 3s --margin 1s --offset 0s 'sh tmp/logger 0 2990' 'sh tmp/logger 293 3000'
    summary matched=2698 differs=0 only-A=0 only-B=0 drift=0
    clocks first=+0.000000 last=+0.000000 min=+0.000000 max=+0.000000
    edges lead-A=293 lead-B=0 tail-A=0 tail-B=10 head-start=0.293000
    $ echo $?
    0

Being stopped by `--for` isn't a failure, whatever the logger then exits with, and a line that it
cuts off is ignored. Either option also works alone, and `--margin` applies however the run ends.

A logger's *lead* is its frames before its first matched one, and its *tail* is its frames after its
last. If both loggers have such frames at one end, only those before the other's first frame, or
after its last, count, in the order that busdiff deals with them. With no pair, the lead is judged
that way too, and there's no tail.
- A lead is excused while it's stamped within the margin of its first frame, and a tail while it's
  stamped within the margin of its logger's last matched frame. That's inclusive, in either
  direction, on that logger's own clock. From the first frame that isn't, the rest are missing.
- An excused frame gets no line, isn't a disagreement, and is counted only in the `edges` line.
- `head-start` is the time between the lead's first frame and that logger's first matched one, or 0
  with no lead or no pair. Beyond the margin, it's a disagreement even if the bus was quiet, since a
  logger may have slept through a burst. Standard error then says so.

A run doesn't pass without evidence. These are trouble, and leave standard output as it is:
- With either option, no pair is matched. Standard error says that nothing was compared.
- With both, time runs out while one logger is held back, and the other is running but has printed no
  frame for longer than the margin, not counting time that it was held back itself. Standard error
  names the silent one.

## Totals for each identifier
To see whether a logger loses a little of everything or all of one message, add `--by-id`:

    $ tmp/main --by-id --reorder 2 'cat tmp/a.log' 'cat tmp/b.log' | tail -n 5
    totals id=100 matched=2 differs=0 only-A=0 only-B=0 drift=1
    totals id=200 matched=0 differs=0 only-A=1 only-B=0 drift=0
    totals id=300 matched=1 differs=1 only-A=0 only-B=0 drift=0
    summary matched=3 differs=1 only-A=1 only-B=0 drift=1
    clocks first=+0.000000 last=+0.002000 min=+0.000000 max=+0.002000

The lines come just before the summary, however the run ends, in rising order of the identifier's
number. Each count means what it does in the summary, and adds up to the summary's. A drift counts
for the identifier on its `drift` line. Frames that `--margin` excuses aren't counted, and an
identifier with no others gets no line. The rest of the report and the exit code stay as they are.

So that memory stays bounded, **only the first 1,000,000 identifiers get their own lines.** If there
are more, as when a fuzzer is on the bus, the rest are added up in one last line, `totals id=other`.

## Trouble partway through a run
Say the loggers print identical lines with rising timestamps, except in one stretch of the bus that's
at most half a window long. Frames lost at the very start count as a late start instead.
- If one logger just lost that whole stretch, the report names exactly those frames.
- If either logger loses frames or damages payloads there, in any mix, the run goes on in step. Every
  line outside the stretch is paired with the same line from the other logger, so long as half a
  window of lines follows the stretch. **Nothing is promised about which frames are paired inside
  it,** so some of the loss may go unseen, as the known limits say.

A logger that stamps frames in batches, as a polled adapter does, gives no finding if no frame is
lost and the tolerance covers a batch. It needs no larger `--reorder`.

If just one logger's clock is set back, as when an adapter reboots, and its next frames aren't in the
other's window, it's taken to have lost frames. The other's are reported as missing until those turn
up, however long that takes, and the rebooted logger is held back meanwhile.

## Known limits
### A bad run can pass
- **Drops of a repeating frame can go unseen,** if each logger has some nearby, since what's left of
  them may be paired with each other. Take one constant frame every 10 ms, with each logger losing
  alternate ones for 30 frames. That gives two `drift` lines and no missing frame, and with
  `--tolerance 10ms`, no finding at all. Drops can also go unseen if one logger stamps frames in
  batches. So keep the tolerance below the time in which a frame repeats where you can.
- **Frames lost within the margin of either end may be excused,** since that looks like a late start
  or an early stop. So keep the margin as small as the rig allows.
- **Two loggers that both hang or finish early can pass,** since that looks like a quiet bus. So have
  the rig check that `matched` is about what the bus carries in the time of the run.
- **A logger that falls ever further behind can pass `--for` with `--margin`,** since it's never silent
  for long, and the other's tail is only what the window and the pipe hold. The same check on
  `matched` catches that.
- **A logger whose payloads are all one message out of step can pass for one whose clock is apart,**
  unless you give `--offset`, and a tolerance below the time in which a frame repeats.
- **Without `--offset`, counters that wrap can leave the wrong turns compared for the whole run.** No
  payload differs then, so there's no warning. With a shared clock, that's usual if the only payloads
  that change are counters of a byte or less, and a logger starts more than a window of frames late.
  A large `offset` shows it, and `--offset 0s` mends it. With separate clocks, it can happen in any
  window if the counters wrap quickly, as four-bit ones do.
- **A wrong `--offset` gives a wrong report.** Either nothing is paired, or frames are paired with the
  wrong repeats, perhaps with no warning.
- **`100` and `00000100` are one identifier,** so to tell standard CAN frames from extended ones, have
  the loggers set the top bit for an extended one.

### Good frames can be reported as missing or differing
At the start or the end of a run:
- With separate clocks and no `--offset`, a late start can make the first few pairs false if some
  payloads are constant. Now and then the whole run is out of step, or nothing is paired. The fewer
  payloads change, the likelier that is.
- With damaged payloads and no `--offset`, separate clocks may be found late or never.
- Reordering near either end may leave frames missing despite `--margin`. A frame whose partner came
  just before the other logger started, or just after it stopped, may lie between two matched frames,
  or at an end where both loggers have frames.

When a clock jumps:
- **After a clock is set back, counters that wrap may line up some turns early,** with no warning, so
  the wrong frames are compared from there on, and the rest of the loss is reported at the end.
- A logger whose clock is set back may never be paired again if the window is under 5 frames, if one
  of its changing payloads always differs, or if it's the other that then lost over a window of
  frames, which a larger `--window` mends.
- If a shared clock is set back or wraps during a gap, thousands of frames after it may be reported as
  missing, and no option helps.
- A clock that skips ahead and loses over 32 frames is never paired again, unless `--window` covers
  the skip.
- A jump by whole periods of the bus may be reported as a gap and then as damage, if the readings
  change less often than every half window, which a larger `--window` mends.

When frames are lost or stamped unevenly:
- A gap within 32 frames of whole turns of the counters can pass for a jump of the clock, unless
  `--window` is at least twice the gap.
- Two wild timestamps in a row, during the other logger's gap, can end all pairing, and no option helps.
- With jitter, a stretch in which both loggers lose many scattered frames can leave the run a period
  out of step, if most payloads are constant, and no option helps.
- Batches may give false findings if frames are also lost or damaged, or on a bus whose payloads
  repeat, if both loggers use them or each holds about one frame, and no option helps.
- A frame that's reordered and stamped as it arrives may be reported as missing though it's within
  `--reorder`, if its payload repeats, unless the logger stamps frames before it queues them.
- Clocks that drift while the bus sleeps may cost the first frame after that, unless the tolerance
  covers the drift.

## The fine print
### How the start is guessed without `--offset`
If the loggers share a clock, either may start up to an hour late, and the frames that it missed are
reported as only the other's. That takes payloads that change within the first window of frames, to
show that the two loggers don't open with the same traffic. Where that can be read either way, as
when no payload changes, first frames that are over ten seconds apart are taken for clocks that are
apart. First frames that are over an hour apart always are.

If the loggers have separate clocks, give `--window` at least the number of frames that one prints
before the other starts, plus 32. For a head start of 2 s on a bus with 1,000 frames a second,
that's 2032. With less, the whole run may be paired out of step.

That window isn't always enough. It's been shown to be on generated buses that send up to 12
identifiers in turn, at up to 4,000 frames a second, where every payload has a counter that doesn't
wrap, nothing is dropped, and the head start is up to 300 frames. Single cases with longer head
starts are tested too. On other buses, check the `offset` line against what you know of the clocks.

### When the warning is given
Matched pairs are counted in blocks of 1,000, and a missing frame is counted in the block that the
next pair would belong to, unless it's excused. The warning that the loggers may not be lined up
comes as soon as one block has 101 pairs whose payloads differ, or both 101 `only-A` and 101 `only-B`
frames. It's given once in a run, and changes neither the report nor the exit code.

## What's proved
The Stet compiler proves the claims in the source for every input, and `stet prove` checks them.

The proofs show that every frame is accounted for, and that the report is true to the pairs that were
made. **They don't show that the right frames are paired,** unless the loggers' frames are identical,
timestamps included. So a frame that's reported as missing or as differing may have had a true
partner. The known limits are cases where that happens.

The proofs start once a line has been read as a frame. They end before the report's lines are
written, except that they cover the text of the `summary` and `clocks` lines. They're about runs in
which the tool doesn't crash.

Pairing:
- The window never holds more than its limit of frames from either logger.
- Every frame that's read enters the window, and leaves it only once, as matched or as unmatched. So
  none is matched twice.
- Each pair has a frame from each logger, with the same identifier, at positions no further apart
  than `--reorder`. Positions leave out the frames that have left unmatched.
- From the start of a run, for as long as the loggers' frames are identical and neither has ended
  short of the other, they're all paired, in order. The timestamps have to be identical too, after
  allowing for any `--offset`.
- With `--offset`, the first pair's offset is within the tolerance of it.
- Deciding about a frame never loops forever. The decision only waits for more frames if one of the
  loggers is still running and has room in the window.
- The tool stops reading from a logger exactly when that logger's side of the window is full, and
  never stops reading from both at once.

The report, where a *finding* is an `only-A`, `only-B`, `differs`, `offset` or `drift` line:
- An unmatched frame gives one `only-A` or `only-B` finding, unless `--margin` excuses it. No pair is
  excused, and without `--margin` nothing is.
- A pair gives a `differs` finding exactly when its payloads differ.
- The first pair gives an `offset` finding exactly when its timestamps are further apart than the
  tolerance. A later pair gives a `drift` finding exactly when its offset is further than the
  tolerance from that of the last `drift` finding, or of the first pair if there has been none.
- A pair gives no other finding, and none twice.
- The summary's `differs`, `only-A`, `only-B` and `drift` are the numbers of those findings, and
  `matched` is the number of pairs. `matched` plus `only-A` plus A's excused frames is the number of
  frames read from A, and likewise for B.
- The `clocks` line has the first, last, lowest and highest offsets of the pairs. How a time is
  written is only tested.
- The warning becomes due exactly when a block of 1,000 pairs has 101 whose payloads differ, or has
  101 `only-A` and 101 `only-B` frames. Frames can be paired wrongly without that happening.

With `--by-id`:
- Each count, added up over the `totals` lines, equals the summary's.
- An identifier's counts are the numbers of its pairs and of its findings of each kind.
- The identifiers are in rising order, each once, and no line is all zeros. Only the last line can be
  `other`.
- Until the limit on identifiers is passed, each one with a pair or a finding has its own line. That
  the limit is 1,000,000 is only tested.

With `--margin`:
- No excused frame lies between two matched frames of its logger. That's proved for the pairs made
  before the frame was excused. Each later pair is checked as the tool runs, and one that broke the
  rule would crash it.

## What's only tested
`stet test --scripts` tries these on chosen and generated cases, which can't cover every input.
- That the *right* frames are paired when the streams aren't identical. Traffic repeats, so this is
  a judgment from payloads and timestamps (see NOTES.md). It's tested on streams with known drops,
  swaps, damage and clock jumps, and on generated buses with a gap, a late start, separate clocks, a
  jump, a stray timestamp or runs of reordered frames. Gaps and late starts are also tested with
  jitter, at tolerances of up to a million times the time between frames.
- All of "Trouble partway through a run". It's tested on generated buses with a run of damage, a gap
  in each logger, any mix of loss and damage in half a window, batches, or a clock that's set back.
- That with a stated offset, a late start of any length is found, and that frames are reported as
  missing earliest first until there's a pair.
- Which frames `--margin` excuses, the head start, the `edges` line, and that the rest of the report
  stays as it was. They're compared with a slow model of the rules above, on generated loggers that
  drop, swap and misstamp frames at either end.
- How the `totals` lines are written, that they come just before the summary however the run ends,
  and that `--by-id` changes no other line, nor the exit code. They're compared with a slow model, on
  generated traffic with and without a margin.
- That the first 1,000,000 identifiers are the ones with their own lines. test/totals.py runs that
  many, and three times as many. Either took 116 MB when it was measured.
- That `--for` stops the loggers on time, and that a run without evidence is trouble.
- Reading the options, starting the loggers, turning all of their output into frames, and stopping,
  including when the other logger is stopped after a failure. Simulated runs with faults check the
  window's limit and the match-once rule at each step.
- Printing the findings, and the exit code. The reports of generated traffic are read back, and
  compared with the lines that they name and with the summary.
- That the warning is printed when it's due, and only once.
- That the examples here run as shown.
- That the findings don't depend on which logger is faster.
- That the tool doesn't crash. Some of its own assumptions are checked as it runs.
- That a paused logger really is held back, and that memory stays bounded. Three hours of a bus at
  4,000 frames a second took 51 s and under 14 MB when it was measured, and test/live.py runs 20
  minutes' worth. A tail of 52 million excused frames took no more, and test/rig.py runs a lead and
  a tail of 2 million each.
