# Reviews

## 2027-01-07, of commit 303fbaf
I found four bugs, all in the unproved choice of which frames belong together. Each gives thousands
of false findings. None gave exit code 0 on loggers that disagree.

What I tried, on the built program:
- Generated buses with known answers: drops, swaps, filters, replayed frames, pauses, late starts,
  coarse and stray timestamps, and clocks that drift, jump or wrap, alone and next to a gap.
- 12,000 random runs with windows from 1 to 1,024. There was no panic, rules 8 and 15 of NOTES.md
  held, and a slower logger changed no report. Windows of up to 131,072 frames took about 5 s at most.
- Live loggers that hang, fail, ignore SIGTERM or print junk, and are stopped by `--for`, a signal or
  the other's failure. No frame was lost from a logger that was held back. Also a full disk, odd
  lines and options, and 1,000,002 identifiers with `--by-id`. I found no bug in any of those.

The inputs below use this bus: 20,000 frames, one each millisecond, with ten identifiers in turn and
a counter that doesn't wrap. The argument may change a frame's time `t` or payload `d`.

    bus() { awk "BEGIN { for (n = 0; n < 20000; n++) { t = 1000 + n / 1000; d = int(n / 10); $1
      printf \"%.6f %X %04X\\n\", t, 256 + n % 10, d } }"; }
    run() { tmp/main "$@" 'cat tmp/a' 'cat tmp/b'; }

### Bugs, worst first
**1. A shared clock is set back during a short gap, and thousands of good frames are reported as
missing, with no warning.** The clock steps back 5 s, and B lacks the 20 frames around the step.

    bus 'if (n >= 5000) t -= 5;' > tmp/a; sed 4991,5010d tmp/a > tmp/b; run

- Right: `matched=19980 differs=0 only-A=20 only-B=0`. Every line of B is also A's, timestamp and
  all, and NOTES.md says that clocks may jump and that one that's set back is followed. The step
  alone and the gap alone each give the right report.
- Got: `matched=15000 differs=10 only-A=5000 only-B=4980`, and nothing on standard error. The
  `differs` lines are false: the first pairs `A:4991` with `B:9971`. `--offset 0s --window 65536`
  gives the same. With a step of 60 s, nothing is paired after it, and the warning is printed.
  Timestamps that wrap during a gap also broke the pairing, on all 24 generated buses.

**2. Two stray timestamps in a row, during the other logger's gap, end all pairing.** B lacks 300
frames, and A stamps two of those an hour ahead.

    bus 'if (n == 5100 || n == 5101) t += 3600;' > tmp/a; bus '' | sed 5001,5300d > tmp/b; run

- Right: `matched=19700 only-A=300 only-B=0`, since the last 14,700 lines are identical. NOTES.md
  allows only "the first few frames" after such a gap to be paired wrongly.
- Got: `matched=5000 only-A=15000 only-B=14700`, and the warning. Its advice doesn't help:
  `--offset 0s --window 65536` gives the same.

**3. The same frames in the same order give false `differs` lines if one logger stamps them in
batches, however wide the tolerance.** B stamps each frame at the next multiple of 16 ms, as when a
USB adapter is polled. Each reading is sent twice, 10 ms apart.

    bus 'd = int(n / 20);' > tmp/a
    bus 'd = int(n / 20); t = 1000 + (int(n / 16) + 1) * 0.016;' > tmp/b; run --tolerance 32ms

- Right: `matched=20000`, no findings and exit code 0. The files differ only in their timestamps, by
  1 to 16 ms, and the tolerance is above that jitter, as README.md asks. NOTES.md lets a constant
  frame that's stamped nearer to its next repeat be reported as missing, but not as damaged.
- Got: `matched=16243 differs=5493 only-A=3757 only-B=3757`, and the warning. The first `differs`
  pairs `A:21` with `B:11`, though `B:21` is identical. `--tolerance 1s` and `--offset 0s` give the
  same. `--reorder 20` gives the right report, but nothing points to it, and no frame is reordered.
  On mixed buses, 18 of 24 lost over 50 pairs. The worst lost 989, with no warning.

**4. A logger that restarts its clock and loses over a window of frames is never paired again.** B
loses 1.1 s of frames, and its clock starts again near zero, as when an adapter reboots.

    bus '' > tmp/a
    bus 'if (n >= 5000 && n < 6100) continue; if (n >= 5000) t -= 1005;' > tmp/b; run

- Right: `matched=18900 only-A=1100 only-B=0 drift=1`. NOTES.md says that "a clock that's set back
  by more than a window covers is followed". Its limit on lost frames is only for one that skips ahead.
- Got: `matched=5000 only-A=15000 only-B=13900 drift=0`, and the warning. Losing 1,000 frames gives
  the right report. So does `--window 4096` when 2,000 are lost, but a live run can't be run again.

### Known gaps that could hurt a user, for the owner to decide
README.md or NOTES.md names each of these, except the last. The first four give exit code 0.
- **A drop in each logger can cancel out.** A has a constant frame at 1.00, 1.01, 1.03, 1.04 and
  1.05, and B at 1.00, 1.01, 1.02, 1.04 and 1.05. That gives two `drift` lines and no missing frame,
  and with `--tolerance 10ms`, no finding at all.
- **With one-byte counters and no `--offset`, the wrong frames can be compared for a whole run.**
  With `bus 'd %= 256;'`, B lacking the first 2,560 frames and `--margin 3s`, every pair is 2.56 s
  out of step. Only the `offset` line hints at it. `--offset 0s` pairs them rightly.
- **A logger that loses its last 900 frames passes** with `--margin 1s`.
- **Two loggers that print one frame and hang pass** with `--for 3s --margin 1s`. The owner has
  accepted this (rule 14).
- **A clock that skips ahead and loses over 32 frames is never paired again.** With a skip of 60 s
  and 40 frames lost, the last 14,960 are missing from both loggers. The warning is printed.
- **Clocks that drift while the bus sleeps can cost the first frame after it.** With
  `d = int(n / 20)`, a pause of 10 minutes and 30 ms of drift, it's missing from both loggers.
- **Identifiers after the first million share a `totals` line.** That works as README.md says, and
  is still the open question in NOTES.md.
- **`100` and `00000100` are one identifier.** On CAN, that's how loggers often tell a standard frame
  from an extended one. If they disagree on which it was, the pair agrees, and the run passes.

## 2027-01-07, of commit e04e951 (a second review)
I found four more bugs, where the first review didn't look: in damaged payloads, and in gaps in both
loggers. **The first gives exit code 0 on loggers that disagree.**

What I tried, on the built program:
- About 1,100 runs on generated buses with known answers, 5 to 60 identifiers and mixed periods. They
  had damage in bursts, in one identifier or at random, gaps in both loggers, and separate clocks.
- In those runs, I found nothing wrong with rule 8, with the loss of up to 99% of one logger's frames,
  with a different filter on each logger, with drift during a gap, or with reordering of up to 100
  positions that keeps the timestamps.
- `--reorder` of up to 500, payloads of 1,400 bytes and timestamps in whole seconds: 20,000 frames
  took 1.5 s at most.
- `nohup`, suspending the tool, loggers that are pipelines, a slow reader, CRLF, and closed or full
  output streams. I found no bug in any of those.

The inputs use `bus` and `run` from the review above.

### Bugs, worst first
**5. A run passes although B's first payloads are wrong.** The bus has four-bit counters. The loggers
share a clock, and start and stop on the same frame. B's first two payloads are damaged.

    bus 'd %= 16;' > tmp/a; bus 'd %= 16; if (n < 2) d = 255;' > tmp/b; run --margin 1s

- Right: `matched=20000 differs=2`, nothing excused, and exit code 1. Every line has the same
  timestamp and identifier in both files, so neither logger has a lead. README.md's limits on quick
  counters are for a late start or separate clocks, and this has neither.
- Got: `matched=19840 differs=0 only-A=0 only-B=0 drift=0`, **exit code 0**, and nothing on standard
  error. Every pair is 0.16 s out of step, and the damaged frames are excused in `lead-B=160`. Only
  the `offset` and `clocks` lines hint at it. It also passes with 500 damaged frames, and with 5 on a
  bus of constant payloads. `--offset 0s` gives the right report for two.

**6. Ten damaged payloads in a row are reported as a clock jump, and the rest of the run is out of
step.** The same bus, with the damage in the middle.

    bus 'd %= 16;' > tmp/a
    bus 'd %= 16; if (n >= 5000 && n < 5010) d = 255;' > tmp/b; run --offset 0s

- Right: `matched=20000 differs=10 only-A=0 only-B=0 drift=0`. The files differ only in those ten
  payloads. NOTES.md says that damage may hide a jump, but not that it may invent one. Five damaged
  payloads give the right report.
- Got: `matched=19840 differs=0 only-A=160 only-B=160 drift=1`, with no warning. No payload is said
  to differ. The clock is said to jump by 0.16 s, and the last 15 s are compared with the wrong
  frames. A's last 160 frames, which B also printed, are reported as missing. On mixed buses, 2 of 24
  went wrong after 99 damaged frames, and 3 of 24 after one identifier was damaged for 3 s. Those had
  up to 1,476 frames falsely missing from each logger.

**7. A short gap in one logger, straight after one in the other, puts the rest of the run out of
step.** One identifier has a counter that doesn't wrap, and the others are constant. A lacks 10
frames, and B lacks the next 10.

    bus 'if (n % 10) d = 0;' > tmp/f
    sed 5001,5010d tmp/f > tmp/a; sed 5011,5020d tmp/f > tmp/b; run --offset 0s

- Right: `matched=19980 differs=0 only-A=10 only-B=10 drift=0`, since the last 14,980 lines are
  identical, timestamps and all. Where both loggers lose frames at about the same time, NOTES.md only
  allows for "what's left of them" to be paired, within the tolerance.
- Got: `matched=18483 only-A=1507 only-B=1507 drift=3`, and the warning. The offset stays at -10 ms,
  and the counter's frames are reported as missing from both loggers until the run ends. `--window
  65536` gives the same. With four-bit counters and gaps of 200 frames, the run stays 0.16 s out of
  step with no warning. On mixed buses, two gaps of 2 s gave wrong counts on 19 of 24, and on 9 of 24
  when gaps of 3 s overlapped. The worst lost 1,481 of 3,780 pairs.

**8. Separate clocks aren't found if the loggers disagree on one identifier in ten.** They start on
the same frame and drop nothing. B's clock is 3 s ahead, and B gets one message's payload wrong.

    bus '' > tmp/a; bus 't += 3; if (n % 10 == 3) d += 32768;' > tmp/b; run

- Right: an `offset` of 3 s, and `matched=20000 differs=2000`, all for identifier 103. NOTES.md says
  that the clocks may start anywhere, and with no head start, README.md asks for a window of only 32.
  Its limit on damage is for a jump. Clocks that are 0.5 s or 11 s apart give the right report.
- Got: `matched=17000 differs=17000 only-A=3000 only-B=3000`, and the warning, whose advice works
  here. With four-bit counters and clocks 37 s apart, nothing is paired, even with `--window 65536`.
  On mixed buses with a quarter of the identifiers wrong, 20 of 24 gave wrong counts at 3 s, and 4 of
  24 at 37 s.

### Gaps that could hurt a user, for the owner to decide
The first two give exit code 0.
- **A logger that falls ever further behind can pass.** B prints 2 frames a second of a bus that has
  4,000. With `--for 10s --margin 1s --offset 0s`, that gives `matched=20 tail-A=3083`. B is never
  silent for a margin, so rule 14 doesn't apply. A is held back, so its tail is only what the window
  and the pipe hold, which on this bus is under a second.
- **A logger whose payloads are all one message out of step can pass.** With `bus 'd += 1;'` for B and
  `--margin 1s`, that's taken for clocks that are 10 ms apart. `--offset 0s` catches it, but not with
  `--tolerance 10ms`.
- **Reordered frames that are stamped as they arrive may be reported as missing,** though they're
  within `--reorder`. NOTES.md allows that for constant frames. With a tenth of the frames delayed by
  up to 8 positions, 16 of 24 mixed buses had some, and one lost 5% of its pairs.
- **A late start with separate clocks can pair nothing,** as README.md says. With clocks 37 s apart
  and a head start of only 100 frames, 2 of 24 mixed buses went wrong, and one had no pair.
