# Notes

## Open questions about the spec
None.

## Rules that must always hold
1. Every frame is accounted for, just once. By the time it leaves the window, it has been matched
   with one other frame, reported as missing from the other logger or excused by `--margin`. The
   summary counts the findings above it, and for each logger, the matched, missing and excused frames
   add up to those that were read.
2. Two frames are matched only if they have the same identifier, and their positions are no further
   apart than the reorder distance. A position leaves out frames already reported as missing.
3. The window never holds more than its limit of frames from either logger, and memory doesn't grow
   with the length of the run, or of a lead or a tail.
4. The faster logger is held back, and none of its frames are discarded. The two are never both
   held back, waiting for each other.
5. No disagreement is hidden: a matched pair whose payloads differ is reported, and so is drift
   beyond the tolerance.
6. The report depends on what the loggers print, and not on which of them is faster.
7. Lines that are identical are paired with each other. With `--offset`, that's after allowing for
   it, and the first pair's offset is within the tolerance of it, inclusive. Without it, frames that
   are lost at the very start have the limits on a late start in README.md.
   - If all of the loggers' frames are identical, they're all paired, in order.
   - If the timestamps rise, and one logger just lacks a single run of frames, at most half a window
     long, the findings are exactly that run, less what `--margin` excuses.
   - If the timestamps rise, and either logger loses frames or damages payloads in one stretch of the
     bus, at most half a window long, every line outside that stretch is paired with its own, so long
     as half a window of lines follows it.
8. On one clock, with jitter under half the time between frames, a wider tolerance adds no false
   finding around a gap, except where the frames fit either way:
   - The window is less than twice `--reorder` plus 4, or holds just one burst of a longer gap.
   - The first frame after the gap is damaged, or the other logger loses frames at about the same
     time.
   - The gap is a late start, and there's no `--offset`. The guess then depends on the tolerance if
     the window is small, the late logger prints only a few dozen frames, or readings change more
     slowly than the tolerance.
9. If just one logger's clock is set back, and its next frames aren't in the other's window, it's
   the one that lost frames. The other's are reported as missing until those turn up, however long
   that takes. README.md gives the limits.
10. `--margin` never changes what's paired, and never excuses a frame that lies between two matched
    frames of its logger.
11. No pass without evidence. With `--for` or `--margin`, a run that matches no pair is trouble. With
    both, so is one whose time runs out while a logger is held back, and the other is running but has
    printed no frame for longer than the margin, not counting time that it was held back itself.
12. `--by-id` only adds the `totals` lines, and changes no other line, nor the exit code. Each count,
    added up over those lines, equals the summary's. Identifiers after the first 1,000,000 share one
    last line, `totals id=other`, so that rule 3 holds.

## Other rules

### Pairing
- A frame's partner is the nearest in time of those with the same identifier and payload, after
  allowing for the clocks' offset, unless another frame fits that partner better.
- Frames with the same payload may be apart by the tolerance plus the time that the frames within the
  reorder distance cover, and up to that time again just after other frames were reordered. Further
  apart, they're paired only in the same position, with no gap after them.
- If they aren't on time, and either logger has that frame again about as soon, they're different
  repeats. Each is then reported as missing, unless they're in the same position, with no gap after
  them. So a constant frame that's stamped nearer to its next repeat than to its own time may be
  reported as missing from both loggers.
- Frames with different payloads are paired only within the tolerance, or within half of the time
  between frames if that's more. Otherwise each is reported as missing.
- Frames that are the same, one for one, are paired in order if their timestamps stay within the
  tolerance of the offset, or twice that if they're bunched up, and come back to it, as at the end of
  a batch. That's unless they fit a gap, with most of them just where the other has later repeats.
- A frame that's reordered too far is reported twice, once for each logger. So may one that's
  reordered and stamped late among a run's first or last few frames.
- A frame is settled once 18 frames from it on have come from both loggers (twice `--reorder` plus
  2, and at least 16, if the window allows). A frame that isn't on time may wait for its next repeat.
  After a gap, a run of damage or a batch, or while the offset is in doubt, as when the first frames
  are between ten seconds and an hour apart, that can take a full window. So on a bus that goes
  quiet, the last few frames wait for more traffic or for the end.

### Gaps
- Around a gap, the tolerance counts for no more than the time between frames, or four times the
  jitter of the latest pairs, unless the frames after the gap are further than that from their
  partners. So a clock that skips ahead by more than a window covers has to pass for a jump, as
  below, even if that's within the tolerance.
- A gap with jitter, or one that's longer than the window, may be misplaced if the window is less
  than twice `--reorder` plus 4, or holds just one burst that's all within the tolerance.
- Where both loggers lose frames at about the same time, what's left of them may be paired, if it's
  within the tolerance. So may the two halves of a reading that was only sent a few times.
- After a gap that has one stray timestamp in it, the first few frames may be paired wrongly.

### Clocks that jump
- The clocks may start anywhere, drift and jump. If a gap in one stream looks the same as a jump of
  its clock, as when no payload ever changes, it's taken for a gap.
- A jump may also be missed in a window of only a few dozen frames, if more than about 1 payload in
  16 is damaged, or if it's shorter than a window covers and most payloads are the same on both sides
  of it. Soon after damaged payloads or a gap, it may be followed up to an eighth of a window late.
- Frames that disagree are damage, and not a jump, if the offset in use fits the later half of the
  window as well as a new one would.
- If a logger's timestamps skip ahead by more than a window covers, that's a jump only if its
  changing payloads carry on, with at most 32 frames lost unless the clock gained over an hour. So a
  gap of over an hour can pass for a jump.
- One logger's clock that's set back by more than a window covers is followed even if no payload
  changes.
- A clock counts as set back if its logger's next 32 frames are all stamped before the last pair.
  Those have turned up in the other's window only if some of their changing payloads have, if any
  change.
- The other logger is taken to have lost frames instead, if its first frames are in the set-back
  one's window. Where the frames fit as well either way, that's only for a loss of at most 16.

### The start
- With `--offset`, the frames before the first pair are reported as missing earliest first by that
  offset, to the end if need be. An earlier frame is only passed over if it has a partner within the
  tolerance, and the other logger's first has none.
- With `--offset`, first frames that are further apart than a window covers are a late start, even
  if that's within the tolerance.
- Without `--offset`, a logger's opening is its first window of frames. Openings are different
  traffic if, paired as well as they can be, the identifiers whose payloads change mostly disagree. A
  payload that differs between the loggers, but changes in neither opening, doesn't count. If an
  identifier comes only a few times in an opening, that may be too little to tell.
- If the late logger's opening also turns up earlier in the other's frames, as when a counter wraps:
  - In the first window, it's taken for clocks that are apart, unless that window also has 32 frames
    of it with the very same timestamps.
  - Later, with first frames within ten seconds, it's taken for the clocks too.
  - Later in a longer wait, it's ignored, and the start is late. So separate clocks aren't found
    after such a wait, if they're further apart than a window of frames covers.

### The report
- Lines come in the order that frames are settled, which can differ a little from the order of time.
- One stray timestamp gives two `drift` lines, one away and one back.
- If standard output closes, the loggers are stopped, and the exit code is 2. That goes for closing
  it partway through the `totals` lines too.
- The identifiers that get their own `totals` lines are the first 1,000,000 in the order that frames
  are settled, leaving out excused frames. Their counts stay exact to the end of the run.

### The margin
- A logger's first and last matched frames are the first and last in the order that it printed them,
  whatever their timestamps, and whichever was paired first.
- At most one logger has a lead, and at most one has a tail. A frame at either end that doesn't count
  as part of one is reported as missing, and its timestamp doesn't end the excusing.
- The margin delays no finding. A head start beyond it is told of when the run ends.
- A margin of zero is allowed, and excuses frames with the very same timestamp.

### Input
- Blank lines are skipped. Any other line that isn't a frame is named on standard error, and the
  run goes on.
- A line has at most 16 KiB, an identifier at most 32 bits, and a timestamp is below 10^11 seconds.
  Digits finer than a microsecond are ignored.
- A last line with no newline is a frame only if the logger finished successfully. It's ignored if
  `--for` stopped that logger, and otherwise it's trouble. A line that's too long always is.

### The loggers
- Each runs under `sh -c`, with no input, and shares the tool's standard error.
- One that stays alive but prints nothing is waited for, however long that takes, unless the other
  has failed or `--for` is up. After 5 s of holding the other back, standard error says so.
- A logger counts as held back whenever its side of the window is full, even if it has exited.
- If one exits with 0, the other runs on, and its later frames are reported as only its own, unless
  `--margin` excuses them.
- If one fails, the other is stopped once the failed one's frames have been settled, or as soon as
  it has printed no frame for 2 s, not counting time that it's held back. The 2 s run from its last
  frame, and not from the failure, so on a bus that has been quiet for that long, it's stopped at
  once.
- A process that a logger leaves running is killed, and that counts as a failure.
- A logger is stopped by SIGTERM, and by SIGKILL 2 s later. What it prints meanwhile is compared.
- Once a signal or a failure has begun to stop the loggers, `--for` no longer applies.
- While nobody reads standard output, the loggers wait, and so does stopping them for `--for`.
- After SIGINT, SIGTERM or SIGHUP, the tool prints its summary and then ends by that signal. The
  loggers never stop at the same frame, and the longer one's last frames are reported as only its own,
  unless `--margin` excuses them.
