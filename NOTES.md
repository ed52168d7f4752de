# Notes

## Open questions about the spec
- **What is a frame's position?** If it were the plain count of a logger's frames, a few drops would
  put the two streams further apart than the reorder distance for the rest of the run. So a
  position leaves out the frames of that stream that have already been reported as missing from the
  other. Until the first such report, it is the plain count.
- **What if a logger stays alive but prints nothing?** The spec says that the faster logger is held
  back and loses no frames, so the tool waits, however long that takes.

## Rules that must always hold
1. No frame is matched twice.
2. No frame vanishes: by the time it leaves the window, it has been either matched or reported as
   missing from the other logger, and never both.
3. Two frames are matched only if they have the same identifier, and their positions are no further
   apart than the reorder distance.
4. The window never holds more than its limit of frames from either logger, and memory doesn't grow
   with the length of the run.
5. The faster logger is held back, and none of its frames are discarded. The two are never both
   held back, waiting for each other.
6. No disagreement is hidden: a matched pair whose payloads differ is reported, and so is drift
   beyond the tolerance.
7. The report depends on what the loggers print, and not on which of them is faster.
