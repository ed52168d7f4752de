// Turns what became of each frame into lines for the engineer, and keeps the totals.
import ./aligner { Outcome, matched_in, missed_in }
import ./frame { Frame, Pair, Side, seconds_text }

pub type Finding =
  | only(Side, Frame)
  | differs(Pair)
  // The clocks were apart from the first pair on. That's worth knowing, but isn't a disagreement.
  | offset(Pair)
  // The offset between the clocks has moved. This has what it was before.
  | drift(Pair, Duration)

// Pairs are counted in blocks of this many. If more than `max_differing` of a block have payloads
// that differ, then the frames are probably being paired with the wrong repeats. If each logger
// lacks more than `max_missing` of its frames, they're probably failing to be paired at all.
const block_size = 1000
const max_differing = 100
const max_missing = 100

pub type Report {
  tolerance: Duration,
  // The clocks' offset at the first pair, or at the latest one that was reported as drift.
  baseline: Duration? = none,
  offsets: Offsets? = none,
  matched: Size = 0,
  differing: Size = 0,
  drifts: Size = 0,
  only: [Size; 2] = [0, 0],
  differing_in_block: Size = 0,
  // The missing frames of the block that the next pair would belong to.
  only_in_block: [Size; 2] = [0, 0],
  // Whether any block so far has had too many differing pairs or missing frames.
  pub readonly seems_out_of_step: Bool = false,
  // What was added, the pairs in it, and every finding that was returned, for the claims.
  pub readonly outcomes: ProofOnly<List<Outcome>> = proof_only([]),
  pub readonly pairs: ProofOnly<List<Pair>> = proof_only([]),
  pub readonly findings: ProofOnly<List<Finding>> = proof_only([]),
}
  claim @matched == @pairs.size
  claim @differing == @differs_count() and @drifts == @drift_count()
  claim @only[0] == @only_count(:a) and @only[1] == @only_count(:b)
  claim every side: Side {
    @pairs.size == matched_in(@outcomes, side).size
      and @only_count(side) == missed_in(@outcomes, side).size
  }

  claim (@baseline is none) == @pairs.is_empty() and (@offsets is none) == @pairs.is_empty()
  claim if @offsets is some(offsets) { offsets.describes(@pairs) }

  // The warning is due once any block of 1,000 pairs, even an unfinished one, has 101 that differ,
  // or 101 frames that are only A's and 101 that are only B's.
  claim @seems_out_of_step == (has_bad_block(@pairs) or has_unpaired_block(@outcomes))
  claim if @pairs.size > 0 { @differing_in_block == differing_in_last_block(@pairs) }
  claim @only_in_block[0] == only_in(@outcomes, next_block(@outcomes), :a)
  claim @only_in_block[1] == only_in(@outcomes, next_block(@outcomes), :b)

// Whether a block had over 100 differing pairs, at any time up to the end of these.
spec fn has_bad_block(pairs: [Pair]) -> Bool {
  if pairs.is_empty() { return false }
  differing_in_last_block(pairs) > 100 or has_bad_block(pairs[..pairs.size - 1])
}

spec fn differing_in_last_block(pairs: [Pair]) -> Int {
  pairs[max(pairs.size - 1, 0) / 1000 * 1000..].count(pair => pair.a.payload != pair.b.payload)
}

// Whether each logger lacked over 100 frames of a block, at any time up to the end of these.
spec fn has_unpaired_block(outcomes: [Outcome]) -> Bool {
  if outcomes.is_empty() { return false }
  block = next_block(outcomes)
  (only_in(outcomes, block, :a) > 100 and only_in(outcomes, block, :b) > 100)
    or has_unpaired_block(outcomes[..outcomes.size - 1])
}

// The block that the next pair would belong to, counting from 0.
spec fn next_block(outcomes: [Outcome]) -> Int { matched_in(outcomes, :a).size / 1000 }

// How many frames of a block only this logger saw.
spec fn only_in(outcomes: [Outcome], block: Int, side: Side) -> Int {
  claim if block > next_block(outcomes) { result == 0 }

  last = outcomes.last() else return 0
  before = outcomes[..outcomes.size - 1]
  is_counted = last is :only(seen_by, _) and seen_by == side and next_block(before) == block
  only_in(before, block, side) + (if is_counted { 1 } else { 0 })
}

pub spec fn Report.differs_count(self) -> Int { @findings.count(finding => finding is :differs(_)) }
pub spec fn Report.drift_count(self) -> Int { @findings.count(finding => finding is :drift(_, _)) }

// How many frames have been reported as only this logger's.
pub spec fn Report.only_count(self, side: Side) -> Int {
  @findings.count(finding => finding is :only(seen_by, _) and seen_by == side)
}

data Offsets { first: Duration, last: Duration, lowest: Duration, highest: Duration }

spec fn Offsets.describes(self, pairs: [Pair]) -> Bool {
  pairs.size > 0
    and @first == offset_of(pairs[0])
    and @last == offset_of(pairs[pairs.size - 1])
    and pairs.all(pair => @lowest <= offset_of(pair) <= @highest)
    and pairs.any(pair => offset_of(pair) == @lowest)
    and pairs.any(pair => offset_of(pair) == @highest)
}

spec fn offset_of(pair: Pair) -> Duration { pair.b.time - pair.a.time }

pub fn Report.new(tolerance: Duration) -> Report {
  claim result.tolerance == tolerance and result.outcomes.is_empty() and result.findings.is_empty()

  Report { tolerance }
}

// Counts an outcome, and returns what there is to say about it.
pub fn Report.add(edit self, outcome: Outcome) -> List<Finding> {
  claim if outcome is :only(side, frame) { result == [Finding.only(side, frame)] }
  claim if outcome is :matched(pair) {
    result == payload_findings(pair) + clock_findings(pair, old @baseline, @tolerance)
  }

  // Drift is measured from the last report of it, so it can't creep by in small steps.
  claim @baseline
    == if outcome is :matched(pair) and (old @baseline is none or has_drift(result)) {
      offset_of(pair)
    } else {
      old @baseline
    }

  claim @tolerance == old @tolerance
  claim @outcomes == old @outcomes + [outcome] and @findings == old @findings + result
  claim @pairs == if outcome is :matched(pair) { old @pairs + [pair] } else { old @pairs }

  // A run that had a disagreement never passes for one that had none.
  claim @has_disagreement()
    == (old @has_disagreement() or result.any(finding => finding is not :offset(_)))

  match outcome {
    :only(side, frame) => {
      @only[Int(side)] += 1
      @only_in_block[Int(side)] += 1
      if min(@only_in_block[0], @only_in_block[1]) > max_missing { @seems_out_of_step = true }
      @outcomes = proof_only(@outcomes + [outcome])
      @findings = proof_only(@findings + [Finding.only(side, frame)])
      [:only(side, frame)]
    }
    :matched(pair) => @add_pair(pair)
  }
}

spec fn payload_findings(pair: Pair) -> [Finding] {
  if pair.a.payload == pair.b.payload { [] } else { [Finding.differs(pair)] }
}

// There's no baseline at the first pair, so that is compared with clocks that agree.
spec fn clock_findings(pair: Pair, baseline: Duration?, tolerance: Duration) -> [Finding] {
  if (offset_of(pair) - (baseline else 0s)).abs() <= tolerance { return [] }
  if baseline is some(before) { [Finding.drift(pair, before)] } else { [Finding.offset(pair)] }
}

spec fn has_drift(findings: [Finding]) -> Bool { findings.any(finding => finding is :drift(_, _)) }

fn Report.add_pair(edit self, pair: Pair) -> List<Finding> {
  var findings = List<Finding>()
  if @matched % block_size == 0 { @differing_in_block = 0 }
  @matched += 1
  if @matched % block_size == 0 { @only_in_block = [0, 0] }
  if pair.a.payload != pair.b.payload {
    @differing += 1
    @differing_in_block += 1
    if @differing_in_block > max_differing { @seems_out_of_step = true }
    findings.push(:differs(pair))
  }

  offset = pair.offset()
  seen = @offsets else Offsets { first: offset, last: offset, lowest: offset, highest: offset }
  @offsets = Offsets {
    ..seen,
    last: offset,
    lowest: min(seen.lowest, offset),
    highest: max(seen.highest, offset),
  }

  if @baseline is some(before) {
    if (offset - before).abs() > @tolerance {
      @drifts += 1
      @baseline = offset
      findings.push(:drift(pair, before))
    }
  } else {
    @baseline = offset
    if offset.abs() > @tolerance { findings.push(:offset(pair)) }
  }

  @outcomes = proof_only(@outcomes + [Outcome.matched(pair)])
  @pairs = proof_only(@pairs + [pair])
  @findings = proof_only(@findings + findings)
  findings
}

pub fn Report.has_pair(self) -> Bool {
  claim result == not @pairs.is_empty()

  @matched > 0
}

pub fn Report.has_disagreement(self) -> Bool {
  claim result == @findings.any(finding => finding is not :offset(_))

  @differing > 0 or @drifts > 0 or @only[0] > 0 or @only[1] > 0
}

pub fn Report.summary(self) -> Text {
  claim if @offsets is some(offsets) {
    result == @counts_line() + offsets.clocks_line()
  } else {
    result == @counts_line()
  }

  counts = "summary matched={@matched} differs={@differing} only-A={@only[Int(Side.a)]}"
    + " only-B={@only[Int(Side.b)]} drift={@drifts}\n"
  Offsets { first, last, lowest, highest } = @offsets else return counts
  counts
    + "clocks first={signed(first)} last={signed(last)} min={signed(lowest)}"
    + " max={signed(highest)}\n"
}

spec fn Report.counts_line(self) -> [u8] {
  "summary matched={@pairs.size} differs={@differs_count()} only-A={@only_count(:a)}".bytes
    + " only-B={@only_count(:b)} drift={@drift_count()}\n".bytes
}

spec fn Offsets.clocks_line(self) -> [u8] {
  "clocks first={signed(@first)} last={signed(@last)}".bytes
    + " min={signed(@lowest)} max={signed(@highest)}\n".bytes
}

pub fn Finding.line(self) -> Text {
  match self {
    :only(side, frame) => "only-{side.label} id={frame.id_text()} {place(side, frame)}"
      + " data={frame.payload_text()}\n"
    :differs(pair) =>
      "differs {places(pair)} data-A={pair.a.payload_text()}" + " data-B={pair.b.payload_text()}\n"
    :offset(pair) => "offset {places(pair)} offset={signed(pair.offset())}\n"
    :drift(pair, before) => "drift {places(pair)} offset={signed(pair.offset())}"
      + " change={signed(pair.offset() - before)}\n"
  }
}

fn place(side: Side, frame: Frame) -> Text {
  "{side.label}:{frame.line}@{seconds_text(frame.time)}"
}

fn places(pair: Pair) -> Text {
  "id={pair.a.id_text()} {place(:a, pair.a)} {place(:b, pair.b)}"
}

fn signed(time: Duration) -> Text { "{if time < 0s { "" } else { "+" }}{seconds_text(time)}" }
