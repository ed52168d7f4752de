// These tests run a session on two scripted loggers, and watch its events from outside.
import exec { FakeExec, FakeStreams, Script, ScriptStep, Scripts }
import ./frame { Frame }
import ./window { Limits }

// A record of a run. Lines count from 1, and each of these loggers' lines is a frame.
shared type Ledger {
  entered: [Int; 2] = [0, 0],
  settled: [List<Int>; 2] = [[], []],
  missing: [Int; 2] = [0, 0],
  greatest_distance: Int = 0,
  is_in_order: Bool = true,
}

shared port Watch = Ledger { record, keeps_rules, is_settled, entered_count }

fn Ledger.record(edit self, event: Event) {
  match event {
    :entered(side, line) => {
      @entered[Int(side)] += 1
      if line != @entered[Int(side)] { @is_in_order = false }
    }
    :settled(:matched(pair), _) => {
      @settled[0].push(pair.a.line)
      @settled[1].push(pair.b.line)
      distance = ((pair.a.line - @missing[0]) - (pair.b.line - @missing[1])).abs()
      @greatest_distance = max(@greatest_distance, distance)
    }
    :settled(:only(side, frame), _) => {
      @settled[Int(side)].push(frame.line)
      @missing[Int(side)] += 1
    }
    :unreadable(_, _, _) | :failed(_, _) | :silent(_) | :stalled(_, _) => {}
  }
}

fn Ledger.keeps_rules(self, limits: Limits) -> Bool {
  @is_in_order and @greatest_distance <= limits.reorder and [0, 1].all(side => {
    lines = @settled[side]
    @entered[side] - lines.size <= limits.limit
      and Set.of(lines).size == lines.size
      and lines.all(line => line <= @entered[side])
  })
}

fn Ledger.is_settled(self) -> Bool { [0, 1].all(side => @settled[side].size == @entered[side]) }
fn Ledger.entered_count(self, side: Side) -> Int { @entered[Int(side)] }

with Exec, Scripts = FakeExec.new(), Net = FakeStreams.new(), Watch = Ledger {}

fn start(limits: Limits) -> Session { Session.start(["a", "b"], Aligner.new(limits, 1ms)) }

// Prints the text in pieces that needn't end where lines do, with a pause before each.
fn script(text: Str, piece_size: Size, pause: Duration) -> Script {
  var steps = List<ScriptStep>()
  for piece in text.bytes.chunks(piece_size) {
    steps.extend([:sleep(pause), :stdout(piece.utf8_lossy())])
  }

  Script { steps }
}

fn lines_of(numbers: [Int]) -> Text {
  numbers.map(number => "{number} {number % 3} 0{number % 2}\n").join("")
}

test "whatever fails, the window keeps its limit and each frame is settled once" {
  limits = Limits { limit: 4, reorder: 2 }
  a = lines_of([1, 2, 3, 4, 5, 6, 7, 8, 9, 10, 11, 12, 13, 14, 16])
  b = lines_of([2, 1, 3, 5, 6, 7, 4, 8, 14, 15, 16])
  Exec.register("sh", script(a, 50, 1ms), ["a"])
  Exec.register("sh", script(b, 20, each(0s, 1s)), ["b"])
  always(
    () => Watch.keeps_rules(limits),
    () => simulate(() => {
      var session = start(limits)
      while not session.is_over() {
        for event in session.advance() { Watch.record(event) }
      }
    }),
  )

  expect Watch.is_settled()
}

// Runs both loggers to their ends, and returns what became of each frame.
fn outcomes(limits: Limits, a: Script, b: Script) -> List<Outcome> {
  Exec.register_once("sh", a, ["a"])
  Exec.register_once("sh", b, ["b"])
  var session = start(limits), settled = List<Outcome>()
  while not session.is_over() {
    for event in session.advance() {
      if event is :settled(outcome, _) { settled.push(outcome) }
    }
  }

  settled
}

type Small = Int where 0 <= it <= 2
data Sample { gap: u8, id: Small, payload: Small }
type Samples = List<Sample> where it.size <= 50
data Pacing { piece_size: PieceSize, pause_ms: u8 }
type PieceSize = Int where 5 <= it <= 200
type Room = Int where 1 <= it <= 40

fn text_of(samples: [Sample]) -> Text {
  var text = "", time = 0
  for sample in samples {
    time += sample.gap
    text.add("{time} {sample.id} 0{sample.payload}\n")
  }

  text
}

fn Pacing.script(self, text: Str) -> Script { script(text, @piece_size, 1ms * Int(@pause_ms)) }

test "any frames at any pace keep the rules" (
  a: Samples,
  b: Samples,
  paces: [Pacing; 2],
  reorder: Small,
  room: Room,
) {
  limits = Limits { limit: reorder + room, reorder }
  Exec.register("sh", paces[0].script(text_of(a)), ["a"])
  Exec.register("sh", paces[1].script(text_of(b)), ["b"])
  always(
    () => Watch.keeps_rules(limits),
    () => {
      var session = start(limits)
      while not session.is_over() {
        for event in session.advance() { Watch.record(event) }
      }
    },
  )

  expect Watch.is_settled()
  expect Watch.entered_count(:a) == a.size and Watch.entered_count(:b) == b.size
}

test "the outcomes don't depend on the pace" (
  shared_part: Samples,
  a: Samples,
  b: Samples,
  paces: [Pacing; 2],
  reorder: Small,
  room: Room,
) {
  limits = Limits { limit: reorder + room, reorder }
  (text_a, text_b) =
    (text_of(shared_part + a + shared_part), text_of(shared_part + b + shared_part))
  expect outcomes(limits, paces[0].script(text_a), paces[1].script(text_b))
    == outcomes(limits, script(text_a, 1 << 16, 0s), script(text_b, 1 << 16, 0s))
}

test "the outcomes don't depend on the pace if one logger starts late" (
  early: Samples,
  rest: Samples,
  paces: [Pacing; 2],
  reorder: Small,
  room: Room,
) {
  limits = Limits { limit: reorder + room, reorder }
  text_a = text_of(early + rest)
  text_b = text_a[text_of(early).size..]
  expect outcomes(limits, paces[0].script(text_a), paces[1].script(text_b))
    == outcomes(limits, script(text_a, 1 << 16, 0s), script(text_b, 1 << 16, 0s))
}
