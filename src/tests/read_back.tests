// Reads the report of generated traffic back, and compares it with the lines that it names.
import server/scenarios { run_command }
import ../frame { Side }
import ../main { prints, with_loggers }

with scenarios

// A frame on the bus, and what each logger made of it.
pub data Sent { gap_us: u32, id: u32, payload: Payload, fate: Fate }
pub type Payload = List<u8> where it.size <= 8
pub type Traffic = List<Sent> where it.size <= 40

pub type Fate =
  | agreed
  | dropped(Side)
  | after_blank_line(Side)
  | damaged(Payload)
  // This logger's clock jumps ahead by some microseconds.
  | jumped(Side, u16)

// A line of a logger's output. The helpers below use none of the tool's own reading and writing.
pub data Logged { micros: Int, id: Int, payload: Text }

pub fn logs_of(traffic: [Sent], head_start_us: Int) -> [List<Logged?>; 2] {
  var logs = [List<Logged?>(), List<Logged?>()], clocks = [0, head_start_us]
  for sent in traffic {
    for side in Side.all {
      edit clock = clocks[Int(side)]
      clock += sent.gap_us
      var payload = sent.payload
      match sent.fate {
        :dropped(logger) if logger == side => continue
        :after_blank_line(logger) if logger == side => logs[Int(side)].push(none)
        :damaged(other) if side is :b => payload = other
        :jumped(logger, micros) if logger == side => clock += micros
        else => {}
      }

      digits = payload.map(byte => Int(byte).hex(2).upper_ascii()).join("")
      logs[Int(side)].push(Logged { micros: clock, id: sent.id, payload: digits })
    }
  }

  logs
}

pub fn log_text(log: [Logged?]) -> Text {
  log
    .map(entry => match entry {
      some(Logged { micros, id, payload }) =>
        "{micros / 1_000_000}.{(micros % 1_000_000).zero_pad(6)} {id.hex(1)} {payload}\n"
      none => "\n"
    })
    .join("")
}

// The value of a word such as "id=1A0" or "A:3@1.020000", in a line of the report.
pub fn field(line: Str, name: Str) -> Str {
  word = line.words().first_where(each => each.starts_with(name)) else panic("no {name} in {line}")
  word[name.size..]
}

fn micros_of(seconds: Str) -> Int {
  (whole, fraction) = seconds.cut('.')
  digits = fraction else ""
  expect digits.size == 6
  "{whole}{digits}".to_int() else panic("{seconds} isn't a time")
}

// Expects that a finding has the time and identifier of the line that it names, and returns that.
fn named(finding: Str, side: Side, log: [Logged?]) -> (Int, Logged) {
  (digits, time) = field(finding, "{side.label}:").cut('@')
  line = digits.to_int() else panic("{digits} isn't a line")
  logged = log[line - 1] else panic("line {line} is blank")
  expect micros_of(time else "") == logged.micros
  expect field(finding, "id=").parse_digits(16) == logged.id
  (line, logged)
}

test "the report reads back as the frames that it names, and hides none" (
  traffic: Traffic,
  head_start_us: u32,
) {
  logs = logs_of(traffic, head_start_us)
  with_loggers(prints(log_text(logs[0])), prints(log_text(logs[1])), () => {
    result = run_command("a b")
    lines = result.stdout.lines()
    var unreported = copy logs, offsets = List<Int>()
    for line in lines {
      kind = line.cut(' ').0
      if kind is "summary" | "clocks" { continue }
      if kind is "only-A" | "only-B" {
        side = if kind == "only-A" { Side.a } else { Side.b }
        (number, logged) = named(line, side, unreported[Int(side)])
        expect field(line, "data=") == logged.payload
        unreported[Int(side)][number - 1] = none
        continue
      }

      source = if kind == "differs" { unreported } else { logs }
      ((number_a, a), (number_b, b)) = (named(line, :a, source[0]), named(line, :b, source[1]))
      if kind == "differs" {
        expect field(line, "data-A=") == a.payload and field(line, "data-B=") == b.payload
        expect a.payload != b.payload
        unreported[0][number_a - 1] = none
        unreported[1][number_b - 1] = none
        continue
      }

      // With no line about the offset so far, drift is from the first pair's, on the last line.
      offset = b.micros - a.micros
      before = offsets.last() else micros_of(field(lines[lines.size - 1], "first="))
      expect micros_of(field(line, "offset=")) == offset
      if kind == "drift" {
        expect micros_of(field(line, "change=")) == offset - before
          and (offset - before).abs() > 1000
      } else {
        expect kind == "offset" and offsets.is_empty() and offset == before and offset.abs() > 1000
      }

      offsets.push(offset)
    }

    // Any frame that wasn't reported is one that both loggers have.
    rest = unreported.map(log => log.filter_map(entry => entry.map(one => (one.id, one.payload))))
    expect rest[0].sorted() == rest[1].sorted()

    kinds = lines.map(line => line.cut(' ').0)
    (differs, drift) =
      (kinds.count(kind => kind == "differs"), kinds.count(kind => kind == "drift"))
    (only_a, only_b) =
      (kinds.count(kind => kind == "only-A"), kinds.count(kind => kind == "only-B"))
    expect lines.has(
      "summary matched={rest[0].size + differs} differs={differs} only-A={only_a} only-B={only_b}"
        + " drift={drift}"
    )
    expect result.exit_code == (if differs + only_a + only_b + drift > 0 { 1 } else { 0 })
    expect result.stderr == ""
  })
}
