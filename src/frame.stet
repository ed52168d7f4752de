// A frame, and the line of text that a logger prints for it.
import codec

// The two loggers, in the order that the command line gives them.
pub table Side | label: Str {
  a            | "A"
  b            | "B"
}

pub fn Side.other(self) -> Side {
  if self is :a { :b } else { :a }
}

// `line` is its line in the logger's output, and `time` is what that logger's own clock said.
pub data Frame { line: Size, time: Duration, id: u32, payload: List<u8> }

// Whether two frames have the same identifier and payload.
pub fn Frame.is_like(self, other: Frame) -> Bool { @id == other.id and @payload == other.payload }

// Whether two frames are alike, and the other's timestamp is exactly `offset` ahead.
pub spec fn Frame.is_twin_of(self, other: Frame, offset: Duration) -> Bool {
  other.time.micros() - @time.micros() == offset.micros()
    and @id == other.id
    and @payload == other.payload
}

// The same frame, as each logger saw it.
pub data Pair { a: Frame, b: Frame }

// How far B's clock was ahead of A's.
pub fn Pair.offset(self) -> Duration { @b.time - @a.time }

// Why a line isn't a frame.
pub table Problem | message: Str {
  bad_time        | "expected a timestamp in seconds, such as 12.000345"
  bad_id          | "expected an identifier in hex, of at most 32 bits"
  bad_payload     | "expected payload bytes of two hex digits each"
  too_long        | "the line is over 16 KiB"
  cut_off         | "the logger was stopped partway through the line"
}

// About 3,000 years. Below this, sums and differences of a few timestamps fit in a Duration.
const max_seconds = 99_999_999_999

// Reads a line such as "12.000345 1A0 DE AD BE EF". The spaces in the payload are optional.
pub fn parse(text: [u8], line: Size) -> Frame {
  var words = text.words()
  time = parse_time(words.next() else "") else fail Problem.bad_time
  id = parse_id(words.next() else "") else fail Problem.bad_id
  var payload = List<u8>()
  while words.next() is some(word) {
    payload.append(codec.from_hex(word) else fail Problem.bad_payload)
  }

  Frame { line, time, id, payload }
}

// Digits finer than a microsecond are ignored.
fn parse_time(word: [u8]) -> Duration? {
  (whole, fraction) = word.cut('.')
  seconds = try whole.parse_digits(10)
  if seconds > max_seconds { return none }
  digits = fraction else "0"
  if digits.is_empty() or not digits.all(digit => digit.is_digit()) { return none }
  kept = digits.first_items(6)
  micros = try kept.parse_digits(10)
  Duration.from_seconds(seconds) + 1us * micros * 10.pow(6 - kept.size)
}

fn parse_id(word: [u8]) -> u32? {
  digits = word.strip_prefix("0x") else word
  u32.of(try digits.parse_digits(16))
}

// Writes a time as a logger would, such as "12.000345".
pub fn seconds_text(time: Duration) -> Text {
  micros = time.abs().micros()
  "{if time < 0s { "-" } else { "" }}{micros / 1_000_000}.{(micros % 1_000_000).zero_pad(6)}"
}

// Writes an identifier as the report does, such as "01A".
pub fn hex_id(id: u32) -> Text { Int(id).hex(3).upper_ascii() }

pub fn Frame.id_text(self) -> Text { hex_id(@id) }
pub fn Frame.payload_text(self) -> Text { codec.hex(@payload).upper_ascii() }
