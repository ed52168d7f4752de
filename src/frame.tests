test "a line has a timestamp, an identifier and payload bytes" {
  text = each("12.000345 1A0 DE AD", "12.000345 0x1a0 dead", "  12.000345999\t000001A0  DE ad ")
  expect parse(text, 7) == Frame { line: 7, time: 12_000_345us, id: 0x1A0, payload: [0xDE, 0xAD] }
}

test "the fraction and the payload are optional" {
  expect parse("3 7FF", 1) == Frame { line: 1, time: 3s, id: 0x7FF, payload: [] }
  expect parse("3.5 FFFFFFFF", 1) == Frame { line: 1, time: 3.5s, id: 0xFFFF_FFFF, payload: [] }
}

test "a bad timestamp is refused" {
  time = each("x", "-1", "+1", ".5", "1.", "1.2.3", "1.0000001x", "1e3", "100000000000")
  expect parse("{time} 100 00", 1) fails Problem.bad_time
}

test "a bad identifier is refused" {
  expect parse("1.0 {each("", "0x", "G", "-1", "100000000")}", 1) fails Problem.bad_id
}

test "a bad payload is refused" {
  expect parse("1.0 100 {each("0", "00 1", "0G", "A B")}", 1) fails Problem.bad_payload
}

test seconds_text {
  0s     => "0.000000"
  1.5s   => "1.500000"
  -250us => "-0.000250"
}

test "what's written reads back the same" (seconds: u32, micros: u32, id: u32, payload: List<u8>) {
  frame = Frame { line: 1, time: 1s * Int(seconds) + 1us * Int(micros), id, payload }
  expect parse("{seconds_text(frame.time)} {frame.id_text()} {frame.payload_text()}", 1) == frame
}
