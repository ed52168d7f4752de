// Gives the text in chunks of one size, and describes each item by its line and what it holds.
fn read_all(text: Str, chunk_size: Size, ending: Ending) -> List<Text> {
  var feed = Feed.new(), items = List<Item>()
  for chunk in text.bytes.chunks(chunk_size) {
    feed.add(chunk)
    while feed.next() is some(item) { items.push(item) }
  }

  feed.end(ending)
  while feed.next() is some(item) { items.push(item) }
  items.map(item => match item {
    :frame(frame) => "{frame.line} {frame.payload_text()}"
    :unreadable(line, problem) => "{line} {problem.name}"
  })
}

test "lines are the same wherever the chunks end" {
  expect read_all("1 A 01\r\n\n \nhello\n2 A 02 03", each(1..30), :finished)
    == ["1 01", "4 bad_time", "5 0203"]
}

test "an interrupted logger's unfinished line isn't a frame" {
  expect read_all("1 A 01\n2 A 02", each(1..20), :interrupted) == ["1 01", "2 cut_off"]
  expect read_all("1 A 01\n", 100, :interrupted) == ["1 01"]
}

test "an unfinished line is ignored if time ran out, but a whole line that isn't a frame is not" {
  expect read_all("1 A 01\nhello\n2 A 02", each(1..24), :out_of_time) == ["1 01", "2 bad_time"]
}

test "a line that's too long is reported once, and the next is read" {
  longest = "1 A 01".pad_end(16_383)  // The limit counts the newline.
  expect read_all(
    "{longest}\n{longest} \n{longest.repeat(3)}\n2 A 02\n",
    each(1000, 99_999),
    :finished,
  ) == ["1 01", "2 too_long", "3 too_long", "4 02"]
}
