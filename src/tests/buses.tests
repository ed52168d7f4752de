// The traffic that tests use, and what a logger may make of it.
import ../frame { Frame }

// What a message's payload is. It counts the rounds of the bus, goes back to zero after `cycle` of
// them, and keeps each value for `hold`. It has one byte if that's enough, and otherwise two.
pub data Content { cycle: Int = 65_536, hold: Int = 1, counts_frames: Bool = false }

pub const counter = Content {}
pub const constant = Content { cycle: 1 }

pub fn wrapping(cycle: Int) -> Content { Content { cycle } }
pub fn held(hold: Int) -> Content { Content { hold } }

fn Content.payload(self, count: Int) -> List<u8> {
  value = count % @cycle / @hold
  if @cycle <= 256 { [u8(value)] } else { [u8(value / 256), u8(value % 256)] }
}

// A bus sends its identifiers in turn, over and over, and each is 0x100 more than it's listed here.
// The pauses before the frames, and their contents, are taken in turn too.
pub data Bus {
  ids: List<Int> = numbers(0, 10),
  pauses: List<Duration> = [1ms],
  contents: List<Content> = [counter],
  start: Duration = 0s,
}

pub fn numbers(from: Int, to: Int) -> List<Int> { List.filled_by(to - from, index => from + index) }

// The bus's first `count` frames. Each has its number, from 1, as its `line`.
pub fn Bus.frames(self, count: Size) -> List<Frame> {
  var time = @start
  List.filled_by(count, index => {
    if index > 0 { time += @pauses[index % @pauses.size] }
    content = @contents[index % @contents.size]
    Frame {
      line: index + 1,
      time,
      id: u32(0x100 + @ids[index % @ids.size]),
      payload: content.payload(if content.counts_frames { index } else { index / @ids.size }),
    }
  })
}

// The same bus, with a content for each place in its round.
pub fn Bus.sending(self, content_of: fn(Int) -> Content) -> Bus {
  Bus { ..self, contents: List.filled_by(@ids.size, place => content_of(place)) }
}

// Ten counters, with a frame each millisecond.
pub const ten_counters = Bus { start: 1000s }
pub const four_bit_counters = Bus { ..ten_counters, contents: [wrapping(16)] }

// Two of its three identifiers never change their payload.
pub const traffic = Bus { ids: [0, 1, 2], pauses: [2ms], contents: [counter, constant, constant] }

// Every other one of its ten identifiers counts.
pub const half_constant = Bus { contents: [constant, counter] }

// Generated tests draw their buses from these.
pub table Pause | length: Duration {
  burst         | 10us
  short         | 250us
  usual         | 1ms
  long          | 700ms
}

pub type Pauses = List<Pause> where 1 <= it.size <= 12
pub type Schedule = List<Message> where 1 <= it.size <= 12
pub data Message { id: Few, kind: Kind, pause: Pause }
pub type Kind = constant | rolling | counter

// A bus with an identifier for each pause, and the same content in them all.
pub fn Bus.paced(pauses: [Pause], content: Content = counter) -> Bus {
  lengths = pauses.map(pause => pause.length)
  Bus { ids: numbers(0, pauses.size), pauses: lengths, contents: [content], start: lengths[0] }
}

// A bus that sends these messages. `counting` is the content of its counters.
pub fn Bus.of(schedule: [Message], counting: Content = counter) -> Bus {
  Bus {
    ..Bus.paced(schedule.map(message => message.pause)),
    ids: schedule.map(message => message.id),
    contents: schedule.map(message => match message.kind {
      :constant => constant
      :rolling => wrapping(4)
      :counter => counting
    }),
  }
}

pub fn Bus.shortest_pause(self) -> Duration { @pauses.min() else panic("a bus has a pause") }

// The sizes that several topics draw.
pub type Few = Int where 0 <= it <= 9
pub type Length = Int where 1 <= it <= 64
pub type Stretch = Int where 1 <= it <= 300
pub type Wait = Int where 1 <= it <= 1200
pub type LongGap = Int where 1 <= it <= 1500
pub type Hold = Int where 1 <= it <= 10
pub type Cycle = Int where 2 <= it <= 256
pub type ShortCycle = Int where 2 <= it <= 16

// Leaves out the frames from index `from` up to `to`. The rest keep their numbers.
pub fn without(frames: [Frame], from: Size, to: Size) -> List<Frame> {
  frames[..from] + frames[to..]
}

// Moves the timestamps of the frames from index `start` on.
pub fn shifted(frames: [Frame], start: Size, by: Duration) -> List<Frame> {
  frames[..start] + frames[start..].map(frame => Frame { ..frame, time: frame.time + by })
}

// The same frames by a clock that gains 1%.
pub fn running_fast(frames: [Frame]) -> List<Frame> {
  frames.map(frame => Frame { ..frame, time: frame.time * 101 / 100 })
}

// Damages the payload of each frame whose number is picked.
pub fn damaged(frames: [Frame], picks: fn(Int) -> Bool) -> List<Frame> {
  frames.map(frame => if picks(frame.line) { Frame { ..frame, payload: [0xEE] } } else { frame })
}

// How late each frame is stamped, in turn, in hundredths of the shortest time between frames.
pub type Lateness = Int where 0 <= it <= 49
pub type Latenesses = List<Lateness> where 1 <= it.size <= 7

pub fn jittered(frames: [Frame], spacing: Duration, pattern: Latenesses) -> List<Frame> {
  frames.map(frame => Frame {
    ..frame,
    time: frame.time + spacing * pattern[frame.line % pattern.size] / 100,
  })
}

// Stamps the frames with even numbers this much late.
pub fn every_other_late(frames: [Frame], by: Duration) -> List<Frame> {
  frames.map(frame => if frame.line % 2 == 0 {
    Frame { ..frame, time: frame.time + by }
  } else {
    frame
  })
}

// Gives each frame the line that a logger would print it on.
pub fn renumbered(frames: [Frame]) -> List<Frame> {
  List.filled_by(frames.size, index => Frame { ..frames[index], line: index + 1 })
}
