// How a machine happens to cut a stretch of time into frames.
import ./units { Time, millisecond, second }

// Dragging never leaves a frame shorter than this.
pub const shortest_frame: Time = 4 * millisecond

// In frames a second.
pub type Rate = Int where 1 <= it <= 1000

// Frame i runs from `boundaries[i]` to `boundaries[i + 1]`.
pub type Frames { pub readonly boundaries: List<Time> }
  claim @boundaries.size >= 2 and @boundaries[0] == 0
  claim every later in 0..@boundaries.size {
    every earlier in 0..later { @boundaries[earlier] < @boundaries[later] }
  }

// Frames are whole ticks, so at a steady rate some may be a tick longer than others.
pub spec fn longest_frame_at(rate: Int) -> Time { second.ceil_div(rate) }

// Each boundary is rounded down to a tick, and the last frame is cut short if it has to be.
pub fn Frames.steady(rate: Rate, duration: Time) -> Frames {
  require duration > 0
  claim result.duration() == duration
  claim every i in 0..result.count() { result.boundaries[i] == i * second / rate }
  claim every frame in 0..result.count() { result.length(frame) <= longest_frame_at(rate) }

  var boundaries: List<Time> = [0]
  while boundaries.size * second / rate < duration {
    boundaries.push(boundaries.size * second / rate)
  }

  boundaries.push(duration)
  Frames { boundaries }
}

pub fn Frames.count(self) -> Int { @boundaries.size - 1 }
pub fn Frames.duration(self) -> Time { @boundaries[@count()] }
pub fn Frames.length(self, frame: Int) -> Time { @boundaries[frame + 1] - @boundaries[frame] }
pub fn Frames.lengths(self) -> List<Time> { List.filled_by(@count(), frame => @length(frame)) }

// The boundaries that can be dragged, which are all but the first and the last.
pub fn Frames.inner(self) -> List<Time> { @boundaries[1..@count()] }

spec fn Frames.has_no_sliver(self) -> Bool {
  every later in 0..@boundaries.size {
    every earlier in 0..later { @boundaries[earlier] + shortest_frame <= @boundaries[later] }
  }
}

// The nearest time to `wanted` at which a boundary may be put.
pub fn Frames.within_reach(self, wanted: Time) -> Time {
  claim if @duration() >= 2 * shortest_frame {
    shortest_frame <= result <= @duration() - shortest_frame
  }

  max(shortest_frame, min(wanted, @duration() - shortest_frame))
}

// Moves the boundary that's at `from` to `to`. It swallows any that it passes or crowds, so the
// frame behind it stretches, and all the others stay as they were.
pub fn Frames.dragged(self, from: Time, to: Time) -> Frames {
  require 0 < to < @duration()
  claim result.duration() == @duration() and result.boundaries.has(to)
  claim if @has_no_sliver() and shortest_frame <= to <= @duration() - shortest_frame {
    result.has_no_sliver()
  }

  before = @boundaries.filter(time => 0 < time < from and time <= to - shortest_frame)
  after = @boundaries.filter(time => from < time < @duration() and time >= to + shortest_frame)
  Frames { boundaries: [0] + before + [to] + after + [@duration()] }
}

// The inner boundary that's closest to a time, if there are any.
pub fn Frames.nearest(self, time: Time) -> Time? {
  @inner().min_by(boundary => (boundary - time).abs())
}

// The first of the longest frames.
pub fn Frames.longest(self) -> Int {
  var found = 0
  for frame in 1..@count() {
    if @length(frame) > @length(found) { found = frame }
  }

  found
}

// What a frame counter would say, to the nearest whole number.
pub fn Frames.average_rate(self) -> Int { (@count() * second + @duration() / 2) / @duration() }
