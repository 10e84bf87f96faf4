// A player's frames, by their own clock and by the game's. Unlike Frames, they have no end.
import ./frames { Rate }
import ./units { Time, second }

pub data LongFrame { frame: Int, length: Time } where length > 0

// The most that an engine lets a frame count for. An engine with none gets one that no frame
// exceeds, which on the page is 500 ms.
pub type Cap = Time where it > 0

// A steady rate's frames. A long frame takes the place of one of them.
pub data Pacing { rate: Rate, long: LongFrame? = none, cap: Cap }

// How long the player waits.
pub fn Pacing.length(self, frame: Int) -> Time {
  require frame >= 0
  claim result > 0

  if @long is some(long) and long.frame == frame { return long.length }
  (frame + 1) * second / @rate - frame * second / @rate
}

// How long the game takes the frame to have been.
pub fn Pacing.capped(self, frame: Int) -> Time {
  require frame >= 0
  claim result == if @length(frame) > @cap { @cap } else { @length(frame) }

  min(@length(frame), @cap)
}

// The game's clock, after this many frames.
pub spec fn Pacing.game_time(self, frames: Int) -> Time {
  if frames <= 0 { 0 } else { @game_time(frames - 1) + @capped(frames - 1) }
}
