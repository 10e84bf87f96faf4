import ./frames { Frames }
import ./units { millisecond }

// As on the page, the cap starts at 500 ms, which changes no frame.
pub fn steady(rate: Rate) -> Pacing { Pacing { rate, cap: 500 * millisecond } }

pub fn long_frame(rate: Rate, frame: Int, milliseconds: Int) -> Pacing {
  Pacing { ..steady(rate), long: LongFrame { frame, length: milliseconds * millisecond } }
}

pub fn with_cap(pacing: Pacing, milliseconds: Int) -> Pacing {
  Pacing { ..pacing, cap: milliseconds * millisecond }
}

test "a long frame takes one frame's place, and the others keep their lengths" {
  lengths = Frames.steady(60, second).lengths()
  expect List.filled_by(60, frame => steady(60).length(frame)) == lengths
  expect List.filled_by(60, frame => long_frame(60, 3, 80).length(frame))
    == lengths[..3] + [800] + lengths[4..]
}
