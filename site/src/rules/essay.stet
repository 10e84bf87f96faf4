// The jump that is the essay's running example, and what's true of it alone.
import ./frames { Frames }
import ./game_loop
import ./geometry { Solid }
import ./jump as jumps { Jump }
import ./physics { State, tuned_rate, usual_gravity }
import ./units { Time, centimeter, meter, meter_per_second, millisecond }

pub const jump = Jump {
  run_speed: 6 * meter_per_second,
  jump_speed: 88 * meter_per_second / 10,
  gravity: usual_gravity,
  floor: Solid { left: -meter, right: 9 * meter, bottom: -30 * centimeter, top: 0 },
  ledge: Solid {
    left: 355 * centimeter,
    right: 9 * meter,
    bottom: 125 * centimeter,
    top: 155 * centimeter,
  },
}

claim jump.scene().keeps_pip_out_of_solids()

// How long the figures play it for.
pub const jump_duration: Time = 1200 * millisecond

// The designer's frames, but with one that's stretched from about `from_ms` until `to_ms`.
pub fn stutter(from_ms: Int, to_ms: Int) -> Frames {
  steady = Frames.steady(tuned_rate, jump_duration)
  first = steady.inner().first_where(time => time > from_ms * millisecond) else return steady
  steady.dragged(first, to_ms * millisecond)
}

// With no cures and any frames, she's said never to leave the floor just when no update has her
// above it. That's just when the first frame lasts 440 ms or more, so the page can blame it.
pub proof fn grounded_by_first_frame(frames: Frames) {
  claim if game_loop.run_per_frame(jump.scene(), frames, :end_point) returns run {
    if jump.outcome(run) returns said {
      (said == :grounded) == jump.never_rises(run)
        and jump.never_rises(run) == (frames.length(0) >= 440 * millisecond)
    }
  }

  if game_loop.run_per_frame(jump.scene(), frames, :end_point) returns run {
    first_update_decides(frames.length(0))
    if frames.length(0) >= 440 * millisecond {
      // Each later frame hands on what held at its start.
      prove every frame in 1..frames.count() {
        not has_lost_jump(run.states[frame]) or has_lost_jump(run.states[frame + 1])
      } by {
        if has_lost_jump(run.states[frame]) { stays_down(run.states[frame], frames.length(frame)) }
      }

      prove every n in 1..run.states.size { has_lost_jump(run.states[n]) }
    }
  }
}

// Her one press has been read, and she's on the floor or has run off the end of it.
spec fn has_lost_jump(state: State) -> Bool {
  state.time > 0
    and state.presses_read == 1
    and state.skips.is_empty()
    and state.speed == jump.run_speed
    and state.climb <= 0
    and state.at.x >= 0
    and (state.at.y == jump.floor.top
      or (state.at.y < jump.floor.top and state.at.x > jump.floor.right))
}

proof fn first_update_decides(length: Time) {
  require length > 0
  claim if jump.scene().update(jump.scene().first_state(), length, :end_point) returns after {
    if length >= 440 * millisecond { has_lost_jump(after) } else { after.at.y > jump.floor.top }
  }
}

proof fn stays_down(before: State, length: Time) {
  require has_lost_jump(before) and length > 0
  claim if jump.scene().update(before, length, :end_point) returns after { has_lost_jump(after) }
}
