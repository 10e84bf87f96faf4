// A row of frames, whose boundaries the reader drags with a pointer or moves with the arrow keys.
import ../rules/frames { Frames }
import ../rules/units { Time, millisecond }
import ./words

// The strip goes under a drawing from jump_scene.stet, which takes these sizes, in centimeters.
// Between its margins is just as far as Pip runs, so each boundary is under her place at that time.
pub const drawing_width = 820
pub const drawing_margin = 50

const key_step: Time = 10 * millisecond

// The handle's knob is wider than a frame, so a press this many pixels from it still means it.
const handle_reach = 14.0

// Each move of a drag starts again from `before`, so going back restores what was swallowed.
data Grab { pointer: Int, before: Frames, boundary: Time, grabbed_at: Time }

// A choice of boundary means nothing in other frames, such as those that Reset brings.
data Choice { among: Frames, boundary: Time }

// `on.settle` comes when the reader has finished a change. `children` go under the strip.
pub view FrameStrip(edit frames: Frames, on.settle, children: view()) {
  var grab: Grab? = none
  var chosen: Choice? = none

  // Until the reader chooses a boundary, the handle is at the end of the longest frame.
  live held = if @chosen is some(choice) and choice.among == @frames {
    choice.boundary
  } else {
    @frames.nearest(@frames.boundaries[@frames.longest() + 1])
      else panic("a strip has at least two frames")
  }

  fn choose(boundary: Time) { @chosen = Choice { among: @frames, boundary } }

  fn time_under(event: PointerEvent) -> Time {
    duration = @frames.duration()
    (event.x / event.width * F64(duration)).round().to_int_clamped(-duration, 2 * duration)
  }

  fn move(before: Frames, from: Time, by: Time) {
    to = before.within_reach(from + by)
    @frames = before.dragged(from, to)
    choose(to)
  }

  fn start(event: PointerEvent) {
    if event.button != 0 or @grab is not none { return }
    grabbed_at = time_under(event)
    is_on_handle = (event.x - event.width * share(@held, @frames) / 100.0).abs() <= handle_reach
    boundary = if is_on_handle { @held } else { @frames.nearest(grabbed_at) else return }
    @grab = Grab { pointer: event.id, before: @frames, boundary, grabbed_at }
    choose(boundary)
  }

  fn follow(event: PointerEvent) {
    if @grab is some(grab) and grab.pointer == event.id {
      whole_milliseconds = (time_under(event) - grab.grabbed_at) / millisecond
      move(grab.before, grab.boundary, whole_milliseconds * millisecond)
    }
  }

  fn finish(event: PointerEvent) {
    if @grab?.pointer != event.id { return }
    is_changed = @grab?.before != @frames
    @grab = none
    if is_changed { on.settle() }
  }

  fn cancel() {
    if @grab.take() is some(grab) {
      @frames = grab.before
      choose(grab.boundary)
    }
  }

  fn step(direction: Int, is_choosing: Bool) {
    if @grab is not none { return }
    if is_choosing {
      inner = @frames.inner()
      position = inner.find(@held) else panic("the handle is on a boundary")
      choose(inner[(position + direction).clamp(0, inner.size - 1)])
    } else {
      move(@frames, @held, direction * key_step)
      on.settle()
    }
  }

  fn press(event: KeyEvent) {
    match event.key {
      "ArrowLeft" | "ArrowDown" => step(-1, event.shift)
      "ArrowRight" | "ArrowUp" => step(1, event.shift)
      "Escape" => cancel()
      else => return
    }

    event.prevent_default()
  }

  <div
    class="margins"
    style.--drawing-width="{drawing_width}"
    style.--drawing-margin="{drawing_margin}"
  >
    <div
      class="strip"
      class.dragging={@grab is not none}
      role="slider"
      tabindex="0"
      aria-label="Frame boundary"
      aria-valuemin="0"
      aria-valuemax={@frames.duration()}
      aria-valuenow={@held}
      aria-valuetext="at {words.milliseconds(@held)}"
      on.pointerdown={start(event)}
      on.pointermove={follow(event)}
      on.pointerup={finish(event)}
      on.pointercancel={if @grab?.pointer == event.id { cancel() }}
      on.keydown={press(event)}
    >
      <Boxes frames={@frames}/>
      <span class="handle" style.left="{share(@held, @frames)}%"></span>
    </div>
    children()
    <p class="help">"Drag any boundary. Or use ← and →, with Shift to choose another."</p>
  </div>
}

// A frame is drawn as a stutter once it's over twice as long as one at 60 fps.
pub fn is_stutter(length: Time) -> Bool { length > 34 * millisecond }

pub fn share(time: Time, frames: Frames) -> F64 { 100.0 * F64(time) / F64(frames.duration()) }

view Boxes(frames: Frames) {
  for i, length in frames.lengths() key i {
    <span class="frame" class.stutter={is_stutter(length)} style.width="{share(length, frames)}%">
      if is_stutter(length) { <span class="length">{words.milliseconds(length)}</span> }
    </span>
  }
}
