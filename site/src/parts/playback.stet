// A figure's clock, and the controls for it.
import browser
import icons { Icon }
import ../rules/units { Time, millisecond }
import ./words

// How long the last moment stays up before a figure starts again, in real milliseconds.
const rest = 900.0

// Loops from 0 to `duration`, at `1 / slowdown` of real speed, while its figure is on the screen.
pub helper playback(duration: Time, slowdown: Int, starts_slow: Bool = true) {
  pub var is_playing = not Window.matches_media("(prefers-reduced-motion: reduce)")
  pub var is_slow = starts_slow
  var is_on_screen = false

  // This goes on past the end during the rest.
  var position = if @is_playing { 0.0 } else { F64(duration) }

  pub live now: Time = @position.to_int_clamped(0, duration)
  pub live length = duration
  live pace = F64(millisecond) / F64(if @is_slow { slowdown } else { 1 })

  pub fn watch(element: Element) {
    IntersectionObserver(entries => {
      for entry in entries { @is_on_screen = entry.is_intersecting }
    }).observe(element)
  }

  pub fn toggle() {
    if not @is_playing and @now == duration { @position = 0.0 }
    @is_playing = not @is_playing
  }

  pub fn restart() {
    @position = 0.0
    @is_playing = true
  }

  pub fn toggle_speed() { @is_slow = not @is_slow }

  pub fn seek(time: Time) {
    @is_playing = false
    @position = F64(time)
  }

  task play {
    run while @is_playing and @is_on_screen

    var last_frame = await Window.next_frame()
    loop {
      frame = await Window.next_frame()

      // A hidden tab gets no frames, so a long gap counts as a short one.
      @position += min(frame - last_frame, 100.0) * @pace
      last_frame = frame
      if @position > F64(duration) + rest * @pace { @position = 0.0 }
    }
  }
}

// The slider stops only at these, so its last one may have to be past the end.
const notch: Time = 5 * millisecond

fn up_to_notch(time: Time) -> Time { time.ceil_div(notch) * notch }

pub view Transport(clock: playback) {
  <div class="transport">
    <button
      class="icon ghost"
      aria-label={if clock.is_playing { "Pause" } else { "Play" }}
      on.click={clock.toggle()}
    >
      <Icon name={if clock.is_playing { icons.pause } else { icons.play }}/>
    </button>
    <input
      type="range"
      aria-label="Time"
      aria-valuetext={words.seconds(clock.now)}
      min="0"
      max={up_to_notch(clock.length)}
      step={notch}
      value={up_to_notch(clock.now)}
      on.input={clock.seek(value)}
    />
    <span class="time">{words.seconds(clock.now)}</span>
    <button class="small ghost" aria-pressed={clock.is_slow} on.click={clock.toggle_speed()}>
      "Slow motion"
    </button>
  </div>
}
