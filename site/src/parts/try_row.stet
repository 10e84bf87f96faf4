// A row of tries, colored by verdict, from which the reader chooses with a pointer or the keys.
import icons { Icon }
import ../rules/jump { Outcome }
import ../rules/tries { Verdict }
import ./words { tone_of }

// `before` is the choice to go back to if a finger turns out to be scrolling the page.
data Grab { pointer: Int, before: Int }

const on_top_note = "She ends on top, but going through doesn't count as landing"

// `shown` is a position in `tried`, and `children` go after its verdict. `on.choose` follows a drag
// as it goes, and `on.commit` says that the reader has ended up with another try.
pub view TryRow(tried: [Verdict], shown: Int, on.choose: Int, on.commit, children: view()) {
  var grab: Grab? = none

  live last = tried.size - 1
  live title = "Try {shown + 1} of {tried.size}"
  live verdict = tried[shown]

  fn choose(position: Int) {
    chosen = position.clamp(0, @last)
    on.choose(chosen)
    if chosen != shown { on.commit() }
  }

  fn follow(event: PointerEvent) {
    if @grab?.pointer != event.id { return }
    on.choose((event.x / event.width * F64(tried.size)).floor().to_int_clamped(0, @last))
  }

  fn start(event: PointerEvent) {
    if event.button != 0 or @grab is not none { return }
    @grab = Grab { pointer: event.id, before: shown }
    follow(event)
  }

  fn finish(event: PointerEvent, is_canceled: Bool) {
    if @grab is some(grab) and grab.pointer == event.id {
      if is_canceled { on.choose(min(grab.before, @last)) }
      if not is_canceled and shown != grab.before { on.commit() }
      @grab = none
    }
  }

  fn press(event: KeyEvent) {
    match event.key {
      "ArrowLeft" | "ArrowDown" => choose(shown - 1)
      "ArrowRight" | "ArrowUp" => choose(shown + 1)
      "PageDown" => choose(shown - 10)
      "PageUp" => choose(shown + 10)
      "Home" => choose(0)
      "End" => choose(@last)
      else => return
    }

    event.prevent_default()
  }

  <div class="tries">
    <div class="choice">
      <p>
        <b class="which">{@title}</b>
        <span class="verdict tone-{tone_of(@verdict.outcome).name}">{@verdict.outcome.label}</span>
        children()
        if tried.any(each => each.ends_on_top) {
          <span class="on-top" data-note={on_top_note}>
            if @verdict.ends_on_top { {on_top_note} }
          </span>
        }
      </p>
      // A try may be narrower than a pixel, so a pointer needs these to reach every one.
      <button
        class="icon"
        aria-label="Previous try"
        aria-disabled={shown == 0}
        on.click={choose(shown - 1)}
      >
        <Icon name={icons.chevron_left}/>
      </button>
      <button
        class="icon"
        aria-label="Next try"
        aria-disabled={shown == @last}
        on.click={choose(shown + 1)}
      >
        <Icon name={icons.chevron_right}/>
      </button>
    </div>
    <div
      class="cells"
      class.crowded={tried.size > 80}
      role="slider"
      tabindex="0"
      aria-label="Try"
      aria-valuemin="1"
      aria-valuemax={tried.size}
      aria-valuenow={shown + 1}
      aria-valuetext="{@title}: {@verdict.outcome.label}{if @verdict.ends_on_top { ". {on_top_note}" } else { "" }}"
      on.pointerdown={start(event)}
      on.pointermove={follow(event)}
      on.pointerup={finish(event, false)}
      on.pointercancel={finish(event, true)}
      on.keydown={press(event)}
    >
      for i, each in tried key i { <i class={each.outcome.name}></i> }
      <span
        class="marker"
        style.left="{100.0 * (F64(shown) + 0.5) / F64(tried.size)}%"
        style.width="{100.0 / F64(tried.size)}%"
      ></span>
    </div>
    <ul class="legend">
      for outcome in Outcome.all if tried.any(each => each.outcome == outcome) {
        <li><i class={outcome.name}></i>{outcome.label}</li>
      }
    </ul>
  </div>
}
