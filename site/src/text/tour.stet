// The essay's middle, where scrolling turns the cures on one at a time.
import browser
import ../figures/checkup { Checkup }
import ../rules/cures { Cure }

type Stop = start | fixed_steps | leftovers | sweeping | blending

fn cures_at(stop: Stop) -> List<Cure> {
  match stop {
    :start => []
    :fixed_steps | :leftovers => [:fixed_steps]
    :sweeping => [:fixed_steps, :sweeping]
    :blending => [:fixed_steps, :sweeping, :blending]
  }
}

pub view Tour() {
  var current = Stop.start
  var chosen: List<Cure> = []

  // If there's no room to pin the figure, each passage is followed by a copy of its own.
  var has_room = true

  // At a border two stops can be on the line at once. They're in the order that they got there.
  var on_line: List<Stop> = []

  // The observer's margins leave just a line across the middle of the window.
  fn watch(trigger: Element, stop: Stop) {
    IntersectionObserver(entries => {
      for entry in entries { cross(stop, entry.is_intersecting) }
    }, root_margin: "-50% 0px -50% 0px").observe(trigger)
  }

  fn cross(stop: Stop, is_on_line: Bool) {
    @on_line.retain(other => other != stop)
    if is_on_line { @on_line.push(stop) }
    if @on_line.last() is some(latest) { arrive(latest) }
  }

  // The reader's own choice of cures lasts until they get to another stop.
  fn arrive(stop: Stop) {
    if stop == @current { return }
    @current = stop
    @chosen = cures_at(stop)
  }

  <Gauge on.measure={@has_room = value}/>
  <div class="tour" class.stacked={not @has_room}>
    if @has_room {
      <div class="pinned"><Checkup id="checkup" chosen={edit @chosen}/></div>
    }
    <div class="stops">
      for stop in Stop.all {
        <section class="stop stop-{stop.name}" class.current={stop == @current}>
          <div class="trigger" on.mount={watch(element, stop)}></div>
          <Passage stop={stop}/>
        </section>
        if not @has_room { <CheckupAt stop={stop}/> }
      }
    </div>
  </div>
}

view CheckupAt(stop: Stop) {
  var chosen = cures_at(stop)

  <Checkup id="checkup-{stop.name}" chosen={edit @chosen}/>
}

// Says whether the window has room for the pinned figure at every stop. How the figure's words wrap
// decides that, so it's laid out unseen for a moment, whenever the window or the font changes size.
view Gauge(on.measure: Bool) {
  var is_measuring = false

  action measure(gauge: Element) {
    restart if running

    @is_measuring = true
    await next_draw()
    on.measure(fits_in(gauge))
    @is_measuring = false
  }

  <div class="gauge" on.mount={ResizeObserver(_ => measure(element)).observe(element)}>
    if @is_measuring {
      for stop in Stop.all {
        <div class="tour">
          <div class="pinned"><CheckupAt stop={stop}/></div>
          <div class="stops"><div class="stop"></div></div>
        </div>
      }
    }
  </div>
}

// Four lines of words fit, and so does every panel, unless its column can be scrolled to it.
fn fits_in(gauge: Element) -> Bool {
  foot = gauge.get_bounding_client_rect().bottom
  for words in gauge.query_selector_all(".stop") {
    if words.get_bounding_client_rect().bottom > foot { return false }
  }

  for column in gauge.query_selector_all(".pinned") {
    can_scroll = window.get_computed_style(column).overflow_y == "auto"
    for panel in column.query_selector_all(".panel") {
      if panel.scroll_width > panel.client_width { return false }
      if panel.get_bounding_client_rect().bottom > foot and not can_scroll { return false }
    }
  }

  true
}

view Passage(stop: Stop) {
  match stop {
    :start => {
      <h2>"Three cures"</h2>
      <p>
        "Here are all three bugs at once, on the same four machines. The last panel watches something that isn’t broken yet."
      </p>
      <p>"There’s no one fix. Keep scrolling, and see what each cure does and doesn’t change."</p>
    }
    :fixed_steps => {
      <h3>"1. Fixed steps"</h3>
      <p>
        "Stop telling the game how long the frame was. Move it on in steps of exactly 20 ms, and let each frame run as many as fit: three or four on the laptop, and often none on the gaming PC."
      </p>
      <p>
        "The four jumps become one jump, and the four slides one slide. It still isn’t the true curve, but it’s wrong in the same way everywhere, so you only tune it once."
      </p>
    }
    :leftovers => {
      <h3>"The same isn’t the same as right"</h3>
      <p>
        "Look at the wall. A step of this dash is 36 cm, so now "
        <em>"every"</em>
        " machine goes through. That’s progress of a kind: you’d see it at your own desk."
      </p>
      <p>
        "And there’s a new problem. Fifty steps don’t fill sixty frames, so every sixth frame shows Pip standing still. Players call it judder."
      </p>
    }
    :sweeping => {
      <h3>"2. Swept checks"</h3>
      <p>
        "Ask about the whole line from one dot to the next, and stop at the first thing it meets. No wall is too thin for that, and no dash too fast."
      </p>
      <p>
        "It cures nothing else. Switch fixed steps off, and the wall still holds while the jumps come apart again."
      </p>
    }
    :blending => {
      <h3>"3. Blending"</h3>
      <p>
        "Most frames end partway through a step. So draw Pip partway between her last two positions, by just that much. The bars even out."
      </p>
      <p>
        "Only the picture changes, and never the game. The price is that the picture is always one step, or 20 ms, behind."
      </p>
    }
  }
}
