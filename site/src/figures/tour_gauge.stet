// Measures the window for the tour. It's a part of that module so that tour.css lays it out.
part of tour

// Says whether the window has room for the pinned figure at every stop. How the figure's words wrap
// decides that, so it's laid out unseen for a moment, whenever the window or the font changes size.
view Gauge(on.measure: Bool) {
  var is_measuring = false

  action measure(gauge: Element) {
    restart if running

    @is_measuring = true
    await next_draw()
    on.measure(fits_in(gauge))
    @is_measuring = false
  }

  <div class="gauge" on.mount={ResizeObserver(_ => measure(element)).observe(element)}>
    if @is_measuring {
      for stop in Stop.all {
        <div class="tour">
          <div class="pinned"><CheckupAt stop={stop}/></div>
          <div class="stops"><div class="stop"></div></div>
        </div>
      }
    }
  </div>
}

// Four lines of words fit, and so does every panel, unless its column can be scrolled to it.
fn fits_in(gauge: Element) -> Bool {
  foot = gauge.get_bounding_client_rect().bottom
  for words in gauge.query_selector_all(".stop") {
    if words.get_bounding_client_rect().bottom > foot { return false }
  }

  for column in gauge.query_selector_all(".pinned") {
    can_scroll = window.get_computed_style(column).overflow_y == "auto"
    for panel in checkup.panels_in(column) {
      if panel.scroll_width > panel.client_width { return false }
      if panel.get_bounding_client_rect().bottom > foot and not can_scroll { return false }
    }
  }

  true
}
