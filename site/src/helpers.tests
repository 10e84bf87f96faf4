// Ways for page tests to work a figure's controls, and to read it back. A `figure` is a selector.
import test_tabs { BoundingBox, BrowserTab, css, open_blank_tab }
import ./rules/cures { Cure }
import ./rules/units { Time, millisecond }

// With reduced motion every figure starts paused at its end, so nothing moves unless a test asks.
pub fn open_still() -> BrowserTab {
  tab = open_blank_tab()
  tab.set_reduced_motion(true)
  tab.visit("/")
  tab
}

pub fn attribute_of(tab: BrowserTab, selector: Str, name: Str) -> Text {
  tab.attribute(css(selector), name) else panic("{selector} has no {name}")
}

pub fn number_of(tab: BrowserTab, selector: Str, name: Str) -> F64 {
  attribute_of(tab, selector, name).to_float() else panic("the {name} of {selector} isn't a number")
}

fn read_point(pair: Str) -> (Int, Int) {
  numbers = pair.split(',').list().filter_map(part => try (try part.to_float()).round().to_int())
  (numbers[0], -numbers[1])
}

// The points of a line, in whole centimeters across and up.
pub fn points_of(tab: BrowserTab, selector: Str) -> List<(Int, Int)> {
  attribute_of(tab, selector, "points").words().list().map(read_point)
}

// Where Pip is drawn inside this element, in the same way.
pub fn pip_in(tab: BrowserTab, selector: Str) -> (Int, Int) {
  transform = attribute_of(tab, "{selector} .pip", "transform")
  read_point(transform.replace("translate(", "").replace(")", ""))
}

pub fn is_inside(inner: BoundingBox, outer: BoundingBox) -> Bool {
  outer.x <= inner.x
    and inner.x + inner.width <= outer.x + outer.width
    and outer.y <= inner.y
    and inner.y + inner.height <= outer.y + outer.height
}

pub fn time_slider(figure: Str) -> Text { css("{figure} [aria-label=Time]") }

pub fn seek(tab: BrowserTab, figure: Str, milliseconds: Int) {
  tab.type(time_slider(figure), "{milliseconds * millisecond}")
}

pub fn slider_time(tab: BrowserTab, figure: Str) -> Time {
  tab.value(time_slider(figure)).to_int() else panic("the time is a number")
}

pub fn switch(figure: Str, cure: Cure) -> Text { css("{figure} [name={cure.name}]") }
pub fn flip(tab: BrowserTab, figure: Str, cure: Cure) { tab.click(switch(figure, cure)) }

pub fn cures_on(tab: BrowserTab, figure: Str) -> List<Cure> {
  Cure.all.filter(cure => tab.is_checked(switch(figure, cure)))
}

// Moves the pointer to a time on a figure's strip of frames, which is 1,200 ms long.
pub fn point_at_time(tab: BrowserTab, figure: Str, milliseconds: F64) {
  strip = css("{figure} .strip")
  tab.point_at(strip, tab.bounding_box(strip).width * milliseconds / 1200.0, 30.0)
}

// The extra half millisecond makes up for a drag's being rounded toward its start.
pub fn drag_boundary(tab: BrowserTab, figure: Str, from: F64, to: F64) {
  point_at_time(tab, figure, from)
  tab.pointer_down()
  point_at_time(tab, figure, if to > from { to + 0.5 } else { to - 0.5 })
  tab.pointer_up()
}
