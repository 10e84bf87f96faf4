// Ways for page tests to read a figure back.
import test_tabs { BrowserTab, css, open_blank_tab }

// With reduced motion every figure starts paused at its end, so nothing moves unless a test asks.
pub fn open_still() -> BrowserTab {
  tab = open_blank_tab()
  tab.set_reduced_motion(true)
  tab.visit("/")
  tab
}

pub fn attribute_of(tab: BrowserTab, selector: Str, name: Str) -> Text {
  tab.attribute(css(selector), name) else panic("{selector} has no {name}")
}

pub fn number_of(tab: BrowserTab, selector: Str, name: Str) -> F64 {
  attribute_of(tab, selector, name).to_float() else panic("the {name} of {selector} isn't a number")
}

fn read_point(pair: Str) -> (Int, Int) {
  numbers = pair.split(',').list().filter_map(part => try (try part.to_float()).round().to_int())
  (numbers[0], -numbers[1])
}

// The points of a line, in whole centimeters across and up.
pub fn points_of(tab: BrowserTab, selector: Str) -> List<(Int, Int)> {
  attribute_of(tab, selector, "points").words().list().map(read_point)
}

// Where Pip is drawn inside this element, in the same way.
pub fn pip_in(tab: BrowserTab, selector: Str) -> (Int, Int) {
  transform = attribute_of(tab, "{selector} .pip", "transform")
  read_point(transform.replace("translate(", "").replace(")", ""))
}
