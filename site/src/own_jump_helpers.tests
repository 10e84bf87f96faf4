// Ways for page tests to work figure 9, and to read it back.
import test_tabs { BrowserTab, css }
import ./helpers { number_of }
import ./rules/numbers { Field }

pub const cap = Field.cap.label
pub const row = css("#own .cells")

// The numbers are in the fields' order.
pub fn type_all(tab: BrowserTab, line: Str) {
  for i, entry in line.words().list() { tab.type(Field.all[i].label, entry) }
}

pub fn entries(tab: BrowserTab) -> Text { Field.all.map(field => tab.value(field.label)).join(" ") }
pub fn messages(tab: BrowserTab) -> List<Text> { tab.texts(css("#own [role=alert]")) }
pub fn totals(tab: BrowserTab) -> List<Text> { tab.texts(css("#own .readouts dd")) }
pub fn advice(tab: BrowserTab) -> Text { tab.texts(css("#own .advice p")).join("") }

pub fn sure_from(rate: Int) -> Text { "Lands at every steady rate from {rate} to 144 fps" }

pub fn choice(tab: BrowserTab) -> Text {
  tab.texts(css("#own :is(.which, .choice .verdict)")).join(": ")
}

// Tries are numbered from 1.
pub fn point_at_try(tab: BrowserTab, number: Int) {
  share = (F64(number) - 0.5) / number_of(tab, "#own .cells", "aria-valuemax")
  tab.point_at(row, tab.bounding_box(row).width * share, 15.0)
}

pub fn choose_try(tab: BrowserTab, number: Int) {
  point_at_try(tab, number)
  tab.pointer_down()
  tab.pointer_up()
}

// Gives the link's path and fragment.
pub fn copied_link(tab: BrowserTab) -> Text {
  tab.click("Copy link")
  expect tab.is_visible("Link copied")
  address = tab.copied() else panic("nothing was copied")
  expect address.starts_with("http") and address.contains("/#")
  "/#{address.cut('#').1 else ""}"
}
