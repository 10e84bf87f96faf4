// The button's fallback. The links that it copies are tested in case_address.tests.
import test_tabs { css }
import ../helpers { flip, open_still }

with test_tabs

type NoClipboard {}

NoClipboard is Copier {
  fn write(self, _text: Str) -> Copier.write { :refused }
}

test "if the browser won't copy the link, it's shown until the case changes"
    with Copier = NoClipboard {} {
  tab = open_still()
  tab.resize(390, 800)
  tab.click("Copy link")
  expect tab.has_text(css("#own code"), "/#case?run=6&jump=8.8&gravity=20&")
  expect not tab.is_visible("Link copied") and not tab.overflows_horizontally(css("html, #own"))
  flip(tab, "#own", :sweeping)
  expect tab.count(css("#own code")) == 0
}
