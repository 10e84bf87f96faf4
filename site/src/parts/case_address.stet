// Keeps figure 9's case and the page's address in step.
import browser
import ../rules/link { Link }

// A browser refuses a page that changes its address too often. For Safari, that's more than 100
// times in ten seconds.
const most_recent_writes = 80
const time_to_forget_write = 500ms

// `fragment` is none while an entry is refused. `on.open` gets none for a link that can't be read.
pub helper case_address(fragment: Text?, on.open: Link?) {
  var last_good = fragment else ""
  var recent_writes = 0

  // Each address is left as the reader came to it until they make a case of their own. From then
  // on, it follows the last good case.
  var is_changed = false

  // For when the reader has typed, flipped a switch or ended up with another try.
  pub fn note_change() {
    if fragment is not none { @is_changed = true }
  }

  task follow_case {
    restart on fragment, @is_changed

    @last_good = fragment else @last_good
    if not @is_changed or linked() == @last_good { return }
    await until @recent_writes < most_recent_writes
    @recent_writes += 1
    window.history.replace_state(none, "", "#{@last_good}")
  }

  task forget_writes {
    run while @recent_writes > 0

    loop {
      await sleep(time_to_forget_write)
      @recent_writes -= 1
    }
  }

  // The browser says "popstate" even for the link that it's already at. An address that isn't a
  // link has its case noted in the history, for a reader who comes back to it.
  task follow_address {
    loop {
      @is_changed = false
      if linked() is some(found) {
        on.open(Link.read(found))
        Window.scroll_to("own")
      } else if window.history.state?.as_text() is some(noted) {
        on.open(Link.read(noted))
      } else {
        window.history.replace_state(JsValue(@last_good), "")
      }

      await Window.wait_for(["popstate"])
    }
  }

  // The tour may grow in the page's first frame, and not every browser then keeps its place.
  task return_to_figure {
    if linked() is none { return }
    for _ in 0..2 { _ = await Window.next_frame() }

    Window.scroll_to("own")
  }
}

// The address's fragment, if it's a link to a case.
fn linked() -> Text? {
  address = Window.address()
  fragment = try address.cut('#').1
  if link.is_link(fragment) { Text(fragment) } else { none }
}
