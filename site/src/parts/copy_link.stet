// A button that copies this page's address with a fragment, or shows it if the browser won't.
import browser
import icons { Icon }

// A page test can't make the browser's own clipboard refuse, so it's behind this port.
pub port Copier {
  write(text: Str) within 5s -> copied | refused
}

pub data BrowserCopier {}

pub BrowserCopier is Copier {
  fn write(self, text: Str) -> Copier.write {
    if await Clipboard.write(text) { :copied } else { :refused }
  }
}

data Attempt { fragment: Text, address: Text, is_copied: Bool }

pub view CopyLink(fragment: Str) {
  var attempt: Attempt? = none

  action copy_link() {
    skip if running

    copied = Text(fragment)
    address = "{window.location.href.cut('#').0}#{copied}"
    answer = await Copier.write(address)
    @attempt = Attempt { fragment: copied, address, is_copied: answer is :copied }
  }

  // What was said of one link isn't true of the next.
  live current = if @attempt?.fragment == fragment { @attempt } else { none }

  <span class="copied" role="status">
    if @current?.is_copied == true { "Link copied" }
  </span>
  <button class="primary" on.click={copy_link()}><Icon name={icons.link}/>"Copy link"</button>
  if @current is some(failed) and not failed.is_copied {
    <p class="by-hand" role="alert">
      "The browser wouldn’t copy the link, so here it is: " <code>{failed.address}</code>
    </p>
  }
}
