// The panel that each figure is drawn in. It tells the figure's clock when it's on the screen.
import browser
import ./playback { playback }

pub view Figure(
  id: HtmlName,
  number: Int,
  title: Str,
  hint: Str,
  clock: playback? = none,
  children: view(),
) {
  <figure id={id} class="dark" on.mount={if clock is some(watcher) { watcher.watch(element) }}>
    <figcaption>
      <span class="number">{number}</span><b>{title}</b><span class="hint">{hint}</span>
    </figcaption>
    children()
  </figure>
}
