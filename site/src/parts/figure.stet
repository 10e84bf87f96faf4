// The panel that each figure is drawn in.
import browser
import ./playback { playback }

pub view Figure(
  id: HtmlName,
  number: Int,
  title: Str,
  hint: Str,
  clock: playback,
  children: view(),
) {
  <figure id={id} class="dark" on.mount={clock.watch(element)}>
    <figcaption>
      <span class="number">{number}</span><b>{title}</b><span class="hint">{hint}</span>
    </figcaption>
    children()
  </figure>
}
