// Sliders that say what they're set to.
import ../rules/frames { Rate }
import ../rules/machines { fastest_rate, slowest_rate }
import ./words { Tone }

pub view Slider(label: Str, unit: Str, least: Int, most: Int, edit number: Int) {
  <label>
    <span class="caption">{label}<b>"{@number}{unit}"</b></span>
    <input
      type="range"
      aria-label={label}
      aria-valuetext="{@number}{unit}"
      min={least}
      max={most}
      value={edit @number}
    />
  </label>
}

// The laptop's frame rate, over a stripe for each rate that's colored by how the scene goes at it.
pub view RateSlider(edit rate: Int, tone_at: fn(Rate) -> Tone, legend: Str) {
  <div class="rates">
    <Slider
      label="The laptop’s frame rate"
      unit=" fps"
      least={slowest_rate}
      most={fastest_rate}
      number={edit @rate}
    />
    <div class="stripes" aria-hidden="true">
      for each in slowest_rate..=fastest_rate { <i class="tone-{tone_at(each).name}"></i> }
    </div>
    <small>{legend}</small>
  </div>
}
