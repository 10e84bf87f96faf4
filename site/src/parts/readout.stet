// The numbers under a figure.
import ./words { Tone }

pub view Readouts(children: view()) { <dl class="readouts">children()</dl> }

pub view Readout(label: Str, text: Str, tone: Tone? = none) {
  <div>
    <dt>{label}</dt>
    <dd class="verdict {if tone is some(shade) { tone_class(shade) }}">{text}</dd>
  </div>
}

table tone_class(tone: Tone) -> Literal {
  :good => "tone-good"
  :warn => "tone-warn"
  :bad  => "tone-bad"
}
