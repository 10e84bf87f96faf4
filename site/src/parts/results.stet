// A row of cards that say how each machine did.
import ../rules/machines { Trial }
import ./words { Tone }

pub data Result { verdict: Text, tone: Tone, detail: Text }

pub view Results(trials: [Trial], describe: fn(Trial) -> Result) {
  <ul class="results">
    for trial in trials {
      found = describe(trial)
      <li class="machine-{trial.machine.name}">
        <div class="machine"><b>"{trial.rate} fps"</b> " {trial.machine.label}"</div>
        <div class="verdict tone-{found.tone.name}">{found.verdict}</div>
        <div class="detail">{found.detail}</div>
      </li>
    }
  </ul>
}
