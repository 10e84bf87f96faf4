// A switch for each cure.
import ../rules/cures { Cure }

pub view CureSwitches(edit chosen: List<Cure>) {
  // Blending is between fixed steps, so it goes off with them.
  fn set(cure: Cure, is_on: Bool) {
    @chosen = Cure.all.filter(each => if each == cure { is_on } else { @chosen.has(each) })
    if not @chosen.has(:fixed_steps) { @chosen.retain(each => each != :blending) }
  }

  <div class="switches" role="group" aria-label="Cures">
    for cure in Cure.all {
      <label>
        <input
          type="checkbox"
          role="switch"
          name={cure.name}
          checked={@chosen.has(cure)}
          disabled={cure == :blending and not @chosen.has(:fixed_steps)}
          on.change={set(cure, checked)}
        />
        {cure.label}
      </label>
    }
  </div>
}
