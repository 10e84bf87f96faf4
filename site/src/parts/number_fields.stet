// A field for each of a designer's numbers. They hold text, so a bad entry stays until it's mended.
import ../rules/numbers { Entries, Field, shown }

pub view NumberFields(edit entries: Entries) {
  <div class="fields" role="group" aria-label="Your jump">
    for field in Field.all {
      is_bad = field.read(@entries) is none
      range = "{shown(field.least_among(@entries))} to {shown(field.most)} {field.unit}"
      <div class="entry" class.bad={is_bad}>
        <label for="own-{field.name}">{field.label}</label>
        <span class="input">
          <input
            id="own-{field.name}"
            inputmode={if field.has_tenths { "decimal" } else { "numeric" }}
            autocomplete="off"
            aria-invalid={is_bad}
            aria-describedby="own-{field.name}-range"
            value={edit @entries[Int(field)]}
          />
          <span aria-hidden="true">{field.unit}</span>
        </span>
        <small id="own-{field.name}-range">
          if is_bad {
            steps = if field.has_tenths { "in tenths" } else { "in whole numbers" }
            <span role="alert">"{field.label} must be from {range}, {steps}."</span>
          } else {
            {range}
          }
        </small>
      </div>
    }
  </div>
}
