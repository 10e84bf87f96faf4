// Figure 7 lays the machines' states side by side, to the last digit.
import fields
import extra/data_table
import ../parts/figure { Figure }
import ../parts/slider { Slider }
import ../parts/words
import ../rules/essay
import ../rules/game_loop { Run }
import ../rules/machines { Machine }
import ../rules/setup { Setup }
import ../rules/units { millisecond }

pub data Row { machine: Text, frame: Text, clock: Text, along: Text, up: Text, climb: Text }
pub Row is fields.Fields

pub view SameState(setup: Setup) {
  var step = 17

  live last_step = essay.jump_duration / (setup.step_ms * millisecond)
  live runs = Machine.all.map(
    machine => ("{machine.label}, {machine.rate} fps", setup.run_at(machine))
  ) + [("Your frames, from above", setup.run_on(setup.frames).run)]

  live rows = @runs.map(((name, run)) => row_at(name, run, @step))
  live columns = [
    data_table.column("machine", "Machine", sortable: false, width: 220),
    number_column("frame", "In frame"),
    number_column("clock", "By the clock"),
    number_column("along", "Along"),
    number_column("up", "Up"),
    number_column("climb", "Climbing at"),
  ]
  live table = data_table.table(@rows, row => row.machine, @columns, is_paged: false)

  // Longer steps leave fewer to choose from.
  task keep_step_in_range {
    restart on @last_step

    @step = min(@step, @last_step)
  }

  <Figure
    id="same"
    number={7}
    title="The same step, everywhere"
    hint="Each row is a run of its own. Nothing is rounded."
  >
    <div class="controls">
      <Slider label="After step number" unit="" least={1} most={@last_step} number={edit @step}/>
    </div>
    <data_table.Table table={@table} label="Each machine’s state" class="states"/>
  </Figure>
}

fn number_column(field: Str, label: Str) -> data_table.Column {
  data_table.column(field, label, sortable: false, numeric: true)
}

// A machine that has dropped time may not get as far as this step.
fn row_at(machine: Str, run: Run, step: Int) -> Row {
  frame = run.pictures.find_where(picture => picture.updates >= step)
    else return Row { machine, frame: "not yet", clock: "–", along: "–", up: "–", climb: "–" }
  state = run.states[step]
  Row {
    machine,
    frame: "{frame}",
    clock: words.milliseconds(run.pictures[frame].time),
    along: words.exact_meters(state.at.x),
    up: words.exact_meters(state.at.y),
    climb: words.exact_speed(state.climb),
  }
}
