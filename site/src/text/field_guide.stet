// The essay's last table, which goes from a bug report to its cure.
import fields
import extra/data_table

pub data Entry { report: Text, cause: Text, cure: Text, price: Text }
pub Entry is fields.Fields

const entries: List<Entry> = [
  Entry {
    report: "“I can’t make this jump.”",
    cause: "Long frames lose more height.",
    cure: "Fixed steps",
    price: "Tune it once more, for the step.",
  },
  Entry {
    report: "“It feels icy on my machine.”",
    cause: "Friction runs once a frame.",
    cure: "Fixed steps",
    price: "Judder, until you blend.",
  },
  Entry {
    report: "“I fell through the floor.”",
    cause: "Only a move’s end is checked.",
    cure: "Swept checks",
    price: "More work for each move.",
  },
  Entry {
    report: "“It’s 60 fps, but looks jerky.”",
    cause: "Steps and frames don’t line up.",
    cure: "Blending",
    price: "The picture is a step behind.",
  },
  Entry {
    report: "“It goes into slow motion.”",
    cause: "Time is being dropped.",
    cure: "A higher step limit",
    price: "Bad frames get longer still.",
  },
]

pub view FieldGuide() {
  live columns = [
    data_table.column("report", "The report says", sortable: false),
    data_table.column("cause", "Suspect that", sortable: false),
    data_table.column("cure", "Ask for", sortable: false, width: 170),
    data_table.column("price", "The price", sortable: false),
  ]
  live table = data_table.table(entries, entry => entry.report, @columns, is_paged: false)

  <section class="prose">
    <h2>"When a bug won’t happen at your desk"</h2>
    <p>"Ask for the player’s frame rate, and for their longest frame. Then start here."</p>
  </section>
  <data_table.Table table={@table} label="From a bug report to its cure" class="guide"/>
}
