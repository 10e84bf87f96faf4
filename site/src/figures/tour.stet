// The essay's middle, where scrolling turns the cures on one at a time.
import browser
import ../rules/cures { Cure }
import ../text/passages { Passage, Stop }
import ./checkup { Checkup }

part tour_gauge

fn cures_at(stop: Stop) -> List<Cure> {
  match stop {
    :start => []
    :fixed_steps | :leftovers => [:fixed_steps]
    :sweeping => [:fixed_steps, :sweeping]
    :blending => [:fixed_steps, :sweeping, :blending]
  }
}

pub view Tour() {
  var current = Stop.start
  var chosen: List<Cure> = []

  // If there's no room to pin the figure, each passage is followed by a copy of its own.
  var has_room = true

  // At a border two stops can be on the line at once. They're in the order that they got there.
  var on_line: List<Stop> = []

  // The observer's margins leave just a line across the middle of the window.
  fn watch(trigger: Element, stop: Stop) {
    IntersectionObserver(entries => {
      for entry in entries { cross(stop, entry.is_intersecting) }
    }, root_margin: "-50% 0px -50% 0px").observe(trigger)
  }

  fn cross(stop: Stop, is_on_line: Bool) {
    @on_line.retain(other => other != stop)
    if is_on_line { @on_line.push(stop) }
    if @on_line.last() is some(latest) { arrive(latest) }
  }

  // The reader's own choice of cures lasts until they get to another stop.
  fn arrive(stop: Stop) {
    if stop == @current { return }
    @current = stop
    @chosen = cures_at(stop)
  }

  <Gauge on.measure={@has_room = value}/>
  <div class="tour" class.stacked={not @has_room}>
    if @has_room {
      <div class="pinned"><Checkup id="checkup" chosen={edit @chosen}/></div>
    }
    <div class="stops">
      for stop in Stop.all {
        <section class="stop stop-{stop.name}" class.current={stop == @current}>
          <div class="trigger" on.mount={watch(element, stop)}></div>
          <Passage stop={stop}/>
        </section>
        if not @has_room { <CheckupAt stop={stop}/> }
      }
    </div>
  </div>
}

view CheckupAt(stop: Stop) {
  var chosen = cures_at(stop)

  <Checkup id="checkup-{stop.name}" chosen={edit @chosen}/>
}
