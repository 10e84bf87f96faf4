// Figure 5 shows all four problems at once, under whichever cures are on.
import browser
import ../parts/cure_switches { CureSwitches }
import ../parts/figure { Figure }
import ../parts/lanes { Lanes }
import ../parts/playback { Transport, playback }
import ../parts/scenery { Pip, Solids, across }
import ../parts/words { Tone }
import ../rules/cures { Cure, Problem, Status }
import ../rules/essay
import ../rules/game_loop { Run }
import ../rules/machines { Machine, Trial }
import ../rules/physics { Scene }
import ../rules/slide
import ../rules/units { Time }
import ./jump_scene { Jumps }

pub view Checkup(id: HtmlName, edit chosen: List<Cure>) {
  live clock = playback(essay.jump_duration, 4)

  <Figure
    id={id}
    number={5}
    title="Which cure is for what"
    hint="Scroll on, or flip the switches."
    clock={@clock}
  >
    <CureSwitches chosen={edit @chosen}/>
    <div class="panels">
      for problem in Problem.all {
        <Panel problem={problem} chosen={@chosen} time={@clock.now}/>
      }
    </div>
    <Transport clock={@clock}/>
  </Figure>
}

// The tour measures these to see whether the figure fits. The classes `panel` and `panels` are also
// named in tour.css and the project's test/tour.mjs, so rename them there too.
pub fn panels_in(parent: Element) -> List<Element> { parent.query_selector_all(".panel") }

view Panel(problem: Problem, chosen: [Cure], time: Time) {
  live scene = problem.scene()
  live trials = problem.trials(chosen)
  live status = problem.status(chosen)
  live finding = describe(problem, @trials)

  <div class="panel problem-{problem.name} tone-{tone_of(@status).name}">
    <div class="heading">
      <b>{problem.label}</b><span class="outcome">{status_text(@status)}</span>
    </div>
    match problem {
      :jump => <Jumps trials={@trials} time={time}/>
      :friction => <Lanes
        label="Four slides"
        scene={@scene}
        trials={@trials}
        time={time}
        width={730}
      />
      :wall => <Lanes
        label="Four dashes at a wall"
        scene={@scene}
        trials={@trials}
        time={time}
        width={730}
      />
      :judder => <Moves scene={@scene} run={@trials[Int(Machine.desk)].run} time={time}/>
    }
    <p class="finding">{@finding}</p>
  </div>
}

table tone_of(status: Status) -> Tone {
  :broken            => :bad
  :side_effect       => :warn
  :cured(_) or :fine => :good
}

fn status_text(status: Status) -> Text {
  match status {
    :broken => "Broken"
    :side_effect => "New problem"
    :cured(cure) => "Cured by {cure.label.lower_ascii()}"
    :fine => "Fine"
  }
}

fn describe(problem: Problem, trials: [Trial]) -> Text {
  size = problem.size(trials)
  desk = trials[Int(Machine.desk)].run
  match (problem, size) {
    (:jump, 0) => "All four peak at {words.meters(desk.peak())}."
    (:jump, _) => "Their peaks are {words.centimeters(size)} apart."
    (:friction, 0) => "All four slide {words.meters(slide.distance(desk))}."
    (:friction, _) => "They stop {words.meters(size)} apart."
    (:wall, 0) => "All four are stopped."
    (:wall, _) => "{size} of {trials.size} go through."
    (:judder, 0) => "Every frame moves her."
    (:judder, _) => "{size} of {cures.drawn_moves(desk).size} frames stand still."
  }
}

// A steady run on the designer's desk, over a bar for how far each frame moved the picture.
view Moves(scene: Scene, run: Run, time: Time) {
  live moves = cures.drawn_moves(run)

  // Frame i moves her from picture i to the next, so its bar is lit while that next one is showing.
  live picture_on_screen = run.pictures.count(picture => picture.time <= time) - 1
  live latest_frame = @picture_on_screen - 1
  live current = @latest_frame - cures.frames_to_warm_up

  <svg
    class="drawing machine-desk"
    viewBox="-25 -80 770 312"
    role="img"
    aria-label="How far each frame moves Pip"
  >
    <Solids solids={scene.solids}/>
    <Pip scene={scene} run={run} time={time}/>
    <text y="52">"Distance "<tspan class="spare">"drawn in "</tspan>"each frame, at 60 fps"</text>
    for i, move in @moves key i {
      height = max(5.0, 11.0 * across(move))
      <rect
        class="move"
        class.still={move == 0}
        class.current={i == @current}
        x={22 + 10 * i}
        y={215.0 - height}
        width="7"
        height={height}
      />
    }
  </svg>
}
