// The two game loops that the essay compares. Each plays a scene through on one machine's frames.
import ./frames { Frames }
import ./geometry { Point }
import ./ledger { Ledger, Stepping, steps_between }
import ./physics { Check, Scene, State }
import ./units { Length, Time }

// Where the character is drawn, from the frame boundary at `time` until the next one.
pub data Picture { time: Time, at: Point, updates: Int }

// `states[n]` is the game after n updates, and `pictures[i]` is drawn at boundary i.
pub type Run { pub readonly states: List<State>, pub readonly pictures: List<Picture> }
  claim @pictures.size > 0 and @pictures[0].time == 0
  claim every later in 0..@pictures.size {
    every earlier in 0..later { @pictures[earlier].time < @pictures[later].time }
  }

pub fn Run.new(take states: List<State>, take pictures: List<Picture>) -> Run {
  proved require pictures.size > 0 and pictures[0].time == 0
  proved require every later in 0..pictures.size {
    every earlier in 0..later { pictures[earlier].time < pictures[later].time }
  }

  Run { states, pictures }
}

// A run with fixed steps also has its books, as they stood at each boundary.
pub type FixedRun { pub readonly run: Run, pub readonly ledgers: List<Ledger> }
  claim @ledgers.size == @run.pictures.size
  claim every i, ledger in @ledgers {
    ledger.elapsed == @run.pictures[i].time
      and ledger.steps == @run.pictures[i].updates
      and ledger.stepping == @ledgers[0].stepping
  }
  // Neither a step nor dropped time is ever taken back.
  claim every i in 1..@ledgers.size {
    @ledgers[i - 1].steps <= @ledgers[i].steps and @ledgers[i - 1].dropped <= @ledgers[i].dropped
  }

// A run's flags are on just the solids that its moves went through. If it starts outside the solids
// then it never stops inside one, and with swept checks it goes through none.
pub spec fn is_flagged_truly(states: [State], scene: Scene, check: Check) -> Bool {
  states.size >= 1
    and states[0].skips.is_empty()
    and every n in 1..states.size { scene.flags_match(states[n - 1].at, states[n]) }
    and (not scene.is_clear(scene.start) or every state in states {
      scene.is_clear(state.at) and (check == :end_point or state.skips.is_empty())
    })
}

// Each boundary has a picture of the update that ends there.
pub spec fn shows_each_update(run: Run, frames: Frames) -> Bool {
  run.pictures.size == frames.boundaries.size
    and run.states.size == frames.boundaries.size
    and every i, picture in run.pictures {
      picture.time == frames.boundaries[i]
        and picture.time == run.states[i].time
        and picture.updates == i
        and picture.at == run.states[i].at
    }
}

// Each state comes from the one before by an update that's as long as its frame. Saying that
// the update returns lets a proof about the run use what's known about updates.
pub spec fn follows_frames(states: [State], scene: Scene, frames: Frames, check: Check) -> Bool {
  states.size == frames.boundaries.size
    and states[0] == scene.first_state()
    and every frame in 0..frames.count() {
      scene.update(states[frame], frames.length(frame), check) returns _
        and states[frame + 1] == scene.update(states[frame], frames.length(frame), check)
    }
}

// One update for each frame, as long as that frame was.
pub fn run_per_frame(scene: Scene, frames: Frames, check: Check) -> Run {
  claim follows_frames(result.states, scene, frames, check)
  claim is_flagged_truly(result.states, scene, check)
  claim shows_each_update(result, frames)

  var states: List<State> = [scene.first_state()]
  for frame in 0..frames.count() {
    states.push(scene.update(states[frame], frames.length(frame), check))
  }

  pictures = List.filled_by(states.size, i => {
    Picture { time: states[i].time, at: states[i].at, updates: i }
  })

  Run { states, pictures }
}

// Each state comes from the one before by an update of exactly one step.
pub spec fn is_stepped(states: [State], scene: Scene, step: Time, check: Check) -> Bool {
  states.size >= 1
    and states[0] == scene.first_state()
    and every n in 1..states.size { states[n] == scene.update(states[n - 1], step, check) }
}

// Two runs with the same steps have the same states, as far as both of them go.
pub proof fn steps_agree(one: [State], other: [State], scene: Scene, step: Time, check: Check) {
  require is_stepped(one, scene, step, check) and is_stepped(other, scene, step, check)
  claim every n in 0..min(one.size, other.size) { one[n] == other[n] }
}

// Each boundary has a picture, which counts the steps that have been run by then.
pub spec fn is_paced(run: Run, frames: Frames, stepping: Stepping) -> Bool {
  run.pictures.size == frames.boundaries.size
    and run.pictures[0].updates == 0
    and run.pictures[frames.count()].updates == run.states.size - 1
    and every i, picture in run.pictures { picture.time == frames.boundaries[i] }
    and every i in 1..run.pictures.size {
      run.pictures[i].updates - run.pictures[i - 1].updates
        == steps_between(stepping, frames.boundaries[i - 1], frames.boundaries[i])
    }
}

// A picture is at its latest state. If it's blended, it's between that and the state before, as
// far as the game's `clock` has got into the next step.
pub spec fn is_placed(
  picture: Picture,
  clock: Time,
  states: [State],
  step: Time,
  is_blended: Bool,
) -> Bool {
  if not 0 <= picture.updates < states.size { return false }
  latest = states[picture.updates].at
  if not is_blended or picture.updates == 0 { return picture.at == latest }
  previous = states[picture.updates - 1].at
  is_part_way(picture.at.x, previous.x, latest.x, clock % step, step)
    and is_part_way(picture.at.y, previous.y, latest.y, clock % step, step)
}

// It's off by less than the smallest Length. It's never outside the two, so blending never guesses
// ahead of the simulation.
spec fn is_part_way(at: Length, from: Length, to: Length, part: Time, whole: Time) -> Bool {
  -whole < (at - from) * whole - (to - from) * part < whole and min(from, to) <= at <= max(from, to)
}

// No frame is longer than the steps that it may run.
pub spec fn keeps_up(frames: Frames, stepping: Stepping) -> Bool {
  every frame in 0..frames.count() { frames.length(frame) <= stepping.most_steps * stepping.step }
}

// Each frame runs as many whole steps as the ledger says are due, which may be none.
pub fn run_fixed(
  scene: Scene,
  frames: Frames,
  check: Check,
  stepping: Stepping,
  is_blended: Bool = false,
) -> FixedRun {
  claim is_stepped(result.run.states, scene, stepping.step, check)
  claim is_flagged_truly(result.run.states, scene, check)

  // The books have all of the frames' time, and the steps that they count were really run.
  claim result.ledgers.size == frames.boundaries.size
  claim every i, ledger in result.ledgers {
    ledger.elapsed == frames.boundaries[i] and ledger.stepping == stepping
  }

  claim result.run.states.size == result.ledgers[frames.count()].steps + 1

  // A machine whose frames all fit within the limit loses no time.
  claim if keeps_up(frames, stepping) {
    result.run.states.size == frames.duration() / stepping.step + 1
  }

  // What's drawn agrees with the books and the states.
  claim is_paced(result.run, frames, stepping)
  claim every picture in result.run.pictures {
    is_placed(picture, picture.time, result.run.states, stepping.step, is_blended)
  }

  var ledger = Ledger(stepping)
  var states: List<State> = [scene.first_state()]
  var ledgers: List<Ledger> = [ledger]
  for frame in 0..frames.count() {
    invariant ledgers.size == frame + 1 and ledgers[frame] == ledger

    // The game has run just the steps that the books count.
    invariant states.size == ledger.steps + 1
    invariant every i in 1..ledgers.size {
      ledgers[i].steps - ledgers[i - 1].steps
        == steps_between(stepping, frames.boundaries[i - 1], frames.boundaries[i])
    }

    done = ledger.steps
    due = ledger.enter(frames.length(frame))
    for n in done..done + due {
      invariant states.size == n + 1

      states.push(scene.update(states[n], stepping.step, check))
    }

    ledgers.push(ledger)
  }

  pictures = ledgers.map(books => picture_of(states, books, is_blended))
  FixedRun { run: Run { states, pictures }, ledgers }
}

// With fixed steps, the same scene and presses give exactly the same state after the same number
// of steps, whatever the frames are, however much time is dropped, and with blending or without.
pub proof fn same_state_at_any_frame_rate(
  scene: Scene,
  check: Check,
  frames: (Frames, Frames),
  steppings: (Stepping, Stepping),
  blends: (Bool, Bool),
) {
  require steppings.0.step == steppings.1.step

  claim if run_fixed(scene, frames.0, check, steppings.0, is_blended: blends.0) returns one {
    if run_fixed(scene, frames.1, check, steppings.1, is_blended: blends.1) returns other {
      every n in 0..min(one.run.states.size, other.run.states.size) {
        one.run.states[n] == other.run.states[n]
      }
    }
  }
}

pub fn picture_of(states: [State], ledger: Ledger, is_blended: Bool) -> Picture {
  claim result.time == ledger.elapsed and result.updates == ledger.steps
  claim is_placed(result, ledger.elapsed, states, ledger.stepping.step, is_blended)

  latest = states[ledger.steps].at
  previous = states[max(0, ledger.steps - 1)].at
  at = if is_blended { blend(previous, latest, ledger) } else { latest }
  Picture { time: ledger.elapsed, at, updates: ledger.steps }
}

// The time that's carried over says how far the clock has got into the next step.
fn blend(previous: Point, latest: Point, ledger: Ledger) -> Point {
  claim is_part_way(result.x, previous.x, latest.x, ledger.carried, ledger.stepping.step)
  claim is_part_way(result.y, previous.y, latest.y, ledger.carried, ledger.stepping.step)

  Point {
    x: previous.x + (latest.x - previous.x) * ledger.carried / ledger.stepping.step,
    y: previous.y + (latest.y - previous.y) * ledger.carried / ledger.stepping.step,
  }
}

// What's on the machine's screen at this time.
pub fn Run.picture_at(self, time: Time) -> Picture {
  // It's the latest picture so far, and never one from the future.
  claim @pictures.has(result) and result.time <= max(0, time)
  claim every picture in @pictures { picture.time <= result.time or picture.time > time }

  @pictures[max(0, @pictures.partition_point(picture => picture.time <= time) - 1)]
}

pub fn Run.last_state(self) -> State { @states[@states.size - 1] }

// The highest place that any update left her in.
pub fn Run.peak(self) -> Length {
  @states.map(state => state.at.y).max() else panic("a run has its first state")
}

// How many times the run went through a solid.
pub fn Run.skip_count(self) -> Int {
  claim result >= 0 and (result == 0) == @states.all(state => state.skips.is_empty())

  @states.sum(state => state.skips.size)
}

// The books as they stood after the latest frame to have finished by this time.
pub fn FixedRun.ledger_at(self, time: Time) -> Ledger {
  // They're the books of the picture that's on the screen.
  claim @ledgers.has(result)
  claim result.elapsed == @run.picture_at(time).time
    and result.steps == @run.picture_at(time).updates

  @ledgers[max(0, @ledgers.partition_point(ledger => ledger.elapsed <= time) - 1)]
}

pub type Fate = simulated | dropped

// How many whole steps the clock has got through.
spec fn whole_steps(ledger: Ledger) -> Int {
  claim result == ledger.steps + ledger.dropped / ledger.stepping.step

  ledger.elapsed / ledger.stepping.step
}

// Up to the ledger's boundary, the fates add up to what it says.
spec fn adds_up_to(fates: [Fate], ledger: Ledger) -> Bool {
  if whole_steps(ledger) > fates.size { return false }
  so_far = fates[..whole_steps(ledger)]
  so_far.count(fate => fate == :simulated) == ledger.steps
    and so_far.count(fate => fate == :dropped) == ledger.dropped / ledger.stepping.step
}

// Of the steps that end in a frame, it's the first that are simulated.
spec fn simulates_first(fates: [Fate], before: Ledger, after: Ledger) -> Bool {
  whole_steps(after) <= fates.size and every n in whole_steps(before)..whole_steps(after) {
    (fates[n] == :simulated) == (n - whole_steps(before) < after.steps - before.steps)
  }
}

// What became of each whole step of the elapsed time, in order.
pub fn FixedRun.fates(self) -> List<Fate> {
  claim result.size == whole_steps(@ledgers[@ledgers.size - 1])
  claim every ledger in @ledgers { adds_up_to(result, ledger) }
  claim every i in 1..@ledgers.size { simulates_first(result, @ledgers[i - 1], @ledgers[i]) }

  var fates = List<Fate>()
  for i in 1..@ledgers.size {
    invariant fates.size == whole_steps(@ledgers[i - 1])
    invariant every j in 0..i { adds_up_to(fates, @ledgers[j]) }
    invariant every j in 1..i { simulates_first(fates, @ledgers[j - 1], @ledgers[j]) }

    (before, after) = (@ledgers[i - 1], @ledgers[i])

    // A frame adds its own fates, and leaves the earlier frames' as they were.
    spec earlier = fates
    prove adds_up_to(earlier, before)
    prove (after.dropped - before.dropped) / after.stepping.step
      == after.dropped / after.stepping.step - before.dropped / before.stepping.step
    fates.grow_by(after.steps - before.steps, :simulated)
    fates.grow_by((after.dropped - before.dropped) / after.stepping.step, :dropped)
    prove fates[..earlier.size] == earlier
    prove fates.size == whole_steps(after)
    prove adds_up_to(fates, after)
    prove simulates_first(fates, before, after)
  }

  fates
}
