// Figure 9 checks a designer's own jump on a player's machine, and says which cures to ask for.
import ../parts/case_address { case_address }
import ../parts/copy_link { CopyLink }
import ../parts/cure_switches { CureSwitches }
import ../parts/figure { Figure }
import ../parts/number_fields { NumberFields }
import ../parts/playback { Transport, playback }
import ../parts/readout { Readout, Readouts }
import ../parts/try_row { TryRow }
import ../parts/words { Tone, tone_of }
import ../rules/case { Case }
import ../rules/cures { Cure, stepping }
import ../rules/link { Link }
import ../rules/machines { fastest_rate }
import ../rules/numbers as entered { Entries, Numbers }
import ../rules/tries { Advice }
import ../rules/units { millisecond }
import ./try_picture { TryPicture }

pub view OwnJump() {
  var entries: Entries = entered.first_entries()
  var chosen: List<Cure> = []

  // This is none until the reader chooses a try, and again after any change to the case.
  var picked: Int? = none
  var is_link_bad = false

  // These are none while an entry is refused, and then there's nothing to play.
  live numbers = Numbers.read(@entries)
  live case = @numbers.map(numbers => Case(numbers, @chosen))
  live showing = @case?.showing(@picked)
  live end = @showing?.flight.duration() else 0
  live clock = playback(@end, 3)

  // Tries differ in length. A playback that's paused at the end of one shows the end of the next.
  var previous_end = 0
  task keep_at_end {
    restart on @end

    if not @clock.is_playing and @clock.now >= @previous_end { @clock.seek(@end) }
    @previous_end = @end
  }

  live address = case_address(@showing?.fragment, on.open: open(value))

  fn start_afresh() {
    @picked = none
    @is_link_bad = false
    @address.note_change()
  }

  fn open(found: Link?) {
    @entries = found?.numbers.entries() else entered.first_entries()
    @chosen = found?.chosen else []
    @picked = found?.shown
    @is_link_bad = found is none
  }

  <Figure
    id="own"
    number={9}
    title="Check your own jump"
    hint="Type your numbers, and the player’s."
    clock={@clock}
  >
    if @is_link_bad {
      <p class="unread" role="alert">
        "That link couldn't be read, so this is the essay’s own jump."
      </p>
    }
    <div class="bench">
      <div class="case" on.input={start_afresh()}>
        <NumberFields entries={edit @entries}/>
        <CureSwitches chosen={edit @chosen}/>
      </div>
      if @showing is some(showing) {
        <div class="findings">
          <TryPicture
            jump={showing.case.numbers.jump()}
            run={showing.flight.run}
            long_frame={showing.shown}
            time={@clock.now}
          />
          <Transport clock={@clock}/>
          <TryRow
            tried={showing.case.tried}
            shown={showing.shown}
            on.choose={@picked = value}
            on.commit={@address.note_change()}
          >
            if showing.dropped_to_mention() is some(dropped) {
              <span class="dropped">"Drops {words.milliseconds(dropped)}"</span>
            }
          </TryRow>
          <Totals case={showing.case}/>
        </div>
        <div class="conclusion">
          <Recommendation numbers={showing.case.numbers}/>
          <CopyLink fragment={showing.fragment}/>
        </div>
      } else {
        <p class="blank">"The results will be back when every number is in its range."</p>
      }
    </div>
  </Figure>
}

view Totals(case: Case) {
  live rate = case.numbers.rate()
  live steady = tries.steady_outcome(case.numbers, case.chosen, @rate)
  live count = case.tried.size
  live landings = case.tried.count(verdict => verdict.outcome == :landed)
  live lowest = tries.lowest_sure_rate(case.numbers, case.chosen)

  <Readouts>
    <Readout label="At a steady {@rate} fps" text={@steady.label} tone={tone_of(@steady)}/>
    <Readout
      label="With the long frame"
      text="Lands in {@landings} of {@count.with_noun("try", "tries")}"
      tone={if @landings == @count { :good } else if @landings > 0 { :warn } else { :bad }}
    />
    if @lowest is some(lowest) {
      <Readout
        label="On other machines"
        text="Lands at every steady rate from {lowest} to {fastest_rate} fps"
      />
    } else {
      <Readout label="On other machines" text="Doesn't land at a steady {fastest_rate} fps"/>
    }
  </Readouts>
}

view Recommendation(numbers: Numbers) {
  live advice = tries.advise(numbers)

  <div class="advice">
    <p class="verdict tone-{tone_of_advice(@advice).name}" role="status">{@advice.label}</p>
    <small>
      "The advice ignores the switches. Only this one long frame is tried, once in each jump. "
      "Fixed steps here are {stepping.step / millisecond} ms, and another step may get another answer."
    </small>
  </div>
}

table tone_of_advice(advice: Advice) -> Tone {
  :no_cure => :good
  :retune  => :bad
  _        => :warn
}
