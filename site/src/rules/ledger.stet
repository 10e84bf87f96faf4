// The books of a game loop with fixed steps, which say where all of the elapsed time has gone.
import ./units { Time }

// A frame runs at most `most_steps`, so that a slow machine can't fall ever further behind.
pub data Stepping { step: Time, most_steps: Int } where step > 0 and most_steps > 0

pub type Ledger {
  pub readonly stepping: Stepping,
  pub readonly elapsed: Time = 0,
  pub readonly steps: Int = 0,
  pub readonly carried: Time = 0,
  pub readonly dropped: Time = 0,
}
  // Every tick has been simulated, is being carried over or was dropped.
  claim @elapsed == @steps * @stepping.step + @carried + @dropped
  // The sum can't be made to balance by borrowing time, or by carrying a step that's due.
  claim @steps >= 0 and @dropped >= 0 and 0 <= @carried < @stepping.step
  // Only whole steps are dropped, so what's carried depends on the clock alone.
  claim @dropped % @stepping.step == 0 and @carried == @elapsed % @stepping.step

// How many steps a frame runs: one for each that ends during it by the clock, up to the limit.
pub spec fn steps_between(stepping: Stepping, from: Time, to: Time) -> Int {
  min(to / stepping.step - from / stepping.step, stepping.most_steps)
}

pub fn Ledger.new(stepping: Stepping) -> Ledger { Ledger { stepping } }

pub fn Ledger.simulated(self) -> Time {
  claim result + @carried + @dropped == @elapsed

  @steps * @stepping.step
}

// Enters a frame in the books, and returns how many steps it has to run.
pub fn Ledger.enter(edit self, frame: Time) -> Int {
  require frame >= 0
  claim @elapsed == old @elapsed + frame and @stepping == old @stepping
  claim @steps == old @steps + result and 0 <= result <= @stepping.most_steps
  claim result == steps_between(@stepping, old @elapsed, @elapsed)

  // Time is dropped only by a frame that has run all the steps it may, and it never comes back.
  claim @dropped == old @dropped
    or (result == @stepping.most_steps and @dropped >= old @dropped + @stepping.step)

  available = @carried + frame
  due = available / @stepping.step
  taken = min(due, @stepping.most_steps)
  @elapsed += frame
  @steps += taken
  @carried = available % @stepping.step
  @dropped += (due - taken) * @stepping.step
  taken
}
