// A designer's case as figure 9 has it. Choosing another try flies only that one again.
import ./cures { Cure }
import ./flight { Flight }
import ./link { Link }
import ./numbers as entered { Numbers }
import ./tries { Verdict }
import ./units { Time }

// The numbers, the switches, and how each try goes under them.
pub type Case {
  pub readonly numbers: Numbers,
  pub readonly chosen: List<Cure>,
  pub readonly tried: List<Verdict>,
}

pub fn Case.new(numbers: Numbers, chosen: [Cure]) -> Case {
  Case { numbers, chosen, tried: tries.verdicts(numbers, chosen) }
}

// A case with one of its tries on show. `shown` counts from 0, and `fragment` is the link to both.
pub type Showing {
  pub readonly case: Case,
  pub readonly shown: Int,
  pub readonly flight: Flight,
  pub readonly fragment: Text,
}

// `picked` is none unless the reader has chosen a try.
pub fn Case.showing(self, picked: Int?) -> Showing {
  shown = picked else tries.first_to_show(@tried)
  flight = tries.fly_try(@numbers, @chosen, shown)
  fragment = Link { numbers: @numbers, chosen: @chosen, shown }.fragment()
  Showing { case: self, shown, flight, fragment }
}

// With fixed steps, even 0 is worth saying. Without them, it's only the cap that can drop time.
pub fn Showing.dropped_to_mention(self) -> Time? {
  if @case.chosen.has(:fixed_steps) or @flight.dropped > 0 { @flight.dropped } else { none }
}
