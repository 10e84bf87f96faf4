// The proof that a flight keeps to its jump's gravity, though each update rounds.
part of flight

// Between any two of a flight's states, her climb falls by what gravity gives, to within 1 mm/s.
// The first state counts as having the jump's speed.
pub proof fn climb_follows_gravity(jump: Jump, cures: [Cure], pacing: Pacing, from: Int, to: Int) {
  require jump.gravity > 0 and jump.scene().is_standing(jump.scene().start)

  claim if fly(jump, cures, pacing) returns flight {
    if is_free_flight(flight.run.states, jump, from, to) {
      (one, other) = (flight.run.states[from], flight.run.states[to])
      fall = (if from == 0 { jump.jump_speed } else { one.climb }) - other.climb
      (fall * speed_per_tick - jump.gravity * (other.time - one.time)).abs() < speed_per_tick
    }
  }

  if fly(jump, cures, pacing) returns flight {
    if is_free_flight(flight.run.states, jump, from, to) {
      losses_add_up(flight.run.states, jump, from, to)
    }
  }
}

// She left the floor, and didn't hit her head between these two states.
spec fn is_free_flight(states: [State], jump: Jump, from: Int, to: Int) -> Bool {
  0 <= from < to < states.size
    and states[1].climb > 0
    and every n in from..to { not jump.scene().is_under_ceiling(states[n].at) }
}

proof fn losses_add_up(states: [State], jump: Jump, from: Int, to: Int) {
  require is_in_flight(states, jump) and is_free_flight(states, jump, from, to)
  require jump.scene().is_standing(jump.scene().start)
  claim (if from == 0 { jump.jump_speed } else { states[from].climb }) - states[to].climb
    == jump.gravity * states[to].time / speed_per_tick
      - jump.gravity * states[from].time / speed_per_tick

  if from < to - 1 { losses_add_up(states, jump, from, to - 1) }
}
