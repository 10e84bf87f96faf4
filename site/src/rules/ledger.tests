const stepping = Stepping { step: 20, most_steps: 3 }

fn totals(ledger: Ledger) -> (Time, Time, Time) {
  (ledger.simulated(), ledger.carried, ledger.dropped)
}

test "short frames are carried until they make a step" {
  var ledger = Ledger(stepping)
  expect ledger.enter(7) == 0 and ledger.enter(7) == 0 and totals(ledger) == (0, 14, 0)
  expect ledger.enter(7) == 1 and totals(ledger) == (20, 1, 0)
}

test "a frame that just fits the limit drops nothing, and one tick more drops a step" {
  var fits = Ledger(stepping), over = Ledger(stepping)
  expect fits.enter(79) == 3 and totals(fits) == (60, 19, 0)
  expect over.enter(80) == 3 and totals(over) == (60, 0, 20)
}

test "the books agree with handing out the time a tick at a time" (frames: List<u8>) {
  var ledger = Ledger(stepping), simulated = 0, carried = 0, dropped = 0
  for frame in frames {
    var steps = 0
    for _ in 0..Int(frame) {
      carried += 1
      if carried < 20 { continue }
      carried = 0
      if steps < 3 { steps += 1 } else { dropped += 20 }
    }

    simulated += 20 * steps
    expect ledger.enter(frame) == steps
    expect totals(ledger) == (simulated, carried, dropped)
  }
}
