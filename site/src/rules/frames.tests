const tens = Frames.steady(100, 600)

test "a steady rate is cut to the tick, without drifting" {
  expect Frames.steady(60, 500).boundaries == [0, 166, 333, 500]
  expect Frames.steady(60, 400).lengths() == [166, 167, 67]
  expect Frames.steady(144, second).count() == 144
  expect Frames.steady(1, 500).inner().is_empty()
}

test "a short drag trades time between two frames" {
  expect tens.dragged(200, 250).boundaries == [0, 100, 250, 300, 400, 500, 600]
  expect tens.dragged(200, 200) == tens
}

test "a long drag swallows the boundaries that it passes, in either direction" {
  expect tens.dragged(200, 450).boundaries == [0, 100, 450, 500, 600]
  expect tens.dragged(400, 150).boundaries == [0, 100, 150, 500, 600]
}

test "a boundary that would leave a sliver of a frame is swallowed too" {
  expect tens.dragged(200, 270).boundaries == [0, 100, 270, 400, 500, 600]
  expect tens.dragged(200, 130).boundaries == [0, 130, 300, 400, 500, 600]
}

test "no drags leave a frame too short, or change the total" (drags: List<(u8, i16)>) {
  var frames = tens
  for (choice, wanted) in drags {
    inner = frames.inner()
    frames = frames.dragged(inner[Int(choice) % inner.size], frames.within_reach(wanted))
  }

  expect frames.lengths().sum() == 600
  expect frames.lengths().all(length => length >= shortest_frame)
}

test "the nearest boundary is never the first or the last" {
  expect [-50, 149, 151, 900].map(time => tens.nearest(time)) == [100, 100, 200, 500]
}

test "a stutter is the longest frame, and lowers the average rate" {
  stuttered = tens.dragged(200, 450)
  expect stuttered.longest() == 1 and tens.longest() == 0
  expect stuttered.average_rate() == 67 and tens.average_rate() == 100
}
