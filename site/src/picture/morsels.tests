test "a tossed morsel shows on dry and draining sand, and never as one of the sea's" {
  var strips = [Strip()]
  strips[0].toss_in(30)
  for (flood, shown) in [(0, 1), (30, 1), (31, 0), (30, 1), (0, 1)] {
    strips[0].tick(flood)
    expect tossed(strips).size == shown and glimpses(strips).is_empty()
    expect tossed(strips).all(at => 0 < at.x < 1 and 30 < at.y < 31)
  }

  expect strips[0].probe(30) is not none and tossed(strips).is_empty()
  strips[0].tick(31)
  strips[0].wash_in(30)
  strips[0].tick(0)
  expect tossed(strips).is_empty() and glimpses(strips).size == 1
}

test "the resting sea hides a tossed morsel in a bay, and not one on a bank" {
  var strips = List.filled(200, Strip())
  for strip in [113, 153] { strips[strip].toss_in(0) }
  expect tossed(strips).map(at => at.x.floor()) == [113]
}
