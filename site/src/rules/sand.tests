fn flooded_with_morsel_at(row: Row) -> Strip {
  var strip = Strip()
  strip.tick(row + 1)
  strip.wash_in(row)
  strip
}

test "a morsel is out of reach under water, and is taken once when the water leaves" {
  var strip = flooded_with_morsel_at(7)
  expect strip.probe(7) is none
  strip.tick(7)
  expect strip.probe(7) is not none
  expect strip.probe(7) is none
  expect (strip.washed_in, strip.taken) == (1, 1)
}

test "a morsel is safe once the sand has drained, until another wave uncovers it" {
  var strip = flooded_with_morsel_at(7)
  for _ in 0..130 { strip.tick(0) }
  expect strip.offers_morsel(7)
  strip.tick(0)
  expect strip.probe(7) is none

  strip.tick(7)
  strip.tick(0)
  expect strip.probe(7) is none

  strip.tick(8)
  strip.tick(0)
  expect strip.probe(7) is not none
}

test "the sea leaves nothing where it hasn't reached" {
  var strip = Strip()
  strip.tick(7)
  strip.wash_in(7)
  expect strip.washed_in == 0
}

test "a morsel that's tossed on dry sand waits for a wave, and is then taken once" {
  var strip = Strip()
  strip.toss_in(7)
  expect strip.probe(7) is none
  strip.tick(8)
  strip.wash_in(7)
  expect strip.probe(7) is none and strip.is_tossed[7]
  strip.tick(0)
  expect strip.probe(7) is not none
  expect strip.probe(7) is none
  expect (strip.washed_in, strip.tossed_in, strip.taken) == (0, 1, 1)

  // The next one there is the sea's.
  strip.tick(8)
  strip.wash_in(7)
  expect strip.has_morsel[7] and not strip.is_tossed[7]
}
