import ./sand { Strip }

fn one_morsel() -> Morsel {
  var strip = Strip()
  strip.tick(1)
  strip.wash_in(0)
  strip.tick(0)
  strip.probe(0) else panic("the morsel was just uncovered")
}

fn ticks_until_spent(edit energy: Energy, effort: Effort) -> Int {
  var ticks = 0
  while energy.spend(effort) { ticks += 1 }
  ticks
}

test "a meal pays for 900 ticks of running, or 450 of flying" {
  var energy = Energy(0)
  energy.eat(one_morsel())
  expect ticks_until_spent(edit energy, :running) == 900
  energy.eat(one_morsel())
  expect ticks_until_spent(edit energy, :flying) == 450
}

test "a bird that's too tired to fly can still run a little" {
  var energy = Energy(1)
  expect energy.spend(:running)
  expect ticks_until_spent(edit energy, :flying) == 449
  expect ticks_until_spent(edit energy, :running) == 1
}

expect Energy(9).has_room_for_meal() and not Energy(10).has_room_for_meal()
