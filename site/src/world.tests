fn run(edit world: World, ticks: Int) {
  for _ in 0..ticks { world.tick() }
}

fn meals(world: World) -> Int { world.flock.birds.sum(bird => Int(bird.energy.meals)) }

test "in a regular surf, birds chase the backwash far down and keep their feet dry" {
  var world = World(1), most_near_the_sea = 0
  for _ in 0..1900 {
    world.tick()
    most_near_the_sea = max(most_near_the_sea, world.flock.birds.count(bird => bird.at.y < 25))
    for bird in world.flock.birds {
      expect bird.at.y * 10 > F32(world.beach.waterlines[bird.at.x.to_int_clamped()].level)
    }
  }

  expect most_near_the_sea > 700
}

test "the birds' meals are exactly the morsels that left the sand" {
  var world = World(1)
  (meals_before, taken_before) = (meals(world), world.beach.morsels_taken())
  run(edit world, 1000)
  expect meals(world) - meals_before == world.beach.morsels_taken() - taken_before
  expect meals(world) - meals_before > 1500
}
