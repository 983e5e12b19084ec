import /site/src/rules/energy { Energy }
import /site/src/rules/plan { Plan }
import ./bird { Activity }

// A bird that has seen two waves, and is standing where the second has just turned.
fn after_two_waves(seed: Int, energy: Int, activity: Activity) -> (Bird, Waterline) {
  var bird = Bird { ..Bird(seed, 100), at: vec2(100, 40), activity, energy: Energy(10) }
  var water = Waterline()
  while bird.energy.left > energy { _ = bird.energy.spend(:running) }
  for now in 1..=961 {
    water.tick(if now % 480 == 0 { 400 } else { 0 })
    bird.memory.watch(water)
  }

  expect bird.memory.plan
    == Plan { due: 1440, reach: 400, doubt: 0, deepest: 47, refuge: 420, back_by: 1384 }
  (bird, water)
}

// No water comes, and no neighbor pushes, so only its plan can bring it back.
test "a lone bird stays above its plan's limit, and is at its refuge on time" {
  (energy, activity) =
    each((5000, Activity.waiting), (950, :waiting), (400, :waiting), (9000, :resting))
  for seed in 0..40 {
    var (bird, water) = after_two_waves(seed, energy, activity)
    var strips = List.filled(200, Strip())
    while water.now < 1700 {
      water.tick(0)
      bird.count_tick()
      tick(edit bird, water, edit strips, 100, Vec2.zero())
      limit = (420 - 3 * (1384 - water.now)).clamp(47, 420)
      expect bird.at.y * 10 > F32(limit - 5)
    }
  }
}

fn lowest_reached(energy: Int) -> F32 {
  var (bird, water) = after_two_waves(1, energy, :waiting)
  var strips = List.filled(200, Strip()), lowest = bird.at.y
  bird.shyness = 0
  while water.now < 1384 {
    water.tick(0)
    bird.count_tick()
    tick(edit bird, water, edit strips, 100, Vec2.zero())
    lowest = min(lowest, bird.at.y)
  }

  expect bird.at.y > 40
  lowest
}

test "a strong bird goes as deep as its plan allows, and a tired one only as far as it can walk back" {
  expect 4.2 < lowest_reached(5000) < 5.2
  expect 21 < lowest_reached(800) < 26
  expect 29 < lowest_reached(0) < 34
}

test "a bird with no plan stays up the beach" {
  var bird = Bird(each(0..10), 100), strips = List.filled(200, Strip())
  for _ in 0..600 {
    bird.count_tick()
    tick(edit bird, Waterline(), edit strips, 100, Vec2.zero())
    expect bird.at.y > 53.5
  }
}
