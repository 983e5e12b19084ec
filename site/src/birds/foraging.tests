import /site/src/rules/energy { Energy }
import /site/src/rules/plan { Plan }
import ./bird { Activity }

// A bird that has seen two waves, and is standing where the second has just turned.
fn after_two_waves(seed: Int, energy: Int, activity: Activity) -> (Bird, Waterline) {
  var bird = Bird { ..Bird(seed, 100), at: vec2(100, 40), activity, energy: Energy(10) }
  var water = Waterline()
  while bird.energy.left > energy { _ = bird.energy.spend(:running) }
  for now in 1..=961 {
    water.tick(if now % 480 == 0 { 400 } else { 0 })
    bird.memory.watch(water)
  }

  expect bird.memory.plan
    == Plan { due: 1440, reach: 400, doubt: 0, deepest: 47, refuge: 420, back_by: 1384 }
  (bird, water)
}

fn tick_alone(edit bird: Bird, water: Waterline, edit strips: [Strip]) {
  bird.count_tick()
  tick(edit bird, water, edit strips, 100, Vec2.zero())
}

// No water comes, and no neighbor pushes, so only its plan can bring it back.
test "a lone bird stays above its plan's limit, and is at its refuge on time" {
  (energy, activity) = each(
    (5000, Activity.waiting),
    (950, :waiting),
    (400, :waiting),
    (0, :waiting),
    (9000, :resting),
  )
  for seed in 0..40 {
    var (bird, water) = after_two_waves(seed, energy, activity)
    var strips = List.filled(200, Strip())
    while water.now < 1700 {
      water.tick(0)
      tick_alone(edit bird, water, edit strips)
      limit = (420 - 3 * (1384 - water.now)).clamp(47, 420)
      expect bird.at.y * 10 > F32(limit - 5)
    }
  }
}

type Reach = Int where 140 <= it <= 660
type Gap = Int where 90 <= it <= 2400
type LowEnergy = Int where 0 <= it <= 1200

test "whatever the surf, and whenever its energy runs out, a lone bird keeps to its plan" (
  seed: u16,
  reach: Reach,
  gap: Gap,
  energy: LowEnergy,
) {
  set_time_limit(2m)
  var bird = Bird { ..Bird(seed, 100), energy: Energy(2) }
  var water = Waterline(), strips = List.filled(200, Strip())
  left = energy / each(1, 10, 1000)
  while bird.energy.left > left { _ = bird.energy.spend(:running) }
  for now in 1..=2 * gap + 1 {
    water.tick(if now % gap == 0 { reach } else { 0 })
    bird.memory.watch(water)
  }

  plan = bird.memory.plan else panic("it has seen two waves")
  bird.at.y = F32(plan.refuge) / 10
  while water.now < plan.due {
    water.tick(0)
    tick_alone(edit bird, water, edit strips)
    expect bird.at.y * 10 > F32(plan.limit(water.now) - 5)
  }
}

fn lowest_reached(energy: Int) -> F32 {
  var (bird, water) = after_two_waves(1, energy, :waiting)
  var strips = List.filled(200, Strip()), lowest = bird.at.y
  bird.shyness = 0
  while water.now < 1384 {
    water.tick(0)
    tick_alone(edit bird, water, edit strips)
    lowest = min(lowest, bird.at.y)
  }

  expect bird.at.y > 40
  lowest
}

test "a strong bird goes as deep as its plan allows, and a tired one only as far as it can walk back" {
  expect 4.2 < lowest_reached(5000) < 5.2
  expect 4.2 < lowest_reached(800) < 5.2
  expect 29 < lowest_reached(400) < 34
  expect 29 < lowest_reached(0) < 34
}

test "a bird with no plan stays up the beach" {
  var bird = Bird(each(0..10), 100), strips = List.filled(200, Strip())
  for _ in 0..600 {
    tick_alone(edit bird, Waterline(), edit strips)
    expect bird.at.y > 53.5
  }
}

test "a bird breaks off a probe when its plan says to go" {
  (y, activity) = each((5, Activity.probing), (2, :waiting))
  var (bird, water) = after_two_waves(1, 5000, :probing)
  var strips = List.filled(200, Strip())
  (bird.at.y, bird.shyness) = (F32(y), 0)
  tick_alone(edit bird, water, edit strips)
  expect bird.activity == activity and (bird.at.y > F32(y)) == (activity != :probing)
}

test "a bird takes the morsel under its bill, and if that fills it, goes up the beach to rest" {
  (energy, is_filled) = each((7200, false), (7201, true))
  var (bird, water) = after_two_waves(1, energy, :probing)
  var strip = Strip()
  is_tossed = each(false, true)
  if is_tossed { strip.toss_in(29) }
  strip.tick(80)
  for row in 0..80 { strip.wash_in(row) }
  strip.tick(0)

  var strips = List.filled(200, strip)
  bird.was_meal_tossed = not is_tossed
  (bird.at, bird.facing) = (vec2(100.5, 30.5), vec2(0, -1))
  for _ in 0..probe_ticks / 2 { tick_alone(edit bird, water, edit strips) }

  expect bird.energy.left == energy + 900 and not strips[100].has_morsel[29]
  expect bird.was_meal_tossed == is_tossed and not strips[100].is_tossed[29]
  expect (bird.activity == :resting) == is_filled
  if not is_filled { return }
  for _ in 0..1000 { tick_alone(edit bird, water, edit strips) }

  expect bird.activity == :resting and bird.at.y > 55
}

type Hunger = Int where 0 <= it < 3600

// The two waves differ by at least 110 centimeters, so the bird has reason to doubt its plan.
test "between uneven waves, a bird that's low on energy spends none unless it has to get back" (
  seed: u16,
  reach: Reach,
  gap: Gap,
  energy: Hunger,
) {
  set_time_limit(2m)
  var bird = Bird { ..Bird(seed, 100), energy: Energy(4) }
  var water = Waterline(), strips = List.filled(200, Strip())
  while bird.energy.left > energy { _ = bird.energy.spend(:running) }
  for now in 1..=2 * gap + 1 {
    water.tick(if now == gap { 30 } else if now == 2 * gap { reach } else { 0 })
    bird.memory.watch(water)
  }

  plan = bird.memory.plan else panic("it has seen two waves")
  bird.at.y = F32(plan.refuge) / 10
  while water.now < plan.due {
    water.tick(0)
    tick_alone(edit bird, water, edit strips)
    expect bird.at.y * 10 > F32(plan.limit(water.now) - 5)
  }

  // It may need a few quick steps to catch up after a probe.
  expect energy - bird.energy.left <= 30
}
