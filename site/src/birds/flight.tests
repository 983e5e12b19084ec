import shading { vec2 }
import /site/src/rules/energy { Energy }

test "a bird with no energy glides down, and can't take off again even from the water" {
  var bird = Bird { ..Bird(1, 100), activity: :flying, height: 6, energy: Energy(0) }
  var water = Waterline()
  water.tick(800)
  tick(edit bird, water, Party(100))
  expect bird.activity == :gliding and bird.height < 6
  for _ in 0..60 {
    if bird.is_airborne() { tick(edit bird, water, Party(100)) }
  }

  expect bird.height == 0 and not should_take_off(bird, water, Party(100))
  expect should_take_off(Bird { ..bird, energy: Energy(1) }, water, Party(100))
}

test "each tick of a glide is lower and shorter than the last, down to the landing" {
  velocity = each(vec2(62, 0), vec2(-30, 45), vec2(0, -4))
  var bird = Bird { ..Bird(1, 100), activity: :flying, height: 12, velocity, energy: Energy(0) }
  var last_step = velocity.length() / 60
  while bird.is_airborne() {
    before = bird
    tick(edit bird, Waterline(), Party(100))
    step = (bird.at - before.at).length()
    expect step < last_step and bird.height < before.height
    expect bird.velocity.length() < before.velocity.length()
    last_step = step
  }
}

// It expects a wave of 400 centimeters at tick 1440. Its refuge is at 420, and until tick 1259 it
// thinks that it's safe as low as 47. The water has been gone for 200 ticks.
fn between_waves() -> (Bird, Waterline) {
  var bird = Bird(1, 100), water = Waterline()
  for now in 1..=1160 {
    water.tick(if now % 480 == 0 { 400 } else { 0 })
    bird.memory.watch(water)
  }

  (bird, water)
}

test "a bird flies from an early wave that's near, but from one that's on time only at its feet" {
  (ticks_later, y, takes_off) =
    each((0, 28.5, true), (0, 29.5, false), (250, 20.5, false), (250, 20.2, true))
  var (bird, water) = between_waves()
  for _ in 0..ticks_later { water.tick(0) }
  water.tick(200)
  bird.at.y = F32(y)
  expect should_take_off(bird, water, Party(100)) == takes_off
}

test "a bird lands at its refuge, though the sand below is bare" {
  var (bird, water) = between_waves()
  bird = Bird { ..bird, at: vec2(100, 5), activity: :flying, height: 6, shyness: 0 }
  while bird.is_airborne() {
    bird.count_tick()
    tick(edit bird, water, Party(100))
  }

  expect 41.5 < bird.at.y < 42.5
}

test "a bird that glides past the end of the beach walks back, and doesn't jump" {
  var bird = Bird { ..Bird(1, 100), activity: :flying, height: 8, energy: Energy(0) }
  (bird.at, bird.velocity) = (vec2(5, 50), vec2(-15, 0))
  while bird.is_airborne() { tick(edit bird, Waterline(), Party(100)) }

  expect bird.at.x < -1
  for _ in 0..120 {
    before = bird.at
    bird.stride(vec2(3, 0))
    expect (bird.at - before).length() * 60 < 3.01
  }

  expect bird.at.x > 1
}

type LowEnergy = Int where 200 <= it < 3600
type Along = Int where 82 <= it <= 118
type Up = Int where 5 <= it <= 70

test "while its party wheels, a bird that's low on energy makes only a short hop to its refuge" (
  seed: u16,
  energy: LowEnergy,
  x: Along,
  y: Up,
) {
  var (watcher, water) = between_waves()
  var bird = Bird { ..Bird(seed, 100), memory: watcher.memory, energy: Energy(4) }
  (bird.at, bird.activity) = (vec2(F32(x), F32(y)), :flying)
  while bird.energy.left > energy { _ = bird.energy.spend(:running) }

  var party = Party(100)
  for _ in 0..350 { party.hear_takeoff() }
  while bird.is_airborne() {
    party.tick(water.now)
    bird.count_tick()
    tick(edit bird, water, party)
  }

  expect energy - bird.energy.left <= 300
  expect bird.at.y > 40
}
