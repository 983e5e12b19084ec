import shading { vec2 }
import /site/src/rules/energy { Energy }

test "a bird with no energy glides down, and can't take off again even from the water" {
  var bird = Bird { ..Bird(1, 100), activity: :flying, height: 6, energy: Energy(0) }
  var water = Waterline()
  water.tick(800)
  tick(edit bird, water, Party(100))
  expect bird.activity == :gliding and bird.height < 6
  for _ in 0..60 {
    if bird.is_airborne() { tick(edit bird, water, Party(100)) }
  }

  expect bird.height == 0 and not should_take_off(bird, water, Party(100))
  expect should_take_off(Bird { ..bird, energy: Energy(1) }, water, Party(100))
}

test "each tick of a glide is lower and shorter than the last, down to the landing" {
  velocity = each(vec2(62, 0), vec2(-30, 45), vec2(0, -4))
  var bird = Bird { ..Bird(1, 100), activity: :flying, height: 12, velocity, energy: Energy(0) }
  var last_step = velocity.length() / 60
  while bird.is_airborne() {
    before = bird
    tick(edit bird, Waterline(), Party(100))
    step = (bird.at - before.at).length()
    expect step < last_step and bird.height < before.height
    expect bird.velocity.length() < before.velocity.length()
    last_step = step
  }
}
