import /site/src/rules/energy { Energy }

test "a bird with no energy glides down, and can't take off again even from the water" {
  var bird = Bird { ..Bird(1, 100), activity: :flying, height: 6, energy: Energy(0) }
  var water = Waterline()
  water.tick(800)
  tick(edit bird, water, Party(100))
  expect bird.activity == :gliding and bird.height < 6
  for _ in 0..60 {
    if bird.is_airborne() { tick(edit bird, water, Party(100)) }
  }

  expect bird.height == 0 and not should_take_off(bird, water, Party(100))
  expect should_take_off(Bird { ..bird, energy: Energy(1) }, water, Party(100))
}
