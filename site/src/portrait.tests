import shading { vec2 }

test "a tap picks the nearest bird within 50 cm, by where it's drawn" {
  birds = [
    Bird { ..Bird(1, 100), at: vec2(50, 40) },
    Bird { ..Bird(2, 100), at: vec2(53, 40) },
    Bird { ..Bird(3, 100), at: vec2(100, 20), height: 10, activity: :flying },
  ]

  expect tapped_bird(birds, vec2(51.4, 39.4)) == 0 and tapped_bird(birds, vec2(51.6, 39.4)) == 1
  expect tapped_bird(birds, vec2(57.9, 39.4)) == 1 and tapped_bird(birds, vec2(58.1, 39.4)) is none
  expect tapped_bird(birds, vec2(100, 10)) == 2 and tapped_bird(birds, vec2(100, 20)) is none
  expect tapped_bird([], vec2(50, 40)) is none
}
