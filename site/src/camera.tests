test "zooming keeps a place under the pointer" {
  var camera = Camera { aspect: 2 }
  spot = vec2(0.25, 0.75)
  expect camera.place_under(spot) == vec2(50, 49)
  camera.move(spot, spot, 4)
  expect camera.place_under(spot) == vec2(50, 49) and camera.shown().size == vec2(50, 25)
}

test "no window and no gesture shows anything beyond the beach" (
  width: u8,
  moves: List<(i8, i8, u8)>,
) {
  var camera = Camera { aspect: (F32(width) + 1) / 40 }
  for (x, y, scale) in moves {
    camera.move(vec2(0.5, 0.5), vec2(F32(x), F32(y)) / 50, F32(scale) / 50)
  }

  (first, last) = (camera.place_under(vec2(0, 0)), camera.place_under(vec2(1, 1)))
  expect first.x >= 0 and first.y >= -32 and last.x < 200.001 and last.y < 80.001
}
