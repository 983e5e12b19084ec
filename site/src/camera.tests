test "zooming keeps a place under the pointer" {
  var camera = Camera { aspect: 2 }
  spot = vec2(0.25, 0.75)
  expect camera.place_under(spot) == vec2(50, 49)
  camera.move(spot, spot, 4)
  expect camera.place_under(spot) == vec2(50, 49) and camera.shown().size == vec2(50, 25)
}

test "except on a phone, no window and no gesture shows anything beyond the beach" (
  width: u8,
  moves: List<(i8, i8, u8)>,
) {
  var camera = Camera { aspect: (F32(width) + 1) / 40 }
  camera.make_room(1000, 560)
  for (x, y, scale) in moves {
    camera.move(vec2(0.5, 0.5), vec2(F32(x), F32(y)) / 50, F32(scale) / 50)
  }

  (first, last) = (camera.place_under(vec2(0, 0)), camera.place_under(vec2(1, 1)))
  expect first.x >= 0 and first.y >= -32 and last.x < 200.001 and last.y < 80.001
}

fn phone() -> Camera {
  var camera = Camera { aspect: 320.0 / 568.0 }
  camera.make_room(320, 568)
  camera
}

// How many pixels down the phone's screen the top of the beach is.
fn dunes_at(camera: Camera) -> F32 {
  (80 - camera.shown().top_left.y) / camera.shown().size.y * 568
}

fn drag_up(edit camera: Camera, pixels: F32) {
  camera.move(vec2(0.5, pixels / 568), vec2(0.5, 0), 1)
}

test "on a phone the view follows a drag past the dunes, as far as the controls are high" {
  var camera = phone()
  for (pixels, dunes) in [(50, 518), (50, 468), (300, 433), (-35, 468), (-300, 568)] {
    drag_up(edit camera, F32(pixels))
    expect dunes_at(camera).is_near(F32(dunes), 0.01) and camera.zoom == 1
  }
}

test "zooming right out, or a larger window, brings the view back to the beach" {
  var camera = phone()
  drag_up(edit camera, 300)
  if each(false, true) {
    camera.move(vec2(0.5, 0.5), vec2(0.5, 0.5), 0)
  } else {
    camera.make_room(560, 994)
  }

  expect dunes_at(camera).is_near(568, 0.01)
}

test "on a phone only a drag goes past the dunes, and nothing goes past another edge" (
  moves: List<(i8, i8, u8?)>,
) {
  var camera = phone(), has_dragged = false
  for (x, y, pinch) in moves {
    scale = F32(pinch else 50) / 50
    camera.move(vec2(0.5, 0.5), vec2(F32(x), F32(y)) / 50, scale)
    has_dragged = has_dragged or scale == 1
    (first, last) = (camera.place_under(vec2(0, 0)), camera.place_under(vec2(1, 1)))
    expect first.x >= 0 and first.y >= -32 and last.x < 200.001
    expect dunes_at(camera) > if has_dragged { 432.9 } else { 567.9 }
  }
}

test "a bird that's followed after such a drag stays clear of the controls" {
  var camera = phone()
  drag_up(edit camera, 300)
  y = F32(each(10, 40, 60, 75))
  camera.center.y = 30
  camera.keep_clear(y)
  expect 170 < (y - camera.shown().top_left.y) / 112 * 568 < 430
}
