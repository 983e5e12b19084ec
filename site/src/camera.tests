fn sized(width: F32, height: F32) -> Camera {
  var camera = Camera {}
  camera.resize(vec2(width, height))
  camera
}

test "zooming keeps a place under the pointer" {
  var camera = sized(1200, 600)
  spot = vec2(0.25, 0.75)
  expect camera.place_under(spot) == vec2(50, 49)
  camera.move(:zoom(spot, spot, 4))
  expect camera.place_under(spot) == vec2(50, 49) and camera.shown().size == vec2(50, 25)
}

// A drag, or a pinch that also zooms.
type Gesture = (i8, i8, u8?)

fn make(edit camera: Camera, gesture: Gesture) {
  (x, y, pinch) = gesture
  camera.move(Move.of(vec2(0.5, 0.5), vec2(F32(x), F32(y)) / 50, F64(pinch else 50) / 50))
}

test "except on a phone, no window and no gesture shows anything beyond the beach" (
  width: u8,
  moves: List<(i8, i8, u8)>,
) {
  var camera = sized(560 * max((F32(width) + 1) / 40, 1), 560 * max(40 / (F32(width) + 1), 1))
  for (x, y, scale) in moves { make(edit camera, (x, y, scale)) }

  (first, last) = (camera.place_under(vec2(0, 0)), camera.place_under(vec2(1, 1)))
  expect first.x >= 0 and first.y >= -32 and last.x < 200.001 and last.y < 80.001
}

fn phone() -> Camera { sized(320, 568) }

// How many pixels down the phone's screen the top of the beach is.
fn dunes_at(camera: Camera) -> F32 {
  (80 - camera.shown().top_left.y) / camera.shown().size.y * 568
}

fn drag_up(edit camera: Camera, pixels: F32) {
  camera.move(:drag(vec2(0.5, pixels / 568), vec2(0.5, 0)))
}

test "on a phone the view follows a drag past the dunes, as far as the controls are high" {
  var camera = phone()
  for (pixels, dunes) in [(50, 518), (50, 468), (300, 433), (-35, 468), (-300, 568)] {
    drag_up(edit camera, F32(pixels))
    expect dunes_at(camera).is_near(F32(dunes), 0.01) and camera.zoom == 1
  }
}

test "zooming right out, or a larger window, brings the view back to the beach" {
  var camera = phone()
  drag_up(edit camera, 300)
  if each(false, true) { camera.move(:show_all) } else { camera.resize(vec2(560, 994)) }

  expect dunes_at(camera).is_near(568, 0.01)
}

test "on a phone only a drag goes past the dunes, and nothing goes past another edge" (
  moves: List<(i8, i8, u8?)>,
) {
  var camera = phone(), has_dragged = false
  for (x, y, pinch) in moves {
    make(edit camera, (x, y, pinch))
    has_dragged = has_dragged or (pinch else 50) == 50
    (first, last) = (camera.place_under(vec2(0, 0)), camera.place_under(vec2(1, 1)))
    expect first.x >= 0 and first.y >= -32 and last.x < 200.001
    expect dunes_at(camera) > if has_dragged { 432.9 } else { 567.9 }
  }
}

test "a bird that's followed after such a drag stays clear of the controls" {
  var camera = phone()
  drag_up(edit camera, F32(each(20, 300)))
  y = F32(each(10, 40, 60, 75))
  camera.keep_in_sight(vec2(100, y), 2, [
    Rect { x: 27, y: 8, width: 280, height: 162 },
    Rect { x: 4, y: 430, width: 312, height: 128 },
  ])
  expect 170 < (y - camera.shown().top_left.y) / 112 * 568 < 430
}

// From a small phone to a wide screen.
fn opened(width: u8, height: u8) -> Camera { sized(320 + F32(width) * 8, 280 + F32(height) * 3) }

fn is_same_view(camera: Camera, other: Camera) -> Bool {
  [vec2(0, 0), vec2(1, 1)].all(
    spot => (camera.place_under(spot) - other.place_under(spot)).length() <= 0.01
  )
}

fn after_zero(take camera: Camera) -> Camera {
  camera.move(:show_all)
  camera
}

test "however the view was moved, zooming all the way out by any steps gives the view that 0 gives" (
  width: u8,
  height: u8,
  gestures: List<Gesture>,
  pointer: (u8, u8),
) {
  (step, spot) = (each(1.1, 1.25, 2.0), vec2(F32(pointer.0), F32(pointer.1)) / 255)
  var camera = opened(width, height)
  for gesture in gestures { make(edit camera, gesture) }
  for _ in 0..2 { camera.move(:zoom(spot, spot, F32(step))) }

  // Rounding may leave the last step a hair short.
  while camera.zoom > 1.0001 { camera.move(:zoom(spot, spot, F32(1 / step))) }
  expect camera.zoom == 1 and is_same_view(camera, after_zero(camera))
  expect camera.shown().top_left.y.is_near(opened(width, height).shown().top_left.y, 0.02)
}

test "the camera is home just when 0 wouldn't move it" (
  width: u8,
  height: u8,
  gestures: List<Gesture>,
) {
  var camera = opened(width, height)
  expect camera.is_home()
  for gesture in gestures {
    make(edit camera, gesture)
    expect camera.is_home() == is_same_view(camera, after_zero(camera))
  }
}
