import ./helpers/strokes { wave_across }
import ./helpers/worlds { run_world }
import ./shore/swell { Mood }
import ./world { World }

// From a small phone up to a large screen, and at most three times as wide as it's high.
data Window { width: u8, height: u8 }

fn Window.size(self) -> (Int, Int) {
  height = 280 + Int(@height) * 3
  (min(320 + Int(@width) * 9, height * 3), height)
}

// A panel's ends are anywhere along the top or the bottom. Together they leave 80 pixels or more.
data Panel { ends: (u8, u8), depth: u8, is_on_top: Bool }

fn Panel.box(self, window: Window) -> Rect {
  (width, height) = (F64(window.size().0), F64(window.size().1))
  (left, right) = (F64(min(@ends.0, @ends.1)), F64(max(@ends.0, @ends.1)) + 1)
  depth = (F64(@depth) + 1) / 256 * (height * 0.42 - 18)
  Rect {
    x: left / 256 * width,
    y: if @is_on_top { 0 } else { height - depth },
    width: (right - left) / 256 * width,
    height: depth,
  }
}

fn boxes(panels: [Panel], window: Window) -> List<Rect> { panels.map(panel => panel.box(window)) }

// Birds wheel well beyond every edge of the beach, and winding back takes one anywhere at once.
data Pose { x: u8, y: u8, height: u8, velocity: (i8, i8) }

fn Pose.bird(self) -> Bird {
  Bird {
    ..Bird(1, 100),
    at: vec2(F32(@x) - 28, F32(@y) * 0.6 - 55),
    height: F32(@height) / 20,
    velocity: vec2(F32(@velocity.0), F32(@velocity.1)) / 2,
  }
}

fn pixel_of(place: Vec2, finder: Viewfinder, window: Window) -> (F64, F64) {
  view = finder.lens.shown()
  spot = (place - view.top_left) / view.size
  (F64(spot.x) * F64(window.size().0), F64(spot.y) * F64(window.size().1))
}

fn is_in_sight(bird: Bird, finder: Viewfinder, window: Window, panels: [Panel]) -> Bool {
  (left, top) = pixel_of(bird.middle() - 0.7, finder, window)
  (right, bottom) = pixel_of(bird.middle() + 0.7, finder, window)
  body = Rect { x: left, y: top, width: right - left, height: bottom - top }
  left > 0
    and top > 0
    and right < F64(window.size().0)
    and bottom < F64(window.size().1)
    and not panels.any(panel => panel.box(window).overlaps(body))
}

fn point_in(edit finder: Viewfinder, size: (Int, Int), birds: [Bird]) {
  finder.point(vec2(F32(size.0), F32(size.1)), birds, :full, () => [])
}

// One frame of one tick, with a flock of one bird, which is followed.
fn follow(edit finder: Viewfinder, bird: Bird, pace: Pace, size: (Int, Int), panels: List<Rect>) {
  if not finder.is_following() { finder.following = Following { subject: 0 } }
  finder.glide()
  finder.point(vec2(F32(size.0), F32(size.1)), [bird], pace, () => panels)
}

data Frame { pose: Pose, pace: Pace, window: Window?, panels: List<Panel>, pinch: (i8, i8, u8) }

test "after two seconds a followed bird is in sight in every frame, whatever it and the page do" (
  first: Frame,
  frames: List<Frame>,
) {
  var finder = Viewfinder {}, window = first.window else Window { width: 0, height: 96 }
  for _ in 0..120 {
    follow(edit finder, first.pose.bird(), first.pace, window.size(), boxes(first.panels, window))
  }

  for frame in [first] + frames {
    window = frame.window else window
    (x, y, scale) = frame.pinch
    finder.target.move(Move.of(vec2(0.5, 0.5), vec2(F32(x), F32(y)) / 50, F64(scale) / 50))
    for _ in 0..10 {
      follow(edit finder, frame.pose.bird(), frame.pace, window.size(), boxes(frame.panels, window))
      expect is_in_sight(frame.pose.bird(), finder, window, frame.panels)
    }
  }
}

test "the view stays on the beach, and leans toward the wet sand, while the bird is in the clear" {
  var finder = Viewfinder {}
  point_in(edit finder, (1000, 560), [])
  finder.target.move(:zoom(vec2(0.5, 0.5), vec2(0.5, 0.5), 2))
  card = Rect { x: 700, y: 10, width: 280, height: 220 }
  for (x, center_x) in [(100, 100), (10, 50)] {
    for _ in 0..300 {
      follow(edit finder, Bird { ..Bird(1, 100), at: vec2(F32(x), 10) }, :full, (1000, 560), [card])
    }

    expect finder.lens.center() == vec2(F32(center_x), 20)
  }
}

test "the view glides to a bird that has just been chosen, and doesn't jump" {
  var finder = Viewfinder {}
  point_in(edit finder, (320, 568), [])
  for _ in 0..120 {
    before = finder.lens.center()
    follow(edit finder, Bird { ..Bird(1, 100), at: vec2(195, 78) }, :full, (320, 568), [])
    expect (finder.lens.center() - before).length() < 8
  }
}

// One frame of three ticks, with no bird followed.
fn watch(edit finder: Viewfinder, birds: [Bird], size: (Int, Int)) {
  for _ in 0..3 { finder.glide() }
  point_in(edit finder, size, birds)
}

fn shows_nine_in_ten(finder: Viewfinder, birds: [Bird]) -> Bool {
  (first, last) = (finder.lens.place_under(vec2(0, 0)), finder.lens.place_under(vec2(1, 1)))
  here = birds.filter_map(bird => {
    if bird.is_airborne() or not (first.x <= bird.at.x <= last.x) { none } else { bird.middle().y }
  })

  here.count(y => first.y < y < last.y) * 10 >= here.size * 9
}

test "after 0 any window shows nine in ten of the birds on foot, wherever the flock has gone" (
  window: Window,
  flocks: List<(u8, u8, (i8, i8, u8))>,
) {
  var finder = Viewfinder {}
  for (depth, height, (x, y, scale)) in flocks {
    // No flock has been seen to spread over 6 m of the sand.
    spread = F32(depth) / 255 * 60
    lowest = F32(height) / 255 * (79 - spread)
    birds = List.filled_by(20, k => {
      Bird { ..Bird(k, 100), at: vec2(F32(k * 7 % 20) * 10 + 5, lowest + spread * F32(k) / 19) }
    })

    finder.target.move(Move.of(vec2(0.5, 0.5), vec2(F32(x), F32(y)) / 50, F64(scale) / 50))
    watch(edit finder, birds, window.size())
    finder.target.move(:show_all)
    for _ in 0..10 { watch(edit finder, birds, window.size()) }
    expect shows_nine_in_ten(finder, birds)
  }
}

test "in every frame, a view that nobody has moved shows nine in ten of the birds on foot" {
  set_time_limit(20m)

  // The ripples draw the flock down to the sea, and the 6 sends it to the dunes.
  (mood, keys) = each((Mood.rolling, ""), (Mood.choppy, ""), (Mood.still, "11111161"))
  sizes = [(840, 280), (3000, 1000), (2560, 950), (844, 340), (1280, 600), (1920, 1000), (320, 568)]
  var world = World(1), finders = sizes.map(_ => Viewfinder {})
  world.grant(:set_mood(mood))
  for frame in 0..1400 {
    if frame % 140 == 0 and keys.bytes.get(frame / 140) is some(key) {
      world.grant(:send(wave_across(F32(key - '0') * 10)))
    }

    run_world(edit world, 3)
    for k, edit finder in finders {
      watch(edit finder, world.flock.birds, sizes[k])
      expect shows_nine_in_ten(finder, world.flock.birds)
    }
  }
}

test "a window that shows both the open sea and the dunes opens on the middle of the beach" {
  birds = World(1).flock.birds
  for size in [(1280, 760), (1920, 1080), (1920, 1000), (1920, 950), (568, 320), (320, 568)] {
    var finder = Viewfinder {}
    watch(edit finder, birds, size)
    expect (finder.lens.center() - vec2(100, 24)).length() < 0.001 and finder.target.is_home()
  }
}

test "the flock doesn't move a view that a person has moved, and doesn't rock one that's at home" {
  var finder = Viewfinder {}, tops = List<F32>()
  for step, y in [40, 78, 40, 78, 40, 78] {
    if step == 4 { finder.target.move(:drag(vec2(0.5, 0.5), vec2(0.5, 0.6))) }
    birds = [Bird { ..Bird(1, 100), at: vec2(100, F32(y)) }]
    for _ in 0..40 { watch(edit finder, birds, (2000, 800)) }
    tops.push(finder.lens.top_left.y)
  }

  for step, top in [-16, 4.4, 4.4, 4.4, -3.6, -3.6] { expect tops[step].is_near(F32(top), 0.001) }
}

test "in a pause a drag looks away from a followed bird, until the beach plays or it zooms out" {
  birds = [Bird { ..Bird(1, 100), at: vec2(100, 30) }]
  var finder = Viewfinder()
  finder.follow_bird_at(vec2(100, 30))
  finder.settle(birds, true)
  expect finder.subject() == 0 and finder.is_tracking() and not finder.can_show_all()

  (middle, aside) = (vec2(0.5, 0.5), vec2(0.4, 0.5))
  finder.move(:zoom(middle, aside, 4), true)
  finder.move(:drag(middle, aside), false)
  expect finder.is_tracking()

  finder.move(:drag(middle, aside), true)
  finder.move(:zoom(middle, middle, 0.5), true)
  finder.settle(birds, true)
  expect finder.subject() == 0 and not finder.is_tracking() and finder.can_show_all()

  match each(0, 1, 2) {
    0 => finder.settle(birds, false)
    1 => finder.move(:show_all, true)
    else => finder.move(:zoom(middle, middle, 0.5), true)
  }

  expect finder.is_tracking()
}
