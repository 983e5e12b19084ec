import shading { Vec2, vec2 }
import test_tabs { css, open_tab, wait }
import ./birds/bird { Bird }
import ./helpers/pictures { draw_after, is_coral, is_dry_sand, is_water, is_white, sample_picture }
import ./helpers/tabs { open_beach, tally }
import ./helpers/viewing { Viewing }
import ./picture/morsels
import ./portrait { choose_subject }
import ./shore/tracks { Mark, cell_at }
import ./world { World }

with test_tabs

// Up to ten of the chosen birds, which have no other close enough to hide them.
fn lone_birds(birds: [Bird], is_chosen: fn(Bird) -> Bool) -> List<Bird> {
  var lone = birds.filter(
    bird => is_chosen(bird) and birds.count(other => (other.at - bird.at).length() < 2.5) == 1
  )
  lone.truncate(10)
  lone
}

test "without WebGPU, the page says what it needs" {
  expect open_tab("/").is_visible("This page needs WebGPU.")
}

// A faded title is wholly transparent, though `is_visible` still counts it.
const readable_notice = css(".title:not(.faded) p", text: "This page needs WebGPU.")

test "without WebGPU, pressing F doesn't blank the page" {
  tab = open_tab("/")
  tab.press("f")
  expect tab.is_visible(readable_notice)
}

test "the notice shows for just as long as there's no GPU, however far the camera has zoomed" {
  set_time_limit(20m)
  tab = open_beach()
  wait(100ms)
  for _ in 0..3 {
    tab.lose_gpu(missing_for: 3s)
    wait(2500ms)
    expect tab.is_visible(readable_notice)
    tab.click("Zoom in")
    expect tab.is_visible(readable_notice)
    wait(2s)
    expect not tab.is_visible("This page needs WebGPU.") and tab.count(css(".title.faded")) == 1
  }
}

test "between the sea and the grass, a wave runs up behind its foam and leaves the sand dark" {
  set_time_limit(20m)
  var seen = Viewing()
  seen.look_after(2s)
  expect is_water(seen.color_at(vec2(60, -28))) and is_dry_sand(seen.color_at(vec2(60, 57)))
  expect List.filled_by(30, x => seen.color_at(vec2(F32(x), 77))).any(color => color.g > color.r)
  bare = seen.colors_down(60, 20, 40)
  expect not bare.any(is_water) and bare.count(color => color.r < 180) >= 15

  seen.look_after(2500ms)
  expect seen.colors_down(60, 5, 25).count(is_water) >= 10
  expect seen.colors_down(60, 35, 48).count(is_white) >= 2
}

test "a bird stands where the world has it, with a dark back, a pale belly and a shadow" {
  set_time_limit(20m)
  var seen = Viewing()
  seen.look_after(10s)
  birds = lone_birds(seen.twin.flock.birds, bird => bird.at.y > 56)
  expect birds.size == 10
  for bird in birds {
    body = seen.colors_around(bird.at + vec2(0, -0.7))
    expect body.any(color => color.r < 170) and body.any(color => color.b > 175)
    expect 150 < seen.color_at(bird.at + vec2(-0.65, 0.3)).r < 205
  }
}

test "a sneaker wave lifts the birds into the air over the water" {
  set_time_limit(20m)
  var seen = Viewing()
  seen.look_after(33s)
  birds = lone_birds(
    seen.twin.flock.birds,
    bird => bird.height > 6 and 0 < bird.at.y < 30 and 5 < bird.at.x < 195,
  )
  expect birds.size == 10
  for bird in birds {
    body = seen.colors_around(bird.at - vec2(0, bird.height * 0.92 + 0.7))
    expect body.any(color => color.r > color.g)
  }

  // Only a raised wing reaches this far above a bird. Some are on the downbeat, or flashing white.
  with_dark_wing_up = birds.count(bird => {
    seen.colors_around(bird.at - vec2(0, bird.height * 0.92 + 1.7)).any(color => color.g < 120)
  })

  expect with_dark_wing_up >= 2
}

// The places of up to ten deep marks that are above `from_y`, and that no bird is near.
fn clear_marks(marks: [u32], birds: [Bird], from_y: F32) -> List<Vec2> {
  var places = List<Vec2>()
  for cell, packed in marks {
    mark = Mark.unpack(packed)
    at = (vec2(F32(cell / 128), F32(cell % 128)) + mark.offset) * 0.625
    if mark.depth > 0.85
        and at.y > from_y
        and at.x > 2
        and birds.all(bird => (bird.at - at).length() > 3) {
      places.push(at)
    }
  }

  places.truncate(10)
  places
}

test "footprints and probe holes show as dark marks where the birds left them" {
  set_time_limit(20m)
  var seen = Viewing()
  seen.look_after(2s)
  for marks in [seen.twin.tracks.prints, seen.twin.tracks.holes] {
    places = clear_marks(marks, seen.twin.flock.birds, from_y: 30)
    expect places.size == 10
    for at in places {
      reds = seen.colors_around(at).map(color => color.r).sorted()
      expect reds[0] < reds[15] - 20
    }
  }
}

test "morsels show on draining sand, and are gone when it has drained" {
  set_time_limit(20m)
  var seen = Viewing()
  seen.look_after(1800ms)
  birds = seen.twin.flock.birds
  var glimpses = morsels.glimpses(seen.twin.beach.strips).filter(
    glimpse => 0.3 < glimpse.time_left < 0.9
      and glimpse.at.x > 2
      and birds.all(bird => (bird.at - glimpse.at).length() > 2.5)
  )
  glimpses.truncate(10)
  expect glimpses.size == 10
  for glimpse in glimpses {
    expect seen.twin.beach.strips[glimpse.at.x.to_int_clamped()].offers_morsel(
      glimpse.at.y.to_int_clamped(0, 79)
    )
    expect seen.colors_around(glimpse.at).any(is_coral)
  }

  seen.look_after(2200ms)
  for glimpse in glimpses { expect not seen.colors_around(glimpse.at).any(is_coral) }
}

fn spread_of_red(seen: Viewing, at: Vec2) -> Int {
  reds = seen.colors_around(at).map(color => color.r).sorted()
  reds[15] - reds[0]
}

fn is_unmarked(world: World, at: Vec2) -> Bool {
  List.filled_by(25, k => cell_at(at + (vec2(F32(k % 5), F32(k / 5)) - 2) * 0.6)).all(cell => {
    Mark.unpack(world.tracks.prints[cell]).depth == 0
      and Mark.unpack(world.tracks.holes[cell]).depth == 0
  })
}

test "bare sand hides the birds and the morsels, brings out the marks, and adds none" {
  set_time_limit(30m)
  var seen = Viewing()
  seen.look_after(1800ms)
  seen.tab.press("p")
  (world, tab) = (seen.twin, seen.tab)
  birds = world.flock.birds
  bodies = lone_birds(birds, bird => bird.at.y > 56)[..3].map(bird => bird.at + vec2(0, -0.7))
  glimpses = morsels.glimpses(world.beach.strips).filter(glimpse => 0.3 < glimpse.time_left < 0.9)
  morsel = glimpses[glimpses.size / 2].at
  marks =
    [world.tracks.prints, world.tracks.holes].map(marks => clear_marks(marks, birds, from_y: 30)[0])
  clean = List
    .filled_by(20, k => vec2(F32(k * 9 + 10), 73))
    .filter(at => is_unmarked(world, at) and birds.all(bird => (bird.at - at).length() > 3))
  expect clean.size >= 5 and seen.colors_around(morsel).any(is_coral)
  for at in bodies { expect seen.colors_around(at).any(color => color.b > 200) }
  (spreads, sand) = (marks.map(at => spread_of_red(seen, at)), clean.map(at => seen.color_at(at)))
  picture = sample_picture(tab)

  tab.press("b")
  draw_after(tab, 50ms)
  expect not seen.colors_around(morsel).any(is_coral)
  for at in bodies {
    expect not seen.colors_around(at).any(color => color.b > 200)
  }

  for index, at in marks { expect spread_of_red(seen, at) > spreads[index] }
  expect clean.map(at => seen.color_at(at)) == sand and tally(tab)[1] == "2,100"

  tab.click("Bare sand")
  draw_after(tab, 50ms)
  expect sample_picture(tab) == picture

  // A followed bird stays. It's close to the controls, so the view is moved back to the whole
  // beach.
  tab.press("b")
  seen.tap(bodies[0])
  wait(50ms)
  tab.press("up")
  draw_after(tab, 1s)
  for index, at in bodies[..2] {
    expect seen.colors_around(at).any(color => color.b > 200) == (index == 0)
  }
}

test "a stroke shows where its wave will turn, and then sends foam there and nowhere else" {
  set_time_limit(20m)
  var seen = Viewing()
  seen.stroke(vec2(50.5, 0), vec2(50.5, 63))
  seen.look_after(100ms)
  expect is_white(seen.color_at(vec2(50.5, 63)))

  seen.lift()
  seen.look_after(3500ms)
  expect seen.colors_down(50, 57, 66).any(is_white)
  expect not seen.colors_down(50, 50, 58).any(is_dry_sand)
  expect seen.colors_down(150, 54, 60).any(is_dry_sand)
}

// The middle red, green and blue along a meter of sand, so that a stray bird or track can't count.
fn sand_color(seen: Viewing, from: Vec2) -> List<Int> {
  colors = List.filled_by(25, k => seen.color_at(from + vec2(F32(k) * 0.4, 0)))
  [
    colors.map(color => Int(color.r)).sorted()[12],
    colors.map(color => Int(color.g)).sorted()[12],
    colors.map(color => Int(color.b)).sorted()[12],
  ]
}

fn expect_alike(colors: [List<Int>], others: [List<Int>]) {
  for index, color in colors {
    for part in 0..3 { expect (color[part] - others[index][part]).abs() <= 6 }
  }
}

// The color of a long wave's patch after the fifteenth, sixteenth and fortieth half second.
fn patch_colors(is_tapping: Bool) -> List<List<Int>> {
  var seen = Viewing(), colors = List<List<Int>>()
  seen.tab.click("Still")
  wait(8s)
  seen.stroke(vec2(160, 0), vec2(160, 62))
  seen.lift()
  wait(4s)
  for tap in 1..=40 {
    if is_tapping {
      seen.stroke(vec2(5, 15), vec2(5, 15))
      seen.lift()
    }

    if tap is 15 | 16 | 40 {
      seen.look_after(500ms)
      colors.push(sand_color(seen, vec2(155, 53)))
    } else {
      wait(500ms)
    }
  }

  seen.tab.close()
  colors
}

test "a long wave's dark patch dries at the same pace, however many taps follow it elsewhere" {
  set_time_limit(80m)
  alone = patch_colors(false)
  expect alone[1][0] < 180 and alone[1][0] + 15 < alone[2][0] < 215
  expect_alike(patch_colors(true), alone)
}

// The color at 5 m, 8, 20, 32 and 60 seconds after a 6.
fn fading_colors(is_pressing: Bool) -> List<List<Int>> {
  var seen = Viewing(), colors = List<List<Int>>()
  seen.tab.click("Still")
  wait(100ms)
  seen.tab.press("6")
  wait(100ms)
  for press in 1..=30 {
    wait(1900ms)
    if is_pressing { seen.tab.press("2") }
    if press is 4 | 10 | 16 | 30 {
      seen.look_after(100ms)
      colors.push(sand_color(seen, vec2(85, 50)))
    } else {
      wait(100ms)
    }
  }

  seen.tab.close()
  colors
}

test "the sand that only a 6 wets fades as it would have, under a minute of 2s" {
  set_time_limit(80m)
  (alone, followed) = (fading_colors(false), fading_colors(true))
  expect followed[0][0] < 170 and followed[3][0] > 216
  expect_alike(followed, alone)
}

test "a right click sends no wave" {
  set_time_limit(20m)
  var seen = Viewing()
  seen.point_at(vec2(50, 63))
  seen.tab.right_click(css("canvas"))
  seen.look_after(3500ms)
  expect seen.colors_down(50, 54, 60).any(is_dry_sand) and tally(seen.tab)[2] == "0"
}

test "the beach is drawn again after the browser has taken its GPU away for a while" {
  set_time_limit(20m)
  var seen = Viewing()
  seen.look_after(100ms)
  seen.tab.lose_gpu(missing_for: 1s)
  seen.look_after(4400ms)
  expect seen.colors_down(60, 35, 48).count(is_white) >= 2
}

test "the tally counts the birds and their meals, and the W key startles them" {
  set_time_limit(20m)
  var seen = Viewing()
  seen.look_after(100ms)
  taken = seen.twin.beach.morsels_taken().with_commas()
  expect seen.tab.texts(css(".tally dt"))
    == ["The flock is", "On foot", "In the air", "Morsels taken"]
  expect tally(seen.tab) == ["Bold", "2,100", "0", taken]

  seen.tab.press("w")
  seen.twin.grant(:long_wave)
  seen.look_after(4s)
  airborne = seen.twin.flock.birds.count(bird => bird.height > 0)
  expect tally(seen.tab)[..3]
    == ["Startled", (2100 - airborne).with_commas(), airborne.with_commas()]
}

test "a still sea leaves the sand bare, until the button sends a wave" {
  set_time_limit(20m)
  var seen = Viewing()
  seen.tab.click("Still")
  expect seen.tab.attribute("Still", "aria-pressed") == "true"
  seen.look_after(12500ms)
  expect not seen.colors_down(120, 10, 25).any(is_water)

  seen.tab.click("Send a wave")
  seen.look_after(4s)
  expect seen.colors_down(120, 10, 25).count(is_water) >= 5
}

test "between waves, the sea's edge is gently uneven" {
  set_time_limit(20m)
  tab = open_beach()
  tab.click("Still")
  draw_after(tab, 12s)

  // The first pixel that isn't water, going down a bank, a bay and a bank. A pixel is 2 cm.
  edges = [565.0, 765.0, 850.0].map(x => {
    List
      .filled_by(70, y => F64(y + 120))
      .partition_point(y => is_water(tab.color_at(css("canvas"), x, y)))
  })

  for bank in [edges[0], edges[2]] { expect 12 <= edges[1] - bank <= 30 }
}

test "the wheel zooms in on the place under the pointer" {
  set_time_limit(20m)
  var seen = Viewing()
  seen.look_after(100ms)
  expect is_water(seen.color_at(vec2(100, -25)))
  for _ in 0..12 { seen.tab.scroll_by(css("canvas"), 0.0, -300.0) }
  seen.look_after(2200ms)
  expect not is_water(seen.color_at(vec2(100, -25)))
}

test "keys alone bring the sea or the dunes close, even where there are no zoom buttons" {
  set_time_limit(20m)
  var seen = Viewing()
  seen.tab.resize(640, 360)
  seen.look_after(50ms)
  for _ in 0..8 { seen.tab.press("+") }
  for (key, is_sea) in [("up", true), ("down", false)] {
    for _ in 0..50 { seen.tab.press(key) }
    seen.look_after(500ms)
    for y in [20.0, 180.0] {
      color = seen.tab.color_at(css("canvas"), 320.0, y)
      expect is_water(color) == is_sea and is_dry_sand(color) != is_sea
    }
  }
}

test "keys alone send a wave to a chosen part of the shore, as far up as is asked" {
  set_time_limit(20m)
  var seen = Viewing()
  seen.look_after(50ms)
  for _ in 0..8 { seen.tab.press("+") }
  for _ in 0..15 { seen.tab.press("left") }
  seen.look_after(500ms)
  seen.tab.press("6")
  seen.tab.press("0")
  seen.look_after(3500ms)
  expect seen.colors_down(50, 55, 63).any(is_white)
  expect not seen.colors_down(50, 50, 55).any(is_dry_sand)
  expect seen.colors_down(50, 63, 68).any(is_dry_sand)
  expect seen.colors_down(110, 52, 56).any(is_dry_sand)
}

test "following a bird shows what it remembers, and marks its plan on the sand" {
  set_time_limit(20m)
  var seen = Viewing()
  seen.tab.click("Follow a bird")
  seen.look_after(50ms)
  subject = choose_subject(seen.twin.flock.birds, vec2(100, 24)) else panic("there are birds")
  seen.look_after(5s)
  bird = seen.twin.flock.birds[subject]
  expect seen.tab.texts(css(".bird h2")) == [bird.activity.label]
  expect bird.memory.waves.map(wave => wave.reach) == [450, 446, 463]
  expect seen.tab.texts(css(".bird dd"))
    == ["4.5, 4.5, 4.6 m", "4.5 m, in 1 s", "Bold", bird.energy.left.with_commas()]

  middle = List.filled_by(160, y => seen.tab.color_at(css("canvas"), 540.0, F64(y + 280)))
  expect middle.any(color => color.r < 130 and color.b > 240)
  expect middle.any(color => color.r > 240 and color.g > 190 and color.b < 100)

  seen.tab.press("f")
  seen.look_after(50ms)
  expect seen.tab.count(css(".bird")) == 0
}

test "on a phone a pinch zooms without sending a wave" {
  set_time_limit(20m)
  var seen = Viewing()
  tab = seen.tab
  tab.resize(390, 800)
  seen.look_after(50ms)
  expect tab.count(css(".title.faded")) == 0

  tab.finger_down(css("canvas"), 180.0, 640.0)
  tab.finger_down(css("canvas"), 220.0, 640.0, finger: 2)
  tab.finger_move(css("canvas"), 320.0, 640.0, finger: 2)
  tab.finger_up()
  tab.finger_up(finger: 2)
  seen.look_after(4s)
  expect tab.count(css(".title.faded")) == 1 and tally(tab)[2] == "0"
}

test "two and a half minutes on, the sand is moonlit and the foam glows" {
  set_time_limit(32m)
  var seen = Viewing()
  seen.look_after(156s)
  sand = seen.color_at(vec2(100, 72))
  expect sand.r < 100 and sand.b > sand.r + 30
  expect seen.colors_down(60, 25, 48).any(color => color.g > 220 and color.r < 170)
}
