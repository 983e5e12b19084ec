// What the picture shows of the water, the sand and the birds.
import shading { Vec2, vec2 }
import test_tabs { css, wait }
import ./birds/bird { Bird }
import ./helpers/pictures { draw_after, is_coral, is_dry_sand, is_water, is_white, sample_picture }
import ./helpers/tabs { open_beach, tally }
import ./helpers/viewing { Viewing }
import ./picture/morsels
import ./shore/tracks { Mark, cell_at }
import ./world { World }

with test_tabs

test "between the sea and the grass, a wave runs up behind its foam and leaves the sand dark" {
  set_time_limit(20m)
  var seen = Viewing()
  seen.look_after(2s)
  expect is_water(seen.color_at(vec2(60, -28))) and is_dry_sand(seen.color_at(vec2(60, 57)))
  expect List.filled_by(30, x => seen.color_at(vec2(F32(x), 77))).any(color => color.g > color.r)
  bare = seen.colors_down(60, 20, 40)
  expect not bare.any(is_water) and bare.count(color => color.r < 180) >= 15

  seen.look_after(2500ms)
  expect seen.colors_down(60, 5, 25).count(is_water) >= 10
  expect seen.colors_down(60, 35, 48).count(is_white) >= 2
}

test "between waves, the sea's edge is gently uneven" {
  set_time_limit(20m)
  tab = open_beach()
  tab.click("Still")
  draw_after(tab, 12s)

  // The first pixel that isn't water, going down a bank, a bay and a bank. A pixel is 2 cm.
  edges = [565.0, 765.0, 850.0].map(x => {
    List
      .filled_by(70, y => F64(y + 120))
      .partition_point(y => is_water(tab.color_at(css("canvas"), x, y)))
  })

  for bank in [edges[0], edges[2]] { expect 12 <= edges[1] - bank <= 30 }
}

// Up to ten of the chosen birds, which have no other close enough to hide them.
fn lone_birds(birds: [Bird], is_chosen: fn(Bird) -> Bool) -> List<Bird> {
  var lone = birds.filter(
    bird => is_chosen(bird) and birds.count(other => (other.at - bird.at).length() < 2.5) == 1
  )
  lone.truncate(10)
  lone
}

test "a bird stands where the world has it, with a dark back, a pale belly and a shadow" {
  set_time_limit(20m)
  var seen = Viewing()
  seen.look_after(10s)
  birds = lone_birds(seen.twin.flock.birds, bird => bird.at.y > 56)
  expect birds.size == 10
  for bird in birds {
    body = seen.colors_around(bird.at + vec2(0, -0.7))
    expect body.any(color => color.r < 170) and body.any(color => color.b > 175)
    expect 150 < seen.color_at(bird.at + vec2(-0.65, 0.3)).r < 205
  }
}

test "a sneaker wave lifts the birds into the air over the water" {
  set_time_limit(20m)
  var seen = Viewing()
  seen.look_after(33s)
  birds = lone_birds(
    seen.twin.flock.birds,
    bird => bird.height > 6 and 0 < bird.at.y < 30 and 5 < bird.at.x < 195,
  )
  expect birds.size == 10
  for bird in birds {
    body = seen.colors_around(bird.at - vec2(0, bird.height * 0.92 + 0.7))
    expect body.any(color => color.r > color.g)
  }

  // Only a raised wing reaches this far above a bird. Some are on the downbeat, or flashing white.
  with_dark_wing_up = birds.count(bird => {
    seen.colors_around(bird.at - vec2(0, bird.height * 0.92 + 1.7)).any(color => color.g < 120)
  })

  expect with_dark_wing_up >= 2
}

// The places of up to ten deep marks that are above `from_y`, and that no bird is near.
fn clear_marks(marks: [u32], birds: [Bird], from_y: F32) -> List<Vec2> {
  var places = List<Vec2>()
  for cell, packed in marks {
    mark = Mark.unpack(packed)
    at = (vec2(F32(cell / 128), F32(cell % 128)) + mark.offset) * 0.625
    if mark.depth > 0.85
        and at.y > from_y
        and at.x > 2
        and birds.all(bird => (bird.at - at).length() > 3) {
      places.push(at)
    }
  }

  places.truncate(10)
  places
}

test "footprints and probe holes show as dark marks where the birds left them" {
  set_time_limit(20m)
  var seen = Viewing()
  seen.look_after(2s)
  for marks in [seen.twin.tracks.prints, seen.twin.tracks.holes] {
    places = clear_marks(marks, seen.twin.flock.birds, from_y: 30)
    expect places.size == 10
    for at in places {
      reds = seen.colors_around(at).map(color => color.r).sorted()
      expect reds[0] < reds[15] - 20
    }
  }
}

test "morsels show on draining sand, and are gone when it has drained" {
  set_time_limit(20m)
  var seen = Viewing()
  seen.look_after(1800ms)
  birds = seen.twin.flock.birds
  var glimpses = morsels.glimpses(seen.twin.beach.strips).filter(
    glimpse => 0.3 < glimpse.time_left < 0.9
      and glimpse.at.x > 2
      and birds.all(bird => (bird.at - glimpse.at).length() > 2.5)
  )
  glimpses.truncate(10)
  expect glimpses.size == 10
  for glimpse in glimpses {
    expect seen.twin.beach.strips[glimpse.at.x.to_int_clamped()].offers_morsel(
      glimpse.at.y.to_int_clamped(0, 79)
    )
    expect seen.colors_around(glimpse.at).any(is_coral)
  }

  seen.look_after(2200ms)
  for glimpse in glimpses { expect not seen.colors_around(glimpse.at).any(is_coral) }
}

fn spread_of_red(seen: Viewing, at: Vec2) -> Int {
  reds = seen.colors_around(at).map(color => color.r).sorted()
  reds[15] - reds[0]
}

fn is_unmarked(world: World, at: Vec2) -> Bool {
  List.filled_by(25, k => cell_at(at + (vec2(F32(k % 5), F32(k / 5)) - 2) * 0.6)).all(cell => {
    Mark.unpack(world.tracks.prints[cell]).depth == 0
      and Mark.unpack(world.tracks.holes[cell]).depth == 0
  })
}

test "bare sand hides the birds and the morsels, brings out the marks, and adds none" {
  set_time_limit(30m)
  var seen = Viewing()
  seen.look_after(1800ms)
  seen.tab.press("p")
  (world, tab) = (seen.twin, seen.tab)
  birds = world.flock.birds
  bodies = lone_birds(birds, bird => bird.at.y > 56)[..3].map(bird => bird.at + vec2(0, -0.7))
  glimpses = morsels.glimpses(world.beach.strips).filter(glimpse => 0.3 < glimpse.time_left < 0.9)
  morsel = glimpses[glimpses.size / 2].at
  marks =
    [world.tracks.prints, world.tracks.holes].map(marks => clear_marks(marks, birds, from_y: 30)[0])
  clean = List
    .filled_by(20, k => vec2(F32(k * 9 + 10), 73))
    .filter(at => is_unmarked(world, at) and birds.all(bird => (bird.at - at).length() > 3))
  expect clean.size >= 5 and seen.colors_around(morsel).any(is_coral)
  for at in bodies { expect seen.colors_around(at).any(color => color.b > 200) }
  (spreads, sand) = (marks.map(at => spread_of_red(seen, at)), clean.map(at => seen.color_at(at)))
  picture = sample_picture(tab)

  tab.press("b")
  draw_after(tab, 50ms)
  expect not seen.colors_around(morsel).any(is_coral)
  for at in bodies {
    expect not seen.colors_around(at).any(color => color.b > 200)
  }

  for index, at in marks { expect spread_of_red(seen, at) > spreads[index] }
  expect clean.map(at => seen.color_at(at)) == sand and tally(tab)[1] == "2,100"

  tab.click("Bare sand")
  draw_after(tab, 50ms)
  expect sample_picture(tab) == picture

  // A followed bird stays. It's close to the controls, so the view is moved back to the whole
  // beach.
  tab.press("b")
  seen.tap(bodies[0])
  wait(50ms)
  tab.press("up")
  draw_after(tab, 1s)
  for index, at in bodies[..2] {
    expect seen.colors_around(at).any(color => color.b > 200) == (index == 0)
  }
}

test "two and a half minutes on, the sand is moonlit and the foam glows" {
  set_time_limit(32m)
  var seen = Viewing()
  seen.look_after(156s)
  sand = seen.color_at(vec2(100, 72))
  expect sand.r < 100 and sand.b > sand.r + 30
  expect seen.colors_down(60, 25, 48).any(color => color.g > 220 and color.r < 170)
}
