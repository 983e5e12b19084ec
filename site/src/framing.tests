// Which part of the beach the picture shows, as a person moves it, in windows of many shapes.
import shading { vec2 }
import test_tabs { BoundingBox, BrowserTab, css, wait }
import ./birds/bird { Bird }
import ./helpers/pictures {
  color_at, decode, draw_after, is_dry_sand, is_water, save, whole_depth, whole_shore,
}
import ./helpers/tabs { covers, drag, open_beach, tally }
import ./helpers/tosses { is_within, middle_of_the_beach, tossed_squares }
import ./helpers/viewing { Viewing }
import ./picture/morsels

with test_tabs

fn settled_picture(tab: BrowserTab) -> List<u8> {
  wait(2s)
  save(tab)
}

test "Show all is enabled after a drag past the dunes, and zooming out gives the view that 0 gives" {
  set_time_limit(30m)
  tab = open_beach(width: 844, height: 390)
  wait(13s)
  tab.click("Pause")
  unmoved = settled_picture(tab)
  expect tab.is_disabled("Show all")
  drag(tab, :finger, vec2(400, 280), vec2(400, 10))
  expect settled_picture(tab) != unmoved and tab.is_enabled("Show all")

  for button in ["Zoom in", "Zoom out"] { tab.click(button) }
  expect settled_picture(tab) == unmoved and tab.is_disabled("Show all")
  tab.press("0")
  expect settled_picture(tab) == unmoved and tally(tab)[3] == "3,979"
}

// How many birds have a pale belly under a dark back, if the picture shows the whole shore from
// `top` down.
fn birds_that_match(rows: [List<u8>], birds: [Bird], top: F32) -> Int {
  projection = whole_shore(F32(rows[0].size / 3), top)
  birds.count(bird => {
    [back, belly] = [F32(0.9), 0.45].map(height => {
      pixel = projection.pixel_of(bird.at - vec2(0, height))
      rows.get(pixel.y.floor().to_int_clamped())?.get(pixel.x.to_int_clamped() * 3 + 2)
    }) else panic("there are two")

    back is some(dark) and belly is some(pale) and Int(pale) - dark > 50
  })
}

// Finds which part of the beach a wide picture shows, and counts the birds that are in it, and
// those that nothing covers.
fn count_birds_after(edit seen: Viewing, time: Duration, width: Int, height: Int) -> (Int, Int) {
  rows = decode(seen.save_after(time), width: width, height: height)
  birds = seen.twin.flock.birds
  top = List.filled_by(400, k => F32(k) / 6 - 32).max_by(top => birds_that_match(rows, birds, top))
    else panic("there are 400")
  expect birds_that_match(rows, birds, top) > 500

  panels = covers(seen.tab)
  in_picture = birds
    .map(bird => whole_shore(F32(width), top).pixel_of(bird.middle()))
    .filter(pixel => 0 < pixel.y < F32(height))
    .map(pixel => BoundingBox { x: F64(pixel.x), y: F64(pixel.y), width: 1, height: 1 })
  (in_picture.size, in_picture.count(box => not panels.any(panel => panel.overlaps(box))))
}

test "in a wide window the flock stays in the picture, feeding or waiting, and 0 brings it back" {
  set_time_limit(90m)
  (width, height) = each((844, 340), (2560, 950))
  tab = open_beach(width: width, height: height)
  var seen = Viewing.of(tab)
  expect count_birds_after(edit seen, 10s, width, height).0 >= 1890 and tally(tab)[3] == "3,704"

  (in_picture, in_sight) = count_birds_after(edit seen, 35s, width, height)
  expect in_picture >= 1890 and in_sight > 1050 and tally(tab)[3] == "6,068"

  tab.click("Zoom in")
  for _ in 0..15 { tab.press("up") }
  seen.play(500ms)
  tab.press("0")
  expect count_birds_after(edit seen, 1s, width, height).0 >= 1890
}

test "a window with the whole depth of the beach opens on its middle, where a toss lands" {
  set_time_limit(30m)
  tab = open_beach(width: 1280, height: 760)
  var seen = Viewing.of(tab)
  seen.play(5s)
  tab.press("t")
  seen.twin.grant(:toss(middle_of_the_beach))
  landed = tossed_squares(seen.twin.beach.strips)
  expect landed.size == 50 and landed.all(square => is_within(square, 70, middle_of_the_beach))

  seen.look_after(4s)
  golden = morsels.tossed(seen.twin.beach.strips).count(at => {
    color = color_at(tab, whole_depth(1280, 760).pixel_of(at))
    color.r > 200 and color.r > color.b + 90
  })

  expect golden > 30
}

test "the wheel zooms in on the place under the pointer" {
  set_time_limit(20m)
  var seen = Viewing()
  seen.look_after(100ms)
  expect is_water(seen.color_at(vec2(100, -25)))
  for _ in 0..12 { seen.tab.scroll_by(css("canvas"), 0.0, -300.0) }
  seen.look_after(2200ms)
  expect not is_water(seen.color_at(vec2(100, -25)))
}

test "keys alone bring the sea or the dunes close, even where there are no zoom buttons" {
  set_time_limit(20m)
  var seen = Viewing()
  seen.tab.resize(640, 360)
  seen.look_after(50ms)
  for _ in 0..8 { seen.tab.press("+") }
  for (key, is_sea) in [("up", true), ("down", false)] {
    for _ in 0..50 { seen.tab.press(key) }
    seen.look_after(500ms)
    for y in [20.0, 180.0] {
      color = seen.tab.color_at(css("canvas"), 320.0, y)
      expect is_water(color) == is_sea and is_dry_sand(color) != is_sea
    }
  }
}

test "on a phone a pinch zooms without sending a wave" {
  set_time_limit(20m)
  var seen = Viewing()
  tab = seen.tab
  tab.resize(390, 800)
  seen.look_after(50ms)
  expect tab.count(css(".title.faded")) == 0

  tab.finger_down(css("canvas"), 180.0, 640.0)
  tab.finger_down(css("canvas"), 220.0, 640.0, finger: 2)
  tab.finger_move(css("canvas"), 320.0, 640.0, finger: 2)
  tab.finger_up()
  tab.finger_up(finger: 2)
  seen.look_after(4s)
  expect tab.count(css(".title.faded")) == 1 and tally(tab)[2] == "0"
}

test "on a small phone, a drag in a pause brings the birds out from under the controls" {
  set_time_limit(30m)
  var seen = Viewing.of(open_beach(has_touch_screen: true))
  tab = seen.tab
  tab.resize(320, 568)
  seen.look_after(13s)
  tab.tap("Pause")
  wait(50ms)
  (tally_box, controls) = (tab.bounding_box(css(".tally")), tab.bounding_box(css(".controls")))
  spots = seen.twin.flock.birds
    .map(bird => whole_depth(320, 568).pixel_of(bird.middle()))
    .filter(spot => 0 < spot.x < 320)
  expect spots.count(spot => F64(spot.y) > controls.y) * 10 > spots.size * 8

  drag(tab, :finger, vec2(160, 400), vec2(160, 200))
  draw_after(tab, 2s)
  expect tally(tab) == ["Bold", "2,100", "0", "3,979"] and tab.count(css(".title.faded")) == 0

  // Each is now 135 pixels higher. A bird's back is darker than any dry sand.
  moved = spots.map(spot => (F64(spot.x), F64(spot.y - 135)))
  expect moved.all(((_, y)) => tally_box.y + tally_box.height < y < controls.y - 5.0)
  for k in 0..10 {
    (x, y) = moved[k * moved.size / 10]
    around = List.filled_by(9, n => (x + F64(n % 3 - 1), y + F64(n / 3 - 1)))
    expect around.any(((x_near, y_near)) => tab.color_at(css("canvas"), x_near, y_near).r < 170)
  }

  // The view stays there when the beach plays, so that people can see who gets their food.
  tab.tap("Toss food")
  draw_after(tab, 1s)
  expect List
    .filled_by(9, k => tab.color_at(css("canvas"), F64(k * 30 + 20), 270.0))
    .any(is_dry_sand)
}

test "a phone that's turned on its side is still at home, and turned back shows what it did" {
  set_time_limit(30m)
  tab = open_beach(width: 390, height: 844)
  wait(45s)
  tab.click("Pause")
  upright = save(tab)

  tab.resize(844, 390)
  wait(2s)
  expect tab.is_disabled("Show all") and tally(tab)[3] == "6,068"

  tab.resize(390, 844)
  expect settled_picture(tab) == upright
}
