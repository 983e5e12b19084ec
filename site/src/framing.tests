// What the picture shows, in windows of many shapes.
import shading { Vec2, vec2 }
import test_tabs { BoundingBox, BrowserTab, css, wait }
import ./birds/bird { Bird }
import ./helpers/tosses { is_within, middle_of_the_beach, tossed_squares }
import ./picture/guides { middle_of }
import ./picture/morsels
import ./saving { decode, save }
import ./viewing { covers, drag_finger, draw_after, open_beach, tally }
import ./world { World }

with test_tabs

fn settled_picture(tab: BrowserTab) -> List<u8> {
  wait(2s)
  save(tab)
}

test "Show all is enabled after a drag past the dunes, and zooming out gives the view that 0 gives" {
  set_time_limit(30m)
  tab = open_beach(width: 844, height: 390)
  wait(13s)
  tab.click("Pause")
  unmoved = settled_picture(tab)
  expect tab.is_disabled("Show all")
  drag_finger(tab, 400.0, 280.0, 10.0)
  expect settled_picture(tab) != unmoved and tab.is_enabled("Show all")

  for button in ["Zoom in", "Zoom out"] { tab.click(button) }
  expect settled_picture(tab) == unmoved and tab.is_disabled("Show all")
  tab.press("0")
  expect settled_picture(tab) == unmoved and tally(tab)[3] == "3,979"
}

// How many birds have a pale belly under a dark back, if the picture shows the whole shore from
// `top` down.
fn birds_that_match(rows: [List<u8>], birds: [Bird], top: F32) -> Int {
  scale = F32(rows[0].size / 3) / 200
  birds.count(bird => {
    [back, belly] = [F32(0.9), 0.45].map(height => {
      pixel = (bird.at - vec2(0, top + height)) * scale
      rows.get(pixel.y.floor().to_int_clamped())?.get(pixel.x.to_int_clamped() * 3 + 2)
    }) else panic("there are two")

    back is some(dark) and belly is some(pale) and Int(pale) - dark > 50
  })
}

// Finds which part of the beach a wide picture shows, and counts the birds that are in it, and
// those that nothing covers.
fn count_birds(tab: BrowserTab, birds: [Bird], width: Int, height: Int) -> (Int, Int) {
  rows = decode(save(tab), width: width, height: height)
  top = List.filled_by(400, k => F32(k) / 6 - 32).max_by(top => birds_that_match(rows, birds, top))
    else panic("there are 400")
  expect birds_that_match(rows, birds, top) > 500

  panels = covers(tab)
  in_picture = birds
    .map(bird => (middle_of(bird) - vec2(0, top)) * (F32(width) / 200))
    .filter(pixel => 0 < pixel.y < F32(height))
    .map(pixel => BoundingBox { x: F64(pixel.x), y: F64(pixel.y), width: 1, height: 1 })
  (in_picture.size, in_picture.count(box => not panels.any(panel => panel.overlaps(box))))
}

test "in a wide window the flock stays in the picture, feeding or waiting, and 0 brings it back" {
  set_time_limit(90m)
  (width, height) = each((844, 340), (2560, 950))
  tab = open_beach(width: width, height: height)
  var twin = World(1)
  wait(9950ms)
  for _ in 0..600 { twin.tick() }
  expect count_birds(tab, twin.flock.birds, width, height).0 >= 1890 and tally(tab)[3] == "3,704"

  wait(34950ms)
  for _ in 0..2100 { twin.tick() }
  (in_picture, in_sight) = count_birds(tab, twin.flock.birds, width, height)
  expect in_picture >= 1890 and in_sight > 1050 and tally(tab)[3] == "6,068"

  tab.click("Zoom in")
  for _ in 0..15 { tab.press("up") }
  wait(500ms)
  tab.press("0")
  wait(950ms)
  for _ in 0..90 { twin.tick() }
  expect count_birds(tab, twin.flock.birds, width, height).0 >= 1890
}

test "a window with the whole depth of the beach opens on its middle, where a toss lands" {
  set_time_limit(30m)
  tab = open_beach(width: 1280, height: 760)
  var twin = World(1)
  wait(5s)
  for _ in 0..300 { twin.tick() }
  tab.press("t")
  twin.grant(:toss(middle_of_the_beach))
  landed = tossed_squares(twin.beach.strips)
  expect landed.size == 50 and landed.all(square => is_within(square, 70, middle_of_the_beach))

  draw_after(tab, 4s)
  for _ in 0..240 { twin.tick() }
  golden = morsels.tossed(twin.beach.strips).count(at => {
    pixel = (at - vec2(100, 24)) * (760.0 / 112.0) + vec2(640, 380)
    color = tab.color_at(css("canvas"), F64(pixel.x), F64(pixel.y))
    color.r > 200 and color.r > color.b + 90
  })

  expect golden > 30
}
