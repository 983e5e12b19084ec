// What the picture shows, in windows of many shapes.
import shading { vec2 }
import test_tabs { BoundingBox, BrowserTab, wait }
import ./birds/bird { Bird }
import ./helpers/pictures { color_at, decode, save, whole_depth, whole_shore }
import ./helpers/tabs { covers, drag, open_beach, tally }
import ./helpers/tosses { is_within, middle_of_the_beach, tossed_squares }
import ./helpers/viewing { Viewing }
import ./picture/guides { middle_of }
import ./picture/morsels

with test_tabs

fn settled_picture(tab: BrowserTab) -> List<u8> {
  wait(2s)
  save(tab)
}

test "Show all is enabled after a drag past the dunes, and zooming out gives the view that 0 gives" {
  set_time_limit(30m)
  tab = open_beach(width: 844, height: 390)
  wait(13s)
  tab.click("Pause")
  unmoved = settled_picture(tab)
  expect tab.is_disabled("Show all")
  drag(tab, :finger, vec2(400, 280), vec2(400, 10))
  expect settled_picture(tab) != unmoved and tab.is_enabled("Show all")

  for button in ["Zoom in", "Zoom out"] { tab.click(button) }
  expect settled_picture(tab) == unmoved and tab.is_disabled("Show all")
  tab.press("0")
  expect settled_picture(tab) == unmoved and tally(tab)[3] == "3,979"
}

// How many birds have a pale belly under a dark back, if the picture shows the whole shore from
// `top` down.
fn birds_that_match(rows: [List<u8>], birds: [Bird], top: F32) -> Int {
  projection = whole_shore(F32(rows[0].size / 3), top)
  birds.count(bird => {
    [back, belly] = [F32(0.9), 0.45].map(height => {
      pixel = projection.pixel_of(bird.at - vec2(0, height))
      rows.get(pixel.y.floor().to_int_clamped())?.get(pixel.x.to_int_clamped() * 3 + 2)
    }) else panic("there are two")

    back is some(dark) and belly is some(pale) and Int(pale) - dark > 50
  })
}

// Finds which part of the beach a wide picture shows, and counts the birds that are in it, and
// those that nothing covers.
fn count_birds_after(edit seen: Viewing, time: Duration, width: Int, height: Int) -> (Int, Int) {
  rows = decode(seen.save_after(time), width: width, height: height)
  birds = seen.twin.flock.birds
  top = List.filled_by(400, k => F32(k) / 6 - 32).max_by(top => birds_that_match(rows, birds, top))
    else panic("there are 400")
  expect birds_that_match(rows, birds, top) > 500

  panels = covers(seen.tab)
  in_picture = birds
    .map(bird => whole_shore(F32(width), top).pixel_of(middle_of(bird)))
    .filter(pixel => 0 < pixel.y < F32(height))
    .map(pixel => BoundingBox { x: F64(pixel.x), y: F64(pixel.y), width: 1, height: 1 })
  (in_picture.size, in_picture.count(box => not panels.any(panel => panel.overlaps(box))))
}

test "in a wide window the flock stays in the picture, feeding or waiting, and 0 brings it back" {
  set_time_limit(90m)
  (width, height) = each((844, 340), (2560, 950))
  tab = open_beach(width: width, height: height)
  var seen = Viewing.of(tab)
  expect count_birds_after(edit seen, 10s, width, height).0 >= 1890 and tally(tab)[3] == "3,704"

  (in_picture, in_sight) = count_birds_after(edit seen, 35s, width, height)
  expect in_picture >= 1890 and in_sight > 1050 and tally(tab)[3] == "6,068"

  tab.click("Zoom in")
  for _ in 0..15 { tab.press("up") }
  seen.play(500ms)
  tab.press("0")
  expect count_birds_after(edit seen, 1s, width, height).0 >= 1890
}

test "a window with the whole depth of the beach opens on its middle, where a toss lands" {
  set_time_limit(30m)
  tab = open_beach(width: 1280, height: 760)
  var seen = Viewing.of(tab)
  seen.play(5s)
  tab.press("t")
  seen.twin.grant(:toss(middle_of_the_beach))
  landed = tossed_squares(seen.twin.beach.strips)
  expect landed.size == 50 and landed.all(square => is_within(square, 70, middle_of_the_beach))

  seen.look_after(4s)
  golden = morsels.tossed(seen.twin.beach.strips).count(at => {
    color = color_at(tab, whole_depth(1280, 760).pixel_of(at))
    color.r > 200 and color.r > color.b + 90
  })

  expect golden > 30
}
