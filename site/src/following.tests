// These find the followed bird by its ring, on bare sand, where nothing else is that yellow.
import shading { vec2 }
import test_tabs { BoundingBox, BrowserTab, css, wait }
import ./picture/guides { middle_of }
import ./saving { decode, save }
import ./viewing { Viewing, covers, drag_finger, is_water, is_white, open_beach, tally, tap_pixel }

with test_tabs

fn yellow_columns(row: [u8]) -> List<Int> {
  List.filled_by(row.size / 3, x => x).filter(x => {
    (red, green, blue) = (Int(row[x * 3]), Int(row[x * 3 + 1]), Int(row[x * 3 + 2]))
    red > 170 and red * 7 < green * 10 < red * 9 and blue * 2 < red
  })
}

// The line for the bird's daring is yellow too, but is longer than any dot.
fn has_line(columns: [Int]) -> Bool {
  columns.size > 15 and List.filled_by(columns.size - 15, k => columns[k + 15] - columns[k]).has(15)
}

fn ring_in(rows: [List<u8>]) -> BoundingBox? {
  yellow = rows.map(row => yellow_columns(row))
  ys = List.filled_by(rows.size, y => y).filter(y => {
    not yellow[y].is_empty()
      and not yellow[max(y - 1, 0)..min(y + 2, rows.size)].any(columns => has_line(columns))
  })

  xs = ys.flat_map(y => yellow[y])
  (left, right, top, bottom) = (try xs.min(), try xs.max(), try ys.min(), try ys.max())
  BoundingBox { x: F64(left), y: F64(top), width: F64(right - left), height: F64(bottom - top) }
}

pub fn expect_bird_in_sight(tab: BrowserTab, after: Duration) {
  wait(after - 50ms)
  window = tab.bounding_box(css("canvas"))
  rows =
    decode(save(tab), width: window.width.to_int_clamped(), height: window.height.to_int_clamped())
  ring = ring_in(rows) else panic("the bird isn't in the picture")
  expect ring.width >= 6.0 and (ring.width - ring.height).abs() <= 4.0
  expect not covers(tab).any(cover => cover.overlaps(ring))
}

fn follow_from_five_seconds(width: Int, height: Int) -> BrowserTab {
  tab = open_beach(width: width, height: height)
  wait(5s)
  for button in ["Bare sand", "Follow a bird"] { tab.click(button) }
  tab
}

test "a followed bird that waits at the top of the beach is in sight, playing or paused" {
  set_time_limit(60m)
  (width, height) = each((320, 568), (844, 390), (1280, 600))
  tab = follow_from_five_seconds(width, height)
  expect_bird_in_sight(tab, after: 40s)
  tab.click("Pause")
  expect_bird_in_sight(tab, after: 2s)
  if width > 760 { expect tally(tab)[3] == "6,068" }
}

test "a tapped bird stays in sight, whether or not the view was dragged past the dunes" {
  set_time_limit(60m)
  tab = open_beach(width: 320, height: 568)
  wait(9s)
  tab.click("Pause")
  if each(true, false) { drag_finger(tab, 160.0, 400.0, 380.0) }
  wait(500ms)
  tap_pixel(tab, 120.0, 290.0)
  for button in ["Bare sand", "Play"] { tab.click(button) }
  expect_bird_in_sight(tab, after: 36s)
}

test "the card doesn't hide a bird's dash for food" {
  set_time_limit(30m)
  tab = follow_from_five_seconds(568, 320)
  for gap in [5200ms, 8s] { expect_bird_in_sight(tab, after: gap) }
}

test "the card doesn't hide a bird that wheels over the sea, playing or paused" {
  set_time_limit(30m)
  tab = follow_from_five_seconds(320, 568)
  expect_bird_in_sight(tab, after: 28500ms)
  expect tab.texts(css(".bird h2")) == ["Flying"]
  tab.click("Pause")
  for gap in [50ms, 2s] { expect_bird_in_sight(tab, after: gap) }
}

test "the view follows a bird past the shore's end or the open sea, and the sea goes on there" {
  set_time_limit(30m)
  var seen = Viewing()
  tab = seen.tab
  tab.press("w")
  seen.twin.grant(:long_wave)
  seen.look_after(1s)

  // This is the bird that will be the farthest to the left, or out to sea, after that many seconds.
  (seconds, way) = each((6, vec2(1, 0)), (7, vec2(0, 1)))
  var later = copy seen.twin
  for _ in 0..seconds * 60 { later.tick() }
  distances = later.flock.birds.map(bird => (middle_of(bird) - vec2(0, -32)).dot(way))
  farthest = distances.min() else panic("there are birds")
  expect farthest < -5
  bird = seen.twin.flock.birds[distances.find(farthest) else panic("it's one of them")]

  tab.press("p")
  tap_pixel(tab, F64(middle_of(bird).x * 5), F64((middle_of(bird).y + 32) * 5))
  for key in ["b", "p"] { tab.press(key) }
  expect_bird_in_sight(tab, after: 1s * seconds)
  down_the_edge = List.filled_by(140, k => tab.color_at(css("canvas"), 5.0, F64(k * 4)))
  expect is_water(down_the_edge[0]) and down_the_edge.any(is_white)
  expect down_the_edge.all(color => color.g > 40)
}
