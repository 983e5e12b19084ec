// Helpers for tests that look at the picture.
import gzip
import shading { Vec2, vec2 }
import test_tabs { BoundingBox, BrowserTab, TestColor, css, wait }
import ./tabs { covers, one_frame }

// Where a test expects places to be drawn. It's worked out apart from the camera, which it checks.
// `scale` is in pixels to a unit.
pub data Projection { top_left: Vec2, scale: F32 }

pub fn Projection.pixel_of(self, place: Vec2) -> Vec2 { (place - @top_left) * @scale }

pub fn Projection.place_of(self, pixel: Vec2) -> Vec2 { pixel / @scale + @top_left }

// The usual window, of 1000 by 560, shows just the whole beach.
pub const whole_beach = Projection { top_left: vec2(0, -32), scale: 5 }

// A taller window opens on the middle of the shore, with the whole depth of the beach.
pub fn whole_depth(width: F32, height: F32) -> Projection {
  scale = height / 112
  Projection { top_left: vec2(100 - width / 2 / scale, -32), scale }
}

// A wider one shows the whole shore, from `top` down.
pub fn whole_shore(width: F32, top: F32) -> Projection {
  Projection { top_left: vec2(0, top), scale: width / 200 }
}

// Drawing is slow here, so only the last frame is drawn.
pub fn draw_after(tab: BrowserTab, time: Duration) {
  wait(time - one_frame)
  tab.set_gpu_drawing(true)
  wait(one_frame)
  tab.set_gpu_drawing(false)
}

pub fn color_at(tab: BrowserTab, pixel: Vec2) -> TestColor {
  tab.color_at(css("canvas"), F64(pixel.x), F64(pixel.y))
}

// Twenty colors from all over the picture.
pub fn sample_picture(tab: BrowserTab) -> List<TestColor> {
  List.filled_by(20, k => tab.color_at(css("canvas"), F64(k * 377 % 1000), F64(k * 25 + 10)))
}

pub fn is_water(color: TestColor) -> Bool { color.g > color.r + 15 }
pub fn is_white(color: TestColor) -> Bool { min(color.r, min(color.g, color.b)) > 200 }
pub fn is_dry_sand(color: TestColor) -> Bool { color.r > 200 and color.r > color.b + 40 }
pub fn is_coral(color: TestColor) -> Bool { color.r > color.g + 70 }

// Saves the next frame as a PNG, by the button.
pub fn save(tab: BrowserTab) -> List<u8> {
  earlier = tab.downloads().size
  tab.set_gpu_drawing(true)
  tab.press_in("Save a picture", "enter")
  wait(one_frame)
  tab.set_gpu_drawing(false)
  files = tab.downloads()
  expect files.size == earlier + 1 and files[earlier].name.ends_with(".png")
  files[earlier].body
}

// Saves the last frame of that time.
pub fn save_after(tab: BrowserTab, time: Duration) -> List<u8> {
  wait(time - one_frame)
  save(tab)
}

// The rows of a PNG of this size, with three bytes to a pixel.
pub fn decode(png: [u8], width: Int = 1000, height: Int = 560) -> List<List<u8>> {
  expect png[1..4] == "PNG".bytes
  expect (png.be32(16), png.be32(20)) == (some(u32(width)), some(u32(height)))
  expect png[24..26] == [8, 2]
  var packed = List<u8>(), at = 8
  while png.be32(at) is some(size) {
    if png[at + 4..at + 8] == "IDAT".bytes { packed.extend(png[at + 8..at + 8 + size]) }
    at += size + 12
  }

  var rows = List<List<u8>>(), above = List.filled(width * 3, u8(0))
  for line in gzip.decompress(packed, format: :zlib).chunks(width * 3 + 1) {
    var row = List<u8>()
    for k, byte in line[1..] {
      (left, corner) = if k < 3 { (0, 0) } else { (Int(row[k - 3]), Int(above[k - 3])) }
      row.push(u8.wrap(byte + predict(line[0], left, above[k], corner)))
    }

    above = copy row
    rows.push(row)
  }

  rows
}

fn predict(filter: u8, left: Int, up: Int, corner: Int) -> Int {
  match filter {
    0 => 0
    1 => left
    2 => up
    3 => (left + up) / 2
    else => [left, up, corner].min_by(near => (left + up - corner - near).abs())
      else panic("there are three")
  }
}

// This finds the followed bird by its ring, on bare sand, where nothing else is that yellow.
pub fn ring_after(tab: BrowserTab, time: Duration) -> BoundingBox? {
  png = save_after(tab, time)
  window = tab.bounding_box(css("canvas"))
  ring_in(decode(png, width: window.width.to_int_clamped(), height: window.height.to_int_clamped()))
}

pub fn expect_bird_in_sight(tab: BrowserTab, after: Duration) {
  ring = ring_after(tab, after) else panic("the bird isn't in the picture")
  expect ring.width >= 6.0 and (ring.width - ring.height).abs() <= 4.0
  expect not covers(tab).any(cover => cover.overlaps(ring))
}

fn ring_in(rows: [List<u8>]) -> BoundingBox? {
  yellow = rows.map(row => yellow_columns(row))
  ys = List.filled_by(rows.size, y => y).filter(y => {
    not yellow[y].is_empty()
      and not yellow[max(y - 1, 0)..min(y + 2, rows.size)].any(columns => has_line(columns))
  })

  xs = ys.flat_map(y => yellow[y])
  (left, right, top, bottom) = (try xs.min(), try xs.max(), try ys.min(), try ys.max())
  BoundingBox { x: F64(left), y: F64(top), width: F64(right - left), height: F64(bottom - top) }
}

fn yellow_columns(row: [u8]) -> List<Int> {
  List.filled_by(row.size / 3, x => x).filter(x => {
    (red, green, blue) = (Int(row[x * 3]), Int(row[x * 3 + 1]), Int(row[x * 3 + 2]))
    red > 170 and red * 7 < green * 10 < red * 9 and blue * 2 < red
  })
}

// The line for the bird's daring is yellow too, but is longer than any dot.
fn has_line(columns: [Int]) -> Bool {
  columns.size > 15 and List.filled_by(columns.size - 15, k => columns[k + 15] - columns[k]).has(15)
}
