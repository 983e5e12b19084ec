import gzip
import test_tabs { BrowserTab, TestColor, css, wait }
import ./viewing { open_beach, tally }

with test_tabs

// The rows of a PNG of this size, with three bytes to a pixel.
pub fn decode(png: [u8], width: Int = 1000, height: Int = 560) -> List<List<u8>> {
  expect png[1..4] == "PNG".bytes
  expect (png.be32(16), png.be32(20)) == (some(u32(width)), some(u32(height)))
  expect png[24..26] == [8, 2]
  var packed = List<u8>(), at = 8
  while png.be32(at) is some(size) {
    if png[at + 4..at + 8] == "IDAT".bytes { packed.extend(png[at + 8..at + 8 + size]) }
    at += size + 12
  }

  var rows = List<List<u8>>(), above = List.filled(width * 3, u8(0))
  for line in gzip.decompress(packed, format: :zlib).chunks(width * 3 + 1) {
    var row = List<u8>()
    for k, byte in line[1..] {
      (left, corner) = if k < 3 { (0, 0) } else { (Int(row[k - 3]), Int(above[k - 3])) }
      row.push(u8.wrap(byte + predict(line[0], left, above[k], corner)))
    }

    above = copy row
    rows.push(row)
  }

  rows
}

fn predict(filter: u8, left: Int, up: Int, corner: Int) -> Int {
  match filter {
    0 => 0
    1 => left
    2 => up
    3 => (left + up) / 2
    else => [left, up, corner].min_by(near => (left + up - corner - near).abs())
      else panic("there are three")
  }
}

pub fn save(tab: BrowserTab) -> List<u8> {
  earlier = tab.downloads().size
  tab.set_gpu_drawing(true)
  tab.press_in("Save a picture", "enter")
  wait(50ms)
  tab.set_gpu_drawing(false)
  files = tab.downloads()
  expect files.size == earlier + 1 and files[earlier].name.ends_with(".png")
  files[earlier].body
}

// These are under the title, the tally and the controls, and on open sand.
const pixels = [
  (30, 25), (120, 50), (800, 45), (950, 30), (300, 520), (600, 510), (200, 430), (900, 350),
]

fn expect_as_shown(png: [u8], tab: BrowserTab) {
  rows = decode(png)
  for (x, y) in pixels {
    saved = TestColor { r: rows[y][x * 3], g: rows[y][x * 3 + 1], b: rows[y][x * 3 + 2], a: 255 }
    expect saved == tab.color_at(css("canvas"), F64(x), F64(y)) and saved.g > 0
  }
}

test "a saved picture is the beach as it's shown, with no words or panels" {
  set_time_limit(30m)
  tab = open_beach()
  wait(12950ms)
  while_playing = save(tab)
  tab.press("p")
  with_birds = save(tab)
  expect_as_shown(with_birds, tab)
  expect decode(while_playing)[540].count(byte => byte > 100) > 1000

  tab.press("b")
  bare = save(tab)
  expect_as_shown(bare, tab)
  expect bare != with_birds and tally(tab)[1] == "2,100"

  tab.press("b")
  expect save(tab) == with_birds and tally(tab)[1] == "2,100"
}
