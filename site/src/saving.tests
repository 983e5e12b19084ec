import test_tabs { BrowserTab, TestColor, css, wait }
import ./helpers/pictures { decode, save }
import ./helpers/tabs { open_beach, tally }

with test_tabs

// These are under the title, the tally and the controls, and on open sand.
const pixels = [
  (30, 25), (120, 50), (800, 45), (950, 30), (300, 520), (600, 510), (200, 430), (900, 350),
]

fn expect_as_shown(png: [u8], tab: BrowserTab) {
  rows = decode(png)
  for (x, y) in pixels {
    saved = TestColor { r: rows[y][x * 3], g: rows[y][x * 3 + 1], b: rows[y][x * 3 + 2], a: 255 }
    expect saved == tab.color_at(css("canvas"), F64(x), F64(y)) and saved.g > 0
  }
}

test "a saved picture is the beach as it's shown, with no words or panels" {
  set_time_limit(30m)
  tab = open_beach()
  wait(12950ms)
  while_playing = save(tab)
  tab.press("p")
  with_birds = save(tab)
  expect_as_shown(with_birds, tab)
  expect decode(while_playing)[540].count(byte => byte > 100) > 1000

  tab.press("b")
  bare = save(tab)
  expect_as_shown(bare, tab)
  expect bare != with_birds and tally(tab)[1] == "2,100"

  tab.press("b")
  expect save(tab) == with_birds and tally(tab)[1] == "2,100"
}
