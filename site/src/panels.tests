// No panel covers another. There's one check and one list of windows, and each test brings the page
// to other states.
import shading { vec2 }
import test_tabs { BoundingBox, BrowserTab, becomes_true, css, wait }
import ./helpers/pictures { expect_bird_in_sight }
import ./helpers/tabs { covers, open_beach, tap_at, wind_back }

with test_tabs

fn is_inside(box: BoundingBox, outer: BoundingBox) -> Bool {
  box.x >= outer.x
    and box.y >= outer.y
    and box.x + box.width <= outer.x + outer.width
    and box.y + box.height <= outer.y + outer.height
}

fn expect_apart(boxes: [BoundingBox], within: BoundingBox) {
  for index, box in boxes {
    expect is_inside(box, within) and not boxes[..index].any(other => other.overlaps(box))
  }
}

fn expect_all_readable(tab: BrowserTab) {
  window = tab.bounding_box(css("canvas"))
  expect_apart(covers(tab), window)
  expect_apart(tab.bounding_boxes(css(".title:not(.faded) p, .panel, .zoom button")), window)
  expect_apart(tab.bounding_boxes(css("button, input, .controls span")), window)
  expect not tab.overflows_horizontally(css(".panel, .controls button"))
  if tab.count(css(".bird")) > 0 {
    lines = tab.bounding_boxes(css(".bird :is(h2, dt, dd)"))
    expect lines.size == 9 and not tab.overflows_horizontally(css(".bird :is(h2, dt, dd)"))
    expect_apart(lines, tab.bounding_box(css(".bird")))
  }
}

// The windows that README.md promises.
fn is_promised(width: Int, height: Int) -> Bool {
  width <= 3 * height
    and [(320, 568), (480, 320), (800, 280)].any(least => width >= least.0 and height >= least.1)
}

// These have the smallest sizes, and both sides of each at which the style sheet changes.
const widths = [320, 479, 480, 559, 560, 760, 761, 800, 840, 900, 901, 960, 1500]
const heights = [280, 300, 320, 390, 500, 501, 568]

// Phones, upright and on their sides, and two larger windows. The last is wider than is promised.
const common_windows = [
  (360, 568), (390, 568), (390, 800), (568, 320), (568, 360), (760, 360), (761, 360), (844, 360),
  (901, 360), (1000, 560), (1280, 360),
]

fn every_window() -> List<(Int, Int)> {
  grid = widths.flat_map(width => heights.map(height => (width, height)))
  grid.filter(((width, height)) => is_promised(width, height)) + common_windows
}

expect every_window().size == 71

fn expect_readable_in_every_window(tab: BrowserTab) {
  for (width, height) in every_window() {
    tab.resize(width, height)
    expect_all_readable(tab)
  }
}

test "the panels are readable as the beach plays, with a card in place of the title or beside it" {
  set_time_limit(60m)
  tab = open_beach()
  wait(50ms)
  expect_readable_in_every_window(tab)
  wait(50ms)
  for button in ["Still", "Follow a bird", "Show all"] {
    tab.click(button)
    wait(100ms)
    expect_readable_in_every_window(tab)
  }
}

test "the panels are readable with the slider, and leave half of a small phone clear" {
  set_time_limit(60m)
  tab = open_beach(has_touch_screen: each(false, true))
  wait(11s)

  // It's paused, and then replaying, with the longest words, and then with a card.
  for step in ["Pause", "Play", "Follow a bird", "0"] {
    if step == "0" { tab.press(step) } else { tab.tap(step) }
    if step == "Pause" { wind_back(tab, 108) } else { wait(50ms) }
    expect_readable_in_every_window(tab)

    tab.resize(320, 568)
    if tab.count(css(".bird")) == 0 {
      (top, bottom) = (tab.bounding_box(css(".tally")), tab.bounding_box(css(".controls")))
      expect bottom.y - (top.y + top.height) >= 568 / 2
    }
  }
}

test "the panels are readable with the line about the keys, the card's longest line and the notice" {
  set_time_limit(60m)
  tab = open_beach(has_touch_screen: each(false, true))
  wait(9s)

  // The keyboard adds a line to the title, which is longest in a replay.
  tab.press_in("Pause", "enter")
  wind_back(tab, 5)
  tab.press_in("Play", "enter")
  wait(50ms)
  expect tab.is_visible(css(".keys")) and tab.is_visible("Look back")
  expect_readable_in_every_window(tab)

  // From afar the title shows beside the card, and here the card has its longest line.
  for key in ["f", "0"] { tab.press(key) }
  expect becomes_true(10s, () => tab.has_text(css(".bird"), "any moment"))
  tab.press("p")
  expect_readable_in_every_window(tab)

  tab.lose_gpu(missing_for: 1m)
  wait(2500ms)
  expect_readable_in_every_window(tab)
  tab.resize(480, 320)
  expect tab.is_visible("This page needs WebGPU.")
}

test "on a phone on its side, the paused controls leave the card readable and the bird in sight" {
  set_time_limit(30m)
  (width, height) = each((844, 290), (800, 280), (932, 320), (480, 320))
  tab = open_beach(width: width, height: height)
  wait(9s)
  tab.click("Pause")
  if width == 480 { tap_at(tab, vec2(240, 170)) } else { tab.click("Follow a bird") }
  wait(100ms)
  expect tab.texts(css(".bird dt")) == ["Last waves", "Expects", "Daring", "Energy"]
  expect_all_readable(tab)
  tab.press("b")
  expect_bird_in_sight(tab, after: 1900ms)
}
