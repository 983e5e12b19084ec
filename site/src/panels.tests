import test_tabs { BoundingBox, BrowserTab, css, wait }
import ./viewing { open_beach, tap_pixel }

with test_tabs

fn is_inside(box: BoundingBox, outer: BoundingBox) -> Bool {
  box.x >= outer.x
    and box.y >= outer.y
    and box.x + box.width <= outer.x + outer.width
    and box.y + box.height <= outer.y + outer.height
}

fn expect_apart(boxes: [BoundingBox], within: BoundingBox) {
  for index, box in boxes {
    expect is_inside(box, within) and not boxes[..index].any(other => other.overlaps(box))
  }
}

fn expect_all_readable(tab: BrowserTab) {
  window = tab.bounding_box(css("canvas"))
  expect_apart(tab.bounding_boxes(css(".title:not(.faded), .panel, .zoom button")), window)
  expect_apart(tab.bounding_boxes(css("button, input, .look-back span")), window)
  expect not tab.overflows_horizontally(css(".panel, .controls button"))
  if tab.count(css(".bird")) > 0 {
    lines = tab.bounding_boxes(css(".bird :is(h2, dt, dd)"))
    expect lines.size == 9 and not tab.overflows_horizontally(css(".bird :is(h2, dt, dd)"))
    expect_apart(lines, tab.bounding_box(css(".bird")))
  }
}

test "on a phone on its side, the paused controls leave the whole card readable" {
  set_time_limit(30m)
  (width, height) = each((844, 290), (800, 280), (932, 320), (480, 320))
  tab = open_beach(width: width, height: height)
  wait(9s)
  tab.click("Pause")
  if width == 480 { tap_pixel(tab, 240.0, 170.0) } else { tab.click("Follow a bird") }
  wait(100ms)
  expect tab.texts(css(".bird dt")) == ["Last waves", "Expects", "Daring", "Energy"]
  expect_all_readable(tab)
}
