import shading { Vec2, vec2 }
import test_tabs { BrowserTab, TestColor, css, open_blank_tab, open_tab, wait }

with test_tabs

// This window shows the whole beach, at four pixels to a unit.
fn open_beach() -> BrowserTab {
  tab = open_blank_tab()
  tab.add_gpu()
  tab.resize(800, 448)
  tab.visit("/")
  tab.set_frame_rate(20)
  tab.set_gpu_drawing(false)
  tab
}

// Drawing is slow here, so only the last frame is drawn.
fn look_after(tab: BrowserTab, time: Duration) {
  wait(time - 50ms)
  tab.set_gpu_drawing(true)
  wait(50ms)
  tab.set_gpu_drawing(false)
}

fn color_at(tab: BrowserTab, place: Vec2) -> TestColor {
  tab.color_at(css("canvas"), F64(place.x * 4), F64((place.y + 32) * 4))
}

// The colors down the beach at x, one for each unit.
fn colors_down(tab: BrowserTab, x: F32, from: Int, to: Int) -> List<TestColor> {
  List.filled_by(to - from, k => color_at(tab, vec2(x, F32(from + k))))
}

fn is_water(color: TestColor) -> Bool { color.g > color.r + 15 }
fn is_foam(color: TestColor) -> Bool { min(color.r, min(color.g, color.b)) > 210 }
fn is_dry_sand(color: TestColor) -> Bool { color.r > 200 and color.r > color.b + 40 }

test "without WebGPU, the page says what it needs" {
  expect open_tab("/").is_visible("This page needs WebGPU.")
}

test "a wave runs up the sand behind a lip of foam, and leaves it dark" {
  set_time_limit(3m)
  tab = open_beach()
  look_after(tab, 2s)
  expect is_water(color_at(tab, vec2(60, -28))) and is_dry_sand(color_at(tab, vec2(60, 64)))
  bare = colors_down(tab, 60, 20, 40)
  expect not bare.any(is_water) and bare.count(color => color.r < 180) >= 15

  look_after(tab, 2500ms)
  expect colors_down(tab, 60, 5, 25).count(is_water) >= 10
  expect colors_down(tab, 60, 35, 48).count(is_foam) >= 2
}
