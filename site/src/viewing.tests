// Helpers for tests that look at the picture.
import shading { Vec2, vec2 }
import test_tabs { BoundingBox, BrowserTab, TestColor, css, open_blank_tab, wait }
import ./shore/stroke { Hand }
import ./world { World }

// A tab that shows the beach, and a twin of its world, which tells a test where to look.
pub data Viewing { tab: BrowserTab, twin: World, hand: Hand = Hand() }

pub fn Viewing.new() -> Viewing { Viewing { tab: open_beach(), twin: World(1) } }

// The usual window shows the whole beach, at five pixels to a unit.
pub fn open_beach(
  has_touch_screen: Bool = false,
  width: Int = 1000,
  height: Int = 560,
) -> BrowserTab {
  tab = open_blank_tab()
  if has_touch_screen { tab.add_touch_screen() }
  tab.add_gpu()
  tab.resize(width, height)
  tab.set_frame_rate(20)
  tab.visit("/")
  tab.set_gpu_drawing(false)
  tab
}

// The windows that README.md promises.
pub fn is_promised(width: Int, height: Int) -> Bool {
  width <= 3 * height
    and [(320, 568), (480, 320), (800, 280)].any(least => width >= least.0 and height >= least.1)
}

// Drawing is slow here, so only the last frame is drawn.
pub fn draw_after(tab: BrowserTab, time: Duration) {
  wait(time - 50ms)
  tab.set_gpu_drawing(true)
  wait(50ms)
  tab.set_gpu_drawing(false)
}

// Each frame is three ticks.
pub fn Viewing.look_after(edit self, time: Duration) {
  draw_after(@tab, time)
  for _ in 0..time.ms() / 50 * 3 { @twin.tick() }
}

// Drags the pointer, and leaves it down.
pub fn Viewing.stroke(edit self, from: Vec2, to: Vec2) {
  @point_at(from)
  @tab.pointer_down()
  @point_at(to)
  for at in [from, to] { @hand.press_at(at) }
}

pub fn Viewing.lift(edit self) {
  @tab.pointer_up()
  if @hand.lift() is some(wave) { @twin.grant(:send(wave)) }
}

pub fn Viewing.point_at(self, place: Vec2) {
  @tab.point_at(css("canvas"), F64(place.x * 5), F64((place.y + 32) * 5))
}

pub fn Viewing.color_at(self, place: Vec2) -> TestColor {
  @tab.color_at(css("canvas"), F64(place.x * 5), F64((place.y + 32) * 5))
}

// The colors down the beach at x, one for each unit.
pub fn Viewing.colors_down(self, x: F32, from: Int, to: Int) -> List<TestColor> {
  List.filled_by(to - from, k => @color_at(vec2(x, F32(from + k))))
}

// The colors of the sixteen pixels that are nearest to a place.
pub fn Viewing.colors_around(self, place: Vec2) -> List<TestColor> {
  List.filled_by(16, k => @color_at(place + (vec2(F32(k % 4), F32(k / 4)) - 1.5) / 5))
}

// Twenty colors from all over the picture.
pub fn sample_picture(tab: BrowserTab) -> List<TestColor> {
  List.filled_by(20, k => tab.color_at(css("canvas"), F64(k * 377 % 1000), F64(k * 25 + 10)))
}

pub fn tap_pixel(tab: BrowserTab, x: F64, y: F64) {
  tab.finger_down(css("canvas"), x, y)
  tab.finger_up()
}

pub fn drag_finger(tab: BrowserTab, x: F64, from_y: F64, to_y: F64) {
  tab.finger_down(css("canvas"), x, from_y)
  tab.finger_move(css("canvas"), x, to_y)
  tab.finger_up()
}

// All that lies over the picture.
pub fn covers(tab: BrowserTab) -> List<BoundingBox> {
  tab.bounding_boxes(css(".title:not(.faded), .panel, .zoom button"))
}

pub fn reading(tab: BrowserTab) -> Text { tab.texts(css(".look-back span")).join("") }

pub fn wind_back(tab: BrowserTab, tenths: Int) {
  tab.type("Look back", "{-tenths}")
  wait(50ms)
}

pub fn tally(tab: BrowserTab) -> List<Text> { tab.texts(css(".tally dd")) }

pub fn is_water(color: TestColor) -> Bool { color.g > color.r + 15 }
pub fn is_white(color: TestColor) -> Bool { min(color.r, min(color.g, color.b)) > 200 }
pub fn is_dry_sand(color: TestColor) -> Bool { color.r > 200 and color.r > color.b + 40 }
pub fn is_coral(color: TestColor) -> Bool { color.r > color.g + 70 }
