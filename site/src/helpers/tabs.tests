// Helpers for tests that open the page, work it and read its panels.
import shading { Vec2 }
import test_tabs { BoundingBox, BrowserTab, css, open_blank_tab, wait }

// The page draws 20 frames a second here.
pub const one_frame = 50ms

pub fn open_beach(
  has_touch_screen: Bool = false,
  width: Int = 1000,
  height: Int = 560,
) -> BrowserTab {
  tab = open_blank_tab()
  if has_touch_screen { tab.add_touch_screen() }
  tab.add_gpu()
  tab.resize(width, height)
  tab.set_frame_rate(20)
  tab.visit("/")
  tab.set_gpu_drawing(false)
  tab
}

pub fn tap_at(tab: BrowserTab, pixel: Vec2) {
  tab.finger_down(css("canvas"), F64(pixel.x), F64(pixel.y))
  tab.finger_up()
}

pub type Pointer = finger | mouse

pub fn drag(tab: BrowserTab, pointer: Pointer, from: Vec2, to: Vec2) {
  match pointer {
    :finger => {
      tab.finger_down(css("canvas"), F64(from.x), F64(from.y))
      tab.finger_move(css("canvas"), F64(to.x), F64(to.y))
      tab.finger_up()
    }
    :mouse => {
      point_at(tab, from)
      tab.pointer_down()
      point_at(tab, to)
      tab.pointer_up()
    }
  }
}

pub fn point_at(tab: BrowserTab, pixel: Vec2) {
  tab.point_at(css("canvas"), F64(pixel.x), F64(pixel.y))
}

pub fn wind_back(tab: BrowserTab, tenths: Int) {
  tab.type("Look back", "{-tenths}")
  wait(one_frame)
}

pub fn reading(tab: BrowserTab) -> Text { tab.texts(css(".look-back span")).join("") }

pub fn tally(tab: BrowserTab) -> List<Text> { tab.texts(css(".tally dd")) }

pub fn card(tab: BrowserTab) -> List<Text> { tab.texts(css(".bird h2, .bird dd")) }

// All that lies over the picture.
pub fn covers(tab: BrowserTab) -> List<BoundingBox> {
  tab.bounding_boxes(css(".title:not(.faded), .panel, .zoom button"))
}
