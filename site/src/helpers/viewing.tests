// A tab that shows the beach, and a twin of its world, which tells a test where to look. Methods
// that take a place are for the usual window, with the whole beach in view.
import shading { Vec2, vec2 }
import test_tabs { BrowserTab, TestColor, wait }
import /site/src/shore/stroke { Hand }
import /site/src/world { World }
import ./pictures { whole_beach }
import ./tabs { one_frame, open_beach }
import ./worlds { run_world }

pub data Viewing { tab: BrowserTab, twin: World, hand: Hand = Hand() }

pub fn Viewing.new() -> Viewing { Viewing.of(open_beach()) }

// The tab has to have just opened.
pub fn Viewing.of(tab: BrowserTab) -> Viewing { Viewing { tab, twin: World(1) } }

// These three let the beach play for a time, in the tab and in the twin. This one draws nothing.
pub fn Viewing.play(edit self, time: Duration) {
  wait(time)
  @keep_up(time)
}

pub fn Viewing.look_after(edit self, time: Duration) {
  pictures.draw_after(@tab, time)
  @keep_up(time)
}

pub fn Viewing.save_after(edit self, time: Duration) -> List<u8> {
  png = pictures.save_after(@tab, time)
  @keep_up(time)
  png
}

// Each frame is three ticks.
fn Viewing.keep_up(edit self, time: Duration) {
  run_world(edit @twin, time.ms() / one_frame.ms() * 3)
}

pub fn Viewing.tap(self, place: Vec2) { tabs.tap_at(@tab, whole_beach.pixel_of(place)) }

// Drags the pointer, and leaves it down.
pub fn Viewing.stroke(edit self, from: Vec2, to: Vec2) {
  @point_at(from)
  @tab.pointer_down()
  @point_at(to)
  for at in [from, to] { @hand.press_at(at) }
}

pub fn Viewing.lift(edit self) {
  @tab.pointer_up()
  if @hand.lift() is some(wave) { @twin.grant(:send(wave)) }
}

pub fn Viewing.point_at(self, place: Vec2) { tabs.point_at(@tab, whole_beach.pixel_of(place)) }

pub fn Viewing.color_at(self, place: Vec2) -> TestColor {
  pictures.color_at(@tab, whole_beach.pixel_of(place))
}

// The colors down the beach at x, one for each unit.
pub fn Viewing.colors_down(self, x: F32, from: Int, to: Int) -> List<TestColor> {
  List.filled_by(to - from, k => @color_at(vec2(x, F32(from + k))))
}

// The colors of the sixteen pixels that are nearest to a place.
pub fn Viewing.colors_around(self, place: Vec2) -> List<TestColor> {
  List.filled_by(
    16,
    k => @color_at(place + (vec2(F32(k % 4), F32(k / 4)) - 1.5) / whole_beach.scale),
  )
}
