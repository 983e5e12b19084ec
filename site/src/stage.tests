// Pausing the beach, slowing it and winding it back.
import shading { vec2 }
import test_tabs { BrowserTab, TestColor, css, wait }
import ./helpers/pictures { Projection, draw_after, is_water, is_white, sample_picture }
import ./helpers/tabs { card, drag, open_beach, reading, tally, tap_at, wind_back }
import ./helpers/viewing { Viewing }
import ./portrait { tapped_bird }

with test_tabs

test "a pause stops the picture and the tally, and Slow plays at a quarter of the speed" {
  set_time_limit(30m)
  tab = open_beach()
  draw_after(tab, 5s)
  picture = sample_picture(tab)
  tab.click("Pause")
  draw_after(tab, 10s)
  expect sample_picture(tab) == picture and tally(tab) == ["Bold", "2,100", "0", "2,909"]

  expect reading(tab) == "Now"
  tab.press_in("Look back", "home")
  tab.press(",")
  wait(50ms)
  expect reading(tab) == "5.0 s ago" and tally(tab)[3] == "1,824"
  tab.press_in("Look back", "end")
  tab.press(".")
  wait(50ms)
  expect reading(tab) == "Now" and tally(tab)[3] == "2,909"

  tab.click("Slow")
  tab.click("Play")
  expect tab.attribute("Slow", "aria-pressed") == "true"
  draw_after(tab, 32s)
  expect sample_picture(tab) != picture and tally(tab) == ["Bold", "2,100", "0", "3,979"]
}

test "a pause cancels a stroke for good, and the pointer sends no wave until the beach plays" {
  set_time_limit(20m)
  var seen = Viewing()
  tab = seen.tab
  seen.stroke(vec2(50.5, 0), vec2(50.5, 63))
  draw_after(tab, 100ms)
  expect is_white(seen.color_at(vec2(50.5, 63)))
  tab.press("p")
  draw_after(tab, 100ms)
  expect not is_white(seen.color_at(vec2(50.5, 63)))

  tab.press("p")
  seen.point_at(vec2(150, 63))
  tab.pointer_up()

  // One drag ends in the pause, and the next ends after it.
  tab.press("p")
  seen.stroke(vec2(10, 62), vec2(190, 62))
  tab.pointer_up()
  seen.stroke(vec2(10, 62), vec2(100, 62))
  tab.press("p")
  seen.point_at(vec2(190, 62))
  tab.pointer_up()
  wait(4900ms)
  expect tally(tab) == ["Bold", "2,100", "0", "2,909"]
}

test "the button, W and the number keys each end a pause" {
  set_time_limit(20m)
  tab = open_beach()
  for key in ["w", "3", "the button"] {
    tab.press("p")
    wait(100ms)
    expect tab.is_visible("Play")
    if key == "the button" { tab.click("Send a wave") } else { tab.press(key) }
    expect tab.is_visible("Pause")
  }

  wait(4s)
  expect tally(tab)[0] == "Startled"
}

// Presses 6 at 4 seconds, and winds back from 13 to 3. Returns the tally at 8 and at 13.
fn wind_back_before_a_six(tab: BrowserTab) -> (List<Text>, List<Text>) {
  wait(4s)
  tab.press("6")
  wait(4s)
  at_eight = tally(tab)
  wait(5s)
  at_thirteen = tally(tab)
  tab.press("p")
  wind_back(tab, 100)
  expect reading(tab) == "10.0 s ago" and tally(tab)[..3] == ["Bold", "2,100", "0"]
  (at_eight, at_thirteen)
}

test "a replay brings a wave again, whatever is pinched or canceled, and so does a 6 in the past" {
  set_time_limit(30m)
  tab = open_beach()
  (at_eight, at_thirteen) = wind_back_before_a_six(tab)
  expect at_eight[0] == "Startled"
  tab.press("p")
  tab.finger_down(css("canvas"), 300.0, 400.0)
  wait(200ms)
  tab.finger_down(css("canvas"), 340.0, 400.0, finger: 2)
  tab.finger_up()
  tab.finger_up(finger: 2)
  tab.finger_down(css("canvas"), 300.0, 400.0)
  wait(200ms)
  tab.cancel_touch()
  wait(4600ms)
  expect tally(tab) == at_eight and reading(tab) == "5.0 s ago"

  // This drops the first 6, and sends its like.
  wind_back(tab, 90)
  tab.press("6")
  wait(9s)
  expect tally(tab) == at_thirteen and reading(tab) == ""
}

test "choosing another sea in the past drops what followed, and leaves the beach paused" {
  set_time_limit(30m)
  tab = open_beach()
  _ = wind_back_before_a_six(tab)
  for sea in ["Choppy", "Rolling"] { tab.click(sea) }
  wait(1s)
  expect reading(tab) == "Now"
  tab.click("Play")
  wait(10s)
  expect tally(tab) == ["Bold", "2,100", "0", "3,979"]
}

test "the sea that's shown as chosen is the one that was, and a replay runs on past the present" {
  set_time_limit(20m)
  tab = open_beach()
  wait(2s)
  tab.click("Still")
  wait(2s)
  tab.press("p")
  wind_back(tab, 30)
  tab.press("p")
  wait(950ms)
  expect tab.attribute("Rolling", "aria-pressed") == "true"
  wait(50ms)
  expect tab.attribute("Still", "aria-pressed") == "true" and reading(tab) == "2.0 s ago"
  wait(3s)
  expect reading(tab) == "" and tab.is_visible("Pause")
  tab.press(".")
  wait(50ms)
  expect reading(tab) == "Now" and tab.attribute("Look back", "min") == "-50"
}

test "keys and buttons step by a tenth, and the slider's arrows leave the view alone" {
  set_time_limit(20m)
  tab = open_beach()
  for _ in 0..4 { tab.press("+") }
  wait(3s)
  tab.key_down(",")
  tab.key_repeat(",")
  tab.key_up(",")
  draw_after(tab, 1s)
  expect reading(tab) == "0.2 s ago" and tab.is_visible("Play")
  picture = sample_picture(tab)

  for key in ["left", "left", "down", "right"] { tab.press_in("Look back", key) }
  wait(50ms)
  expect reading(tab) == "0.4 s ago"
  for button in ["Step back", "Step forward", "Step forward"] { tab.tap(button) }
  tab.press(".")
  draw_after(tab, 1s)
  expect reading(tab) == "0.2 s ago" and sample_picture(tab) == picture

  tab.press("left")
  draw_after(tab, 1s)
  expect reading(tab) == "0.2 s ago" and sample_picture(tab) != picture
}

fn card_for(world: World, index: Int) -> List<Text> {
  bird = Portrait.of(world.flock.birds[index], world.now)
  [bird.doing, bird.remembers, bird.expects, bird.temper, bird.energy.with_commas()]
}

test "in a pause a drag moves the view, and a tap follows a bird, whose card winds back too" {
  set_time_limit(30m)
  var seen = Viewing()
  tab = seen.tab
  seen.look_after(1500ms)
  earlier = copy seen.twin
  seen.look_after(500ms)
  tab.press("p")

  // Twice as close, and then 2 m to the left.
  tab.click("Zoom in")
  drag(tab, :mouse, vec2(300, 150), vec2(500, 150))
  wait(2s)
  closer = Projection { top_left: vec2(30, 7.2), scale: 10 }
  index = tapped_bird(seen.twin.flock.birds, vec2(70, 30)) else panic("the flock is there")
  tap_at(tab, closer.pixel_of(seen.twin.flock.birds[index].middle()))
  wait(50ms)
  expect card(tab) == card_for(seen.twin, index)

  // The view can still be dragged away from the bird, out to the open water.
  drag(tab, :mouse, vec2(300, 150), vec2(300, 550))
  draw_after(tab, 2s)
  expect is_water(tab.color_at(css("canvas"), 500.0, 100.0))
  tap_at(tab, vec2(500, 100))
  wait(50ms)
  expect card(tab) == card_for(seen.twin, index)

  for _ in 0..5 { tab.press(",") }
  wait(50ms)
  expect reading(tab) == "0.5 s ago" and card(tab) == card_for(earlier, index)
  expect card_for(earlier, index) != card_for(seen.twin, index)

  tab.press("p")
  draw_after(tab, 11500ms)
  expect tally(tab)[3] == "3,979" and not is_water(tab.color_at(css("canvas"), 500.0, 500.0))
}

test "the slider goes back thirty seconds, to moments that look as they did, and memory stays level" {
  set_time_limit(60m)
  tab = open_beach()
  var first_time = Map<Int, (List<TestColor>, List<Text>)>()
  for (gap, tenths) in [(15s, 300), (18700ms, 113), (11300ms, 0)] {
    draw_after(tab, gap)
    first_time[tenths] = (sample_picture(tab), tally(tab))
  }

  tab.press("p")
  bytes = tab.memory()
  for tenths in [113, 0, 300] {
    tab.type("Look back", "{-tenths}")
    draw_after(tab, 50ms)
    expect first_time.get(tenths) == some((sample_picture(tab), tally(tab)))
  }

  tab.press(",")
  wait(50ms)
  expect reading(tab) == "30.0 s ago"

  // One copy of the world takes over a megabyte.
  wind_back(tab, 0)
  tab.press("p")
  wait(24s)
  expect tab.memory() < bytes + 1_000_000
}
