import test_tabs { css, wait }
import ./viewing { Viewing, draw_after, is_white, open_beach, sample_picture, tally }

with test_tabs

test "a pause stops the picture and the tally, and Slow plays at a quarter of the speed" {
  set_time_limit(30m)
  tab = open_beach()
  draw_after(tab, 5s)
  picture = sample_picture(tab)
  tab.click("Pause")
  draw_after(tab, 10s)
  expect sample_picture(tab) == picture and tally(tab) == ["Bold", "2,100", "0", "2,909"]

  tab.click("Slow")
  tab.click("Play")
  expect tab.attribute("Slow", "aria-pressed") == "true"
  draw_after(tab, 32s)
  expect sample_picture(tab) != picture and tally(tab) == ["Bold", "2,100", "0", "3,979"]
}

test "a pause cancels a stroke for good, and the pointer sends no wave until the beach plays" {
  set_time_limit(20m)
  var seen = Viewing()
  tab = seen.tab
  seen.stroke(vec2(50.5, 0), vec2(50.5, 63))
  draw_after(tab, 100ms)
  expect is_white(seen.color_at(vec2(50.5, 63)))
  tab.press("p")
  draw_after(tab, 100ms)
  expect not is_white(seen.color_at(vec2(50.5, 63)))

  tab.press("p")
  seen.point_at(vec2(150, 63))
  tab.pointer_up()

  // One drag ends in the pause, and the next ends after it.
  tab.press("p")
  seen.stroke(vec2(10, 62), vec2(190, 62))
  tab.pointer_up()
  seen.stroke(vec2(10, 62), vec2(100, 62))
  tab.press("p")
  seen.point_at(vec2(190, 62))
  tab.pointer_up()
  wait(4900ms)
  expect tally(tab) == ["Bold", "2,100", "0", "2,909"]
}

test "the button, W and the number keys each end a pause" {
  set_time_limit(20m)
  tab = open_beach()
  for key in ["w", "3", "the button"] {
    tab.press("p")
    wait(100ms)
    expect tab.is_visible("Play")
    if key == "the button" { tab.click("Send a wave") } else { tab.press(key) }
    expect tab.is_visible("Pause")
  }

  wait(4s)
  expect tally(tab)[0] == "Startled"
}
