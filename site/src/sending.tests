// Sending a wave, by the pointer, the button or the keys.
import shading { vec2 }
import test_tabs { css, wait }
import ./helpers/pictures { is_dry_sand, is_water, is_white }
import ./helpers/tabs { open_beach, tally }
import ./helpers/viewing { Viewing }

with test_tabs

test "a stroke shows where its wave will turn, and then sends foam there and nowhere else" {
  set_time_limit(20m)
  var seen = Viewing()
  seen.stroke(vec2(50.5, 0), vec2(50.5, 63))
  seen.look_after(100ms)
  expect is_white(seen.color_at(vec2(50.5, 63)))

  seen.lift()
  seen.look_after(3500ms)
  expect seen.colors_down(50, 57, 66).any(is_white)
  expect not seen.colors_down(50, 50, 58).any(is_dry_sand)
  expect seen.colors_down(150, 54, 60).any(is_dry_sand)
}

test "a right click sends no wave" {
  set_time_limit(20m)
  var seen = Viewing()
  seen.point_at(vec2(50, 63))
  seen.tab.right_click(css("canvas"))
  seen.look_after(3500ms)
  expect seen.colors_down(50, 54, 60).any(is_dry_sand) and tally(seen.tab)[2] == "0"
}

test "the tally counts the birds and their meals, and the W key startles them" {
  set_time_limit(20m)
  var seen = Viewing()
  seen.look_after(100ms)
  taken = seen.twin.beach.morsels_taken().with_commas()
  expect seen.tab.texts(css(".tally dt"))
    == ["The flock is", "On foot", "In the air", "Morsels taken"]
  expect tally(seen.tab) == ["Bold", "2,100", "0", taken]

  seen.tab.press("w")
  seen.twin.grant(:long_wave)
  seen.look_after(4s)
  airborne = seen.twin.flock.birds.count(bird => bird.height > 0)
  expect tally(seen.tab)[..3]
    == ["Startled", (2100 - airborne).with_commas(), airborne.with_commas()]
}

test "a still sea leaves the sand bare, until the button sends a wave" {
  set_time_limit(20m)
  var seen = Viewing()
  seen.tab.click("Still")
  expect seen.tab.attribute("Still", "aria-pressed") == "true"
  seen.look_after(12500ms)
  expect not seen.colors_down(120, 10, 25).any(is_water)

  seen.tab.click("Send a wave")
  seen.look_after(4s)
  expect seen.colors_down(120, 10, 25).count(is_water) >= 5
}

test "keys alone send a wave to a chosen part of the shore, as far up as is asked" {
  set_time_limit(20m)
  var seen = Viewing()
  seen.look_after(50ms)
  for _ in 0..8 { seen.tab.press("+") }
  for _ in 0..15 { seen.tab.press("left") }
  seen.look_after(500ms)
  seen.tab.press("6")
  seen.tab.press("0")
  seen.look_after(3500ms)
  expect seen.colors_down(50, 55, 63).any(is_white)
  expect not seen.colors_down(50, 50, 55).any(is_dry_sand)
  expect seen.colors_down(50, 63, 68).any(is_dry_sand)
  expect seen.colors_down(110, 52, 56).any(is_dry_sand)
}

test "a key that's held down tosses one handful, or sends one wave" {
  set_time_limit(30m)
  (key, repeats, counts) = each(
    ("t", 0, "Bold 2,100 0 4,004"),
    ("t", 10, "Bold 2,100 0 4,004"),
    ("3", 10, "Startled 1,398 702 3,334"),
  )
  tab = open_beach()
  wait(5s)
  tab.key_down(key)
  for _ in 0..repeats {
    wait(100ms)
    tab.key_repeat(key)
  }

  tab.key_up(key)
  wait(8s - 100ms * repeats)
  expect tally(tab).join(" ") == counts
}
