// Following a bird, and keeping it in sight.
import shading { Vec2, vec2 }
import test_tabs { BrowserTab, css, wait }
import ./helpers/pictures { expect_bird_in_sight, is_water, is_white, ring_after }
import ./helpers/tabs { card, drag, open_beach, tally, tap_at }
import ./helpers/viewing { Viewing }
import ./helpers/worlds { run_world, second }
import ./portrait { choose_subject }

with test_tabs

test "following a bird shows what it remembers, and marks its plan on the sand" {
  set_time_limit(20m)
  var seen = Viewing()
  seen.tab.click("Follow a bird")
  seen.look_after(50ms)
  subject = choose_subject(seen.twin.flock.birds, vec2(100, 24)) else panic("there are birds")
  seen.look_after(5s)
  bird = seen.twin.flock.birds[subject]
  expect seen.tab.texts(css(".bird h2")) == [bird.activity.label]
  expect bird.memory.waves.map(wave => wave.reach) == [450, 446, 463]
  expect seen.tab.texts(css(".bird dd"))
    == ["4.5, 4.5, 4.6 m", "4.5 m, in 1 s", "Bold", bird.energy.left.with_commas()]

  middle = List.filled_by(160, y => seen.tab.color_at(css("canvas"), 540.0, F64(y + 280)))
  expect middle.any(color => color.r < 130 and color.b > 240)
  expect middle.any(color => color.r > 240 and color.g > 190 and color.b < 100)

  seen.tab.press("f")
  seen.look_after(50ms)
  expect seen.tab.count(css(".bird")) == 0
}

fn follow_from_five_seconds(width: Int, height: Int) -> BrowserTab {
  tab = open_beach(width: width, height: height)
  wait(5s)
  for button in ["Bare sand", "Follow a bird"] { tab.click(button) }
  tab
}

test "a followed bird that waits at the top of the beach is in sight, playing or paused" {
  set_time_limit(60m)
  (width, height) = each((320, 568), (844, 390), (1280, 600))
  tab = follow_from_five_seconds(width, height)
  expect_bird_in_sight(tab, after: 40s)
  tab.click("Pause")
  expect_bird_in_sight(tab, after: 2s)
  if width > 760 { expect tally(tab)[3] == "6,068" }
}

test "a tapped bird stays in sight, whether or not the view was dragged past the dunes" {
  set_time_limit(60m)
  tab = open_beach(width: 320, height: 568)
  wait(9s)
  tab.click("Pause")
  if each(true, false) { drag(tab, :finger, vec2(160, 400), vec2(160, 380)) }
  wait(500ms)
  tap_at(tab, vec2(120, 290))
  for button in ["Bare sand", "Play"] { tab.click(button) }
  expect_bird_in_sight(tab, after: 36s)
}

test "the card doesn't hide a bird's dash for food" {
  set_time_limit(30m)
  tab = follow_from_five_seconds(568, 320)
  for gap in [5200ms, 8s] { expect_bird_in_sight(tab, after: gap) }
}

test "the card doesn't hide a bird that wheels over the sea, playing or paused" {
  set_time_limit(30m)
  tab = follow_from_five_seconds(320, 568)
  expect_bird_in_sight(tab, after: 28500ms)
  expect tab.texts(css(".bird h2")) == ["Flying"]
  tab.click("Pause")
  for gap in [50ms, 2s] { expect_bird_in_sight(tab, after: gap) }
}

test "the view follows a bird past the shore's end or the open sea, and the sea goes on there" {
  set_time_limit(30m)
  var seen = Viewing()
  tab = seen.tab
  tab.press("w")
  seen.twin.grant(:long_wave)
  seen.look_after(1s)

  // This is the bird that will be the farthest to the left, or out to sea, after that many seconds.
  (seconds, way) = each((6, vec2(1, 0)), (7, vec2(0, 1)))
  var later = copy seen.twin
  run_world(edit later, seconds * second)
  distances = later.flock.birds.map(bird => (bird.middle() - vec2(0, -32)).dot(way))
  farthest = distances.min() else panic("there are birds")
  expect farthest < -5
  bird = seen.twin.flock.birds[distances.find(farthest) else panic("it's one of them")]

  tab.press("p")
  seen.tap(bird.middle())
  for key in ["b", "p"] { tab.press(key) }
  expect_bird_in_sight(tab, after: 1s * seconds)
  down_the_edge = List.filled_by(140, k => tab.color_at(css("canvas"), 5.0, F64(k * 4)))
  expect is_water(down_the_edge[0]) and down_the_edge.any(is_white)
  expect down_the_edge.all(color => color.g > 40)
}

fn tap_at_nine_seconds(tab: BrowserTab, pixel: Vec2) {
  wait(9s)
  for button in ["Pause", "Bare sand"] { tab.click(button) }
  tap_at(tab, pixel)
  wait(50ms)
}

test "in a pause the arrows take the view away from a followed bird, and Show all brings it back" {
  set_time_limit(30m)
  tab = open_beach()
  tap_at_nine_seconds(tab, vec2(200, 270))
  words = card(tab)
  expect (words[0], words[4]) == ("Probing the sand", "6,295") and tab.is_disabled("Show all")

  tab.click("Zoom in")
  wait(2s)
  for _ in 0..10 { tab.press("right") }
  expect ring_after(tab, 2s) is none and card(tab) == words and tab.is_enabled("Show all")

  tab.click("Show all")
  expect_bird_in_sight(tab, after: 2s)
  expect tab.is_disabled("Show all")
}

test "on a phone, 0 brings the view back along the shore to a followed bird, and the pause goes on" {
  set_time_limit(30m)
  tab = open_beach(width: 390, height: 800)
  tap_at_nine_seconds(tab, vec2(195, 400))
  expect (card(tab)[0], card(tab)[4]) == ("Chasing the backwash", "7,190")

  wait(2s)
  for _ in 0..15 { tab.press("right") }
  expect ring_after(tab, 2s) is none

  tab.press("0")
  expect_bird_in_sight(tab, after: 2s)
  expect tab.is_visible("Play")
}
