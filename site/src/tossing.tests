import shading { Vec2, vec2 }
import test_tabs { css, wait }
import ./birds/bird { Bird }
import ./helpers/pictures { decode, save, whole_beach }
import ./helpers/tabs { open_beach, reading, tally, wind_back }
import ./helpers/tosses { is_within, middle_of_the_beach, tossed_squares }
import ./helpers/viewing { Viewing }
import ./picture/morsels
import ./portrait { tapped_bird }
import ./rules/handful { Aim }

with test_tabs

// The places of the golden pixels in a picture of the whole beach.
fn gold_in(png: [u8]) -> List<Vec2> {
  var places = List<Vec2>()
  for y, row in decode(png) {
    for x in 0..1000 {
      (red, green, blue) = (row[x * 3], row[x * 3 + 1], row[x * 3 + 2])
      if red > 200 and 165 < green < red and blue < 70 {
        places.push(whole_beach.place_of(vec2(F32(x), F32(y)) + 0.5))
      }
    }
  }

  places
}

fn is_near_any(place: Vec2, others: [Vec2]) -> Bool {
  others.any(other => (other - place).length() < 0.5)
}

test "food that's tossed under a wave shows in gold when it drains, except on bare sand" {
  set_time_limit(30m)
  var seen = Viewing()
  tab = seen.tab
  seen.play(5s)
  tab.press("t")
  seen.twin.grant(:toss(middle_of_the_beach))
  expect gold_in(seen.save_after(50ms)).is_empty() and tally(tab)[3] == "2,909"

  seen.play(3950ms)
  tab.press("p")
  picture = save(tab)
  (gold, uncovered) = (gold_in(picture), morsels.tossed(seen.twin.beach.strips))
  expect uncovered.count(at => is_near_any(at, gold)) > 30
  expect gold.all(at => is_near_any(at, uncovered))

  tab.press("b")
  expect gold_in(save(tab)).is_empty()
  tab.press("b")
  expect save(tab) == picture

  tab.press("p")
  seen.play(4s)
  expect tally(tab)[3] == seen.twin.beach.morsels_taken().with_commas()
}

test "a toss is wound back and comes again, until another sea is chosen before it" {
  set_time_limit(30m)
  tab = open_beach()
  wait(5s)
  tab.press("t")
  wait(8s)
  tab.press("p")
  (picture, counts) = (save(tab), tally(tab))
  expect counts[3] != "3,979"
  wind_back(tab, 100)
  expect gold_in(save(tab)).is_empty()
  tab.press("p")
  wait(10s)
  tab.press("p")
  expect save(tab) == picture and tally(tab) == counts

  wind_back(tab, 100)
  for button in ["Choppy", "Rolling", "Play"] { tab.click(button) }
  wait(10s)
  expect tally(tab)[3] == "3,979"
}

fn beneath(bird: Bird) -> Aim {
  Aim { x: (bird.at.x * 10).round().to_int_clamped(), y: (bird.at.y * 10).round().to_int_clamped() }
}

// Tosses in the twin too, and looks for that handful in the next frame. The bird's yellow guides
// are left out of the picture, by following it no longer. Returns how many golden pixels are in
// bills.
fn expect_a_handful(edit seen: Viewing, aim: Aim, is_following: Bool) -> Int {
  seen.twin.grant(:toss(aim))
  landed = tossed_squares(seen.twin.beach.strips)
  expect landed.size == 50 and landed.all(square => is_within(square, 100, aim))
  expect seen.tab.is_visible("Pause") and reading(seen.tab) == ""
  seen.play(50ms)
  expect seen.tab.count(css(".bird")) == Int(is_following)
  seen.tab.press("p")
  seen.tab.press(if is_following { "f" } else { "0" })
  wait(2s)
  (gold, uncovered) = (gold_in(save(seen.tab)), morsels.tossed(seen.twin.beach.strips))
  expect uncovered.count(at => is_near_any(at, gold)) >= 15

  // The only other gold is in the bills of the birds that have just got some.
  eaters = seen.twin.flock.birds.filter(bird => bird.was_meal_tossed)
  in_bills = gold.filter(at => not is_near_any(at, uncovered))
  expect in_bills.all(at => eaters.any(bird => (bird.bill() - at).length() < 1))
  in_bills.size
}

test "the button ends a pause, and tosses to the bird that was tapped" {
  set_time_limit(30m)
  var seen = Viewing()
  seen.play(9s)
  seen.tab.press("p")
  birds = seen.twin.flock.birds
  bird = copy birds[tapped_bird(birds, vec2(40, 22)) else panic("the flock is there")]
  expect seen.twin.beach.strips[bird.at.x.to_int_clamped()].is_draining(
    bird.at.y.to_int_clamped(0, 79)
  )
  seen.tap(bird.middle())
  wait(50ms)
  seen.tab.click("Toss food")
  expect expect_a_handful(edit seen, beneath(bird), true) > 0
}

test "a toss in the past lands beneath a flying bird, though no frame has shown that moment yet" {
  set_time_limit(30m)
  var seen = Viewing()
  seen.tab.press("w")
  seen.twin.grant(:long_wave)
  seen.play(8s)
  bird = copy (seen.twin.flock.birds.first_where(bird => {
    bird.height > 7 and 55 < bird.at.y < 70 and 20 < bird.at.x < 180
  }) else panic("the flock is wheeling"))

  wait(1s)
  seen.tab.press("p")
  seen.tab.type("Look back", "-10")
  seen.tap(bird.middle())
  seen.tab.press_in("Toss food", "enter")
  _ = expect_a_handful(edit seen, beneath(bird), true)
}

test "with no bird followed, a touch on the button tosses to the middle of the view as it's shown" {
  set_time_limit(30m)
  var seen = Viewing.of(open_beach(has_touch_screen: true))
  seen.play(1s)

  // Twice as close, and then as far as the view goes to the left.
  seen.tab.press("p")
  seen.tab.tap("Zoom in")
  for _ in 0..10 { seen.tab.press("left") }
  wait(2s)
  seen.tab.tap("Toss food")
  _ = expect_a_handful(edit seen, Aim { x: 500, y: 352 }, false)
}

test "a handful shows even in the thick of the flock" {
  set_time_limit(30m)
  var seen = Viewing()
  seen.play(5s)
  seen.tab.press("p")
  birds = seen.twin.flock.birds
  bird = copy birds[tapped_bird(birds, vec2(113, 58)) else panic("the flock is there")]
  expect birds.count(other => (other.at - bird.at).length() < 4) > 40
  seen.tap(bird.middle())
  seen.tab.press("t")
  seen.twin.grant(:toss(beneath(bird)))
  seen.play(50ms)
  for key in ["p", "f"] { seen.tab.press(key) }
  wait(2s)

  // Gold that's seen through a white belly is pale, but still much yellower than dry sand.
  rows = decode(save(seen.tab))
  uncovered = morsels.tossed(seen.twin.beach.strips)
  expect uncovered.size == 50
  for at in uncovered {
    pixel = whole_beach.pixel_of(at)
    (x, y) = (pixel.x.to_int_clamped(), pixel.y.to_int_clamped())
    expect List.filled_by(9, k => (x + k % 3 - 1, y + k / 3 - 1)).any(((column, row)) => {
      rows[row][column * 3] > 200 and Int(rows[row][column * 3]) - rows[row][column * 3 + 2] > 90
    })
  }
}
