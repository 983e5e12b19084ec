// How wet sand dries in the picture, while more waves come.
import shading { Vec2, vec2 }
import test_tabs { wait }
import ./helpers/viewing { Viewing }

with test_tabs

// The middle red, green and blue along a meter of sand, so that a stray bird or track can't count.
fn sand_color(seen: Viewing, from: Vec2) -> List<Int> {
  colors = List.filled_by(25, k => seen.color_at(from + vec2(F32(k) * 0.4, 0)))
  [
    colors.map(color => Int(color.r)).sorted()[12],
    colors.map(color => Int(color.g)).sorted()[12],
    colors.map(color => Int(color.b)).sorted()[12],
  ]
}

fn expect_alike(colors: [List<Int>], others: [List<Int>]) {
  for index, color in colors {
    for part in 0..3 { expect (color[part] - others[index][part]).abs() <= 6 }
  }
}

// The color of a long wave's patch after the fifteenth, sixteenth and fortieth half second.
fn patch_colors(is_tapping: Bool) -> List<List<Int>> {
  var seen = Viewing(), colors = List<List<Int>>()
  seen.tab.click("Still")
  wait(8s)
  seen.stroke(vec2(160, 0), vec2(160, 62))
  seen.lift()
  wait(4s)
  for tap in 1..=40 {
    if is_tapping {
      seen.stroke(vec2(5, 15), vec2(5, 15))
      seen.lift()
    }

    if tap is 15 | 16 | 40 {
      seen.look_after(500ms)
      colors.push(sand_color(seen, vec2(155, 53)))
    } else {
      wait(500ms)
    }
  }

  seen.tab.close()
  colors
}

test "a long wave's dark patch dries at the same pace, however many taps follow it elsewhere" {
  set_time_limit(80m)
  alone = patch_colors(false)
  expect alone[1][0] < 180 and alone[1][0] + 15 < alone[2][0] < 215
  expect_alike(patch_colors(true), alone)
}

// The color at 5 m, 8, 20, 32 and 60 seconds after a 6.
fn fading_colors(is_pressing: Bool) -> List<List<Int>> {
  var seen = Viewing(), colors = List<List<Int>>()
  seen.tab.click("Still")
  wait(100ms)
  seen.tab.press("6")
  wait(100ms)
  for press in 1..=30 {
    wait(1900ms)
    if is_pressing { seen.tab.press("2") }
    if press is 4 | 10 | 16 | 30 {
      seen.look_after(100ms)
      colors.push(sand_color(seen, vec2(85, 50)))
    } else {
      wait(100ms)
    }
  }

  seen.tab.close()
  colors
}

test "the sand that only a 6 wets fades as it would have, under a minute of 2s" {
  set_time_limit(80m)
  (alone, followed) = (fading_colors(false), fading_colors(true))
  expect followed[0][0] < 170 and followed[3][0] > 216
  expect_alike(followed, alone)
}
