import shading { vec2 }
import /site/src/helpers/strokes { wave_of }

test "a stroke up the beach sends a tongue of water as far as it went" {
  wave = wave_of([vec2(60, -10), vec2(60, 50)])
  expect 47 <= wave.fronts[60].reach <= 52
  expect wave.fronts[150].reach == 0
}

test "a stroke along the beach sends a broad wave, which breaks first where it began" {
  wave = wave_of([vec2(180, 30), vec2(20, 30)])
  expect wave.fronts[20..180].all(front => 26.9 <= front.reach <= 32)
  expect wave.fronts[180].age > wave.fronts[20].age + 0.5
}

fn dotted_tip(from: Vec2, to: Vec2) -> F32 {
  var hand = Hand()
  for at in [from, to] { hand.press_at(at) }
  hand.outline().max() else panic("a stroke has an outline")
}

test "a run-up at sea counts toward a stroke's reach" {
  expect 34 <= dotted_tip(vec2(100, -32), vec2(100, 15)) <= 35
  expect dotted_tip(vec2(100, 0), vec2(100, 15)).is_near(15, 0.05)
}

test "a pointer that's held still sends one wave, however it trembles afterward" {
  var hand = Hand(), sent = 0
  hand.press_at(vec2(60, 30))
  for _ in 0..600 {
    if hand.tick() is not none { sent += 1 }
  }

  hand.press_at(vec2(61, 30))
  expect sent == 1 and hand.lift() is none
}

test "any stroke, even far outside the window, starts at sea and spares the dunes" (
  first: (i16, i16),
  second: (i16, i16),
) {
  wave = wave_of([first, second].map(((x, y)) => vec2(F32(x), F32(y))))
  expect wave.fronts.all(front => front.edge() < 0 and 0 <= front.reach <= 66)
}
