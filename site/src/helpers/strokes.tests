// Helpers for tests that send a person's wave.
import shading { Vec2, vec2 }
import /site/src/shore/stroke { Hand }
import /site/src/shore/wave { Wave }

// The wave of a stroke through these places. One place alone is a tap.
pub fn wave_of(places: [Vec2]) -> Wave {
  var hand = Hand()
  for at in places { hand.press_at(at) }
  hand.lift() else panic("a stroke makes a wave")
}

// The keys 1 to 6 send this too, when the whole shore is in view.
pub fn wave_across(y: F32) -> Wave { wave_of([vec2(0, y), vec2(200, y)]) }
