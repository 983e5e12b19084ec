// A bird's pose, which is all of it that's sent to the GPU.
import math { pi }
import shading { Vec2, fract, saturate, sin, vec2 }
import /site/src/birds/bird { Bird }
import /site/src/birds/foraging { probe_ticks }
import /site/src/rules/sand { Strip, drain_ticks }
import /site/src/shore/layout { row_at, strip_at }

// `step` swings the legs and `flap` the wings, from -1 to 1. The rest go from 0 to 1: `spread`
// opens the wings, `dip` puts the bill in the sand, and `gloss` makes a mirror of the sand
// underfoot.
pub data Figure {
  at: Vec2,
  facing: Vec2,
  height: F32,
  bank: F32 = 0,
  step: F32 = 0,
  flap: F32 = 0,
  spread: F32 = 0,
  dip: F32 = 0,
  gloss: F32 = 0,
  has_morsel: Bool = false,
  is_morsel_tossed: Bool = false,
  tone: F32,
}

// They're in order from far to near, and those in the air come after those on the ground.
pub fn figures(birds: [Bird], strips: [Strip]) -> List<Figure> {
  birds
    .map(bird => if bird.is_airborne() { on_the_wing(bird) } else { on_foot(bird, strips) })
    .sorted_by(figure => figure.at.y + figure.height * 3)
}

fn on_foot(bird: Bird, strips: [Strip]) -> Figure {
  ticks_to_drain = strips[strip_at(bird.at.x)].ticks_to_drain(row_at(bird.at.y))
  Figure {
    at: bird.at,
    // A sandpiper is easiest to recognize in profile, so it's turned toward one.
    facing: vec2((bird.facing.x * 9).tanh(), bird.facing.y * 0.42).normalize_or_zero(),
    height: if bird.activity == :paddling { -0.4 } else { 0 },
    step: sin(bird.traveled * 5) * saturate(bird.velocity.length() * 0.5),
    dip: if bird.activity == :probing { sin(F32(bird.ticks) / F32(probe_ticks) * pi) } else { 0 },
    gloss: saturate(F32(ticks_to_drain) / F32(drain_ticks) * 1.6),
    has_morsel: bird.ticks_to_swallow > 0,
    is_morsel_tossed: bird.was_meal_tossed,
    tone: tone(bird),
  }
}

fn on_the_wing(bird: Bird) -> Figure {
  beat = sin(F32(bird.ticks) * (0.6 + bird.quirk * 0.2))
  Figure {
    at: bird.at,
    facing: bird.facing,
    height: bird.height,
    bank: bird.bank,
    flap: if bird.activity == :flying { beat } else { 0.2 },
    spread: saturate(bird.height),
    tone: tone(bird),
  }
}

// This uses the quirk's later digits, so that birds that move alike don't look alike.
fn tone(bird: Bird) -> F32 { fract(bird.quirk * 97) }
