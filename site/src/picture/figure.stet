// A bird's pose, which is all of it that's sent to the GPU.
import math { pi }
import shading { Vec2, saturate, sin, vec2 }
import /site/src/birds/bird { Bird }
import /site/src/birds/foraging { probe_ticks }
import /site/src/rules/sand { Strip, drain_ticks }
import /site/src/shore/layout { row_at, strip_at }

// `step` swings the legs, from -1 to 1. `dip` is 1 when the bill is in the sand, and `gloss` is 1
// where the sand underfoot is a mirror.
pub data Figure { at: Vec2, facing: Vec2, step: F32, dip: F32, tone: F32, gloss: F32 }

// They're in order from far to near.
pub fn figures(birds: [Bird], strips: [Strip]) -> List<Figure> {
  birds.map(bird => pose(bird, strips)).sorted_by(figure => figure.at.y)
}

fn pose(bird: Bird, strips: [Strip]) -> Figure {
  ticks_to_drain = strips[strip_at(bird.at.x)].ticks_to_drain(row_at(bird.at.y))
  Figure {
    at: bird.at,
    // A sandpiper is easiest to recognize in profile, so it's turned a little toward one.
    facing: vec2((bird.facing.x * 9).tanh(), bird.facing.y * 0.7).normalize_or_zero(),
    step: sin(bird.traveled * 5) * saturate(bird.velocity.length() * 0.5),
    dip: if bird.activity == :probing { sin(F32(bird.ticks) / F32(probe_ticks) * pi) } else { 0 },
    tone: bird.quirk,
    gloss: saturate(F32(ticks_to_drain) / F32(drain_ticks) * 1.6),
  }
}
