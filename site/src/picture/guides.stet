// Marks that explain things, drawn over the beach.
import math { tau }
import shading { Quad, Rgba, Vec2, black, direction, srgb, transparent, vec2, white }
import /site/src/birds/bird { Bird }
import /site/src/shore/layout { from_centimeters }
import ./scene { Scene }
import ./shapes { paint, taper }

// Its `radius` is a fraction of the picture's height, so it doesn't grow as the camera closes in.
pub data Dash { from: Vec2, to: Vec2, radius: F32, color: Rgba }

// A dotted line where the wave that's being drawn will turn.
pub fn for_stroke(reaches: [F32]) -> List<Dash> {
  var dots = List<Dash>()
  for strip in 0..reaches.size by 2 {
    at = vec2(F32(strip) + 0.5, reaches[strip])
    if at.y > 1 {
      dots.push(Dash { from: at, to: at, radius: 0.004, color: white.opaque() })
    }
  }

  dots
}

// The style sheet has these colors too, for their key.
const remembered = white.with_alpha(0.7)
const expected = srgb(0x5fe0ff).opaque()
const dared = srgb(0xffd23f).opaque()

pub const ring_radius: F32 = 1.6

// A ring around a bird, and lines for the waves it remembers, the one it expects and how low it
// dares to be.
pub fn for_bird(bird: Bird, now: Int) -> List<Dash> {
  var dashes = bird.memory.waves.map(wave => level_line(bird, wave.reach, 2.5, remembered))
  if bird.memory.plan is some(plan) {
    dashes.push(level_line(bird, plan.reach, 6, expected))
    dashes.push(level_line(bird, plan.limit(now), 6, dared))
  }

  center = bird.middle()
  for k in 0..16 {
    at = center + direction(F32(k) / 16 * tau) * ring_radius
    dashes.push(Dash { from: at, to: at, radius: 0.003, color: dared })
  }

  dashes
}

fn level_line(bird: Bird, level: Int, half_length: F32, color: Rgba) -> Dash {
  (middle, arm) = (vec2(bird.at.x, from_centimeters(level)), vec2(half_length, 0))
  Dash { from: middle - arm, to: middle + arm, radius: 0.0022, color }
}

pub fn quad(dash: Dash, view_height: F32) -> Quad {
  margin = dash.radius * view_height * 6
  Quad.rectangle(dash.from.mix(dash.to, 0.5), (dash.to - dash.from).abs() + margin, 0)
}

// A dark rim lets it show against foam. The color is premultiplied.
pub fn color_at(place: Vec2, dash: Dash, view_height: F32, scene: Scene) -> Rgba {
  radius = dash.radius * view_height
  distance = taper(place, dash.from, dash.to, radius, radius)
  var color = transparent
  paint(edit color, black, scene.coverage(distance - view_height * 0.0016) * 0.6)
  paint(edit color, dash.color.rgb(), scene.coverage(distance))
  color * dash.color.a
}
