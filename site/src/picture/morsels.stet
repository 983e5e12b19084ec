// The morsels, each a tiny shrimp. The sea's show while they can be taken, and sink as their sand
// drains. Tossed ones lie on top of it.
import shading {
  Quad, Rgba, Vec2, direction, fract, rgb, sin, smoothstep, transparent, vec2, white,
}
import /site/src/rules/sand { Strip, drain_ticks, row_count }
import ./ground { above_the_sea }
import ./scene { Scene }
import ./shapes { paint, taper }

pub const coral = rgb(1, 0.2, 0.08)
pub const gold = rgb(1, 0.6, 0.01)
const tarnish = rgb(0.1, 0.04, 0)

// `time_left` goes from 1 to 0 while it's within reach.
pub data Glimpse { at: Vec2, time_left: F32 }

pub fn glimpses(strips: [Strip]) -> List<Glimpse> {
  var found = List<Glimpse>()
  for index, strip in strips {
    for row in 0..row_count {
      if not strip.offers_morsel(row) or strip.is_tossed[row] { continue }
      time_left = F32(strip.ticks_to_drain(row)) / F32(drain_ticks)
      found.push(Glimpse { at: somewhere_in(vec2(F32(index), F32(row))), time_left })
    }
  }

  found
}

// Where the tossed morsels are that no water covers. The resting sea laps over the lowest rows.
pub fn tossed(strips: [Strip]) -> List<Vec2> {
  var found = List<Vec2>()
  for index, strip in strips {
    for row in strip.flood..row_count {
      if not strip.is_tossed[row] { continue }
      at = somewhere_in(vec2(F32(index), F32(row)))
      if above_the_sea(at) > 0 { found.push(at) }
    }
  }

  found
}

// A fixed, scattered place in a square of sand, so that the morsels don't line up.
fn somewhere_in(square: Vec2) -> Vec2 {
  square + (vec2(437.5, 291.3) * sin(square.dot(vec2(12.99, 7.23)))).map(fract) * 0.9 + 0.05
}

pub fn quad(at: Vec2) -> Quad { Quad.square(at, 1) }

// The color is premultiplied.
pub fn color_at(place: Vec2, glimpse: Glimpse, scene: Scene) -> Rgba {
  point = (place - glimpse.at) * vec2(1, 1.25)
  spreading = smoothstep(1, 0.55, glimpse.time_left)
  ripple = (point.length() - spreading * 0.85).abs() - 0.02
  size = smoothstep(-0.1, 0.3, glimpse.time_left) * smoothstep(1.02, 0.94, glimpse.time_left)
  turned = point.rotate(direction(glimpse.at.x * 40)) / size
  wriggle = sin(scene.time * 12 + glimpse.at.y * 30)
  shell = scene.lit(coral).mix(coral, 0.5).mix(white, smoothstep(0.05, -0.4, turned.x) * 0.3)

  var color = transparent
  paint(edit color, scene.lit(white), scene.coverage(ripple) * (1 - spreading) * 0.6)
  paint(edit color, shell, scene.coverage(shrimp(turned, wriggle) * size))
  color
}

// Gold is close to the color of dry sand, so it has a dark rim. The color is premultiplied.
pub fn tossed_color_at(place: Vec2, at: Vec2, scene: Scene) -> Rgba {
  distance = shrimp(((place - at) * vec2(1, 1.25)).rotate(direction(at.x * 40)), 0) - 0.04
  var color = transparent
  paint(edit color, tarnish, scene.coverage(distance - 0.07) * 0.8)
  paint(edit color, scene.lit(gold).mix(gold, 0.7), scene.coverage(distance))
  color
}

fn shrimp(point: Vec2, wriggle: F32) -> F32 {
  (head, back, tail) = (vec2(0.2, 0.05), vec2(-0.1, -0.08), vec2(-0.34, 0.12 + wriggle * 0.1))
  min(taper(point, head, back, 0.14, 0.125), taper(point, back, tail, 0.125, 0.04))
}
