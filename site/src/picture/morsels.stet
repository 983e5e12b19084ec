// The morsels that can be taken. Each shows as a tiny shrimp, which sinks as its sand drains.
import shading {
  Quad, Rgba, Vec2, direction, fract, rgb, sin, smoothstep, transparent, vec2, white,
}
import /site/src/rules/sand { Strip, drain_ticks, row_count }
import ./scene { Scene }
import ./shapes { paint, taper }

pub const coral = rgb(1, 0.2, 0.08)

// `time_left` goes from 1 to 0 while it's within reach.
pub data Glimpse { at: Vec2, time_left: F32 }

pub fn glimpses(strips: [Strip]) -> List<Glimpse> {
  var found = List<Glimpse>()
  for index, strip in strips {
    for row in 0..row_count {
      if not strip.offers_morsel(row) { continue }
      time_left = F32(strip.ticks_to_drain(row)) / F32(drain_ticks)
      found.push(Glimpse { at: somewhere_in(vec2(F32(index), F32(row))), time_left })
    }
  }

  found
}

// A fixed, scattered place in a square of sand, so that the morsels don't line up.
fn somewhere_in(square: Vec2) -> Vec2 {
  square + (vec2(437.5, 291.3) * sin(square.dot(vec2(12.99, 7.23)))).map(fract) * 0.9 + 0.05
}

pub fn quad(glimpse: Glimpse) -> Quad { Quad.square(glimpse.at, 1) }

// The color is premultiplied.
pub fn color_at(place: Vec2, glimpse: Glimpse, scene: Scene) -> Rgba {
  point = (place - glimpse.at) * vec2(1, 1.25)
  spreading = smoothstep(1, 0.55, glimpse.time_left)
  ripple = (point.length() - spreading * 0.85).abs() - 0.02
  size = smoothstep(-0.1, 0.3, glimpse.time_left) * smoothstep(1.02, 0.94, glimpse.time_left)
  turned = point.rotate(direction(glimpse.at.x * 40)) / size
  wriggle = sin(scene.time * 12 + glimpse.at.y * 30)
  shell = scene.lit(coral).mix(coral, 0.5).mix(white, smoothstep(0.05, -0.4, turned.x) * 0.3)

  var color = transparent
  paint(edit color, scene.lit(white), scene.coverage(ripple) * (1 - spreading) * 0.6)
  paint(edit color, shell, scene.coverage(shrimp(turned, wriggle) * size))
  color
}

fn shrimp(point: Vec2, wriggle: F32) -> F32 {
  (head, back, tail) = (vec2(0.2, 0.05), vec2(-0.1, -0.08), vec2(-0.34, 0.12 + wriggle * 0.1))
  min(taper(point, head, back, 0.14, 0.125), taper(point, back, tail, 0.125, 0.04))
}
