// The morsels that can be taken. Each shows as a coral bead, which sinks as its sand drains.
import shading { Quad, Rgba, Vec2, fract, rgb, smoothstep, transparent, vec2, white }
import /site/src/rules/sand { Strip, drain_ticks, row_count }
import ./scene { Scene }
import ./shapes { disk, paint }

pub const coral = rgb(1, 0.2, 0.08)

// `time_left` goes from 1 to 0 while it's within reach.
pub data Bead { at: Vec2, time_left: F32 }

pub fn beads(strips: [Strip]) -> List<Bead> {
  var found = List<Bead>()
  for index, strip in strips {
    for row in 0..row_count {
      if not strip.offers_morsel(row) { continue }
      time_left = F32(strip.ticks_to_drain(row)) / F32(drain_ticks)
      found.push(Bead { at: somewhere_in(vec2(F32(index), F32(row))), time_left })
    }
  }

  found
}

// A fixed, scattered place in a square of sand, so that the beads don't line up.
fn somewhere_in(square: Vec2) -> Vec2 {
  square + (vec2(0.618, 0.414) * ((square.x + 3.3) * (square.y + 7.7))).map(fract)
}

pub fn quad(bead: Bead) -> Quad { Quad.square(bead.at, 1) }

// The color is premultiplied.
pub fn color_at(place: Vec2, bead: Bead, scene: Scene) -> Rgba {
  point = (place - bead.at) * vec2(1, 1.25)
  radius = 0.32 * smoothstep(-0.1, 0.3, bead.time_left) * smoothstep(1.02, 0.94, bead.time_left)
  spreading = smoothstep(1, 0.55, bead.time_left)
  ripple = (point.length() - spreading * 0.85).abs() - 0.03

  var color = transparent
  paint(edit color, scene.lit(white), scene.coverage(ripple) * (1 - spreading) * 0.7)
  paint(edit color, scene.lit(coral).mix(coral, 0.5), scene.coverage(point.length() - radius))
  paint(
    edit color,
    white,
    scene.coverage(disk(point, vec2(0.3, -0.3) * radius, radius * 0.2)) * 0.5,
  )
  color
}
