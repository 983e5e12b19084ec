// Presses the birds' tracks into the picture of the sand.
import gpu
import math { tau }
import shading { Vec2, direction, floor, smoothstep, vec2 }
import /site/src/shore/tracks { Mark, Tracks, cell_at, cell_size }
import ./scene { Scene }
import ./shapes { taper }

pub type Lace { prints: gpu.Buffer<u32>, holes: gpu.Buffer<u32> }

pub fn Lace.of(tracks: Tracks) -> Lace {
  Lace { prints: gpu.Buffer.of(tracks.prints), holes: gpu.Buffer.of(tracks.holes) }
}

// What to multiply the sand's color by. No mark is wider than a cell, so only those in the four
// nearest cells can reach this place.
pub fn Lace.shade_at(self, at: Vec2, scene: Scene) -> F32 {
  var shade: F32 = 1
  if at.y < cell_size { return shade }
  for corner in 0..4 {
    cell = (at / cell_size + vec2(F32(corner % 2), F32(corner / 2)) - 0.5).map(floor)
    index = cell_at((cell + 0.5) * cell_size)
    (print, hole) = (Mark.unpack(@prints.items()[index]), Mark.unpack(@holes.items()[index]))
    shade *= print_shade(at - (cell + print.offset) * cell_size, print, scene)
    shade *= hole_shade(at - (cell + hole.offset) * cell_size, hole, scene)
  }

  shade
}

// Three toes spread forward from the heel. A sanderling has none behind.
fn print_shade(from_center: Vec2, print: Mark, scene: Scene) -> F32 {
  turned = from_center.rotate(direction(print.heading * -tau))
  (point, heel) = (vec2(turned.x, turned.y.abs()), vec2(-0.2, 0))
  toes = min(
    taper(point, heel, vec2(0.26, 0), 0.04, 0.02),
    taper(point, heel, vec2(0.12, 0.24), 0.04, 0.02),
  )
  1 - scene.coverage(toes) * print.depth * 0.68
}

// A hole is dark, and the sand that was pushed up around it is lighter.
fn hole_shade(from_center: Vec2, hole: Mark, scene: Scene) -> F32 {
  distance = (from_center * vec2(1, 1.25)).length()
  1 + (smoothstep(0.31, 0.2, distance) * 0.25 - scene.coverage(distance - 0.17) * 1.12) * hole.depth
}
