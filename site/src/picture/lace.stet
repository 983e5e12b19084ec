// Presses the birds' tracks into the picture of the sand.
import gpu
import math { tau }
import shading { Rgb, Vec2, direction, floor, rgb, saturate, smoothstep, sqrt, vec2 }
import /site/src/shore/layout { dune_edge }
import /site/src/shore/tracks { Mark, Tracks, cell_at, cell_size }
import ./scene { Scene }
import ./shapes { taper }

pub type Lace { prints: gpu.Buffer<u32>, holes: gpu.Buffer<u32> }

pub fn Lace.of(tracks: Tracks) -> Lace {
  Lace { prints: gpu.Buffer.of(tracks.prints), holes: gpu.Buffer.of(tracks.holes) }
}

// A cell's marks, and where a place is from the center of each.
data Nearby { print: Mark, from_print: Vec2, hole: Mark, from_hole: Vec2 }

// No mark is wider than a cell, so only those in the four nearest cells can reach a place.
fn Lace.nearby(self, at: Vec2, corner: Int) -> Nearby {
  cell = (at / cell_size + vec2(F32(corner % 2), F32(corner / 2)) - 0.5).map(floor)
  index = cell_at((cell + 0.5) * cell_size)
  (print, hole) = (Mark.unpack(@prints.items()[index]), Mark.unpack(@holes.items()[index]))
  Nearby {
    print,
    from_print: at - (cell + print.offset) * cell_size,
    hole,
    from_hole: at - (cell + hole.offset) * cell_size,
  }
}

// Beyond these, the outermost cells' marks would be drawn over and over.
fn is_out_of_bounds(at: Vec2) -> Bool {
  at.y < cell_size or at.y > dune_edge or at.x < 0 or at.x > layout.width
}

// What to multiply the sand's color by.
pub fn Lace.shade_at(self, at: Vec2, scene: Scene) -> F32 {
  var shade: F32 = 1
  if is_out_of_bounds(at) { return shade }
  for corner in 0..4 {
    near = @nearby(at, corner)
    shade *= 1 - scene.coverage(from_toes(near)) * near.print.depth * 0.68
    shade *= hole_shade(near, scene)
  }

  shade
}

const dark_ink = rgb(0.012, 0.008, 0.01)
const pale_ink = rgb(0.5, 0.9, 0.82)

// On bare sand the marks are inked in, and their lines are about a pixel wide even from afar. Dark
// ink wouldn't show at night, so it turns pale while the foam glows. It turns in about a second,
// since halfway it's as light as the sand.
pub fn Lace.inked(self, sand: Rgb, at: Vec2, scene: Scene) -> Rgb {
  if is_out_of_bounds(at) { return sand }
  swelling = min(scene.pixel_size * 0.3, 0.07)
  var clean: F32 = 1
  for corner in 0..4 {
    near = @nearby(at, corner)
    clean *= 1 - scene.coverage(from_toes(near) - swelling) * ink_strength(near.print)
    clean *= 1 - scene.coverage(from_hole(near) - 0.17 - swelling) * ink_strength(near.hole)
  }

  // A little light shows far more than a little shade, and would drown the single trails.
  (by_day, by_night) = (dark_ink.mix(sand, clean), sand.mix(pale_ink, (1 - clean).powi(3)))
  by_day.mix(by_night, smoothstep(0.43, 0.45, scene.light.foam_glow.g))
}

// This brings out faint marks, and is still 0 for one that has been worn away.
fn ink_strength(mark: Mark) -> F32 { saturate(sqrt(mark.depth) * 1.3) }

// Three toes spread forward from the heel. A sanderling has none behind.
fn from_toes(near: Nearby) -> F32 {
  turned = near.from_print.rotate(direction(near.print.heading * -tau))
  (point, heel) = (vec2(turned.x, turned.y.abs()), vec2(-0.2, 0))
  min(
    taper(point, heel, vec2(0.26, 0), 0.04, 0.02),
    taper(point, heel, vec2(0.12, 0.24), 0.04, 0.02),
  )
}

fn from_hole(near: Nearby) -> F32 { (near.from_hole * vec2(1, 1.25)).length() }

// A hole is dark, and the sand that was pushed up around it is lighter.
fn hole_shade(near: Nearby, scene: Scene) -> F32 {
  distance = from_hole(near)
  1
    + (smoothstep(0.31, 0.2, distance) * 0.25 - scene.coverage(distance - 0.17) * 1.12)
      * near.hole.depth
}
