// Noise for the sand and the water. It's worked out once, into a texture that repeats.
import graphics { Sampler, Texture }
import shading { Vec2, floor, fract, mix, modulo, random, rgba, smoothstep, vec2 }

const pixels_across = 512

// Red is a web of cells, as in foam, and is 0 along its threads. The other three are clouds, of
// which alpha is the finest.
pub fn make() -> Texture {
  sampler = Sampler { srgb: false }
  texture = graphics.create_writable_texture(pixels_across, pixels_across, sampler: sampler)
  texture.fill((column, row) => {
    uv = vec2(F32(column), F32(row)) / F32(pixels_across)
    bend = vec2(bumps(uv, 16, 11), bumps(uv, 16, 12)) * 0.035
    rgba(web(uv + bend, 12), clouds(uv, 4, 20), clouds(uv, 6, 30), clouds(uv, 24, 40))
  })

  texture
}

// A random number for each cell of a grid that repeats after `cells`.
fn cell_random(cell: Vec2, cells: F32, seed: F32) -> F32 {
  random(
    (
      modulo(cell.x + 0.5, cells) + floor(modulo(cell.y + 0.5, cells)) * 256 + seed * 65536
    ).to_int_clamped()
  )
}

fn bumps(uv: Vec2, cells: F32, seed: F32) -> F32 {
  cell = (uv * cells).map(floor)
  within = (uv * cells).map(part => smoothstep(0, 1, fract(part)))
  above = mix(cell_random(cell, cells, seed), cell_random(cell + vec2(1, 0), cells, seed), within.x)
  below =
    mix(cell_random(cell + vec2(0, 1), cells, seed), cell_random(cell + 1, cells, seed), within.x)
  mix(above, below, within.y)
}

fn clouds(uv: Vec2, cells: F32, seed: F32) -> F32 {
  bumps(uv, cells, seed) * 0.5
    + bumps(uv + 0.31, cells * 2, seed + 1) * 0.27
    + bumps(uv + 0.17, cells * 4, seed + 2) * 0.15
    + bumps(uv + 0.43, cells * 8, seed + 3) * 0.08
}

// Blending the distances to all the nearby cells, and not just the nearest two, rounds each one off
// like a bubble.
fn web(uv: Vec2, cells: F32) -> F32 {
  var total: F32 = 0, strongest: F32 = 0
  for k in 0..9 {
    cell = (uv * cells).map(floor) + vec2(F32(k % 3 - 1), F32(k / 3 - 1))
    center = cell + vec2(cell_random(cell, cells, 1), cell_random(cell, cells, 2)) * 0.9 + 0.05
    pull = ((center - uv * cells).length() * -7).exp()
    total += pull
    strongest = max(strongest, pull)
  }

  max((strongest / max(total - strongest, 1e-6)).ln() / 5 + 0.1, 0)
}
