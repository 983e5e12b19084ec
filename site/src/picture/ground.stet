// The sand: pale where it's dry, dark where a wave has been, and a mirror while it drains.
import graphics { Fragment, Texture }
import shading { Rgb, Vec2, exp, mix, rgb, sin, smoothstep, vec2 }
import /site/src/rules/sand { drain_ticks }
import /site/src/shore/layout { tick_seconds }
import /site/src/shore/wave { Front, damp_seconds }
import ./scene { Scene }
import ./surf { Surf, blend }

const dry_sand = rgb(0.74, 0.6, 0.41)
const damp_sand = rgb(0.36, 0.265, 0.17)
const soaked_sand = rgb(0.12, 0.09, 0.07)
const drain_seconds = F32(drain_ticks) * tick_seconds

// What all the waves together have done to one place. `behind_edge` is how far it is under water,
// and `rim` is the thin line that a wave leaves where it turned. The rest go from 0 to 1.
pub data Wetness {
  behind_edge: F32 = 0,
  damp: F32 = 0,
  soaked: F32 = 0,
  gloss: F32 = 0,
  rim: F32 = 0,
}

// How far a place is above the resting sea's edge, which winds round low banks of sand. It's never
// more than 20 cm above the low-water line.
pub fn above_the_sea(at: Vec2) -> F32 {
  along = at.x + sin(at.x * 0.047) * 9
  at.y + 0.5 + sin(along * 0.105 + 1) * 1.5 + sin(along * 0.26) * 0.7 + sin(along * 0.61) * 0.3
}

pub fn wetness_at(at: Vec2, surf: Surf, scene: Scene) -> Wetness {
  height = above_the_sea(at)
  seepage = smoothstep(12, -4, height)
  var wet = Wetness { damp: smoothstep(32, 2, height), soaked: seepage, gloss: seepage * seepage }
  span = surf.stains_at(at.x)
  for index in span.from..span.to {
    stain = surf.stains.items()[index]
    if at.y > stain.farthest() + 1 { continue }
    wet.add(blend(stain.left, stain.middle, stain.right, at.x), at.y, scene)
  }

  for sheet in surf.sheets.items() { wet.add(surf.front_at(sheet, at.x), at.y, scene) }

  wet
}

// Adds what a later wave does at this level.
fn Wetness.add(edit self, front: Front, y: F32, scene: Scene) {
  strength = smoothstep(0, 4, front.reach)
  wetted_to = if front.stage() < 1 { front.edge() } else { front.reach }
  inside = wetted_to - y
  was_covered = smoothstep(-0.5, 0.2, inside) * strength
  seconds = max(front.seconds_since_leaving(y), 0)
  fading = smoothstep(damp_seconds, 0, front.age)

  @behind_edge =
    max(@behind_edge, (front.edge() - y) * strength * smoothstep(2.2, 0.7, front.stage()))
  @damp = max(@damp, was_covered * fading * fading)
  @soaked = max(@soaked, was_covered * exp(seconds * -0.3))
  @gloss = max(@gloss, was_covered * smoothstep(drain_seconds * 1.3, drain_seconds * 0.3, seconds))
  line = scene.coverage(inside.abs() - 0.06) * smoothstep(1, 1.2, front.stage())
  @rim = max(@rim * (1 - was_covered), line * strength * fading)
}

pub fn color_at(pixel: Fragment, wet: Wetness, scene: Scene, patterns: Texture) -> Rgb {
  at = pixel.position_2d()
  broad = pixel.sample(patterns, at / vec2(170, 95))
  grain = pixel.sample(patterns, at / 9.7).a
    + pixel.sample(patterns, at.rotate(vec2(0.8, 0.6)) / 3.1).a
    - 1
  rills = rills_at(pixel, patterns)

  sand = dry_sand.mix(damp_sand, wet.damp).mix(soaked_sand, wet.soaked * 0.85)
    * (0.88 + broad.b * 0.24 + grain * 0.26 + rills * wet.damp * 0.14)
  matte = scene.lit(
    sand.mix(rgb(0.85, 0.8, 0.7), wet.rim * (0.4 + grain)),
    1 + wind_ripples(at, broad.g, broad.a),
  )
  mirrored = scene.sky(at, (broad.g - 0.5) * 0.7 + rills * 0.25)
  matte.mix(mirrored, wet.gloss * (0.3 + rills * 0.1) + wet.soaked * 0.04)
}

// The backwash combs the sand into narrow diamonds. This runs from about -0.5 to 0.5.
fn rills_at(pixel: Fragment, patterns: Texture) -> F32 {
  at = pixel.position_2d()
  pixel.sample(patterns, vec2(at.x + at.y * 0.22, at.y * 0.1) / 26).a
    + pixel.sample(patterns, vec2(at.x - at.y * 0.22, at.y * 0.1) / 29).a
    - 1
}

// Above the waves' reach, the wind has made ridges that catch the sun.
fn wind_ripples(at: Vec2, sway: F32, wobble: F32) -> F32 {
  ridge = at.x * 1.5 + at.y * 2.3 + sway * 34 + wobble * 7
  sin(ridge + sin(ridge) * 0.5) * smoothstep(52, 76, at.y + sway * 10 - 5) * mix(0.02, 0.3, wobble)
}
