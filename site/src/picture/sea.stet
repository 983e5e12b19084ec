// The water, from a clear sheet on the sand to the deep green beyond the breakers.
import graphics { Fragment, Texture }
import shading { Rgb, exp, rgb, smoothstep, vec2 }
import ./ground { Wetness, above_the_sea }
import ./scene { Scene }

const shallows = rgb(0.06, 0.42, 0.4)
const deeps = rgb(0.006, 0.1, 0.19)

// Water takes the red out of light first.
const absorption = rgb(1.5, 0.75, 0.7)

// What the sand at this pixel looks like through whatever water is over it.
pub fn over(sand: Rgb, pixel: Fragment, wet: Wetness, scene: Scene, patterns: Texture) -> Rgb {
  at = pixel.position_2d()
  slow = pixel.sample(patterns, (at + vec2(0.7, -1.5) * scene.time) / vec2(90, 34))
  quick =
    pixel.sample(patterns, (at + vec2(-1.1, -0.8) * scene.time) / vec2(47, 19) + slow.gb() * 0.06)
  web = pixel.sample(
    patterns,
    (at + vec2(0.5, 0.3) * scene.time) / vec2(40, 27) + slow.gb() * 0.24,
  ).r
  tilt = (slow.b + quick.b - 1) * 0.9 + (slow.a + quick.a - 1) * 0.55

  offshore = max((slow.g - 0.5) * 5 - above_the_sea(at), 0)
  sheet = 1 - exp(wet.behind_edge * -0.07)
  depth = offshore * 0.16 + sheet * 1.1 * smoothstep(-16, 2, at.y)
  presence = smoothstep(0, 0.15, depth)

  caustics = smoothstep(0.3, 0.04, web) * presence * smoothstep(0.35, 0.75, quick.g) * 0.6
  clarity = (absorption * -depth).map(exp)
  body = scene.lit(shallows.mix(deeps, smoothstep(2, 36, offshore)), 1 + tilt * 1.1)
  seen = sand * (1 + caustics) * clarity + body - body * clarity

  sky = scene.sky(at, tilt * 0.3)
  sun_path = smoothstep(70, 0, (at.x - 160).abs()) * smoothstep(25, -10, at.y)
  glint = smoothstep(0.9, 0.97, quick.a + tilt * 0.15 + sun_path * 0.17)
  seen.mix(sky, presence * (0.02 + smoothstep(0, 0.55, tilt) * 0.12))
    + scene.light.glow * (glint * presence)
}
