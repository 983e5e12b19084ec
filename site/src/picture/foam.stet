// A wave's foam. It's solid at the leading edge, and opens into lace behind it and as it ages.
import graphics { Fragment, Texture }
import shading { Camera2d, Quad, Rgba, Vec2, exp, mix, rgb, saturate, smoothstep, vec2 }
import /site/src/shore/wave { Front }
import ./scene { Scene }
import ./surf { Sheet }

const foam_white = rgb(0.93, 0.96, 0.98)
const under_the_lip = rgb(0.004, 0.05, 0.07)

// It goes on to the edges of the view, which may be beyond the beach's.
pub fn quad(sheet: Sheet, camera: Camera2d) -> Quad {
  height = if sheet.is_running { max(sheet.farthest + 2 - camera.top_left.y, 0) } else { 0 }
  size = vec2(camera.size.x, height)
  Quad.rectangle(camera.top_left + size / 2, size, 0)
}

// The color is premultiplied.
pub fn color_at(
  pixel: Fragment,
  sheet: Sheet,
  front: Front,
  scene: Scene,
  patterns: Texture,
) -> Rgba {
  at = pixel.position_2d()
  afloat = place_on_sheet(at, sheet, front)
  patches = pixel.sample(patterns, afloat / 74)
  churn = pixel.sample(patterns, afloat / 33 + vec2(0, front.age * 0.02))
  coarse = pixel.sample(patterns, afloat / vec2(58, 66) + patches.gb() * 0.16 + churn.gb() * 0.03).r
  fine = pixel.sample(patterns, afloat / 17 + churn.gb() * 0.14).r
  bubbles = pixel.sample(patterns, afloat / 4.3).r

  // The edge is ragged while the wave tumbles, and smooth by the time that it turns.
  raggedness = mix(5, 0.7, smoothstep(-0.1, 0.9, front.stage())) * smoothstep(-3, -1, front.age)
  behind = front.edge() - at.y + (churn.b * 0.65 + churn.a * 0.35 - 0.55) * raggedness
  amount = amount_at(behind, front, patches.b) * smoothstep(-24, -10, at.y + patches.g * 10 - 5)
  holes = coarse * 0.78 + fine * 0.3 + bubbles * 0.13
  softness = 0.035 + scene.pixel_size * 0.35
  lace = smoothstep(-softness, softness, amount - holes)
    * saturate(0.3 + amount * 0.75 + (amount - holes))
  foam = saturate(lace + amount * 0.2) * scene.coverage(-behind)

  color = scene.lit(foam_white, 0.85 + churn.a * 0.7 - bubbles * 0.2 - holes * 0.55)
    + scene.light.raking * 0.4
    + scene.light.foam_glow * (amount * (0.4 + churn.a))
  shadow = under_the_lip.opaque() * shadow_at(behind, front)
  (color.opaque() * foam + shadow * (1 - foam)) * (visibility(front) * sheet.opacity)
}

// The foam is carried up the beach and back, though not as fast as the edge runs.
fn place_on_sheet(at: Vec2, sheet: Sheet, front: Front) -> Vec2 {
  carried = Front { age: front.age, reach: sheet.farthest }.edge() * 0.6
  vec2(at.x + sheet.seed * 13, at.y - carried + sheet.seed * 7)
}

// How much foam there is, this far behind the edge. At 1 it has no holes.
fn amount_at(behind: F32, front: Front, patchiness: F32) -> F32 {
  stage = max(front.stage(), 0)
  has_broken = smoothstep(-2.3, -1.3, front.age + (patchiness - 0.5) * 1.6)
  lip_width = mix(5.5, 0.35, smoothstep(0, 1.35, stage))
  lip = exp(-max(behind, 0) / lip_width) * mix(1, 0.4, smoothstep(1, 1.6, stage))
  trailing = (0.27 + exp(max(behind, 0) / -16) * 0.2) * mix(1, 0.55, stage / 2)
  (lip + trailing * (0.3 + patchiness * 1.3)) * has_broken
}

// At sea this is the dark face of the swell, and on the sand it's the shadow of the lip.
fn shadow_at(behind: F32, front: Front) -> F32 {
  at_sea = smoothstep(0.3, -1, front.age)
  exp(-(behind / mix(0.6, 2.8, at_sea) + 0.4).powi(2)) * mix(0.3, 0.5, at_sea)
    * smoothstep(1.2, 0.7, front.stage())
}

fn visibility(front: Front) -> F32 {
  smoothstep(0, 6, front.reach) * smoothstep(2.2, 1.9, front.stage())
}
