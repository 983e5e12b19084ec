// A sandpiper is a few tapered strokes. Its shadow and its reflection are the same strokes, with
// "up" pointing another way. All the colors here are premultiplied.
import shading {
  Quad, Rgb, Rgba, Vec2, abs, direction, mix, rgb, sin, smoothstep, transparent, vec2,
}
import /site/src/birds/bird { stature }
import ./figure { Figure }
import ./morsels { coral, gold }
import ./scene { Scene }
import ./shapes { disk, paint, taper }

const belly = rgb(0.98, 0.97, 0.95)
const gray_back = rgb(0.15, 0.135, 0.13)
const rusty_back = rgb(0.23, 0.1, 0.04)
const dark = rgb(0.018, 0.015, 0.015)

pub const mirrored = vec2(0, 0.92)

// The beach is seen at a slant, which shortens whatever points up it or down it.
const foreshortening = vec2(1, 0.62)

pub fn quad(figure: Figure, up: Vec2) -> Quad {
  size = (vec2(1.9, 1.2) + up.abs() * 0.7).mix(vec2(2.6, 2) + up.abs() * 0.9, figure.spread)
  Quad.rectangle(figure.at + up * (figure.height + 0.55 * stature), size * stature, 0)
}

// Where the bird's own directions point in the picture.
data Axes { forward: Vec2, side: Vec2, up: Vec2 }

fn Axes.at(self, forward: F32, up: F32, side: F32 = 0) -> Vec2 {
  @forward * forward + @up * up + @side * side
}

pub fn color_at(place: Vec2, figure: Figure, up: Vec2, scene: Scene) -> Rgba {
  axes = Axes {
    forward: figure.facing * foreshortening,
    side: figure.facing.perpendicular() * foreshortening,
    up,
  }

  point = (place - figure.at - up * figure.height) / stature
  color = plumage(point, axes, figure, Scene { ..scene, pixel_size: scene.pixel_size / stature })
  (scene.lit(color.rgb(), 1.1) + color.rgb() * scene.light.raking).with_alpha(color.a)
}

// `point` is measured from the feet of a bird that's one unit tall.
fn plumage(point: Vec2, axes: Axes, figure: Figure, scene: Scene) -> Rgba {
  near_side: F32 = if figure.facing.x < 0 { -1 } else { 1 }
  faces_the_sea = figure.facing.y < -0.6

  var color = transparent
  if figure.height == 0 {
    paint(edit color, dark, scene.coverage(legs(point, axes, figure.step)))
  }

  if figure.spread > 0 {
    paint_wing(edit color, point, axes, figure, scene, -near_side)
  }

  if faces_the_sea { paint_head(edit color, point, axes, figure, scene) }
  paint_body(edit color, point, axes, figure, scene)
  if not faces_the_sea { paint_head(edit color, point, axes, figure, scene) }
  if figure.spread > 0 {
    paint_wing(edit color, point, axes, figure, scene, near_side)
  }

  color
}

fn legs(point: Vec2, axes: Axes, step: F32) -> F32 {
  hip = axes.at(0, 0.4)
  min(
    taper(point, hip, axes.at(step * 0.26 + 0.04, 0, side: 0.07), 0.02, 0.012),
    taper(point, hip, axes.at(step * -0.26 - 0.04, 0, side: -0.07), 0.02, 0.012),
  )
}

// A wing is dark above and white below, so a flock flashes as it banks.
fn paint_wing(edit color: Rgba, point: Vec2, axes: Axes, figure: Figure, scene: Scene, side: F32) {
  lift = direction(figure.flap * 0.85 + 0.1) * figure.spread
  shoulder = axes.at(0, 0.64)
  wrist = shoulder + axes.at(0.12, lift.y * 0.38, side: side * lift.x * 0.42)
  tip = shoulder + axes.at(-0.3, lift.y, side: side * lift.x)
  arm = taper(point, shoulder, wrist, 0.16, 0.14)
  hand = taper(point, wrist, tip, 0.14, 0.015)

  roll = figure.bank * 0.5 + sin(figure.at.x * 0.06 + figure.at.y * 0.04 + scene.time * 2.5)
  face = (back_color(figure) * 0.5).mix(belly, smoothstep(0.6, 1.1, roll))
  feathers = face.mix(dark, smoothstep(0.1, 0.4, arm))
  paint(edit color, feathers, scene.coverage(min(arm, hand)))
}

// Most are in gray winter plumage, and a few have begun to turn rusty.
fn back_color(figure: Figure) -> Rgb { gray_back.mix(rusty_back, figure.tone * figure.tone) }

fn paint_body(edit color: Rgba, point: Vec2, axes: Axes, figure: Figure, scene: Scene) {
  breast = axes.at(0.08, 0.56 - figure.dip * 0.06)
  tail = axes.at(-0.62, 0.56 + figure.dip * 0.3)
  underside = smoothstep(0, -0.3, (point - breast).dot(axes.up))
  paint(
    edit color,
    belly.mix(rgb(0.55, 0.56, 0.64), underside),
    scene.coverage(taper(point, breast, tail, 0.27, 0.03)),
  )

  (along, above) = (point.dot(axes.forward), point.dot(axes.up))
  feathers = sin(along * 36 + abs(sin(above * 24)) * 4) * smoothstep(0.09, 0.03, scene.pixel_size)
  back = (back_color(figure) * (1 + feathers * 0.4)).mix(
    dark,
    smoothstep(0.3, 0, (point - tail).length()),
  )
  paint(
    edit color,
    back,
    scene.coverage(taper(point, breast + axes.at(-0.06, 0.12), tail, 0.19, 0.04)),
  )
}

fn paint_head(edit color: Rgba, point: Vec2, axes: Axes, figure: Figure, scene: Scene) {
  head = axes.at(mix(0.31, 0.42, figure.dip), mix(0.85, 0.38, figure.dip))
  bill_tip = axes.at(mix(0.74, 0.55, figure.dip), mix(0.74, 0, figure.dip))
  paint(edit color, dark, scene.coverage(taper(point, head, bill_tip, 0.032, 0.01)))
  if figure.has_morsel {
    morsel = if figure.is_morsel_tossed { gold } else { coral }
    paint(edit color, morsel, scene.coverage(disk(point, bill_tip, 0.12)))
  }

  crown = smoothstep(0.01, 0.09, (point - head).dot(axes.up - axes.forward * 0.5))
  paint(
    edit color,
    belly.mix(back_color(figure) * 1.3, crown),
    scene.coverage(disk(point, head, 0.15)),
  )

  near_eye = head + axes.at(0.05, 0.04, side: figure.facing.x * 0.07)
  paint(
    edit color,
    dark,
    scene.coverage(disk(point, near_eye, 0.026)) * smoothstep(0.12, 0.05, scene.pixel_size),
  )
}

pub fn shadow_at(place: Vec2, figure: Figure, scene: Scene) -> Rgba {
  blurred = Scene { ..scene, pixel_size: scene.pixel_size + 0.08 + figure.height * 0.03 }
  darkness = 0.36 / (1 + figure.height * 0.13)
  rgb(0.01, 0.02, 0.06).opaque()
    * (color_at(place, figure, scene.light.shadow, blurred).a * darkness)
}

pub fn reflection_at(place: Vec2, figure: Figure, scene: Scene) -> Rgba {
  shimmer = vec2(sin(place.y * 22 + scene.time * 6) * 0.025, 0)
  color_at(place + shimmer, figure, mirrored, scene) * (figure.gloss * 0.2)
}
