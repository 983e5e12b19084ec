// Draws a world, from the sand upward.
import browser
import gpu
import graphics { Frame, RenderPass, Texture }
import shading { Camera2d, Vec2, black }
import /site/src/birds/bird { Bird }
import /site/src/shore/layout { tick_seconds, upright }
import /site/src/world { World }
import ./daylight { light_at }
import ./dunes { Blade }
import ./figure
import ./foam
import ./ground
import ./guides { Dash }
import ./lace { Lace }
import ./morsels
import ./patterns
import ./sandpiper { mirrored }
import ./scene { Scene }
import ./sea
import ./surf { Surf }

pub type Painter { patterns: Texture, grass: gpu.Buffer<Blade> }

pub fn Painter.new() -> Painter {
  Painter { patterns: patterns.make(), grass: gpu.Buffer.of(dunes.blades()) }
}

// `stroke` is the outline of the wave that the person is drawing. Bare sand has no morsels, and no
// bird but one that's followed.
pub fn Painter.draw(
  self,
  canvas: HTMLCanvasElement,
  world: World,
  camera: Camera2d,
  followed: Bird?,
  stroke: [F32],
  is_bare: Bool,
) {
  frame = Frame.new(canvas)
  scene = Scene {
    time: F32(world.now) * tick_seconds,
    pixel_size: camera.size.y / F32(frame.height),
    light: light_at(world.now),
  }

  frame.render_to_screen(black, (edit pass) => {
    pass.camera = camera
    @draw_shore(edit pass, world, scene, is_bare)
    if not is_bare {
      draw_morsels(edit pass, world, scene)
      tossed = gpu.Buffer.of(morsels.tossed(world.beach.strips))
      draw_tossed(edit pass, tossed, 1, scene)
      draw_birds(edit pass, world.flock.birds, world, scene)

      // A crowd would hide a whole handful, so it shows through the birds.
      draw_tossed(edit pass, tossed, 0.7, scene)
    } else if followed is some(bird) {
      draw_birds(edit pass, [bird], world, scene)
    }

    @draw_grass(edit pass, scene)
    draw_guides(edit pass, guides.for_stroke(stroke), scene)
    if followed is some(bird) {
      draw_guides(edit pass, guides.for_bird(bird, world.now), scene)
    }
  })
}

fn Painter.draw_shore(self, edit pass: RenderPass, world: World, scene: Scene, is_bare: Bool) {
  (surf, lace) = (Surf.of(world.beach.waves, world.beach.stains), Lace.of(world.tracks))
  pass.fill(pixel => {
    wet = ground.wetness_at(pixel.position_2d(), surf, scene)
    sand = ground.color_at(pixel, wet, scene, @patterns)
    marked = if is_bare {
      lace.inked(sand, pixel.position_2d(), scene)
    } else {
      sand * lace.shade_at(pixel.position_2d(), scene)
    }

    sea.over(marked, pixel, wet, scene, @patterns)
  })

  camera = pass.camera
  pass.draw_quads(
    surf.sheets,
    :premultiplied,
    sheet => foam.quad(sheet, camera),
    (pixel, sheet) => {
      foam.color_at(pixel, sheet, surf.front_at(sheet, pixel.position_2d().x), scene, @patterns)
    },
  )
}

fn draw_morsels(edit pass: RenderPass, world: World, scene: Scene) {
  pass.draw_quads(
    gpu.Buffer.of(morsels.glimpses(world.beach.strips)),
    :premultiplied,
    glimpse => morsels.quad(glimpse.at),
    (pixel, glimpse) => morsels.color_at(pixel.position_2d(), glimpse, scene),
  )
}

fn draw_tossed(edit pass: RenderPass, places: gpu.Buffer<Vec2>, opacity: F32, scene: Scene) {
  pass.draw_quads(
    places,
    :premultiplied,
    at => morsels.quad(at),
    (pixel, at) => morsels.tossed_color_at(pixel.position_2d(), at, scene) * opacity,
  )
}

fn draw_birds(edit pass: RenderPass, birds: [Bird], world: World, scene: Scene) {
  figures = gpu.Buffer.of(figure.figures(birds, world.beach.strips))
  pass.draw_quads(
    figures,
    :premultiplied,
    bird => sandpiper.quad(bird, mirrored),
    (pixel, bird) => sandpiper.reflection_at(pixel.position_2d(), bird, scene),
  )
  pass.draw_quads(
    figures,
    :premultiplied,
    bird => sandpiper.quad(bird, scene.light.shadow),
    (pixel, bird) => sandpiper.shadow_at(pixel.position_2d(), bird, scene),
  )
  pass.draw_quads(
    figures,
    :premultiplied,
    bird => sandpiper.quad(bird, upright),
    (pixel, bird) => sandpiper.color_at(pixel.position_2d(), bird, upright, scene),
  )
}

fn Painter.draw_grass(self, edit pass: RenderPass, scene: Scene) {
  pass.draw_quads(
    @grass,
    :alpha,
    blade => dunes.quad(blade, scene.light.shadow, scene.time),
    (pixel, blade) => dunes.shadow_at(pixel.position_2d(), blade, scene),
  )
  pass.draw_quads(
    @grass,
    :alpha,
    blade => dunes.quad(blade, upright, scene.time),
    (pixel, blade) => dunes.color_at(pixel.position_2d(), blade, scene),
  )
}

fn draw_guides(edit pass: RenderPass, dashes: [Dash], scene: Scene) {
  height = pass.camera.size.y
  pass.draw_quads(
    gpu.Buffer.of(dashes),
    :premultiplied,
    dash => guides.quad(dash, height),
    (pixel, dash) => guides.color_at(pixel.position_2d(), dash, height, scene),
  )
}
