// Draws frames on the GPU, when there is one, and saves them as pictures.
import browser
import gpu
import graphics
import shading { Camera2d }
import ./birds/bird { Bird }
import ./picture/painter { Painter }
import ./world { World }

pub var lacks_gpu = false
pub var has_had_gpu = false
var gpu_painter: Painter? = none

pub var is_bare = false

// A picture is saved as the next frame is drawn, since a canvas needn't keep it any longer.
var wants_picture = false

pub fn toggle_bare() { @is_bare = not @is_bare }

pub fn save_picture() { @wants_picture = true }

// A browser may take its GPU away, as after a long sleep. The world goes on until it's back.
task find_gpu {
  loop {
    @lacks_gpu = not await gpu.start()
    if not @lacks_gpu {
      (@gpu_painter, @has_had_gpu) = (Painter(), true)
      await gpu.lost()
      @gpu_painter = none
    }

    await sleep(2s)
  }
}

// `stroke` is the outline of the wave that the person is drawing.
pub fn draw(
  canvas: HTMLCanvasElement,
  world: World,
  shown: Camera2d,
  followed: Bird?,
  stroke: [F32],
) {
  graphics.resize_to_display(canvas, most_pixels: 3_000_000)
  if @gpu_painter is some(painter) {
    painter.draw(canvas, world, shown, followed, stroke, @is_bare)
    if replace(edit @wants_picture, false) { download(canvas) }
  }
}

action download(canvas: HTMLCanvasElement) {
  overlap if running

  // Until then the frame hasn't been sent to the GPU, and the picture would be black.
  await next_draw()
  picture = await canvas.blob("image/png") else panic("the browser couldn't make a picture")
  Files.download(File([picture], "running-the-waves-edge.png", type: "image/png"))
}
