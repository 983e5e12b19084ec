// Runs the world. It passes on what the person asks for, ticks 60 times a second, and draws each
// frame.
import browser
import gpu
import graphics
import shading { Vec2, vec2 }
import ./camera
import ./census { Census }
import ./picture/painter { Painter }
import ./world { Request, World }

const tick_ms = 1000.0 / 60.0

pub var lacks_gpu = false
pub var latest_census: Census? = none
var has_begun = false
var screen: HTMLCanvasElement? = none
var gpu_painter: Painter? = none

// The world is too large and too busy to keep in a var, so requests wait here for the next frame.
var requests: List<Request> = []

pub fn show_on(canvas: HTMLCanvasElement) { @screen = canvas }

pub fn ask(request: Request) {
  if @has_begun { @requests.push(request) }
}

pub fn place_under(event: PointerEvent) -> Vec2 {
  size = vec2(F32(event.width), F32(event.height)).max(vec2(1, 1))
  shown = camera.overview(size.x / size.y)
  shown.top_left + vec2(F32(event.x), F32(event.y)) / size * shown.size
}

// A browser may take its GPU away, as after a long sleep. The world goes on until it's back.
task find_gpu {
  loop {
    @lacks_gpu = not await gpu.start()
    if not @lacks_gpu {
      (@gpu_painter, @has_begun) = (Painter(), true)
      await gpu.lost()
      @gpu_painter = none
    }

    await sleep(2s)
  }
}

task play {
  run while @has_begun and @screen is some(canvas)

  var world = World(1)
  var last_frame = await Window.next_frame(), unspent = tick_ms / 4.0
  loop {
    now = await Window.next_frame()
    for request in replace(edit @requests, []) { world.grant(request) }

    // Ticks are all the same length. A hidden tab gets no frames, so the gap is limited.
    unspent = min(unspent + now - last_frame, 4.25 * tick_ms)
    last_frame = now
    while unspent >= tick_ms {
      world.tick()
      unspent -= tick_ms
    }

    @latest_census = Census.of(world)
    graphics.resize_to_display(canvas)
    shown = camera.overview(F32(canvas.width) / F32(max(canvas.height, 1)))
    if @gpu_painter is some(painter) { painter.draw(canvas, world, shown) }
  }
}
