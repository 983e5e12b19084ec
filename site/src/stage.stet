// Runs the world. It passes on what the person asks for, ticks 60 times a second, and draws each
// frame.
import browser
import gpu
import graphics
import shading { Vec2, vec2 }
import extra/gestures { Motion }
import ./camera { Camera }
import ./census { Census }
import ./picture/painter { Painter }
import ./world { Request, World }

const tick_ms = 1000.0 / 60.0

pub var lacks_gpu = false
pub var latest_census: Census? = none
var has_begun = false
var screen: HTMLCanvasElement? = none
var gpu_painter: Painter? = none

// The camera glides to wherever it's aimed.
var lens = Camera {}
var aim = Camera {}
pub live zoom = @aim.zoom

// The world is too large and too busy to keep in a var, so requests wait here for the next frame.
var requests: List<Request> = []

pub fn show_on(canvas: HTMLCanvasElement) { @screen = canvas }

pub fn ask(request: Request) {
  if @has_begun { @requests.push(request) }
}

pub fn place_under(event: PointerEvent) -> Vec2 { @lens.place_under(spot(event.x, event.y, event)) }

pub fn move_camera(motion: Motion, event: PointerEvent) {
  from = spot(motion.x - motion.dx, motion.y - motion.dy, event)
  @aim.move(from, spot(motion.x, motion.y, event), F32(motion.scale))
}

pub fn zoom_by(scale: F32) { @aim.move(vec2(0.5, 0.7), vec2(0.5, 0.7), scale) }

fn spot(x: F64, y: F64, event: PointerEvent) -> Vec2 {
  vec2(F32(x / max(event.width, 1.0)), F32(y / max(event.height, 1.0)))
}

// A browser may take its GPU away, as after a long sleep. The world goes on until it's back.
task find_gpu {
  loop {
    @lacks_gpu = not await gpu.start()
    if not @lacks_gpu {
      (@gpu_painter, @has_begun) = (Painter(), true)
      await gpu.lost()
      @gpu_painter = none
    }

    await sleep(2s)
  }
}

task play {
  run while @has_begun and @screen is some(canvas)

  var world = World(1)
  var last_frame = await Window.next_frame(), unspent = tick_ms / 4.0
  loop {
    now = await Window.next_frame()
    for request in replace(edit @requests, []) { world.grant(request) }

    // Ticks are all the same length. A hidden tab gets no frames, so the gap is limited.
    unspent = min(unspent + now - last_frame, 4.25 * tick_ms)
    last_frame = now
    while unspent >= tick_ms {
      world.tick()
      @lens.ease_toward(@aim, 0.2)
      unspent -= tick_ms
    }

    @latest_census = Census.of(world)
    graphics.resize_to_display(canvas)
    @lens.aspect = F32(max(canvas.width, 1)) / F32(max(canvas.height, 1))
    @aim.aspect = @lens.aspect
    if @gpu_painter is some(painter) { painter.draw(canvas, world, @lens.shown()) }
  }
}
