// Runs the world. It passes on what the person asks for, ticks 60 times a second, and draws each
// frame.
import browser
import gpu
import graphics
import page { Rect }
import shading { Vec2, vec2 }
import extra/gestures { Motion }
import ./birds/bird { Bird }
import ./camera { Move }
import ./census { Census }
import ./picture/painter { Painter }
import ./player { Input, Pace, Player }
import ./portrait { Portrait }
import ./rules/handful { Aim }
import ./shore/layout { to_centimeters }
import ./shore/swell { Mood }
import ./timeline { Timeline }
import ./viewfinder { Viewfinder }
import ./world { World }

const tick_ms = 1000.0 / 60.0

pub var lacks_gpu = false
pub var latest_census: Census? = none
var has_begun = false
var screen: HTMLCanvasElement? = none
var gpu_painter: Painter? = none

pub var is_paused = false
pub var is_slow = false
live pace: Pace = if @is_paused { :paused } else if @is_slow { :slow } else { :full }

// These follow the timeline, but a control sets them at once, without waiting for the next frame.
pub var sea = Mood.rolling
pub var tenths_ago = 0
pub var tenths_kept = 0

// Whether the pointer that's down is drawing a wave.
pub var is_stroking = false

pub var is_bare = false

// A picture is saved as the next frame is drawn, since a canvas needn't keep it any longer.
var wants_picture = false

var finder = Viewfinder()
pub live zoom = @finder.zoom()
pub live is_following = @finder.is_following()
pub live can_show_all = @finder.can_show_all()
pub var latest_portrait: Portrait? = none

// The world is too large and too busy to keep in a var, so inputs wait here for the next frame.
var inputs: List<Input> = []

pub fn show_on(canvas: HTMLCanvasElement) { @screen = canvas }

fn ask(input: Input) {
  if @has_begun { @inputs.push(input) }
}

pub fn pause() {
  @is_paused = true
  cancel_stroke()
}

pub fn toggle_paused() {
  if @is_paused { @is_paused = false } else { pause() }
}

pub fn toggle_slow() { @is_slow = not @is_slow }

pub fn toggle_bare() { @is_bare = not @is_bare }

pub fn save_picture() { @wants_picture = true }

pub fn wind_to(tenths: Int) {
  pause()
  @tenths_ago = tenths.clamp(0, @tenths_kept)

  // Winding takes a while, so a slider that's dragged skips the moments that no frame would show.
  if @inputs.last() is some(:wind_to(_)) { _ = @inputs.pop() }
  ask(:wind_to(@tenths_ago))
}

pub fn step_back() { wind_to(@tenths_ago + 1) }
pub fn step_forward() { wind_to(@tenths_ago - 1) }

pub fn choose_sea(mood: Mood) {
  if mood != @sea { (@sea, @tenths_ago) = (mood, 0) }
  ask(:request(:set_mood(mood)))
}

pub fn send_long_wave() {
  (@is_paused, @tenths_ago) = (false, 0)
  ask(:request(:long_wave))
}

pub fn toss_food() {
  (@is_paused, @tenths_ago) = (false, 0)
  ask(toss_at(@finder.lens.center()))
}

fn toss_at(place: Vec2) -> Input {
  :request(:toss(Aim { x: to_centimeters(place.x), y: to_centimeters(place.y) }))
}

// A toss goes to the followed bird, if there is one. That's settled only when the toss's turn
// comes, since the bird may just have been chosen, or the beach wound back.
fn aimed(take input: Input, birds: [Bird]) -> Input {
  if input is not :request(:toss(_)) { return input }
  @finder.settle(birds, @is_paused)
  index = @finder.subject() else return input
  toss_at(birds[index].at)
}

pub fn stroke_to(place: Vec2) {
  @is_stroking = true
  ask(:press_at(place))
}

pub fn end_stroke() {
  if replace(edit @is_stroking, false) { ask(:lift) }
}

pub fn cancel_stroke() {
  if replace(edit @is_stroking, false) { ask(:cancel_stroke) }
}

pub fn place_under(event: PointerEvent) -> Vec2 {
  @finder.lens.place_under(spot(event.x, event.y, event.width, event.height))
}

// This stands in for the pointer, for someone who has only keys.
pub fn stroke_across_view(y: F32) {
  (@is_paused, @tenths_ago) = (false, 0)
  for side in [vec2(0, 0), vec2(1, 0)] { ask(:press_at(vec2(@finder.lens.place_under(side).x, y))) }
  ask(:lift)
}

// The motion is in a window of this width and height.
pub fn move_camera(motion: Motion, width: F64, height: F64) {
  from = spot(motion.x - motion.dx, motion.y - motion.dy, width, height)
  move_target(Move.of(from, spot(motion.x, motion.y, width, height), motion.scale))
}

pub fn zoom_by(scale: F64) { move_target(Move.of(vec2(0.5, 0.7), vec2(0.5, 0.7), scale)) }

fn move_target(move: Move) { @finder.move(move, @is_paused) }

pub fn toggle_following() { @finder.toggle_following() }

pub fn follow_bird_at(place: Vec2) { @finder.follow_bird_at(place) }

fn spot(x: F64, y: F64, width: F64, height: F64) -> Vec2 {
  vec2(F32(x / max(width, 1.0)), F32(y / max(height, 1.0)))
}

// A browser may take its GPU away, as after a long sleep. The world goes on until it's back.
task find_gpu {
  loop {
    @lacks_gpu = not await gpu.start()
    if not @lacks_gpu {
      (@gpu_painter, @has_begun) = (Painter(), true)
      await gpu.lost()
      @gpu_painter = none
    }

    await sleep(2s)
  }
}

task play {
  run while @has_begun and @screen is some(canvas)

  var player = Player(World(1))
  var last_frame = await Window.next_frame(), unspent = tick_ms / 4.0
  loop {
    now = await Window.next_frame()
    for input in replace(edit @inputs, []) {
      player.handle(aimed(input, player.timeline.world.flock.birds))
    }

    // Ticks are all the same length. A hidden tab gets no frames, so the gap is limited.
    unspent = min(unspent + now - last_frame, 4.25 * tick_ms)
    last_frame = now
    while unspent >= tick_ms {
      player.pass_time(@pace)
      @finder.glide()
      unspent -= tick_ms
    }

    @finder.settle(player.timeline.world.flock.birds, @is_paused)
    report(player.timeline)
    draw(canvas, player.timeline.world, player.hand.outline())
  }
}

fn report(timeline: Timeline) {
  (@sea, @tenths_ago, @tenths_kept) =
    (timeline.mood(), timeline.tenths_ago(), timeline.tenths_kept())
  world = timeline.world
  @latest_census = Census.of(world)
  @latest_portrait =
    @finder.subject().map(index => Portrait.of(world.flock.birds[index], world.now))
}

fn draw(canvas: HTMLCanvasElement, world: World, stroke: [F32]) {
  graphics.resize_to_display(canvas, most_pixels: 3_000_000)
  window = vec2(F32(max(canvas.client_width, 1)), F32(max(canvas.client_height, 1)))
  @finder.point(window, world.flock.birds, @pace, () => panel_boxes())

  followed = @finder.subject().map(index => world.flock.birds[index])

  if @gpu_painter is some(painter) {
    painter.draw(canvas, world, @finder.lens.shown(), followed, stroke, @is_bare)
    if replace(edit @wants_picture, false) { download(canvas) }
  }
}

// Where the style sheet has put all that lies over the picture.
fn panel_boxes() -> List<Rect> {
  [".title:not(.faded)", ".tally", ".bird", ".controls", ".zoom > *"]
    .filter_map(selector => page.rect(selector))
    .filter(box => box.height > 0)
}

action download(canvas: HTMLCanvasElement) {
  overlap if running

  // Until then the frame hasn't been sent to the GPU, and the picture would be black.
  await next_draw()
  picture = await canvas.blob("image/png") else panic("the browser couldn't make a picture")
  Files.download(File([picture], "running-the-waves-edge.png", type: "image/png"))
}
