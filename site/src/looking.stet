// Keeps the page's viewfinder, and tells it of the pointer, the window and the panels.
import browser
import page { Rect }
import shading { Camera2d, Vec2, vec2 }
import extra/gestures { Motion }
import ./birds/bird { Bird }
import ./camera { Move }
import ./controls
import ./viewfinder { Viewfinder }

// The zoom buttons close in on this spot. With the whole beach in view it's where the waves turn
// and the birds gather, and the middle of the window is often bare sand or water.
const flock_spot = vec2(0.5, 0.7)

var finder = Viewfinder()
pub live zoom = @finder.zoom()
pub live is_following = @finder.is_following()
pub live can_show_all = @finder.can_show_all()

pub fn shown() -> Camera2d { @finder.lens.shown() }

pub fn followed(birds: [Bird]) -> Bird? { @finder.subject().map(index => birds[index]) }

// The followed bird's place on the beach, or else the middle of the view.
pub fn place_of_interest(birds: [Bird]) -> Vec2 { followed(birds)?.at else @finder.lens.center() }

pub fn place_under(event: PointerEvent) -> Vec2 {
  @finder.lens.place_under(spot(event.x, event.y, event.width, event.height))
}

// The places at the view's left and right edges that are this far up the beach.
pub fn across_view(y: F32) -> List<Vec2> {
  [vec2(0, 0), vec2(1, 0)].map(side => vec2(@finder.lens.place_under(side).x, y))
}

// The motion is in a window of this width and height.
pub fn move(motion: Motion, width: F64, height: F64) {
  from = spot(motion.x - motion.dx, motion.y - motion.dy, width, height)
  to = spot(motion.x, motion.y, width, height)
  @finder.move(Move.of(from, to, motion.scale), controls.is_paused)
}

pub fn zoom_by(scale: F64) {
  @finder.move(Move.of(flock_spot, flock_spot, scale), controls.is_paused)
}

fn spot(x: F64, y: F64, width: F64, height: F64) -> Vec2 {
  vec2(F32(x / max(width, 1.0)), F32(y / max(height, 1.0)))
}

pub fn toggle_following() { @finder.toggle_following() }

pub fn follow_bird_at(place: Vec2) { @finder.follow_bird_at(place) }

// The frame loop calls these three.
pub fn glide() { @finder.glide() }

pub fn settle(birds: [Bird]) { @finder.settle(birds, controls.is_paused) }

pub fn point(canvas: HTMLCanvasElement, birds: [Bird]) {
  window = vec2(F32(max(canvas.client_width, 1)), F32(max(canvas.client_height, 1)))
  @finder.point(window, birds, controls.pace, () => panel_boxes())
}

// Where the style sheet has put all that lies over the picture.
fn panel_boxes() -> List<Rect> {
  [".title:not(.faded)", ".tally", ".bird", ".controls", ".zoom > *"]
    .filter_map(selector => page.rect(selector))
    .filter(box => box.height > 0)
}
