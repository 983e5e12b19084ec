// Which part of the beach the window shows. It never shows anything beyond the beach, except on a
// phone, where it can be dragged past the dunes to get them out from under the controls.
import shading { Camera2d, Vec2, mix, vec2 }
import ./shore/layout { dune_edge, sea_edge }

const top_left = vec2(0, sea_edge)
const whole = vec2(layout.width, dune_edge - sea_edge)
const middle = top_left + whole / 2
pub const closest_zoom: F32 = 6

// These are in the style sheet's pixels. A window with a shorter side than this counts as a phone.
const smallest_roomy_side = 560
const controls_height: F32 = 135

// At a `zoom` of 1, it shows as much as fits. `aspect` is the window's width over its height.
// `room` is how far past the dunes a drag may take the view, and `slack` is how far one has, as
// fractions of that height.
pub data Camera {
  center: Vec2 = middle,
  zoom: F32 = 1,
  aspect: F32 = 1,
  room: F32 = 0,
  slack: F32 = 0,
}

pub fn Camera.make_room(edit self, width: Int, height: Int) {
  @room = if min(width, height) < smallest_roomy_side {
    controls_height / F32(max(height, 1))
  } else {
    0
  }

  @slack = min(@slack, @room)
}

pub fn Camera.shown(self) -> Camera2d {
  size = vec2(@aspect, 1) * (min(whole.y, whole.x / @aspect) / @zoom)
  farthest = top_left + whole - size + vec2(0, @slack * size.y)
  Camera2d { top_left: (@center - size / 2).min(farthest).max(top_left), size }
}

// A `spot` runs from (0, 0) to (1, 1) across the window.
pub fn Camera.place_under(self, spot: Vec2) -> Vec2 { @shown().top_left + spot * @shown().size }

// Zooms by `scale`, and brings the place that was under one spot to another.
pub fn Camera.move(edit self, from_spot: Vec2, to_spot: Vec2, scale: F32) {
  place = @place_under(from_spot)

  // Zooming never takes the view farther past the dunes.
  most_slack = if scale == 1 { @room } else { @slack }
  @zoom = (@zoom * scale).clamp(1, closest_zoom)
  @center = place - (to_spot - 0.5) * @shown().size
  @slack = ((@center.y - dune_edge) / @shown().size.y + 0.5).clamp(0, most_slack)

  // Rounding may leave steps that undo each other a hair short of all the way out.
  if scale < 1 and @zoom < 1.001 { @go_home() }
}

// Home is the view that 0 gives. A narrow window stays on its own stretch of shore.
pub fn Camera.go_home(edit self) { (@zoom, @center.y, @slack) = (1, middle.y, 0) }

pub fn Camera.is_home(self) -> Bool {
  @zoom == 1 and @place_under(vec2(0.5, 0.5)).y.is_near(middle.y, 0.01)
}

// A view that has been dragged past the dunes keeps a followed bird at `y` clear of the controls.
pub fn Camera.keep_clear(edit self, y: F32) {
  if @slack > 0 { @center.y = max(@center.y, y - @shown().size.y * 0.1) }
}

pub fn Camera.ease_toward(edit self, goal: Camera, fraction: F32) {
  @center = @center.mix(goal.place_under(vec2(0.5, 0.5)), fraction)
  @zoom = 1 / mix(1 / @zoom, 1 / goal.zoom, fraction)
  @slack = mix(@slack, goal.slack, fraction)

  // Rounding would stop it just short, and the picture would depend on where it came from.
  (view, wanted) = (@shown(), goal.shown())
  if (view.top_left - wanted.top_left).length() + (view.size - wanted.size).length() < 0.005 {
    self = goal
  }
}
