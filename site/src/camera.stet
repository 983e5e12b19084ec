// Which part of the beach the window shows. A person can't move it beyond the beach, except on a
// phone, where it can be dragged past the dunes to get them out from under the controls. It goes
// past an edge by itself where that keeps birds in sight.
import page { Rect }
import shading { Camera2d, Vec2, mix, vec2 }
import ./shore/layout { dune_edge, sea_edge }

const near_corner = vec2(0, sea_edge)
const far_corner = vec2(layout.width, dune_edge)
const whole = far_corner - near_corner
const middle = near_corner + whole / 2
pub const closest_zoom: F32 = 6

// These four are in the style sheet's pixels. A phone is a window with a side that's under this.
const smallest_roomy_side = 560

// A followed bird is kept clear of the panels as they're measured. A drag's limit and home go by
// these fixed heights instead, since the controls grow in a pause, and measuring them would move
// those whenever the slider came or went. The first is their tallest, with the slider on an upright
// phone, and the second is their one row in a wide window that's playing.
const tallest_controls: F32 = 135
const one_row_of_controls: F32 = 64

const gap_from_panels: F32 = 20

// At a `zoom` of 1, it shows as much as fits. `window` is in the style sheet's pixels. Home is
// the view that 0 gives, and `home_y` is its middle if the window is too wide for the whole beach.
pub data Camera {
  top_left: Vec2 = near_corner,
  zoom: F32 = 1,
  window: Vec2 = whole,
  home_y: F32 = middle.y,
}

fn Camera.aspect(self) -> F32 { @window.x / @window.y }

fn Camera.home_height(self) -> F32 { min(whole.y, whole.x / @aspect()) }

fn Camera.size(self) -> Vec2 { vec2(@aspect(), 1) * (@home_height() / @zoom) }

pub fn Camera.is_wide(self) -> Bool { @home_height() < whole.y - 0.01 }

pub fn Camera.shown(self) -> Camera2d { Camera2d { top_left: @top_left, size: @size() } }

// A `spot` runs from (0, 0) to (1, 1) across the window.
pub fn Camera.place_under(self, spot: Vec2) -> Vec2 { @top_left + spot * @size() }

pub fn Camera.center(self) -> Vec2 { @place_under(vec2(0.5, 0.5)) }

// How far a view goes past each corner of the beach, as fractions of its size.
data Slack { near: Vec2 = Vec2.zero(), far: Vec2 = Vec2.zero() }

fn Camera.slack(self) -> Slack {
  Slack {
    near: ((near_corner - @top_left) / @size()).max(Vec2.zero()),
    far: ((@top_left + @size() - far_corner) / @size()).max(Vec2.zero()),
  }
}

// How far past the dunes a drag may take the view, as a fraction of its height.
fn Camera.room(self) -> F32 {
  if min(@window.x, @window.y) < smallest_roomy_side { tallest_controls / @window.y } else { 0 }
}

// Brings a place as near to a spot as that much slack allows.
fn Camera.put(edit self, place: Vec2, spot: Vec2, slack: Slack) {
  size = @size()
  @top_left = (place - spot * size).min(far_corner - size + slack.far * size)
    .max(near_corner - slack.near * size)
}

pub fn Camera.center_on(edit self, place: Vec2) { @put(place, vec2(0.5, 0.5), Slack {}) }

pub fn Camera.resize(edit self, window: Vec2) {
  (center, past_dunes, was_home) = (@center(), @slack().far.y, @is_home())
  @window = window
  @put(center, vec2(0.5, 0.5), Slack { far: vec2(0, min(past_dunes, @room())) })
  if was_home { @go_home() }
}

// What a person can do to the view. A drag and a zoom bring the place that was under one spot to
// another.
pub type Move = drag(from: Vec2, to: Vec2) | zoom(from: Vec2, to: Vec2, scale: F32) | show_all

// Stet's gestures, keys and zoom buttons tell these apart only by a scale.
pub fn Move.of(from: Vec2, to: Vec2, scale: F64) -> Move {
  if scale == 1 {
    :drag(from, to)
  } else if scale == 0 {
    :show_all
  } else {
    :zoom(from, to, F32(scale))
  }
}

pub fn Move.zooms_out(self) -> Bool {
  self is :show_all or (self is :zoom(_, _, scale) and scale < 1)
}

pub fn Camera.move(edit self, move: Move) {
  match move {
    :drag(from, to) => @drag(from, to)
    :zoom(from, to, scale) => @zoom_by(from, to, scale)
    :show_all => @go_home()
  }
}

// Only a drag takes the view farther past an edge, and only past the dunes.
fn Camera.drag(edit self, from: Vec2, to: Vec2) {
  var slack = @slack()
  slack.far.y = max(slack.far.y, @room())
  @put(@place_under(from), to, slack)
}

fn Camera.zoom_by(edit self, from: Vec2, to: Vec2, scale: F32) {
  (place, slack) = (@place_under(from), @slack())
  @zoom = (@zoom * scale).clamp(1, closest_zoom)
  @put(place, to, slack)

  // Rounding may leave steps that undo each other a hair short of all the way out.
  if scale < 1 and @zoom < 1.001 { @go_home() }
}

// A narrow window stays on its own stretch of shore.
pub fn Camera.go_home(edit self) {
  along = @center().x
  @zoom = 1
  @center_on(vec2(along, middle.y))
  if @is_wide() { @top_left.y = max(@home_y - @home_height() / 2, sea_edge) }
}

// Moves home no more than it takes to show the sand from `lowest` to `highest`. If there's room,
// it also has the controls above `crowded`. A view that's at home goes with it.
pub fn Camera.push_home(edit self, lowest: F32, crowded: F32, highest: F32) {
  (was_home, half) = (@is_home(), @home_height() / 2)
  controls = one_row_of_controls / @window.y * @home_height()
  @home_y = max(min(max(@home_y, crowded + controls - half), lowest + half), highest - half)
  if was_home { @go_home() }
}

pub fn Camera.is_home(self) -> Bool {
  var home = self
  home.go_home()
  @is_near(home)
}

fn Camera.is_near(self, other: Camera) -> Bool {
  (@top_left - other.top_left).length() + (@size() - other.size()).length() < 0.005
}

// Moves the view no more than it takes to have a circle in the picture, and clear of the panels
// along its top and bottom.
pub fn Camera.keep_in_sight(edit self, place: Vec2, radius: F32, panels: [Rect]) {
  scale = @window.y / @size().y
  (pixel, margin) = ((place - @top_left) * scale, radius * scale)
  x = between(pixel.x, margin, @window.x - margin)
  var top = margin, bottom = @window.y - margin
  for panel in panels {
    (start, end) = (
      vec2(F32(panel.x), F32(panel.y)),
      vec2(F32(panel.x + panel.width), F32(panel.y + panel.height)),
    )

    // The gap slopes away at a panel's ends, so that the view doesn't jump as a bird passes one.
    aside = max(max(start.x - x, x - end.x) - margin, 0)
    gap = margin + gap_from_panels - aside
    if start.y + end.y < @window.y {
      top = max(top, end.y + gap)
    } else {
      bottom = min(bottom, start.y - gap)
    }
  }

  @top_left += (pixel - vec2(x, between(pixel.y, top, bottom))) / scale
}

// Limits that cross share the shortfall.
fn between(value: F32, low: F32, high: F32) -> F32 {
  if low <= high { value.clamp(low, high) } else { (low + high) / 2 }
}

pub fn Camera.ease_toward(edit self, goal: Camera, fraction: F32) {
  @top_left = @top_left.mix(goal.top_left, fraction)
  @zoom = 1 / mix(1 / @zoom, 1 / goal.zoom, fraction)

  // Rounding would stop it just short, and the picture would depend on where it came from.
  if @is_near(goal) { self = goal }
}
