// Which part of the beach the window shows. It never shows anything beyond the beach.
import shading { Camera2d, Vec2, mix, vec2 }
import ./shore/layout { dune_edge, sea_edge }

const top_left = vec2(0, sea_edge)
const whole = vec2(layout.width, dune_edge - sea_edge)
pub const closest_zoom: F32 = 6

// At a `zoom` of 1, it shows as much as fits. `aspect` is the window's width over its height.
pub data Camera { center: Vec2 = top_left + whole / 2, zoom: F32 = 1, aspect: F32 = 1 }

pub fn Camera.shown(self) -> Camera2d {
  size = vec2(@aspect, 1) * (min(whole.y, whole.x / @aspect) / @zoom)
  Camera2d { top_left: (@center - size / 2).min(top_left + whole - size).max(top_left), size }
}

// A `spot` runs from (0, 0) to (1, 1) across the window.
pub fn Camera.place_under(self, spot: Vec2) -> Vec2 { @shown().top_left + spot * @shown().size }

// Zooms by `scale`, and brings the place that was under one spot to another.
pub fn Camera.move(edit self, from_spot: Vec2, to_spot: Vec2, scale: F32) {
  place = @place_under(from_spot)
  @zoom = (@zoom * scale).clamp(1, closest_zoom)
  @center = place - (to_spot - 0.5) * @shown().size
}

pub fn Camera.ease_toward(edit self, goal: Camera, fraction: F32) {
  @center = @center.mix(goal.place_under(vec2(0.5, 0.5)), fraction)
  @zoom = 1 / mix(1 / @zoom, 1 / goal.zoom, fraction)
}
