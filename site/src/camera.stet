// Which part of the beach the window shows.
import shading { Camera2d, vec2 }
import ./shore/layout { dune_edge, sea_edge }

const top_left = vec2(0, sea_edge)
const whole = vec2(layout.width, dune_edge - sea_edge)

// As much of the beach as fits a window whose width over its height is `aspect`.
pub fn overview(aspect: F32) -> Camera2d {
  height = min(whole.y, whole.x / aspect)
  size = vec2(height * aspect, height)
  Camera2d { top_left: top_left + (whole - size) / 2, size }
}
