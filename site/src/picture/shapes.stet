// Distances to outlines, which are negative inside, and the stacking of one color on another.
import shading { Rgb, Rgba, Vec2, mix, saturate }

// A stroke with round ends, whose radius changes from one end to the other.
pub fn taper(point: Vec2, from: Vec2, to: Vec2, from_radius: F32, to_radius: F32) -> F32 {
  span = to - from
  along = saturate((point - from).dot(span) / max(span.length_squared(), 1e-6))
  (point - from - span * along).length() - mix(from_radius, to_radius, along)
}

pub fn disk(point: Vec2, center: Vec2, radius: F32) -> F32 { (point - center).length() - radius }

// Paints over a premultiplied color.
pub fn paint(edit under: Rgba, color: Rgb, coverage: F32) {
  under = under.mix(color.opaque(), coverage)
}
