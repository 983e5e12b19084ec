// Marks that explain things, drawn over the beach.
import shading { Quad, Rgba, Vec2, black, transparent, vec2, white }
import ./scene { Scene }
import ./shapes { paint, taper }

// Its `radius` is a fraction of the picture's height, so it doesn't grow as the camera closes in.
pub data Dash { from: Vec2, to: Vec2, radius: F32, color: Rgba }

// A dotted line where the wave that's being drawn will turn.
pub fn for_stroke(reaches: [F32]) -> List<Dash> {
  var dots = List<Dash>()
  for strip in 0..reaches.size by 2 {
    at = vec2(F32(strip) + 0.5, reaches[strip])
    if at.y > 1 {
      dots.push(Dash { from: at, to: at, radius: 0.004, color: white.opaque() })
    }
  }

  dots
}

pub fn quad(dash: Dash, view_height: F32) -> Quad {
  margin = dash.radius * view_height * 6
  Quad.rectangle(dash.from.mix(dash.to, 0.5), (dash.to - dash.from).abs() + margin, 0)
}

// A dark rim lets it show against foam. The color is premultiplied.
pub fn color_at(place: Vec2, dash: Dash, view_height: F32, scene: Scene) -> Rgba {
  radius = dash.radius * view_height
  distance = taper(place, dash.from, dash.to, radius, radius)
  var color = transparent
  paint(edit color, black, scene.coverage(distance - view_height * 0.0016) * 0.6)
  paint(edit color, dash.color.rgb(), scene.coverage(distance))
  color * dash.color.a
}
