import /site/src/rules/waterline { Waterline }
import ./daylight { light_at }

fn brightness(color: Rgb) -> F32 { (color.r + color.g + color.b).sqrt() }

// How far each pixel round a mark is from the sand's brightness.
fn contrasts(tracks: Tracks, scene: Scene, is_bare: Bool) -> List<F32> {
  (lace, sand) = (Lace.of(tracks), scene.lit(rgb(0.74, 0.6, 0.41)))
  List.filled_by(49, k => {
    at = vec2(50, 40) + (vec2(F32(k % 7), F32(k / 7)) - 3) * 0.2
    marked = if is_bare { lace.inked(sand, at, scene) } else { sand * lace.shade_at(at, scene) }
    (brightness(marked) - brightness(sand)).abs()
  })
}

test "from afar, at any hour, a mark stands out more on bare sand, and one that's gone doesn't show" {
  scene = Scene { time: 0, pixel_size: 0.2, light: light_at(each(0..16) * 1050) }
  var tracks = Tracks()
  if each(true, false) {
    tracks.add_print(vec2(50, 40), vec2(1, 0), each(0.12, 1))
  } else {
    tracks.add_hole(vec2(50, 40), each(0.3, 1))
  }

  expect contrasts(tracks, scene, true).sum() > contrasts(tracks, scene, false).sum() * 1.3

  // The wind leaves a worn mark's place and heading in its cell.
  waterlines = List.filled(200, Waterline())
  for now in 0..255 * 16 { tracks.wear(now, waterlines) }
  expect contrasts(tracks, scene, true).all(contrast => contrast < 1e-6)
}
