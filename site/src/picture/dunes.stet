// Tufts of grass along the top of the beach. They're only scenery, so the time alone says how they
// sway.
import shading { Quad, Rgba, Vec2, mix, noise, random, rgb, sin, vec2 }
import /site/src/shore/layout { dune_edge, upright }
import ./scene { Scene }
import ./shapes { taper }

const tuft_count = 46
const blades_per_tuft = 26
const segments = 5

const green = rgb(0.07, 0.17, 0.05)
const straw = rgb(0.5, 0.48, 0.16)

// `lean` is how far its tip hangs to one side, as a fraction of its length.
pub data Blade { root: Vec2, length: F32, lean: F32, dryness: F32 }

pub fn blades() -> List<Blade> {
  List.filled_by(tuft_count * blades_per_tuft, index => {
    tuft = index / blades_per_tuft
    x = (F32(tuft) + random(tuft) * 1.8 - 0.4) * layout.width / F32(tuft_count)

    // The dune is highest at the ends of the beach, which frames the picture.
    vigor = (x / layout.width * 2 - 1).powi(2) * 0.65 + noise(vec2(x * 0.15, 3)) * 0.45
    lean = random(index + 1000) * 2 - 1
    Blade {
      root: vec2(x + lean * 0.8, dune_edge + 3.5 - vigor * 5 - random(tuft + 100) * 2.5),
      length: (3 + vigor * 5) * (0.5 + random(index + 3000) * 0.6),
      lean: lean * 0.85,
      dryness: random(index + 5000).powi(2),
    }
  })
}

// As with a bird, `up` makes the difference between a blade and its shadow.
fn Blade.point_at(self, along: F32, up: Vec2, time: F32) -> Vec2 {
  bend = @lean + sin(time * 1.3 + @root.x * 0.09) * 0.11 + sin(time * 3.1 + @length * 5) * 0.03
  @root + (up * along + (vec2(bend, 0) - up * (bend * bend * 0.6)) * (along * along)) * @length
}

pub fn quad(blade: Blade, up: Vec2, time: F32) -> Quad {
  (middle, tip) = (blade.point_at(0.7, up, time), blade.point_at(1, up, time))
  (low, high) = (blade.root.min(middle).min(tip), blade.root.max(middle).max(tip))
  Quad.rectangle(low.mix(high, 0.5), high - low + 1.6, 0)
}

fn coverage(place: Vec2, blade: Blade, up: Vec2, scene: Scene) -> F32 {
  var nearest: F32 = 99, from = blade.root, from_radius: F32 = 0.11
  for segment in 1..=segments {
    along = F32(segment) / F32(segments)
    (to, to_radius) = (blade.point_at(along, up, scene.time), mix(0.11, 0, along * along))
    nearest = min(nearest, taper(place, from, to, from_radius, to_radius))
    (from, from_radius) = (to, to_radius)
  }

  scene.coverage(nearest)
}

pub fn color_at(place: Vec2, blade: Blade, scene: Scene) -> Rgba {
  sunlight = (place - blade.root).length() / blade.length * 2
  scene.lit(green.mix(straw, blade.dryness), sunlight)
    .with_alpha(coverage(place, blade, upright, scene))
}

pub fn shadow_at(place: Vec2, blade: Blade, scene: Scene) -> Rgba {
  rgb(0.01, 0.02, 0.06).with_alpha(coverage(place, blade, scene.light.shadow, scene) * 0.25)
}
