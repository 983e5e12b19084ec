// A few hundred birds that feed together, and take fright together.
import math { pi, tau }
import shading { Vec2, cos, direction, sin, vec2 }
import /site/src/shore/layout { width }
import ./bird { Bird, party_radius }

const wheel_ticks = 520

// It takes about this many birds going up at once to set off the rest.
const panic_level: F32 = 22

// A party is centered on `x`, which never strays far from its `home`. `alarm` is a fading count of
// the birds that have just taken off.
pub type Party { home: F32, pub readonly x: F32, alarm: F32 = 0, wheel: Wheel? = none }

// One circuit out over the sea and back. `way` is 1 or -1, and `bend` varies its shape.
type Wheel { ticks: Int = 0, way: F32, bend: F32 }

pub fn Party.new(home: F32) -> Party { Party { home, x: home } }

pub fn Party.tick(edit self, now: Int) {
  @alarm *= 0.96
  if edit @wheel is some(wheel) and wheel.ticks < wheel_ticks {
    wheel.ticks += 1
  } else if @alarm > panic_level {
    // The shape goes by the clock, so that parties that rise together join into one ribbon.
    @wheel = Wheel { way: if now / 1000 % 2 == 0 { 1 } else { -1 }, bend: F32(now) / 700 }
  } else {
    @wheel = none
  }
}

pub fn Party.lane_x(self, bird: Bird) -> F32 { @x + bird.lane * party_radius }

pub fn Party.drift_toward(edit self, meal_x: F32) {
  @x = (@x + (meal_x - @x) * 0.008)
    .clamp(@home - 14, @home + 14)
    .clamp(party_radius + 1, width - party_radius - 1)
}

pub fn Party.hear_takeoff(edit self) { @alarm += 1 }

// Fright spreads outward from the water, and may not reach the birds that are farthest from it.
pub fn Party.is_fright_felt(self, distance_from_water: F32) -> Bool {
  @alarm > panic_level + distance_from_water * 3.5
}

// Where a flying bird should be while the party wheels, or none if it's time to land.
pub fn Party.place_in_wheel(self, bird: Bird) -> Vec2? {
  wheel = try @wheel
  progress = F32(wheel.ticks) / F32(wheel_ticks)
  aloft = sin(progress * pi)
  along = (@lane_x(bird) + straggle(bird.quirk) * 95 * aloft - width / 2) / 95
  angle = along + wheel.way * progress * tau
  route = vec2(
    width / 2 + sin(angle) * 80,
    36 + cos(angle) * 29 + sin(angle * 2 + wheel.bend + progress * 4) * 13 * aloft,
  )

  // The ribbon swells and pinches along its length.
  half_width = 13 + (15 + sin(along * 3 + progress * 9) * 13) * aloft
  route + vec2(sin(angle) * 0.7, cos(angle)) * (straggle(bird.shyness) * half_width)
}

// Spreads numbers from 0 to 1 over -1 to 1, with few of them near the ends.
fn straggle(even: F32) -> F32 {
  centered = even * 2 - 1
  centered * (0.6 + centered.powi(6) * 0.4)
}
