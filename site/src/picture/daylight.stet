// The light goes from afternoon through sunset, moonlight and dawn, and round again.
import shading { Rgb, Vec2, black, rgb, smoothstep, vec2 }

// `shadow` is where the shadow of something one unit high falls. Wet things mirror a sky that's
// `glow` toward the sun, and `blue` away from it. `raking` is the extra light from a low sun or
// moon on whatever stands up, and `foam_glow` is the plankton's own.
pub data Light {
  sun: Rgb,
  shade: Rgb,
  glow: Rgb,
  blue: Rgb,
  shadow: Vec2,
  raking: Rgb = black,
  foam_glow: Rgb = black,
}

const afternoon = Light {
  sun: rgb(0.66, 0.52, 0.34),
  shade: rgb(0.4, 0.47, 0.58),
  glow: rgb(1.35, 0.9, 0.45),
  blue: rgb(0.16, 0.42, 0.66),
  shadow: vec2(-0.9, 0.4),
}

const sunset = Light {
  sun: rgb(0.74, 0.37, 0.12),
  shade: rgb(0.22, 0.23, 0.37),
  glow: rgb(2.3, 0.75, 0.16),
  blue: rgb(0.36, 0.2, 0.52),
  shadow: vec2(-1.7, 1),
  raking: rgb(0.3, 0.28, 0.14),
}

const moonlight = Light {
  sun: rgb(0.06, 0.115, 0.28),
  shade: rgb(0.02, 0.045, 0.19),
  glow: rgb(0.2, 0.38, 0.8),
  blue: rgb(0.015, 0.05, 0.2),
  shadow: vec2(-0.6, 0.6),
  raking: rgb(0.36, 0.42, 0.36),
  foam_glow: rgb(0, 0.55, 0.4),
}

const dawn = Light {
  sun: rgb(0.6, 0.4, 0.36),
  shade: rgb(0.3, 0.36, 0.56),
  glow: rgb(1.7, 0.8, 0.75),
  blue: rgb(0.22, 0.36, 0.75),
  shadow: vec2(-1.4, 0.3),
  raking: rgb(0.25, 0.18, 0.05),
}

const hours = [afternoon, afternoon, afternoon, sunset, sunset, moonlight, moonlight, dawn]
const ticks_per_hour = 2100

pub fn light_at(now: Int) -> Light {
  hour = now / ticks_per_hour
  (from, to) = (hours[hour % hours.size], hours[(hour + 1) % hours.size])
  blend = smoothstep(0, 1, F32(now % ticks_per_hour) / F32(ticks_per_hour))
  Light {
    sun: from.sun.mix(to.sun, blend),
    shade: from.shade.mix(to.shade, blend),
    glow: from.glow.mix(to.glow, blend),
    blue: from.blue.mix(to.blue, blend),
    shadow: from.shadow.mix(to.shadow, blend),
    raking: from.raking.mix(to.raking, blend),
    foam_glow: from.foam_glow.mix(to.foam_glow, blend),
  }
}

test "the light never jumps, and is never too dark to see the birds" {
  for now in 0..40_000 by 10 {
    (light, next) = (light_at(now), light_at(now + 10))
    expect light.sun.r.is_near(next.sun.r, 0.01)
      and (light.sun + light.shade + light.raking).g > 0.5
  }
}

expect light_at(11_000).sun.r < light_at(0).sun.r / 4
