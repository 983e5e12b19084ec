// What every shader knows: the time, the light, and how large a pixel is.
import shading { Rgb, Vec2, rgb, saturate, smoothstep, vec2 }
import ./daylight { Light }

pub data Scene { time: F32, pixel_size: F32, light: Light }

pub fn Scene.lit(self, color: Rgb, sunlight: F32 = 1) -> Rgb {
  color * (@light.shade + @light.sun * sunlight)
}

// The sky that's mirrored at a place. A ripple's `tilt` turns it toward the sun or away.
pub fn Scene.sky(self, at: Vec2, tilt: F32) -> Rgb {
  from_sun = ((at - vec2(165, -10)) / vec2(150, 130)).length()
  @light.blue.mix(@light.glow, smoothstep(1.05, 0, from_sun - tilt))
}

// How much of a pixel a shape covers, given the distance to its outline, which is negative inside.
pub fn Scene.coverage(self, distance: F32) -> F32 { saturate(0.5 - distance / @pixel_size) }
