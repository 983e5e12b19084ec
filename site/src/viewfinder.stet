// Points the camera, at whatever a person has chosen to look at.
import shading { Vec2, vec2 }
import ./birds/bird { Bird }
import ./camera { Camera }
import ./player { Pace }

// The `lens` is what's shown, and glides to wherever it's aimed.
pub data Viewfinder { lens: Camera = Camera {}, aim: Camera = Camera {} }

// This is for one of the page's ticks, which go on in a pause.
pub fn Viewfinder.glide(edit self, is_tracking: Bool) {
  @lens.ease_toward(@aim, if is_tracking { 0.05 } else { 0.2 })
}

// The camera lags, so it's aimed ahead of a bird that's moving. It leans toward the middle of the
// wet sand, so that it doesn't lurch with every wave.
pub fn Viewfinder.track(edit self, bird: Bird, pace: Pace) {
  ahead = bird.at + bird.velocity * (F32(pace.quarters) / 16) - vec2(0, bird.height)
  @aim.center = ahead.mix(vec2(ahead.x, 30), 1 / @aim.zoom)
  @aim.keep_clear(ahead.y)
}

// The window's size is in the style sheet's pixels.
pub fn Viewfinder.fit(edit self, width: Int, height: Int) {
  @lens.aspect = F32(max(width, 1)) / F32(max(height, 1))
  @aim.aspect = @lens.aspect
  @aim.make_room(width, height)
}
