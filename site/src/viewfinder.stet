// Points the camera, at whatever a person has chosen to look at.
import page { Rect }
import shading { vec2 }
import ./birds/bird { Bird }
import ./camera { Camera }
import ./picture/guides { ring_radius }
import ./player { Pace }
import ./shore/layout { from_centimeters, to_centimeters }

// The `lens` is what's shown, and glides to the `target`. A bird can outfly that glide, so the lens
// is also held to it, with a `firmness` that goes from 0 to 1 in the second after it's chosen.
pub data Viewfinder { lens: Camera = Camera {}, target: Camera = Camera {}, firmness: F32 = 0 }

// This is for one of the page's ticks, which go on in a pause.
pub fn Viewfinder.glide(edit self, is_tracking: Bool) {
  @lens.ease_toward(@target, if is_tracking { 0.05 } else { 0.2 })
  @firmness = if is_tracking { min(@firmness + 1.0 / 60.0, 1) } else { 0 }
}

// The camera lags, so it's pointed ahead of a bird that's moving. It leans toward the middle of the
// wet sand, so that it doesn't lurch with every wave.
pub fn Viewfinder.track(edit self, bird: Bird, pace: Pace, panels: [Rect]) {
  ahead = bird.at + bird.velocity * (F32(pace.quarters) / 16) - vec2(0, bird.height)
  @target.center_on(ahead.mix(vec2(ahead.x, 30), 1 / @target.zoom))
  if @target.zoom == 1 { @target.go_home() }

  (place, radius) = (bird.middle(), ring_radius * 1.25)
  @target.keep_in_sight(place, radius, panels)
  var held = copy @lens
  held.keep_in_sight(place, radius, panels)
  @lens.ease_toward(held, @firmness)
}

// The window's size is in the style sheet's pixels.
pub fn Viewfinder.fit(edit self, width: Int, height: Int, birds: [Bird]) {
  window = vec2(F32(max(width, 1)), F32(max(height, 1)))
  if window != @target.window { @target.resize(window) }
  if @target.is_wide() { @make_room_for(birds) }
  if window != @lens.window { @lens = @target }
}

// Home shows all but a few of the birds on foot, with some sand to spare since the lens lags, and
// has two thirds of them clear of the controls. It stays where they've pushed it, so that it
// doesn't rock with every wave.
fn Viewfinder.make_room_for(edit self, birds: [Bird]) {
  levels = birds
    .filter_map(bird => if bird.is_airborne() { none } else { to_centimeters(bird.at.y) })
    .sorted()
  if levels.is_empty() { return }
  @target.push_home(percentile(levels, 2) - 3, percentile(levels, 67), percentile(levels, 98) + 3)
}

fn percentile(levels: [Int], percent: Int) -> F32 {
  from_centimeters(levels[levels.size * percent / 100])
}
