// Points the camera, at whatever a person has chosen to look at.
import page { Rect }
import shading { Vec2, vec2 }
import ./birds/bird { Bird }
import ./camera { Camera, Move }
import ./picture/guides { ring_radius }
import ./player { Pace }
import ./portrait { choose_subject, tapped_bird }
import ./shore/layout { from_centimeters, to_centimeters }

// This is close enough to pick one bird out, and still shows about as much sand as a wave covers.
const following_zoom: F32 = 2.4

// The lens lags, so it's pointed at where a moving bird will be in this many seconds.
const lead_seconds: F32 = 0.25

// It leans toward the middle of the wet sand, so that it doesn't lurch with every wave.
const wet_middle_y: F32 = 30

// `subject` is the bird's index, which is none until `settle` has chosen one. In a pause, a person
// can look away from it. A bird can outfly the lens's glide, so the lens is also held to it, with a
// `firmness` that goes from 0 to 1 in the first second.
data Following { subject: Int? = none, has_looked_away: Bool = false, firmness: F32 = 0 }

// The `lens` is what's shown, and glides to the `target`. A `tap` waits here for `settle`.
pub type Viewfinder {
  pub readonly lens: Camera = Camera {},
  target: Camera = Camera {},
  following: Following? = none,
  tap: Vec2? = none,
}

pub fn Viewfinder.new() -> Viewfinder { Viewfinder {} }

pub fn Viewfinder.zoom(self) -> F32 { @target.zoom }

pub fn Viewfinder.is_following(self) -> Bool { @following is not none }

pub fn Viewfinder.subject(self) -> Int? { (try @following).subject }

fn Viewfinder.is_tracking(self) -> Bool {
  @following is some(following) and not following.has_looked_away
}

// Whether zooming all the way out would move the view.
pub fn Viewfinder.can_show_all(self) -> Bool {
  following = @following else return not @target.is_home()
  following.has_looked_away or @target.zoom > 1
}

// In a pause a drag looks away from a followed bird, and zooming all the way out returns to it.
pub fn Viewfinder.move(edit self, move: Move, is_paused: Bool) {
  @target.move(move)
  if edit @following is some(following) {
    if is_paused and move is :drag(_, _) { following.has_looked_away = true }
    if move.zooms_out() and @target.is_home() { following.has_looked_away = false }
  }
}

pub fn Viewfinder.toggle_following(edit self) {
  if @is_following() {
    @following = none
    @target.move(:show_all)
  } else {
    @following = Following {}
    @target.move(:zoom(vec2(0.5, 0.5), vec2(0.5, 0.5), following_zoom / @target.zoom))
  }
}

pub fn Viewfinder.follow_bird_at(edit self, place: Vec2) { @tap = place }

// Settles which bird is followed, now that the birds are at hand. A beach that's playing brings the
// view back to it.
pub fn Viewfinder.settle(edit self, birds: [Bird], is_paused: Bool) {
  if @tap.take() is some(place) and tapped_bird(birds, place) is some(index) {
    @following = Following { subject: index }
  }

  if edit @following is some(following) {
    if following.subject is none {
      (following.subject, following.firmness) = (choose_subject(birds, @lens.center()), 0)
    }

    if not is_paused { following.has_looked_away = false }
  }
}

// This is for one of the page's ticks, which go on in a pause.
pub fn Viewfinder.glide(edit self) {
  is_tracking = @is_tracking()
  @lens.ease_toward(@target, if is_tracking { 0.05 } else { 0.2 })
  if edit @following is some(following) {
    following.firmness = if is_tracking { min(following.firmness + 1.0 / 60.0, 1) } else { 0 }
  }
}

// Points the camera for one frame: it fits the window, lets the flock push a wide view, and keeps
// with a followed bird. `window` and `panels` are in the style sheet's pixels. Measuring the panels
// makes the browser lay out the page, so that's done only for a bird.
pub fn Viewfinder.point(
  edit self,
  window: Vec2,
  birds: [Bird],
  pace: Pace,
  panels: fn() -> List<Rect>,
) {
  is_resized = window != @target.window
  if is_resized { @target.resize(window) }
  if @target.is_wide() { @make_room_for(birds) }

  // The lens can't glide from one shape of window to another.
  if is_resized { @lens = @target }

  if @following is some(following)
      and not following.has_looked_away
      and following.subject is some(index) {
    @track(birds[index], pace, following.firmness, panels())
  }
}

fn Viewfinder.track(edit self, bird: Bird, pace: Pace, firmness: F32, panels: [Rect]) {
  speed = F32(pace.quarters) / 4
  ahead = bird.at + bird.velocity * (speed * lead_seconds) - vec2(0, bird.height)
  @target.center_on(ahead.mix(vec2(ahead.x, wet_middle_y), 1 / @target.zoom))
  if @target.zoom == 1 { @target.go_home() }

  (place, radius) = (bird.middle(), ring_radius * 1.25)
  @target.keep_in_sight(place, radius, panels)
  var held = copy @lens
  held.keep_in_sight(place, radius, panels)
  @lens.ease_toward(held, firmness)
}

// Home shows all but a few of the birds on foot, with some sand to spare since the lens lags, and
// has two thirds of them clear of the controls. It stays where they've pushed it, so that it
// doesn't rock with every wave.
fn Viewfinder.make_room_for(edit self, birds: [Bird]) {
  levels = birds
    .filter_map(bird => if bird.is_airborne() { none } else { to_centimeters(bird.at.y) })
    .sorted()
  if levels.is_empty() { return }
  @target.push_home(percentile(levels, 2) - 3, percentile(levels, 67), percentile(levels, 98) + 3)
}

fn percentile(levels: [Int], percent: Int) -> F32 {
  from_centimeters(levels[levels.size * percent / 100])
}
