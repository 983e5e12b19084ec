// What a person has asked of the beach: its pace, the moment to show, the sea, waves and food.
import shading { Vec2 }
import ./player { Input, Pace }
import ./screen
import ./shore/swell { Mood }
import ./timeline { Timeline }

pub var is_paused = false
pub var is_slow = false
pub live pace: Pace = if @is_paused { :paused } else if @is_slow { :slow } else { :full }

// These follow the timeline, but a control sets them at once, without waiting for the next frame.
pub var sea = Mood.rolling
pub var tenths_ago = 0
pub var tenths_kept = 0

// Whether the pointer that's down is drawing a wave.
pub var is_stroking = false

// A toss is aimed only when its turn comes, since a bird may just have been chosen, or the beach
// wound back.
pub type Errand = input(Input) | toss

// The world is too large and too busy to keep in a var, so errands wait here for the next frame.
var errands: List<Errand> = []

pub fn take_errands() -> List<Errand> { replace(edit @errands, []) }

pub fn keep_up_with(timeline: Timeline) {
  (@sea, @tenths_ago, @tenths_kept) =
    (timeline.mood(), timeline.tenths_ago(), timeline.tenths_kept())
}

// There are no frames until there has been a GPU.
fn queue(errand: Errand) {
  if screen.has_had_gpu { @errands.push(errand) }
}

fn ask(input: Input) { queue(:input(input)) }

pub fn pause() {
  @is_paused = true
  cancel_stroke()
}

pub fn toggle_paused() {
  if @is_paused { @is_paused = false } else { pause() }
}

pub fn toggle_slow() { @is_slow = not @is_slow }

pub fn wind_to(tenths: Int) {
  pause()
  @tenths_ago = tenths.clamp(0, @tenths_kept)

  // Winding takes a while, so a slider that's dragged skips the moments that no frame would show.
  if @errands.last() is some(:input(:wind_to(_))) { _ = @errands.pop() }
  ask(:wind_to(@tenths_ago))
}

pub fn step_back() { wind_to(@tenths_ago + 1) }
pub fn step_forward() { wind_to(@tenths_ago - 1) }

pub fn choose_sea(mood: Mood) {
  if mood != @sea { (@sea, @tenths_ago) = (mood, 0) }
  ask(:request(:set_mood(mood)))
}

// A wave or a toss ends a pause, and makes the moment that's shown the present.
fn play_from_here() { (@is_paused, @tenths_ago) = (false, 0) }

pub fn send_long_wave() {
  play_from_here()
  ask(:request(:long_wave))
}

pub fn toss_food() {
  play_from_here()
  queue(:toss)
}

// This stands in for the pointer, for someone who has only keys.
pub fn stroke_through(places: [Vec2]) {
  play_from_here()
  for place in places { ask(:press_at(place)) }
  ask(:lift)
}

pub fn stroke_to(place: Vec2) {
  @is_stroking = true
  ask(:press_at(place))
}

pub fn end_stroke() {
  if replace(edit @is_stroking, false) { ask(:lift) }
}

pub fn cancel_stroke() {
  if replace(edit @is_stroking, false) { ask(:cancel_stroke) }
}
