// Turns a stroke of the pointer into a wave, which runs up the sand as far as the stroke went.
import shading { Vec2, smoothstep }
import ./layout { highest_reach, strip_at, strip_count }
import ./wave { Front, Wave }

const least_reach: F32 = 14

// A pointer that's held still for this many ticks lets its wave go.
const patience_ticks = 40

// `reaches` has one for each strip.
type Stroke { start: Vec2, end: Vec2, length: F32 = 0, idle_ticks: Int = 0, reaches: List<F32> }

fn Stroke.new(at: Vec2) -> Stroke {
  var stroke = Stroke { start: at, end: at, reaches: List.filled(strip_count, F32(0)) }
  stroke.push_water_to(at)
  stroke
}

// A quick pointer is reported at only a few places, so this fills in between them.
fn Stroke.extend(edit self, to: Vec2) {
  distance = (to - @end).length()
  steps = distance.ceil().to_int_clamped(1, strip_count)
  for step in 1..=steps {
    @length += distance / F32(steps)
    @push_water_to(@end.mix(to, F32(step) / F32(steps)))
  }

  (@end, @idle_ticks) = (to, 0)
}

// Each place on a stroke raises a tongue of water. Out at sea, a longer stroke raises a longer one.
fn Stroke.push_water_to(edit self, at: Vec2) {
  wanted = if at.y < 0 { min(22 + @length * 0.4, 42) } else { at.y }
  tip = wanted.clamp(least_reach, highest_reach - 2)
  for strip, edit reach in @reaches {
    reach = max(reach, tip * smoothstep(30 + tip * 0.55, 0, (F32(strip) + 0.5 - at.x).abs()))
  }
}

// The wave breaks first where the stroke began.
fn Stroke.wave(self) -> Wave {
  Wave((@start.x * 1.7 + @end.y * 2.3 + @length).floor_mod(100), x => Front {
    age: -0.45 - (x - @start.x).hypot(15) * 0.006,
    reach: @reaches[strip_at(x)],
  })
}

// A hand is `spent` if its wave has gone, though the pointer is still down.
type Grip = lifted | stroking(Stroke) | spent(Vec2)

pub type Hand { grip: Grip = :lifted }

pub fn Hand.new() -> Hand { Hand {} }

pub fn Hand.press_at(edit self, at: Vec2) {
  match edit @grip {
    :stroking(stroke) => stroke.extend(at)
    :spent(place) if (at - place).length() < 5 => return
    else => @grip = :stroking(Stroke(at))
  }
}

pub fn Hand.lift(edit self) -> Wave? {
  :stroking(stroke) = replace(edit @grip, :lifted) else return none
  stroke.wave()
}

pub fn Hand.tick(edit self) -> Wave? {
  if edit @grip is :stroking(stroke) {
    stroke.idle_ticks += 1
    if stroke.idle_ticks < patience_ticks { return none }
    (wave, end) = (stroke.wave(), stroke.end)
    @grip = :spent(end)
    return wave
  }

  none
}

// How far up each strip the wave that's being drawn would run. It's empty if there's no such wave.
pub fn Hand.outline(self) -> List<F32> {
  if @grip is :stroking(stroke) { stroke.reaches } else { [] }
}
