// One wave, from the swell that brings it in to the last of its backwash.
import shading { abs, exp, noise, sin, smoothstep, sqrt, vec2 }
import ./layout { highest_reach, strip_count, tick_seconds }

// The slope slows a rising sheet of water by this many units a second, each second.
const slowing: F32 = 11

// The backwash takes this many times as long as the uprush.
const backwash_slowness: F32 = 1.5

// The part of a wave that runs up one strip. `age` is the seconds since it came onto the sand, and
// is negative while it's at sea.
pub data Front { age: F32, reach: F32 }
pub Front is vector

pub fn Front.climb_seconds(self) -> F32 { sqrt(2 * max(@reach, 0.5) / slowing) }

// This goes from 0 to 1 during the uprush, and on to 2 during the backwash.
pub fn Front.stage(self) -> F32 {
  climbed = @age / @climb_seconds()
  if climbed < 1 { climbed } else { 1 + (climbed - 1) / backwash_slowness }
}

// Where the leading edge is. The swell rolls in slowly, and gathers speed as it breaks.
pub fn Front.edge(self) -> F32 {
  if @age < 0 { return 5 * @age - 9 * (1 - exp(2.6 * @age)) }
  @reach * (1 - (min(@stage(), 2.2) - 1).powi(2))
}

// How long ago the backwash uncovered a level that this front reaches. It's negative until then.
pub fn Front.seconds_since_leaving(self, y: F32) -> F32 {
  fallen = sqrt(max(1 - y / max(@reach, 0.5), 0))
  @age - @climb_seconds() * (1 + backwash_slowness * fallen)
}

// A wave has a front for each strip. Its `seed` gives it a shape and a foam of its own.
pub type Wave {
  pub readonly fronts: List<Front>,
  pub readonly seed: F32,
  pub readonly ticks: Int = 0,
} where fronts.size == strip_count

// `outline` gives the smooth front at each x, to which this adds the scallops of a real one.
pub fn Wave.new(seed: F32, outline: fn(F32) -> Front) -> Wave {
  fronts = List.filled_by(strip_count, strip => {
    x = F32(strip) + 0.5
    smooth = outline(x)
    reach =
      min(smooth.reach, highest_reach - 2) + scallop(x, seed) * smoothstep(0, 20, smooth.reach)
    lead = (noise(vec2(x * 0.07, seed + 40)) - 0.5) * 0.16
    Front { age: smooth.age + lead, reach: reach.clamp(0, highest_reach) }
  })

  Wave { fronts, seed }
}

// Round lobes that meet in sharp notches, at two sizes. It stays between -3 and 2.
fn scallop(x: F32, seed: F32) -> F32 {
  along = x + noise(vec2(x * 0.04, seed)) * 26 + seed * 7
  abs(sin(along * 0.12)) * 3.7 + abs(sin(along * 0.43 + seed)) * 1.3 - 3
}

pub fn Wave.tick(edit self) {
  @ticks += 1
  for edit front in @fronts { front.age += tick_seconds }
}

pub fn Wave.is_at_sea(self) -> Bool { @fronts.all(front => front.age < 0) }

// Makes this wave run as far as the other would have. That doesn't move the edge of one at sea.
pub fn Wave.join(edit self, other: Wave) {
  for strip, edit front in @fronts { front.reach = max(front.reach, other.fronts[strip].reach) }
}

pub fn Wave.is_running(self) -> Bool {
  @fronts.any(front => front.reach > 0 and front.stage() < 2.2)
}

// The sand shows where a wave has been for this many seconds.
pub const damp_seconds: F32 = 55

pub fn Wave.has_dried(self) -> Bool { @fronts.all(front => front.age > damp_seconds) }
