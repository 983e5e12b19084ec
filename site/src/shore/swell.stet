// The waves that the sea sends by itself.
import math { tau }
import shading { cos, random, sin }
import ./wave { Front, Wave }

pub table Mood | label: Str | description: Str {
  rolling      | "Rolling"  | "An even surf, with a sneaker wave now and then"
  choppy       | "Choppy"   | "No two waves are alike"
  still        | "Still"    | "No waves but yours"
}

const rolling_gap = 480
const sneaker_every = 10
const tide_ticks = 60 * 200

// After a person's wave, the sea waits this many ticks, so that they can set a rhythm of their own.
const waiting_ticks = 600

pub type Swell { pub mood: Mood = :rolling, now: Int = 0, next_at: Int = 0, sent: Int = 0 }

pub fn Swell.new() -> Swell { Swell {} }

// The sea sends nothing until it has ticked this many more times.
pub spec fn Swell.ticks_to_wait(self) -> Int { @next_at - @now }

pub fn Swell.start_waiting(edit self) {
  claim @ticks_to_wait() == 10 * 60

  @next_at = @now + waiting_ticks
}

// Returns a wave if it's time for one. It starts out of sight.
pub fn Swell.tick(edit self) -> Wave? {
  claim if old @ticks_to_wait() > 1 {
    result is none and @ticks_to_wait() == old @ticks_to_wait() - 1
  }

  claim if old @ticks_to_wait() <= 1 { (result is none) == (@mood == :still) }

  @now += 1
  if @now < @next_at { return none }
  (reach, gap) = match @mood {
    :rolling => (@rolling_reach(), rolling_gap)
    :choppy => (20 + random(2 * @sent) * 36, 240 + (random(2 * @sent + 1) * 360).to_int_clamped())
    :still => return none
  }

  @next_at = @now + gap
  @sent += 1
  long_wave(random(@now) * 100, reach + @tide(), seconds_away: 5.5)
}

fn Swell.rolling_reach(self) -> F32 {
  if @sent % sneaker_every == 6 { 60 } else { 41 }
}

// The tide starts high. As it ebbs, it leaves old tracks out of the waves' reach.
fn Swell.tide(self) -> F32 { cos(F32(@now % tide_ticks) / F32(tide_ticks) * tau) * 6 }

// A wave along the whole shore. It comes in at a slant, and runs farthest in the beach's hollows.
pub fn long_wave(seed: F32, reach: F32, seconds_away: F32 = 1) -> Wave {
  Wave(seed, x => Front {
    age: -seconds_away - x * 0.006,
    reach: reach + sin(x * 0.052 + 1) * 3.5 + sin(x * 0.021) * 2,
  })
}
