// The last few waves that a bird has seen, and the plan that it has made from them.
import ./plan { Plan, plan_from }
import ./waterline { SeenWave, Waterline }

pub const span = 4

// A wave turns at slightly different times along the shore. Sightings that are closer than this
// many ticks are taken for one wave, so that a bird on the move doesn't count it twice.
const least_gap = 90

pub type Memory { pub readonly waves: List<SeenWave> = [], pub readonly plan: Plan? = none }
  claim @waves.size <= span
  // Nothing but the remembered waves goes into the plan.
  claim @plan == plan_from(@waves)

pub fn Memory.new() -> Memory {
  claim result.waves.is_empty()

  Memory {}
}

// Whether this is what's remembered after a look at `water`, by a bird that knew `earlier`. It
// keeps the last four waves in the order that it saw them, and of two sightings of one wave, the
// higher. The numbers are written out, so that a slip in the constants can't hide here too.
pub spec fn Memory.has_watched(self, water: Waterline, earlier: [SeenWave]) -> Bool {
  wave = water.turning_wave() else return @waves == earlier
  if earlier.last() is some(last) and wave.turned_at < last.turned_at + 90 {
    @waves == earlier[..earlier.size - 1] + [if wave.reach > last.reach { wave } else { last }]
  } else {
    @waves == earlier[max(earlier.size - 3, 0)..] + [wave]
  }
}

// This is the only way into a Memory.
pub fn Memory.watch(edit self, water: Waterline) {
  claim every wave in @waves {
    (old @waves).has(wave) or (water.turning_wave() == wave and wave.turned_at < water.now)
  }

  claim @has_watched(water, old @waves)

  wave = water.turning_wave() else return
  if is_new(wave, @waves) {
    if @waves.size == span { _ = @waves.remove(0) }
    @waves.push(wave)
  } else if wave.reach > @waves[@waves.size - 1].reach {
    @waves[@waves.size - 1] = wave
  } else {
    return
  }

  @plan = plan_from(@waves)
}

// Water is a surprise when it's rising well above where the plan said that a bird would be safe.
pub fn Memory.is_surprised_by(self, water: Waterline) -> Bool {
  claim if @waves.size < 2 or not water.is_rising { not result }
  claim if @plan is some(plan) and @waves.last() is some(last) and water.is_rising {
    has_just_turned = water.now < last.turned_at + 90
    result == (water.level - 25 > if has_just_turned { plan.refuge } else { plan.limit(water.now) })
  }

  // A bird never ignores water that's climbing well past its refuge, and never takes fright at
  // water that's below everywhere it's allowed to be.
  claim if @plan is some(plan) and water.is_rising and water.level > plan.refuge + 25 { result }
  claim if @plan is some(plan) and water.level <= plan.limit(water.now) { not result }

  plan = @plan else return false

  // A wave that has just turned in one place may still be rising a step away.
  is_last_wave = water.now - @waves[@waves.size - 1].turned_at < least_gap
  expected = if is_last_wave { plan.refuge } else { plan.limit(water.now) }
  water.is_rising and water.level > expected + 25
}

fn is_new(wave: SeenWave, known: [SeenWave]) -> Bool {
  last = known.last() else return true
  wave.turned_at - last.turned_at >= least_gap
}
