// The last few waves that a bird has seen, and the plan that it has made from them.
import ./plan { Plan, plan_from }
import ./waterline { SeenWave, Waterline }

pub const span = 4

// A wave turns at slightly different times along the shore. Sightings that are closer than this
// many ticks are taken for one wave, so that a bird on the move doesn't count it twice.
const least_gap = 90

pub type Memory { pub readonly waves: List<SeenWave> = [], pub readonly plan: Plan? = none }
  claim @waves.size <= span
  // Nothing but the remembered waves goes into the plan.
  claim @plan == plan_from(@waves)

pub fn Memory.new() -> Memory {
  claim result.waves.is_empty()

  Memory {}
}

// This is the only way into a Memory.
pub fn Memory.watch(edit self, water: Waterline) {
  claim every wave in @waves {
    (old @waves).has(wave) or (water.turning_wave() == wave and wave.turned_at < water.now)
  }

  claim if water.turning_wave() is some(wave) and is_new(wave, old @waves) { @waves.last() == wave }

  wave = water.turning_wave() else return
  if is_new(wave, @waves) {
    if @waves.size == span { _ = @waves.remove(0) }
    @waves.push(wave)
  } else if wave.reach > @waves[@waves.size - 1].reach {
    @waves[@waves.size - 1] = wave
  } else {
    return
  }

  @plan = plan_from(@waves)
}

// Water is a surprise when it's rising well above where the plan said that a bird would be safe.
pub fn Memory.is_surprised_by(self, water: Waterline) -> Bool {
  plan = @plan else return false

  // A wave that has just turned in one place may still be rising a step away.
  is_last_wave = water.now - @waves[@waves.size - 1].turned_at < least_gap
  expected = if is_last_wave { plan.refuge } else { plan.limit(water.now) }
  water.is_rising and water.level > expected + 25
}

fn is_new(wave: SeenWave, known: [SeenWave]) -> Bool {
  last = known.last() else return true
  wave.turned_at - last.turned_at >= least_gap
}
