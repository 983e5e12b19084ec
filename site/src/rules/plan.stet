// How far a bird dares to chase the backwash, and when it has to be back.
import ./waterline { Level, SeenWave }

// A bird counts on running this many centimeters in a tick.
pub const pace = 3

// How little a bird trusts its own guess. It's 0 after waves that were all alike.
pub type Doubt = Int where 0 <= it <= 100

// The bird expects the next wave to turn at the tick `due`, at the level `reach`. It will go no
// lower than `deepest`, and means to be up at `refuge` by the tick `back_by`.
pub data Plan { due: Int, reach: Int, doubt: Doubt, deepest: Int, refuge: Int, back_by: Int }

// It takes two waves to make a rhythm, so there's no plan until then.
pub fn plan_from(waves: [SeenWave]) -> Plan? {
  claim never panics
  claim (result is none) == (waves.size < 2)
  claim if result is some(plan) {
    plan.back_by < plan.due and every wave in waves { wave.reach < plan.refuge }
  }

  // There's always somewhere to feed below the refuge.
  claim if result is some(plan) { 0 <= plan.deepest <= plan.reach < plan.refuge }

  if waves.size < 2 { return none }
  (first, last) = (waves[0], waves[waves.size - 1])
  gap = (last.turned_at - first.turned_at) / (waves.size - 1)
  reach = waves.sum(wave => Int(wave.reach)) / waves.size
  doubt = doubt_about(waves, gap, reach)
  due = last.turned_at + gap
  Plan {
    due,
    reach,
    doubt,
    deepest: reach * (20 + doubt) / 170,
    refuge: highest_reach(waves) + 20 + doubt / 3,
    back_by: due - 56 - doubt,
  }
}

fn highest_reach(waves: [SeenWave]) -> Level {
  claim every wave in waves { wave.reach <= result }

  var highest: Level = 0
  for wave in waves { highest = max(highest, wave.reach) }
  highest
}

// Doubt grows with the worst miss that the average gap and reach would have made.
fn doubt_about(waves: [SeenWave], gap: Int, reach: Int) -> Doubt {
  proved require 0 <= reach <= 800 and -(1 << 56) <= gap <= 1 << 56
  spec is_regular = every k in 0..waves.size {
    waves[k].reach == reach and (k == 0 or waves[k].turned_at == waves[k - 1].turned_at + gap)
  }

  claim if is_regular { result == 0 }

  var centimeters_off = 0, ticks_off = 0
  for k, wave in waves {
    centimeters_off = max(centimeters_off, (wave.reach - reach).abs())
    if k > 0 {
      ticks_off = max(ticks_off, (wave.turned_at - waves[k - 1].turned_at - gap).abs())
    }
  }

  min((centimeters_off + ticks_off) / 2, 100)
}

// The lowest level that the plan allows at this tick.
pub fn Plan.limit(self, now: Int) -> Int {
  // From there, a bird that runs at its pace is back at its refuge in time.
  claim result + pace * max(@back_by - now, 0) >= @refuge
  claim result >= @deepest

  // And it's no more timid than that, or than its doubt, demands.
  claim result == @deepest or result + pace * max(@back_by - now, 0) == @refuge

  max(@refuge - pace * max(@back_by - now, 0), @deepest)
}

// Four waves that are alike and evenly spaced leave no doubt, and the fifth is foretold exactly.
pub proof fn regular_surf_is_foretold(waves: [SeenWave], gap: Size, reach: Level) {
  require waves.size == 4
  require every wave in waves { wave.reach == reach }
  require every k in 1..4 { waves[k].turned_at == waves[k - 1].turned_at + gap }
  claim plan_from(waves) is some(plan)
    and plan.doubt == 0
    and plan.reach == reach
    and plan.due == waves[3].turned_at + gap
}
