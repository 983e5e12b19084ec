// The sand and the waves on it. This turns the waves' smooth motion into the rules' whole numbers.
import random
import shading { noise, smoothstep, vec2 }
import /site/src/rules/sand { Strip, row_count }
import /site/src/rules/waterline { Waterline, top_level }
import ./layout { StripIndex, strip_count }
import ./wave { Wave }

const most_waves = 16

// `waves` go from oldest to newest, and each is kept until the sand that it wetted has dried.
pub type Beach {
  pub strips: List<Strip>,
  pub readonly waterlines: List<Waterline>,
  pub readonly waves: List<Wave> = [],
  luck: random.Rng,
}

pub fn Beach.new(seed: Int) -> Beach {
  Beach {
    strips: List.filled(strip_count, Strip()),
    waterlines: List.filled(strip_count, Waterline()),
    luck: random.new(seed),
  }
}

// Water never vanishes from the sand, so a wave is dropped if too many are still running.
pub fn Beach.send(edit self, take wave: Wave) {
  if @waves.size == most_waves {
    spent = @waves.find_where(earlier => not earlier.is_running()) else return
    _ = @waves.remove(spent)
  }

  @waves.push(wave)
}

pub fn Beach.tick(edit self) {
  for edit wave in @waves { wave.tick() }
  @waves.retain(wave => not wave.has_dried())
  for strip in 0..strip_count { @move_water(strip) }
}

fn Beach.move_water(edit self, strip: StripIndex) {
  var edge: F32 = 0
  for wave in @waves { edge = max(edge, wave.fronts[strip].edge()) }

  flood_before = rows_under(@waterlines[strip].level)
  @waterlines[strip].tick((edge * 10).to_int_clamped(0, top_level))
  flood = rows_under(@waterlines[strip].level)
  @strips[strip].tick(flood)
  for row in flood_before..flood {
    chance = richness(F32(strip), F32(row), @waterlines[strip].now)
    if @luck.chance(F64(chance)) { @strips[strip].wash_in(row) }
  }
}

// A row counts as covered while there's water on any of it.
fn rows_under(level: waterline.Level) -> sand.Flood { level.ceil_div(top_level / row_count) }

// The chance that a wave leaves a morsel here. They lie in beds that shift over some minutes, and
// are thickest near the sea, which is what makes daring pay.
fn richness(x: F32, y: F32, now: Int) -> F32 {
  bed = smoothstep(0.25, 0.75, noise(vec2(x * 0.045, y * 0.05 + F32(now) / 9000)))
  (0.08 + bed * 0.3) * (0.5 + smoothstep(55, 10, y))
}

pub fn Beach.morsels_taken(self) -> Int { @strips.sum(strip => Int(strip.taken)) }
