// The sand and the waves on it. This turns the waves' smooth motion into the rules' whole numbers.
import random
import shading { noise, smoothstep, vec2 }
import /site/src/rules/sand { Strip, row_count }
import /site/src/rules/waterline { Level, Waterline, top_level }
import ./layout { StripIndex, strip_count }
import ./stains { Stains }
import ./wave { Wave }

// Every wave is drawn at every pixel, so the beach tries to keep no more than this many.
const crowded = 16

// `waves` go from oldest to newest. Each is kept until the sand that it wetted has dried, unless
// the beach is crowded, and then its `stains` are.
pub type Beach {
  pub strips: List<Strip>,
  pub readonly waterlines: List<Waterline>,
  pub readonly waves: List<Wave> = [],
  pub readonly stains: Stains = Stains(),
  luck: random.Rng,
}

// The sand counts as flooded just those rows that have water on some part of them. These go by
// centimeters, so that a slip in `rows_under` can't hide here too.
spec fn is_flooded_by(strip: Strip, water: Waterline) -> Bool {
  strip.flood * 10 - 10 < water.level <= strip.flood * 10
}

// A row doesn't drain while there's water on any of it, and starts to when the last of that leaves.
spec fn has_followed(
  strip: Strip,
  water: Waterline,
  earlier: Strip,
  earlier_water: Waterline,
) -> Bool {
  every row in 0..row_count {
    strip.ticks_to_drain(row)
      == if water.level > row * 10 {
        0
      } else if earlier_water.level > row * 10 {
        130
      } else {
        max(earlier.ticks_to_drain(row) - 1, 0)
      }
  }
}

pub spec fn Beach.is_in_step(self) -> Bool {
  @strips.size == @waterlines.size == strip_count
    and every k in 0..strip_count { is_flooded_by(@strips[k], @waterlines[k]) }
}

pub spec fn Beach.is_one_tick_after(self, earlier: Beach) -> Bool {
  @is_in_step() and earlier.is_in_step() and every k in 0..strip_count {
    has_followed(@strips[k], @waterlines[k], earlier.strips[k], earlier.waterlines[k])
  }
}

pub spec fn Beach.has_every_morsel_of(self, earlier: Beach) -> Bool {
  @strips.size == earlier.strips.size
    and every k in 0..@strips.size { @strips[k].has_every_morsel_of(earlier.strips[k]) }
}

pub fn Beach.new(seed: Int) -> Beach {
  claim result.is_in_step()

  Beach {
    strips: List.filled(strip_count, Strip()),
    waterlines: List.filled(strip_count, Waterline()),
    luck: random.new(seed),
  }
}

// No water is ever lost. A crowded beach turns waves that are over into stains, and if that isn't
// enough, the new one joins one that's still at sea. So from then on it gains at most about two in
// a second.
pub fn Beach.send(edit self, take wave: Wave) {
  // Only the oldest can go, since stains are drawn first, and later waves wash away their lines.
  while @waves.size >= crowded and not @waves[0].is_running() { @stains.add(@waves.remove(0)) }

  running = @waves.count(earlier => earlier.is_running())
  if running >= crowded and @waves[@waves.size - 1].is_at_sea() {
    @waves[@waves.size - 1].join(wave)
  } else {
    @waves.push(wave)
  }
}

pub fn Beach.tick(edit self) {
  claim if old @is_in_step() { @is_one_tick_after(old self) }
  claim @has_every_morsel_of(old self)

  for edit wave in @waves { wave.tick() }
  @waves.retain(wave => not wave.has_dried())
  @stains.tick()
  for strip in 0..strip_count {
    invariant if old @is_in_step() {
      every k in 0..strip_count {
        (earlier, earlier_water) = ((old @strips)[k], (old @waterlines)[k])
        is_flooded_by(@strips[k], @waterlines[k])
          and if k < strip {
            has_followed(@strips[k], @waterlines[k], earlier, earlier_water)
          } else {
            identical(@strips[k], earlier) and identical(@waterlines[k], earlier_water)
          }
      }
    }

    move_edge(
      edit @strips[strip],
      edit @waterlines[strip],
      @level_on(strip),
      F32(strip),
      edit @luck,
    )
  }
}

fn Beach.level_on(self, strip: StripIndex) -> Level {
  var edge: F32 = 0
  for wave in @waves { edge = max(edge, wave.fronts[strip].edge()) }
  (edge * 10).to_int_clamped(0, top_level)
}

// Moves the water's edge on the strip at `x` to `level`.
fn move_edge(
  edit strip: Strip,
  edit water: Waterline,
  level: Level,
  x: F32,
  edit luck: random.Rng,
) {
  claim water.level == level and is_flooded_by(strip, water)
  claim if old is_flooded_by(strip, water) { has_followed(strip, water, old strip, old water) }
  claim strip.has_every_morsel_of(old strip) and strip.taken == old strip.taken

  flood_before = strip.flood
  water.tick(level)
  strip.tick(rows_under(level))
  for row in flood_before..strip.flood {
    if luck.chance(F64(richness(x, F32(row), water.now))) { strip.wash_in(row) }
  }
}

// A row counts as covered while there's water on any of it.
fn rows_under(level: Level) -> sand.Flood { level.ceil_div(top_level / row_count) }

// The chance that a wave leaves a morsel here. They lie in beds that shift over some minutes, and
// are thickest near the sea, which is what makes daring pay.
fn richness(x: F32, y: F32, now: Int) -> F32 {
  bed = smoothstep(0.25, 0.75, noise(vec2(x * 0.045, y * 0.05 + F32(now) / 9000)))
  (0.08 + bed * 0.3) * (0.5 + smoothstep(55, 10, y))
}

pub fn Beach.morsels_taken(self) -> Int { @strips.sum(strip => Int(strip.taken)) }
