// The water's edge on one strip of sand, as a bird standing there sees it. This is all that a bird
// is told about the sea.

// Centimeters up the beach from the low-water line.
pub const top_level = 800
pub type Level = Int where 0 <= it <= top_level

// A wave that has come and turned back. Only a Waterline can make one, so there's no way to
// describe a wave that's still to come.
pub type SeenWave { pub readonly turned_at: Size, pub readonly reach: Level }

// A bird that comes by within this many ticks of a wave's turning can still see where it turned.
const lingering_ticks = 20

pub type Waterline {
  pub readonly now: Size = 0,
  pub readonly level: Level = 0,
  pub readonly is_rising: Bool = false,
  latest: SeenWave? = none,
}
  claim if @latest is some(wave) { wave.turned_at < @now }

pub fn Waterline.new() -> Waterline { Waterline {} }

// Lets one tick pass, after which the water's edge is at `level`.
pub fn Waterline.tick(edit self, level: Level) {
  claim @now == old @now + 1 and @level == level
  claim @is_rising == (level > old @level or (level == old @level and old @is_rising))
  claim if old @is_rising and level < old @level {
    @latest == some(SeenWave { turned_at: old @now, reach: old @level })
  } else {
    @latest == old @latest
  }

  if @is_rising and level < @level { @latest = SeenWave { turned_at: @now, reach: @level } }
  if level != @level { @is_rising = level > @level }
  @level = level
  @now += 1
}

pub fn Waterline.turning_wave(self) -> SeenWave? {
  claim if result is some(wave) { @latest == wave and wave.turned_at < @now }
  claim if @latest is some(wave) {
    (result is none) == (@now - wave.turned_at > lingering_ticks)
  }

  wave = try @latest
  if @now - wave.turned_at <= lingering_ticks { wave } else { none }
}
