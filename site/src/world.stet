// Everything that moves. It needs no GPU, and the same seed and input always give the same world.
import ./birds/flock { Flock }
import ./shore/beach { Beach }
import ./shore/swell { Swell }

const bird_count = 2100

// A world is shown only after this many ticks, so that the first picture has a past.
const warm_up_ticks = 1150

pub type World {
  pub readonly now: Int = 0,
  pub readonly beach: Beach,
  pub readonly flock: Flock,
  swell: Swell = Swell(),
}

pub fn World.new(seed: Int) -> World {
  var world = World { beach: Beach(seed), flock: Flock(seed, bird_count) }
  for _ in 0..warm_up_ticks { world.tick() }
  world
}

pub fn World.tick(edit self) {
  @now += 1
  if @swell.tick() is some(wave) { @beach.send(wave) }
  @beach.tick()
  @flock.tick(@beach.waterlines, edit @beach.strips)
}
