// Everything that moves. It needs no GPU, and the same seed and input always give the same world.
import ./shore/beach { Beach }
import ./shore/swell { Swell }

// A world is shown only after this many ticks, so that the first picture has a past.
const warm_up_ticks = 1150

pub type World { pub readonly now: Int = 0, pub readonly beach: Beach, swell: Swell = Swell() }

pub fn World.new(seed: Int) -> World {
  var world = World { beach: Beach(seed) }
  for _ in 0..warm_up_ticks { world.tick() }
  world
}

pub fn World.tick(edit self) {
  @now += 1
  if @swell.tick() is some(wave) { @beach.send(wave) }
  @beach.tick()
}
