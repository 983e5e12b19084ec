// Everything that moves. It needs no GPU, and the same seed and input always give the same world.
import ./birds/flock { Flock }
import ./rules/handful { Aim, has_landed }
import ./rules/sand { morsels_in, row_count, taken_from }
import ./shore/beach { Beach }
import ./shore/layout { strip_count }
import ./shore/swell { Mood, Swell, long_wave }
import ./shore/tracks { Tracks }
import ./shore/wave { Wave }

const bird_count = 2100

// The first picture should have a past. The birds stand and watch two waves, which is quick to work
// out, and then chase a third.
const watching_ticks = 1020
const warm_up_ticks = 1630

pub type World {
  pub readonly now: Int = 0,
  pub readonly beach: Beach,
  pub readonly flock: Flock,
  pub readonly tracks: Tracks = Tracks(),
  swell: Swell = Swell(),
}
  claim @beach.is_in_step()

pub fn World.new(seed: Int) -> World {
  var world = World { beach: Beach(seed), flock: Flock(seed, bird_count) }
  while world.now < watching_ticks {
    world.move_water()
    if world.now % 15 == 0 { world.flock.watch(world.beach.waterlines) }
  }

  while world.now < warm_up_ticks { world.tick() }
  world
}

pub fn World.mood(self) -> Mood { @swell.mood }

pub spec fn World.ticks_to_wait(self) -> Int { @swell.ticks_to_wait() }

pub fn World.tick(edit self) {
  claim @beach.is_one_tick_after(old @beach)

  // The sea's wait goes by the beach's own time.
  claim if old @ticks_to_wait() > 1 { @ticks_to_wait() == old @ticks_to_wait() - 1 }

  // The birds see the water as it is now, and never as it's going to be.
  claim @flock.has_had_one_turn(@beach.waterlines, old @flock)

  // A morsel leaves only sand that's draining, with no water on it, and is then one bird's meal.
  claim every k in 0..strip_count {
    (strip, earlier) = (@beach.strips[k], (old @beach.strips)[k])
    every row in 0..row_count {
      if earlier.has_morsel[row] and not strip.has_morsel[row] {
        strip.ticks_to_drain(row) > 0 and @beach.waterlines[k].level <= row * 10
      }
    }
  }

  // A tossed morsel stays where it landed until it's taken, and no other turns into one.
  claim every k in 0..strip_count {
    (strip, earlier) = (@beach.strips[k], (old @beach.strips)[k])
    every row in 0..row_count {
      strip.is_tossed[row] == (earlier.is_tossed[row] and strip.has_morsel[row])
    }
  }

  claim @flock.meals() - old @flock.meals()
    == taken_from(@beach.strips) - old taken_from(@beach.strips)

  @move_water()
  @flock.tick(@now, @beach.waterlines, edit @beach.strips, edit @tracks)
  @tracks.wear(@now, @beach.waterlines)
}

fn World.move_water(edit self) {
  claim @beach.is_one_tick_after(old @beach) and @beach.has_every_morsel_of(old @beach)

  // The sea starts no wave while it's waiting.
  claim if old @ticks_to_wait() > 1 {
    Beach.send never called and @ticks_to_wait() == old @ticks_to_wait() - 1
  }

  @now += 1
  if @swell.tick() is some(wave) { @beach.send(wave) }
  @beach.tick()
}

// What a person can do to the world.
pub type Request = send(Wave) | long_wave | set_mood(Mood) | toss(Aim)

pub spec fn Request.is_wave(self) -> Bool { self is :send(_) | :long_wave }

pub fn World.grant(edit self, request: Request) {
  // Every request that sends a wave makes the sea wait, and no other cuts a wait short.
  claim @ticks_to_wait() == if Beach.send called { 600 } else { old @ticks_to_wait() }
  claim (Beach.send called) == request.is_wave()

  // No request warns a bird or touches the water's edge, and only a toss touches the sand.
  claim identical(@flock, old @flock)
  claim identical(@beach.waterlines, old @beach.waterlines)
  claim if request is :toss(aim) {
    has_landed(@beach.strips, old @beach.strips, aim)
  } else {
    identical(@beach.strips, old @beach.strips)
  }

  // Each meal takes a morsel from the sand, so no request is ever worth more than 50 meals.
  claim morsels_in(@beach.strips) <= old morsels_in(@beach.strips) + 50

  match request {
    :send(wave) => @send_by_hand(wave)
    :long_wave => @send_by_hand(long_wave(F32(@now % 97), 41))
    :set_mood(mood) => @swell.mood = mood
    :toss(aim) => handful.toss(edit @beach.strips, aim)
  }
}

fn World.send_by_hand(edit self, take wave: Wave) {
  @beach.send(wave)
  @swell.start_waiting()
}
