// The beach's last thirty seconds. The same waves and seas always give the same world, so this
// keeps a note of those for each tick, and a copy of the world for each second to play them from.
import ./shore/swell { Mood }
import ./world { Request, World }

const ticks_per_tenth = 6
const most_tenths = 300

// A copy takes megabytes, and winding to a moment plays up to this many ticks.
const ticks_per_copy = 60

// The sea that's chosen at one moment, and the person's waves, which set out as it ends. So those
// are part of what follows it.
data Note { mood: Mood, waves: List<Request> = [] }

// The last note is the present's, and `world` is at the one whose index is `shown`. The first copy
// is at the first note.
pub type Timeline {
  pub readonly world: World,
  shown: Int = 0,
  notes: List<Note>,
  copies: List<World>,
}

pub fn Timeline.new(take world: World) -> Timeline {
  Timeline { notes: [Note { mood: world.mood() }], copies: [world], world }
}

fn Timeline.present(self) -> Int { @notes.size - 1 }

pub fn Timeline.mood(self) -> Mood { @notes[@shown].mood }

// This is 0 only at the present.
pub fn Timeline.tenths_ago(self) -> Int { (@present() - @shown).ceil_div(ticks_per_tenth) }

pub fn Timeline.tenths_kept(self) -> Int { min(@present() / ticks_per_tenth, most_tenths) }

pub spec fn Timeline.has_wave_to_send(self) -> Bool {
  any request in @notes[@shown].waves { request is not :set_mood(_) }
}

// A wave or another sea makes the moment that's shown the present.
pub fn Timeline.grant(edit self, take request: Request) {
  if request is :set_mood(mood) and mood == @mood() { return }
  if @shown < @present() {
    @notes.truncate(@shown + 1)
    @copies.truncate(@shown / ticks_per_copy + 1)
    @notes[@shown].waves.clear()
  }

  match request {
    :set_mood(mood) => @notes[@shown].mood = mood
    else => @notes[@shown].waves.push(request)
  }
}

pub fn Timeline.tick(edit self) {
  claim if old @has_wave_to_send() { @world.ticks_to_wait() == 599 }

  play(edit @world, @notes[@shown])
  if @shown == @present() {
    @notes.push(Note { mood: @mood() })
    if @present() % ticks_per_copy == 0 { @copies.push(@world) }
  }

  @shown += 1
  if @present() == most_tenths * ticks_per_tenth + ticks_per_copy {
    @notes.remove_range(0, ticks_per_copy)
    _ = @copies.remove(0)
    @shown -= ticks_per_copy
  }
}

// It stops at the present, and at the earliest tenth that's kept.
pub fn Timeline.wind_to(edit self, tenths_ago: Int) {
  goal = @present() - tenths_ago.clamp(0, @tenths_kept()) * ticks_per_tenth
  nearest = goal / ticks_per_copy
  if not (nearest * ticks_per_copy <= @shown <= goal) {
    (@world, @shown) = (@copies[nearest], nearest * ticks_per_copy)
  }

  while @shown < goal { @tick() }
}

fn play(edit world: World, note: Note) {
  world.grant(:set_mood(note.mood))
  for wave in note.waves { world.grant(wave) }
  world.tick()
}
