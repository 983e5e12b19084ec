// The beach's last thirty seconds. The same waves, seas and tosses always give the same world, so
// this keeps a note of those for each tick, and a copy of the world for each second to play them
// from.
import ./shore/swell { Mood }
import ./world { Request, World }

const ticks_per_tenth = 6
const most_tenths = 300

// A copy takes megabytes, and winding to a moment plays up to this many ticks.
const ticks_per_copy = 60

// The sea that's chosen at one moment, and the waves and food that the person sent, which set out
// as it ends. So those are part of what follows it.
data Note { mood: Mood, sent: List<Request> = [] }

// The last note is the present's, and `world` is at the one whose index is `shown`. The first copy
// is at the first note.
pub type Timeline {
  pub readonly world: World,
  shown: Int = 0,
  notes: List<Note>,
  copies: List<World>,
}
  // What's kept doesn't grow as the page stays open.
  claim 0 <= @shown < @notes.size <= 31 * 60 and @copies.size == (@notes.size - 1) / 60 + 1

  // However it was reached, a moment is that of one plain run, through the notes before it alone.
  claim identical(@world, played(@copies[0], @notes[..@shown]))
  claim every k in 0..@copies.size { identical(@copies[k], played(@copies[0], @notes[..k * 60])) }

spec fn played(start: World, notes: [Note]) -> World {
  last = notes.last() else return start
  after(played(start, notes[..notes.size - 1]), last)
}

// So a run can be taken up from any copy, and those before it can be forgotten.
proof fn plays_on(start: World, notes: [Note], from: Int, to: Int) {
  require 0 <= from <= to <= notes.size
  claim identical(played(played(start, notes[..from]), notes[from..to]), played(start, notes[..to]))

  if from < to { plays_on(start, notes, from, to - 1) }
}

pub fn Timeline.new(take world: World) -> Timeline {
  Timeline { notes: [Note { mood: world.mood() }], copies: [world], world }
}

fn Timeline.present(self) -> Int { @notes.size - 1 }

pub fn Timeline.mood(self) -> Mood { @notes[@shown].mood }

// This is 0 only at the present.
pub fn Timeline.tenths_ago(self) -> Int { (@present() - @shown).ceil_div(ticks_per_tenth) }

pub fn Timeline.tenths_kept(self) -> Int { min(@present() / ticks_per_tenth, most_tenths) }

pub spec fn Timeline.has_wave_to_send(self) -> Bool {
  any request in @notes[@shown].sent { request.is_wave() }
}

// A wave, a toss or another sea makes the moment that's shown the present.
pub fn Timeline.grant(edit self, take request: Request) {
  // It never changes the moment that's shown, or what led to it.
  claim identical(
    (@world, @notes[..@shown], @copies[0]),
    old (@world, @notes[..@shown], @copies[0]),
  )
  claim if request == :set_mood(old @mood()) {
    identical(self, old self)
  } else {
    @shown == @present()
  }

  claim if request is :set_mood(mood) {
    @mood() == mood
  } else {
    identical(@notes[@shown].sent.last(), some(request)) and @mood() == old @mood()
  }

  claim if request.is_wave() { @has_wave_to_send() }

  claim if old (@shown < @present()) and @shown == @present() {
    every sent in @notes[@shown].sent { identical(sent, request) }
  }

  if request is :set_mood(mood) and mood == @mood() { return }
  if @shown < @present() {
    @notes.truncate(@shown + 1)
    @copies.truncate(@shown / ticks_per_copy + 1)
    @notes[@shown].sent.clear()
  }

  match request {
    :set_mood(mood) => @notes[@shown].mood = mood
    else => @notes[@shown].sent.push(request)
  }
}

pub fn Timeline.tick(edit self) {
  claim identical(@world, after(old @world, old @notes[@shown]))
  claim if old @has_wave_to_send() { @world.ticks_to_wait() == 599 }

  // A replay leaves the record as it is.
  claim if old (@shown < @present()) {
    @shown == old @shown + 1 and identical((@notes, @copies), old (@notes, @copies))
  } else {
    @shown == @present()
  }

  if @shown + 1 == most_tenths * ticks_per_tenth + ticks_per_copy { @forget_a_second() }
  @advance()
}

fn Timeline.advance(edit self) {
  proved require @shown + 1 < 31 * 60
  claim identical(@world, after(old @world, old @notes[@shown]))
  claim if old @has_wave_to_send() { @world.ticks_to_wait() == 599 }
  claim @shown == old @shown + 1
  claim if old (@shown < @present()) {
    identical((@notes, @copies), old (@notes, @copies))
  } else {
    @shown == @present()
  }

  play(edit @world, @notes[@shown])
  @shown += 1
  if @shown == @notes.size {
    @notes.push(Note { mood: @notes[@shown - 1].mood })
    if @shown % ticks_per_copy == 0 { @copies.push(@world) }
  }
}

fn Timeline.forget_a_second(edit self) {
  proved require @shown >= ticks_per_copy
  claim identical((@world, @notes[@shown]), old (@world, @notes[@shown]))
  claim @shown == old @shown - 60 and @notes.size == old @notes.size - 60

  proof plays_on(@copies[0], @notes, 60, @shown)
  prove every k in 1..@copies.size {
    identical(@copies[k], played(@copies[1], @notes[60..k * 60]))
  } by {
    plays_on(@copies[0], @notes, 60, k * 60)
  }

  @notes.remove_range(0, ticks_per_copy)
  _ = @copies.remove(0)
  @shown -= ticks_per_copy
}

// It stops at the present, and at the earliest tenth that's kept.
pub fn Timeline.wind_to(edit self, tenths_ago: Int) {
  claim identical((@notes, @copies), old (@notes, @copies))
  claim @present() - @shown == 6 * tenths_ago.clamp(0, min(@present() / 6, 300))

  goal = @present() - tenths_ago.clamp(0, @tenths_kept()) * ticks_per_tenth
  nearest = goal / ticks_per_copy
  if not (nearest * ticks_per_copy <= @shown <= goal) {
    (@world, @shown) = (@copies[nearest], nearest * ticks_per_copy)
  }

  while @shown < goal { @tick() }
}

fn play(edit world: World, note: Note) {
  claim if any request in note.sent { request.is_wave() } { world.ticks_to_wait() == 599 }

  world.grant(:set_mood(note.mood))
  for index, sent in note.sent {
    invariant if any request in note.sent[..index] { request.is_wave() } {
      world.ticks_to_wait() == 600
    }

    world.grant(sent)
  }

  world.tick()
}

// This is `play` in a form that a claim can call.
fn after(start: World, note: Note) -> World {
  var world = copy start
  play(edit world, note)
  world
}
