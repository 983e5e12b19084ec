// One sandpiper.
import shading { Vec2, random, sqrt, vec2 }
import /site/src/rules/energy { Energy, capacity, meal_value }
import /site/src/rules/memory { Memory }
import /site/src/shore/layout { dune_edge, tick_seconds, upright }

// These are in units a second. Anything faster than a walk is running, and has to be paid for.
pub const walking_speed: F32 = 3
pub const sprinting_speed: F32 = 24

// This is a little under a walk, so that rounding can't make it a run.
const strolling_speed: F32 = 2.99

// The page calls a bird bold if it has no more doubt than this.
const slight_doubt = 25

// A bird is about this many units tall.
pub const stature: F32 = 1.3

// How far a party spreads along the shore, on each side of its center.
pub const party_radius: F32 = 18

pub table Activity | label: Str {
  waiting          | "Watching the water"
  chasing          | "Chasing the backwash"
  probing          | "Probing the sand"
  retreating       | "Running back"
  resting          | "Full, and resting"
  flying           | "Flying"
  gliding          | "Worn out, and gliding down"
  paddling         | "Too tired to fly, and paddling"
}

// `bank` is how it leans into a turn, from -1 to 1. `ticks` is how long it has been at its
// activity, and `traveled` is how far it has gone on foot. Three numbers make it unlike the others:
// `lane` is its place in its party, from -1 to 1 along the shore, and `shyness` and `quirk` are
// from 0 to 1.
pub data Bird {
  at: Vec2,
  velocity: Vec2 = Vec2.zero(),
  facing: Vec2 = vec2(1, 0),
  height: F32 = 0,
  bank: F32 = 0,
  activity: Activity = :waiting,
  ticks: Int = 0,
  traveled: F32 = 0,
  ticks_to_swallow: Int = 0,
  was_meal_tossed: Bool = false,
  lane: F32,
  shyness: F32,
  quirk: F32,
  energy: Energy,
  memory: Memory = Memory(),
}

pub fn Bird.new(seed: Int, party_x: F32) -> Bird {
  lane = random(seed * 8) * 1.4 + random(seed * 8 + 1) * 0.6 - 1
  (shyness, quirk) = (random(seed * 8 + 2), random(seed * 8 + 3))
  Bird {
    at: vec2(party_x + lane * party_radius, 54 + shyness * 16),
    traveled: random(seed * 8 + 5) * 1000,
    lane,
    shyness,
    quirk,
    energy: Energy((4 + random(seed * 8 + 4) * 7).to_int_clamped(4, 10)),
  }
}

pub fn Bird.start(edit self, activity: Activity) {
  if @activity != activity { (@activity, @ticks) = (activity, 0) }
}

pub fn Bird.count_tick(edit self) {
  @ticks += 1
  @ticks_to_swallow = max(@ticks_to_swallow - 1, 0)
}

pub fn Bird.is_airborne(self) -> Bool { @activity is :flying | :gliding }

pub fn Bird.fullness(self) -> F32 { F32(@energy.left) / F32(capacity) }

// A hungry bird flies only to get clear of a wave. What it has left is enough for a dozen hops.
pub fn Bird.is_hungry(self) -> Bool { @energy.left < 4 * meal_value }

// This is about what it takes to run back up the beach, and then make one hop.
pub fn Bird.is_tired(self) -> Bool { @energy.left < meal_value / 2 }

// A run down the beach pays only in a regular surf, so a hungry bird won't stake its energy on a
// plan that it doubts. A tired bird has none to stake.
pub fn Bird.spares_its_legs(self) -> Bool {
  @is_tired() or (@is_hungry() and @memory.plan is some(plan) and plan.doubt > slight_doubt)
}

// How far it keeps behind the front of its party. Hunger pushes a bird forward, to the first pick.
fn Bird.hanging_back(self) -> F32 {
  @shyness * @fullness() * (3 + sqrt(max(1 - @lane * @lane, 0)) * 22)
}

// Its y when the front of its party is at `front_y`. The party closes up when it's near the dunes.
pub fn Bird.place_behind(self, front_y: F32) -> F32 {
  front_y + @hanging_back() * min((dune_edge - 2 - front_y) / 25, 1)
}

// Where its body is drawn, which for a bird in the air is well above its place on the beach.
pub fn Bird.middle(self) -> Vec2 { @at + upright * (@height + 0.7) }

pub fn Bird.bill(self) -> Vec2 { @at + @facing * (0.55 * stature) }

// Claims about floats need a limit, to rule out an overflow. This one is far beyond any bird.
pub spec fn is_moderate(vector: Vec2) -> Bool { vector.x.abs() <= 1000 and vector.y.abs() <= 1000 }

spec fn is_between(from: F32, value: F32, to: F32) -> Bool {
  from <= value <= to or to <= value <= from
}

spec fn is_on_the_way(from: Vec2, place: Vec2, to: Vec2) -> Bool {
  if is_moderate(from) and is_moderate(to) {
    is_between(from.x, place.x, to.x) and is_between(from.y, place.y, to.y)
  }
}

// Moves on foot for one tick, as near to the `wanted` velocity as its legs and its energy allow.
pub fn Bird.stride(edit self, wanted: Vec2, may_run: Bool = true) {
  // Walking is free.
  claim if not may_run and is_moderate(old @velocity) and is_moderate(wanted) {
    @energy == old @energy
  }

  // A bird that has any energy pays exactly when it goes faster than a walk.
  claim if old @energy.left > 0 and @velocity.length() > 3 {
    @energy.has_paid_for(:running, old @energy)
  } else {
    @energy == old @energy
  }

  // One that doesn't pay goes no faster than a walk, give or take some rounding.
  claim if @energy == old @energy and is_moderate(old @velocity) and is_moderate(wanted) {
    @velocity.length() <= 3.001
  }

  // It gets no farther than that velocity takes it.
  claim is_on_the_way(old @at, @at, old @at + @velocity * tick_seconds)

  @velocity = @velocity.mix(at_most(wanted, sprinting_speed), 0.2)
  if not may_run { @velocity = at_most(@velocity, strolling_speed) }
  if @velocity.length() > walking_speed and not @energy.spend(:running) {
    @velocity = at_most(@velocity, walking_speed)
  }

  @at = stop_at_edge(@at, @at + @velocity * tick_seconds)
  @traveled = (@traveled + @velocity.length() * tick_seconds).floor_mod(1000)
  @turn_toward(at_most(@velocity * 0.05, 0.3))
}

// A bird can't walk off the beach, but it may have landed there, and then has to walk back.
fn stop_at_edge(from: Vec2, to: Vec2) -> Vec2 {
  claim is_on_the_way(from, result, to)

  vec2(
    min(max(to.x, min(from.x, 0.5)), max(from.x, layout.width - 0.5)),
    min(max(to.y, min(from.y, -40)), max(from.y, dune_edge - 1)),
  )
}

pub fn Bird.turn_toward(edit self, pull: Vec2) {
  @facing = (@facing + pull).normalize() else @facing
}

pub fn at_most(vector: Vec2, length: F32) -> Vec2 {
  if vector.length_squared() <= length * length {
    vector
  } else {
    vector * (length / vector.length())
  }
}
