// All of the birds.
import shading { sin }
import /site/src/rules/energy { Energy }
import /site/src/rules/memory { Memory }
import /site/src/rules/sand { Strip, taken_from, were_only_probed }
import /site/src/rules/waterline { Waterline }
import /site/src/shore/layout { strip_at }
import /site/src/shore/tracks { Tracks }
import ./bird { Bird }
import ./crowd { Crowd }
import ./flight
import ./foraging
import ./party { Party }

const party_count = 6
const step_length: F32 = 0.7

pub type Flock { pub readonly birds: List<Bird>, parties: List<Party>, crowd: Crowd = Crowd() }

pub fn Flock.new(seed: Int, size: Size) -> Flock {
  spacing = layout.width / (F32(party_count) + 0.2)
  parties =
    List.filled_by(party_count, k => Party((F32(k) + 0.6) * spacing + sin(F32(k) * 2.4) * 4))
  birds = List.filled_by(size, k => Bird(seed * size + k, parties[k % party_count].x))
  Flock { birds, parties }
}

pub spec fn Flock.meals(self) -> Int { @birds.sum(bird => Int(bird.energy.meals)) }

// Whether each bird has looked at one of `waterlines`, and has paid for one tick.
pub spec fn Flock.has_had_one_turn(self, waterlines: [Waterline], earlier: Flock) -> Bool {
  @birds.size == earlier.birds.size
    and every k in 0..@birds.size { has_had_turn(@birds[k], waterlines, earlier.birds[k]) }
}

spec fn has_had_turn(bird: Bird, waterlines: [Waterline], earlier: Bird) -> Bool {
  // Nothing rules out a takeoff and a landing in one tick, which would be paid for as a flight.
  has_hopped =
    bird.activity == :waiting and bird.ticks == 0 and has_paid_fairly(bird, earlier, true)
  (has_hopped or has_paid_fairly(bird, earlier, earlier.is_airborne() or bird.is_airborne()))
    and any water in waterlines { bird.memory.has_watched(water, earlier.memory.waves) }
}

// Has the birds look at the water without moving.
pub fn Flock.watch(edit self, waterlines: [Waterline]) {
  for edit bird in @birds { bird.memory.watch(waterlines[strip_at(bird.at.x)]) }
}

pub fn Flock.tick(
  edit self,
  now: Int,
  waterlines: [Waterline],
  edit strips: [Strip],
  edit tracks: Tracks,
) {
  // Birds can't make up water to watch, or give themselves a fresh memory or store of energy.
  claim never uses Waterline.tick
  claim never uses Memory.new
  claim never uses Energy.new

  claim @has_had_one_turn(waterlines, old self)

  // All that they do to the sand is take morsels from where it's draining, and each is one meal.
  claim were_only_probed(strips, old strips)
  claim @meals() - old @meals() == taken_from(strips) - old taken_from(strips)

  @crowd.update(@birds)
  for edit party in @parties { party.tick(now) }
  for index, edit bird in @birds {
    tick_bird(
      edit bird,
      edit @parties[index % party_count],
      @crowd,
      waterlines,
      edit strips,
      edit tracks,
    )
  }
}

// In a tick, a bird pays for one effort at most, and that's the one that it's seen to make.
spec fn has_paid_fairly(bird: Bird, earlier: Bird, is_aloft: Bool) -> Bool {
  ticks_run = bird.energy.ticks_run - earlier.energy.ticks_run
  ticks_flown = bird.energy.ticks_flown - earlier.energy.ticks_flown
  if is_aloft {
    ticks_run == 0 and ticks_flown == (if earlier.energy.left >= 2 { 1 } else { 0 })
  } else {
    is_running = bird.velocity.length() > 3 and earlier.energy.left > 0
    ticks_flown == 0 and ticks_run == (if is_running { 1 } else { 0 })
  }
}

fn tick_bird(
  edit bird: Bird,
  edit party: Party,
  crowd: Crowd,
  waterlines: [Waterline],
  edit strips: [Strip],
  edit tracks: Tracks,
) {
  require waterlines.size == layout.strip_count
  spec underfoot = waterlines[strip_at(old bird.at.x)]
  spec in_lane = waterlines[strip_at(old party.lane_x(bird))]
  spec is_aloft = old (bird.is_airborne() or flight.should_take_off(bird, underfoot, party))

  claim bird.memory.has_watched(if is_aloft { in_lane } else { underfoot }, old bird.memory.waves)
  claim has_paid_fairly(bird, old bird, is_aloft)
  claim has_had_turn(bird, waterlines, old bird)
  claim if is_aloft { identical(strips, old strips) } else { not bird.is_airborne() }
  claim were_only_probed(strips, old strips)
  claim bird.energy.meals - old bird.energy.meals == taken_from(strips) - old taken_from(strips)

  water = waterlines[strip_at(bird.at.x)]
  bird.count_tick()
  if not bird.is_airborne() and flight.should_take_off(bird, water, party) {
    bird.start(:flying)
    party.hear_takeoff()
  }

  if bird.is_airborne() {
    // From the air, it keeps an eye on the stretch of shore that it will come back to.
    home_water = waterlines[strip_at(party.lane_x(bird))]
    bird.memory.watch(home_water)
    flight.tick(edit bird, home_water, party)
  } else {
    (meals_before, traveled_before) = (bird.energy.meals, bird.traveled)
    bird.memory.watch(water)
    foraging.tick(edit bird, water, edit strips, party.lane_x(bird), crowd.jostle(bird.at))
    has_eaten = bird.energy.meals > meals_before
    if has_eaten { party.drift_toward(bird.at.x) }
    leave_marks(bird, traveled_before, has_eaten, edit tracks)
  }
}

// Most birds tread so lightly that single trails stand out among them.
fn leave_marks(bird: Bird, traveled_before: F32, has_eaten: Bool, edit tracks: Tracks) {
  if bird.activity == :paddling { return }
  step = (bird.traveled / step_length).floor()
  if step != (traveled_before / step_length).floor() {
    foot = bird.at + bird.facing.perpendicular() * (step.floor_mod(2) * 0.16 - 0.08)
    tracks.add_print(foot, bird.facing, if bird.quirk > 0.982 { 1 } else { 0.12 })
  }

  if has_eaten or (bird.activity == :probing and bird.ticks == foraging.probe_ticks / 2) {
    tracks.add_hole(bird.bill(), 0.3 + bird.quirk * 0.7)
  }
}
