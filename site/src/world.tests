import shading { vec2 }
import ./birds/bird { Activity, Bird }
import ./census { Census }
import ./helpers/strokes { wave_across, wave_of }
import ./helpers/tosses { is_within, middle_of_the_beach, tossed_squares }
import ./helpers/worlds { run_world, second }
import ./rules/plan { Plan }
import ./rules/sand { Strip }
import ./shore/layout { row_at, strip_at }
import ./shore/tracks { Mark }

const before_the_sneaker = 3200
const minute = 60 * second

fn meals(world: World) -> Int { world.flock.birds.sum(bird => Int(bird.energy.meals)) }

test "in a regular surf, birds chase the backwash far down and keep their feet dry" {
  var world = World(1), most_near_the_sea = 0
  while world.now < before_the_sneaker {
    world.tick()
    most_near_the_sea = max(most_near_the_sea, world.flock.birds.count(bird => bird.at.y < 25))
    for bird in world.flock.birds {
      expect bird.at.y * 10 > F32(world.beach.waterlines[bird.at.x.to_int_clamped()].level)
    }
  }

  expect most_near_the_sea > 700
}

test "the birds' meals are exactly the morsels that left the sand" {
  var world = World(1)
  (meals_before, taken_before) = (meals(world), world.beach.morsels_taken())
  run_world(edit world, 1000)
  expect meals(world) - meals_before == world.beach.morsels_taken() - taken_before
  expect meals(world) - meals_before > 1500
}

fn marks_near_the_sea(marks: [u32]) -> Int {
  marks.chunks(tracks.rows)
    .list()
    .sum(column => column[..32].count(mark => Mark.unpack(mark).depth > 0))
}

test "a wave erases most of the marks that the birds left low on the beach" {
  var world = World(1)
  run_world(edit world, 150)
  before = copy world.tracks
  run_world(edit world, 360)
  for (earlier, left) in [
    (before.prints, world.tracks.prints),
    (before.holes, world.tracks.holes),
  ] {
    expect marks_near_the_sea(left) < marks_near_the_sea(earlier) / 2
  }
}

fn airborne(world: World) -> Int { world.flock.birds.count(bird => bird.is_airborne()) }

// The greatest answer that `count` gives while the world runs on.
fn most_during(edit world: World, ticks: Int, count: fn(World) -> Int) -> Int {
  var most = 0
  for _ in 0..ticks {
    world.tick()
    most = max(most, count(world))
  }

  most
}

fn near_the_sea(world: World) -> Int { world.flock.birds.count(bird => bird.at.y < 25) }

test "a sneaker wave sends the birds flying, and they're wary until they've forgotten it" {
  set_time_limit(2m)
  var world = World(1)
  expect most_during(edit world, before_the_sneaker - world.now, airborne) < 20
  expect most_during(edit world, 900, airborne) > 1500
  expect airborne(world) == 0
  expect most_during(edit world, 600, near_the_sea) < 100
  expect most_during(edit world, 1500, near_the_sea) > 700
}

fn stroke_across(edit world: World, y: F32) { world.grant(:send(wave_across(y))) }

test "no bird does anything about a wave until it shows on the sand" {
  set_time_limit(2m)
  var calm = World(1)
  run_world(edit calm, each(0, 120, 300))
  var threatened = copy calm, ticks_unseen = 0
  stroke_across(edit threatened, 64)
  while threatened.beach.waterlines == calm.beach.waterlines {
    expect threatened.flock.birds == calm.flock.birds
    threatened.tick()
    calm.tick()
    ticks_unseen += 1
  }

  expect ticks_unseen > 25
  expect most_during(edit threatened, 300, airborne) > 1000
}

test "a person who keeps a rhythm makes the birds bolder than a choppy sea does" {
  set_time_limit(2m)
  var rhythmic = World(1)
  var choppy = copy rhythmic
  choppy.grant(:set_mood(:choppy))
  for gap in [430, 415, 425, 410, 420, 430] {
    rhythmic.grant(:long_wave)
    run_world(edit rhythmic, gap)
    run_world(edit choppy, gap)
  }

  expect Census.of(rhythmic).temper() == "Bold" and Census.of(choppy).boldness < 45
}

test "a stroke sends its wave even after a flurry of taps" {
  set_time_limit(2m)
  var world = World(1)
  for _ in 0..16 {
    world.grant(:send(wave_of([vec2(30, 30)])))
    run_world(edit world, 15)
  }

  world.grant(:send(wave_of([vec2(160, 62)])))
  expect most_during(edit world, 300, later => later.beach.waterlines[160].level) > 580
}

fn opened_for(seconds: Int) -> World {
  var world = World(1)
  run_world(edit world, seconds * second)
  world
}

test "a wave that the sea has already started comes ashore after a person's, and the next waits" {
  set_time_limit(2m)
  (is_tapped, level_at_twenty) = each((true, 0), (false, 252))
  var world = opened_for(5)
  if is_tapped { world.grant(:send(wave_of([vec2(20, 15)]))) }
  run_world(edit world, 9 * second)
  expect world.beach.waterlines[100].level == 456
  run_world(edit world, 6 * second)
  expect world.beach.waterlines[100].level == level_at_twenty
}

// Short, quick waves with a long one among them, which leave the birds little to eat.
fn harass(edit world: World, tick: Int) {
  if tick % 240 == 0 {
    stroke_across(edit world, if tick % 1200 == 960 { 64 } else { 16 })
  }
}

// Seven ripples make the birds forget the last long wave, so that every one is a surprise.
fn harry(edit world: World, tick: Int) {
  if tick % 120 == 0 and tick % 1200 <= 840 {
    stroke_across(edit world, if tick % 1200 == 840 { 64 } else { 14 })
  }
}

fn harry_for(edit world: World, ticks: Int) {
  for tick in 0..ticks {
    harry(edit world, tick)
    world.tick()
  }
}

// A bird may start out below a plan that it has just made, or has just landed with.
type Keeping { plan: Plan? = none, ticks: Int = 0, has_caught_up: Bool = false }

// Sets a bird's place beside its own plan. Distances are in centimeters.
fn Keeping.check(edit self, bird: Bird, now: Int) {
  if bird.is_airborne() or bird.memory.plan != @plan {
    self = Keeping { plan: bird.memory.plan }
    return
  }

  plan = @plan else panic("every bird has seen two waves")
  place = (bird.at.y * 10).to_int_clamped()
  can_walk_back = place + max(plan.back_by - now, 0) / 2 >= plan.refuge
  can_run = bird.energy.left > 0
  @ticks += 1
  if place >= plan.limit(now + 22) and (can_walk_back or bird.energy.left >= 900) {
    @has_caught_up = true
  }

  // Its neighbors can push a bird a little way over the line, and a worn-out one a little more.
  if @has_caught_up or (can_run and @ticks > 180) {
    expect plan.limit(now) - place <= if can_run { 25 } else { 30 }
  }
}

fn has_under_a_meal(bird: Bird) -> Bool { bird.energy.left < 900 }

type Sea = rolling | choppy | harassed | harassed_when_weary

test "in any sea, every bird on foot keeps to its own plan" {
  set_time_limit(5m)
  sea = each(Sea.rolling, :choppy, :harassed, :harassed_when_weary)
  var world = World(1), keepings = List.filled(bird_count, Keeping {})
  var strong = 0, tired = 0, spent = 0
  if sea == :harassed_when_weary { harry_for(edit world, 7200) }
  if sea == :choppy { world.grant(:set_mood(:choppy)) }
  for tick in 0..6000 {
    if sea is :harassed | :harassed_when_weary { harass(edit world, tick) }
    world.tick()
    for index, bird in world.flock.birds {
      keepings[index].check(bird, world.now)
      if not keepings[index].has_caught_up { continue }
      if has_under_a_meal(bird) { tired += 1 } else { strong += 1 }
      if bird.energy.left == 0 { spent += 1 }
    }
  }

  // Most of the birds were held to their plans most of the time, and tired ones were among them.
  expect strong + tired > 6000 * bird_count / 2
  if sea == :harassed_when_weary { expect tired > 100_000 and spent > 50_000 }
}

// Checks one bird's tick against what it was seen to do.
fn expect_fair_tick(before: Bird, after: Bird, sand_before: [Strip], sand_after: [Strip]) {
  meals_eaten = after.energy.meals - before.energy.meals
  spent = before.energy.left + 900 * meals_eaten - after.energy.left
  speed = (after.at - before.at).length() * 60
  if after.activity == :flying {
    expect spent == 2
  } else if before.is_airborne() {
    expect spent == (if before.energy.left < 2 { 0 } else { 2 })
  } else {
    expect spent == 1 or (spent == 0 and speed < 3.01)
    expect spent == 0 or after.velocity.length() > 3
    expect 0 < after.at.x < 200 and after.at.y < 80
  }

  if meals_eaten > 0 {
    (strip, row) = (strip_at(after.bill().x), row_at(after.bill().y))
    expect meals_eaten == 1 and after.height == 0 and sand_after[strip].is_draining(row)
    expect sand_before[strip].has_morsel[row] and not sand_after[strip].has_morsel[row]
  }
}

test "under a barrage of waves, birds pay for every stride and wingbeat until they're worn out" {
  set_time_limit(5m)
  var world = World(1), seen_doing = Set<Activity>()
  for tick in 0..14_400 {
    if tick >= 5400 {
      harry(edit world, tick - 5400)
    } else if tick % 330 == 0 {
      stroke_across(edit world, if tick % 1650 == 1320 { 64 } else { 30 })
    }

    // Few birds ever run out of energy in the air, so all of those are watched too.
    var watched = List<(Int, Bird)>()
    for index, bird in world.flock.birds {
      if index < 120 or (bird.is_airborne() and bird.energy.left < 10) {
        watched.push((index, bird))
      }
    }

    sand = copy world.beach.strips
    world.tick()
    for (index, before) in watched {
      expect_fair_tick(before, world.flock.birds[index], sand, world.beach.strips)
      seen_doing.add(before.activity)
    }
  }

  expect seen_doing.has(:flying) and seen_doing.has(:gliding) and seen_doing.has(:paddling)
}

fn worn_out(world: World) -> Int { world.flock.birds.count(bird => bird.energy.left < 200) }

fn floating(world: World) -> Int { world.flock.birds.count(bird => bird.activity == :paddling) }

test "through ten minutes of the sea's own waves, nine birds in ten can always take off" {
  set_time_limit(10m)
  var world = World(1)
  world.grant(:set_mood(each(Mood.choppy, :rolling)))
  expect most_during(edit world, 10 * minute, worn_out) <= 210
}

test "after five minutes of a choppy sea, a surprise still sends the flock flying" {
  set_time_limit(10m)
  var world = World(1)
  world.grant(:set_mood(:choppy))
  run_world(edit world, 5 * minute)
  stroke_across(edit world, 60)
  var rerun = copy world
  expect most_during(edit world, 6 * second, airborne) > 1000
  expect most_during(edit rerun, 6 * second, floating) <= 210
}

test "through five minutes of a key every six seconds, the flock can still be sent flying" {
  set_time_limit(10m)
  var world = World(1), lifted_by_last_six = 0
  for press in 0..50 {
    meters = [3, 5, 2, 6, 4][press % 5]
    stroke_across(edit world, F32(meters * 10))
    if meters == 6 { lifted_by_last_six = 0 }
    for _ in 0..6 * second {
      world.tick()
      expect worn_out(world) <= 210
      if meters == 6 {
        lifted_by_last_six = max(lifted_by_last_six, airborne(world))
      }
    }
  }

  expect lifted_by_last_six > 1000
}

test "a well-fed flock wheels out over the sea, and a rolling sea feeds it best" {
  set_time_limit(10m)
  var rolling = World(1), wheelers = Set<Int>()
  var choppy = copy rolling
  choppy.grant(:set_mood(:choppy))
  meals_before = meals(rolling)
  for _ in 0..5 * minute {
    rolling.tick()
    choppy.tick()
    if rolling.now > before_the_sneaker + 900 { continue }
    for index, bird in rolling.flock.birds {
      // No hop lasts three seconds, or heads for the water.
      if bird.activity == :flying and bird.ticks > 3 * second and bird.at.y < 25 {
        wheelers.add(index)
      }
    }
  }

  expect wheelers.size > 1500
  expect meals(rolling) - meals_before >= 24_000
  expect (meals(rolling) - meals_before) * 2 >= (meals(choppy) - meals_before) * 3
}

test "a flock that has been worn out floats on a wave, and feeds itself back to strength" {
  set_time_limit(10m)
  var world = World(1), most_floating = 0
  harry_for(edit world, 10_800 + 840)
  expect world.flock.birds.count(has_under_a_meal) > 900 and worn_out(world) > 1000

  // It's time for the next long wave.
  stroke_across(edit world, 64)
  for _ in 0..6 * second {
    before = world.flock.birds.map(bird => (bird.is_airborne(), bird.energy))
    world.tick()
    most_floating = max(most_floating, floating(world))
    for index, bird in world.flock.birds {
      (was_airborne, earlier) = before[index]
      if bird.activity == :flying { expect bird.energy.left == earlier.left - 2 }
      if earlier.left < 200 and not was_airborne { expect not bird.is_airborne() }
    }
  }

  expect most_floating > 1000
  run_world(edit world, 15_000)
  expect world.flock.birds.count(has_under_a_meal) < 300
  expect most_during(edit world, 5 * minute - 15_000, worn_out) <= 210
}

fn fingerprint(world: World) -> (u32, u32, u32) {
  birds = world.flock.birds.flat_map(bird => {
    [bird.at.x.bits(), bird.at.y.bits(), u32(bird.energy.left), u32(Int(bird.activity))]
  })

  sand = world.beach.strips.flat_map(strip => strip.has_morsel.map(is_there => u32(Int(is_there))))
  (digest(birds), digest(sand), digest(world.tracks.prints + world.tracks.holes))
}

fn digest(words: [u32]) -> u32 {
  var sum: u32 = 0
  for word in words { sum = sum *% 31 +% word }
  sum
}

// The figures are those of the last version that had no tossing.
test "with no food tossed, the birds, sand and tracks are as they were before there was any" {
  set_time_limit(2m)
  var world = World(1)
  run_world(edit world, 13 * second)
  expect fingerprint(world) == (1038050103, 316402521, 2629604234)
  stroke_across(edit world, 60)
  world.grant(:set_mood(:choppy))
  run_world(edit world, minute)
  expect fingerprint(world) == (1514204671, 1044825244, 1791748990)
}

test "food that's tossed under a wave is eaten when it drains, and the water never notices" {
  set_time_limit(2m)
  var untouched = opened_for(5)
  var world = copy untouched
  world.grant(:toss(middle_of_the_beach))
  landed = tossed_squares(world.beach.strips)
  expect landed.size == 50 and landed.all(square => is_within(square, 70, middle_of_the_beach))
  expect world.beach.morsels_taken() == 2909

  meals_before = meals(world)
  for tick in 1..=30 * second {
    world.tick()
    untouched.tick()
    expect world.beach.waterlines == untouched.beach.waterlines
    expect meals(world) - meals_before == world.beach.morsels_taken() - 2909
    if tick % second != 0 { continue }
    left = tossed_squares(world.beach.strips)
    expect left.all(square => landed.has(square))
    if tick <= 2 * second { expect left == landed }
    if tick == 8 * second { expect left.size <= 30 }
  }
}

test "two handfuls land in 100 different squares that were empty" {
  var world = opened_for(5)
  before = copy world.beach.strips
  for _ in 0..2 { world.grant(:toss(middle_of_the_beach)) }
  landed = tossed_squares(world.beach.strips)
  expect landed.size == 100 and landed.all(square => is_within(square, 100, middle_of_the_beach))
  expect landed.all(((strip, row)) => not before[strip].has_morsel[row])
}

test "food on dry sand feeds no bird until a wave has covered it" {
  set_time_limit(2m)
  var world = opened_for(5)
  world.grant(:toss(Aim { x: 1130, y: 570 }))
  expect world.flock.birds.count(bird => (bird.at - vec2(113, 57)).length() < 4) > 10
  run_world(edit world, 10 * second)
  expect tossed_squares(world.beach.strips).size == 50

  // The first of these sends the flock flying, and it's ready for the second.
  for _ in 0..2 {
    stroke_across(edit world, 64)
    run_world(edit world, 8 * second)
  }

  expect tossed_squares(world.beach.strips).size < 30
}

fn highest_water(world: World) -> Int {
  world.beach.waterlines.map(water => Int(water.level)).max() else panic("there are strips")
}

test "food that lands above the highest wave is never eaten" {
  set_time_limit(2m)
  var world = opened_for(5)
  world.grant(:toss(Aim { x: 1000, y: 740 }))
  landed = tossed_squares(world.beach.strips)
  expect landed.size == 50 and landed.all(((_, row)) => row >= 70)

  for _ in 0..3 {
    stroke_across(edit world, 80)
    expect most_during(edit world, 8 * second, highest_water) <= 660
  }

  expect tossed_squares(world.beach.strips) == landed
}

test "tosses can fill the whole beach, after which they add nothing, and the birds eat on" {
  set_time_limit(5m)
  var world = World(1)
  room = world.beach.strips.sum(strip => strip.has_morsel.count(is_there => not is_there))
  for _ in 0..320 { world.grant(:toss(middle_of_the_beach)) }
  expect tossed_squares(world.beach.strips).size == room
  expect world.beach.strips.all(strip => not strip.has_morsel.has(false))
  run_world(edit world, 10 * second)
  expect tossed_squares(world.beach.strips).size < room - 1000
}
