import ./census { Census }
import ./helpers/strokes { wave_across }
import ./helpers/tosses { middle_of_the_beach, tossed_squares }
import ./helpers/worlds { expect_same, second }

fn run(edit timeline: Timeline, ticks: Int) {
  for _ in 0..ticks { timeline.tick() }
}

fn opened_for(seconds: Int) -> Timeline {
  var timeline = Timeline(World(1))
  run(edit timeline, seconds * second)
  timeline
}

fn key(meters: Int) -> Request { :send(wave_across(F32(meters * 10))) }

// The world at 8, 13 and 20 seconds after a 6 at 4 seconds, with no timeline.
fn worlds_after_a_six() -> List<World> {
  var world = World(1), worlds = List<World>()
  for tick in 0..20 * second {
    if tick == 4 * second { world.grant(key(6)) }
    world.tick()
    if tick + 1 is 480 | 780 | 1200 { worlds.push(world) }
  }

  worlds
}

fn expect_a_six_at_four(edit timeline: Timeline, seconds_now: Int) {
  worlds = worlds_after_a_six()
  for index, seconds in [8 - seconds_now, 5, 7] {
    run(edit timeline, seconds * second)
    expect_same(timeline.world, worlds[index])
  }
}

fn wound_back_before_a_six() -> Timeline {
  var timeline = opened_for(4)
  timeline.grant(key(6))
  run(edit timeline, 4 * second)
  expect Census.of(timeline.world).temper() == "Startled"
  expect Census.of(timeline.world).airborne > 2000
  run(edit timeline, 5 * second)
  timeline.wind_to(100)
  timeline
}

fn expect_thirteen_quiet_seconds(timeline: Timeline) {
  expect Census.of(timeline.world).morsels_taken == 3979 and Census.of(timeline.world).airborne == 0
}

test "it goes back to when the page opened, and no farther" {
  var timeline = opened_for(5)
  expect timeline.tenths_kept() == 50 and timeline.world.beach.morsels_taken() == 2909
  timeline.wind_to(51)
  expect timeline.tenths_ago() == 50 and timeline.world.beach.morsels_taken() == 1824
  timeline.wind_to(-1)
  expect timeline.tenths_ago() == 0 and timeline.world.beach.morsels_taken() == 2909
}

test "no bird remembers a later wave, which comes again by itself" {
  set_time_limit(2m)
  var timeline = wound_back_before_a_six()
  expect Census.of(timeline.world).temper() == "Bold" and Census.of(timeline.world).airborne == 0
  expect timeline.world.flock.birds.all(bird => bird.memory.waves.all(wave => wave.reach < 560))
  expect_a_six_at_four(edit timeline, 3)
}

test "another sea at an earlier moment drops what followed, and the same sea doesn't" {
  set_time_limit(2m)
  var timeline = wound_back_before_a_six()
  timeline.grant(:set_mood(:rolling))
  expect timeline.tenths_ago() == 100
  for mood in [Mood.choppy, :rolling] { timeline.grant(:set_mood(mood)) }
  expect timeline.tenths_ago() == 0 and timeline.tenths_kept() == 30
  run(edit timeline, 10 * second)
  expect_thirteen_quiet_seconds(timeline)
}

test "a wave at an earlier moment drops what followed, even a wave from that very moment" {
  set_time_limit(2m)
  var timeline = opened_for(4)
  if each(false, true) { timeline.grant(key(3)) }
  run(edit timeline, 9 * second)
  timeline.wind_to(90)
  timeline.grant(key(6))
  expect timeline.tenths_ago() == 0
  expect_a_six_at_four(edit timeline, 4)
}

test "the sea's next wave starts ten seconds after a person's, in a replay too" {
  var timeline = Timeline(World(1))
  timeline.grant(key(3))
  for _ in 0..2 {
    run(edit timeline, 10 * second - 1)
    waiting = timeline.world.beach.waves.size
    timeline.tick()
    expect timeline.world.beach.waves.size == waiting + 1
    timeline.wind_to(100)
  }
}

test "a change of sea is shown, and made again, at the moment when it was made" {
  var timeline = opened_for(12)
  timeline.grant(:set_mood(:still))
  run(edit timeline, 2 * second)
  timeline.wind_to(30)
  for _ in 0..second {
    expect timeline.mood() == :rolling
    timeline.tick()
  }

  expect timeline.mood() == :still
}

test "each moment of the last thirty seconds is as it was, in any order" {
  set_time_limit(5m)
  var timeline = Timeline(World(1)), first_time = Map<Int, World>()
  visits = [300, 0, 151, 150, 149, 299, 1, 42, 43, 210, 10, 9, 287]
  end = 45 * second + each(0, 1, 59)
  for tick in 1..=end {
    if tick % 500 == 0 { timeline.grant(key(tick / 500 + 1)) }
    timeline.tick()
    if visits.any(tenths => tick == end - tenths * 6) { first_time[end - tick] = timeline.world }
  }

  expect timeline.tenths_kept() == 300
  for tenths in visits + visits.reversed() + [301] {
    timeline.wind_to(tenths)
    expect timeline.tenths_ago() == min(tenths, 300)
    expect_same(timeline.world, first_time.get(min(tenths, 300) * 6) else panic("it was kept"))
  }
}

test "it keeps no more after two minutes than after thirty-one seconds" {
  set_time_limit(2m)
  var timeline = Timeline(World(1))
  for tick in 1..=120 * second {
    timeline.grant(:set_mood(Mood.all[tick / 7 % 3]))
    timeline.tick()
    expect timeline.notes.size <= 31 * second and timeline.copies.size <= 31
    expect timeline.tenths_kept() == min(tick / 6, 300)
  }
}

const toss = Request.toss(middle_of_the_beach)

fn tossed_count(timeline: Timeline) -> Int { tossed_squares(timeline.world.beach.strips).size }

test "a toss comes again in a replay, until a change before it drops it" {
  set_time_limit(2m)
  var timeline = opened_for(5)
  timeline.grant(toss)
  run(edit timeline, 8 * second)
  first_time = copy timeline.world
  timeline.wind_to(100)
  expect tossed_count(timeline) == 0
  run(edit timeline, 2 * second + 1)
  expect tossed_count(timeline) == 50
  run(edit timeline, 8 * second - 1)
  expect_same(timeline.world, first_time)

  timeline.wind_to(100)
  for mood in [Mood.choppy, :rolling] { timeline.grant(:set_mood(mood)) }
  run(edit timeline, 10 * second)
  expect_thirteen_quiet_seconds(timeline)
  expect timeline.world.beach.strips.all(strip => strip.tossed_in == 0)
}

test "a toss in the past drops what followed, and two at one moment both land" {
  set_time_limit(2m)
  var timeline = wound_back_before_a_six()
  for _ in 0..2 { timeline.grant(toss) }
  expect timeline.tenths_ago() == 0 and timeline.tenths_kept() == 30
  run(edit timeline, 5 * second)
  expect Census.of(timeline.world).airborne == 0
  expect timeline.world.beach.strips.sum(strip => Int(strip.tossed_in)) == 100
}
