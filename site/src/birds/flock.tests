import shading { vec2 }
import /site/src/shore/tracks { Mark, cell_at }
import /site/src/world { World }
import ./bird { Activity }

// Shows every strip a wave of its own, whose reach in centimeters is 100 more than its index.
fn labeled_waterlines() -> List<Waterline> {
  List.filled_by(200, strip => {
    var water = Waterline()
    water.tick(100 + strip)
    water.tick(0)
    water
  })
}

test "a bird on foot learns from the water at its feet, and bird in the air from its own lane's" {
  activity = each(Activity.waiting, :resting, :flying, :gliding)
  var flock = Flock(1, 60), strips = List.filled(200, Strip()), tracks = Tracks()
  homes = flock.birds.map(bird => bird.at.x.to_int_clamped())
  for index, edit bird in flock.birds {
    (bird.at, bird.activity) = (vec2(F32(index * 3) + 0.5, 60), activity)
  }

  flock.tick(2, labeled_waterlines(), edit strips, edit tracks)
  for index, bird in flock.birds {
    strip = if activity is :flying | :gliding { homes[index] } else { index * 3 }
    expect bird.memory.waves.map(wave => Int(wave.reach)) == [100 + strip]
  }
}

test "a bird that stands and watches learns from the water at its feet" {
  var flock = Flock(1, 60)
  flock.watch(labeled_waterlines())
  for bird in flock.birds {
    expect bird.memory.waves.map(wave => Int(wave.reach)) == [100 + bird.at.x.to_int_clamped()]
  }
}

test "when the page opens, every bird has seen each of the three waves so far" {
  for bird in World(1).flock.birds {
    expect bird.memory.waves.map(wave => wave.turned_at / 480) == [1, 2, 3]
  }
}

test "each wave that a bird remembers had already crested where that bird was watching" {
  set_time_limit(2m)
  var world = World(1), levels_at = Map<Int, List<Int>>(), on_foot = 0, in_the_air = 0
  while world.now < 4600 {
    levels_at[world.now] = world.beach.waterlines.map(water => Int(water.level))
    before =
      world.flock.birds.map(bird => (bird.at.x, bird.is_airborne(), bird.memory.waves.last()))
    world.tick()
    for index, bird in world.flock.birds {
      ((x, was_airborne, known), waves) = (before[index], bird.memory.waves)
      wave = waves[waves.size - 1]
      if wave == known { continue }
      expect waves[waves.size - 2].turned_at < wave.turned_at < world.now

      // A party drifts during a tick, so a bird's lane is only known to within a strip.
      lane = strip_at(world.flock.parties[index % 6].lane_x(bird))
      is_aloft = was_airborne or bird.is_airborne()
      watched: List<Int> = if is_aloft { [lane - 1, lane, lane + 1] } else { [strip_at(x)] }
      levels = levels_at.get(wave.turned_at) else panic("it turned before the test began")
      expect watched.any(
        strip => levels[strip] == wave.reach and world.beach.waterlines[strip].level < wave.reach
      )
      if is_aloft { in_the_air += 1 } else { on_foot += 1 }
    }
  }

  expect on_foot > 5000 and in_the_air > 1500
}

fn has_hole_under(bird: Bird, marks: Tracks) -> Bool {
  Mark.unpack(marks.holes[cell_at(bird.bill())]).depth > 0
}

test "the probe that fills a bird leaves a hole too" {
  var strip = Strip()
  strip.tick(80)
  strip.wash_in(60)
  strip.tick(0)

  var flock = Flock(1, 1), strips = List.filled(200, strip), marks = Tracks()
  flock.birds[0] = Bird {
    ..flock.birds[0],
    at: vec2(20, 60.5),
    activity: :probing,
    energy: Energy(9),
  }

  for now in 0..foraging.probe_ticks / 2 {
    flock.tick(now, List.filled(200, Waterline()), edit strips, edit marks)
  }

  expect flock.birds[0].activity == :resting
  expect has_hole_under(flock.birds[0], marks)
}

test "every meal leaves a hole where it was found" {
  set_time_limit(2m)
  var world = World(1), meals = 0
  for _ in 0..600 {
    before = world.flock.birds.map(bird => bird.energy.meals)
    world.tick()
    for index, bird in world.flock.birds {
      if bird.energy.meals == before[index] { continue }
      expect has_hole_under(bird, world.tracks)
      meals += 1
    }
  }

  expect meals > 1000
}
