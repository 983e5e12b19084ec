import ./waterline { Level }

type Watcher { water: Waterline = Waterline(), memory: Memory = Memory() }

fn Watcher.see(edit self, level: Level) {
  @water.tick(level)
  @memory.watch(@water)
}

// Each pair is the ticks since the wave before, and a reach.
fn after_waves(waves: [(Int, Level)]) -> Watcher {
  var watcher = Watcher {}
  watcher.see(0)
  for (gap, reach) in waves {
    for _ in 2..gap { watcher.see(0) }
    watcher.see(reach)
    watcher.see(0)
  }

  watcher
}

test "a regular surf is foretold exactly, and makes a bird bold" {
  watcher = after_waves([(480, 340), (480, 340), (480, 340)])
  expect watcher.memory.plan
    == Plan { due: 1920, reach: 340, doubt: 0, deepest: 40, refuge: 360, back_by: 1864 }
}

test "a wave that runs higher makes a bird stay higher, and leave sooner" {
  watcher = after_waves([(480, 300), (480, 300), (480, 420)])
  expect watcher.memory.plan
    == Plan { due: 1920, reach: 340, doubt: 40, deepest: 120, refuge: 453, back_by: 1824 }
}

test "a wave that comes early raises a doubt too" {
  expect after_waves([(480, 340), (480, 340), (280, 340)]).memory.plan?.doubt == 50
}

test "a surprise is forgotten after four more waves" {
  expect after_waves([(480, 700), (480, 340), (480, 340), (480, 340)]).memory.plan?.doubt == 100
  calmed = after_waves([(480, 700), (480, 340), (480, 340), (480, 340), (480, 340)])
  expect calmed.memory.plan?.doubt == 0
}

test "a bird keeps the last four waves, oldest first" {
  watcher = after_waves([310, 360, 320, 350, 330, 340].map(reach => (480, Level(reach))))
  expect watcher.memory.waves.map(wave => wave.reach) == [320, 350, 330, 340]
}

test "one wave isn't enough for a plan" {
  expect after_waves([]).memory.plan is none
  expect after_waves([(480, 340)]).memory.plan is none
}

test "a wave that's still rising isn't remembered" {
  var watcher = after_waves([(480, 340), (480, 340)])
  before = watcher.memory
  for level in 1..=700 { watcher.see(level) }
  expect watcher.memory == before
  watcher.see(699)
  expect watcher.memory.waves.map(wave => wave.reach) == [340, 340, 700]
}

test "a wave is a surprise if it's early or high, and not if it's as foretold" {
  (ticks_later, level, is_surprise) =
    each((478, 340, false), (5, 340, false), (100, 340, true), (478, 390, true))
  var watcher = after_waves([(480, 340), (480, 340)])
  for _ in 0..ticks_later { watcher.see(0) }
  watcher.see(level)
  expect watcher.memory.is_surprised_by(watcher.water) == is_surprise
}

test "two turns in quick succession are one wave, with the higher reach" {
  expect after_waves([(480, 300), (30, 350), (30, 320)]).memory.waves.map(wave => wave.reach)
    == [350]
}

test "a bird starts back just soon enough, and waits at its refuge if the wave is late" {
  plan = Plan { due: 1920, reach: 340, doubt: 0, deepest: 40, refuge: 360, back_by: 1864 }
  expect [1500, 1764, 1864, 9_000_000].map(now => plan.limit(now)) == [40, 60, 360, 360]
}

test "whatever it has seen, a bird has somewhere to feed below its refuge" (
  waves: List<(u8, Level)>,
) {
  watcher = after_waves(waves.map(((gap, reach)) => (Int(gap) * 4, reach)))
  if watcher.memory.plan is some(plan) { expect 0 <= plan.deepest <= plan.reach < plan.refuge }
}
