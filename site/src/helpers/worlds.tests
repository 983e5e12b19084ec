// Helpers for tests that run a world.
import /site/src/world { World }

pub const second = 60

pub fn run_world(edit world: World, ticks: Int) {
  for _ in 0..ticks { world.tick() }
}

// This leaves out just the sea's schedule and the beach's luck, which soon show in the rest.
pub fn expect_same(world: World, other: World) {
  expect world.now == other.now and world.beach.waves == other.beach.waves
  expect world.beach.stains == other.beach.stains and world.beach.strips == other.beach.strips
  expect world.beach.waterlines == other.beach.waterlines
  expect world.flock == other.flock and world.tracks == other.tracks
}
