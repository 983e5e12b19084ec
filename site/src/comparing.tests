// A helper for tests that compare two runs.
import ./world { World }

// This leaves out just the sea's schedule and the beach's luck, which soon show in the rest.
pub fn expect_same(world: World, other: World) {
  expect world.now == other.now and world.beach.waves == other.beach.waves
  expect world.beach.stains == other.beach.stains and world.beach.strips == other.beach.strips
  expect world.beach.waterlines == other.beach.waterlines
  expect world.flock == other.flock and world.tracks == other.tracks
}
