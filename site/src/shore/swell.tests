// The tick at which each wave was sent, and its reach in the middle of the beach.
fn waves_during(edit swell: Swell, ticks: Int) -> List<(Int, F32)> {
  var waves = List<(Int, F32)>()
  for tick in 0..ticks {
    if swell.tick() is some(wave) { waves.push((tick, wave.fronts[100].reach)) }
  }

  waves
}

test "a rolling sea keeps time, and its seventh wave is a sneaker" {
  var swell = Swell()
  waves = waves_during(edit swell, 3000)
  expect waves.map(wave => wave.0) == [0, 480, 960, 1440, 1920, 2400, 2880]
  for k in 1..6 { expect (waves[k].1 - waves[k - 1].1).abs() < 7 }
  expect waves[6].1 > waves[5].1 + 12
}

test "a choppy sea doesn't keep time" {
  var swell = Swell { mood: :choppy }
  waves = waves_during(edit swell, 3000)
  gaps = List.filled_by(waves.size - 1, k => waves[k + 1].0 - waves[k].0).sorted()
  expect gaps[gaps.size - 1] - gaps[0] > 120
}

test "a still sea sends nothing" {
  var swell = Swell { mood: :still }
  expect waves_during(edit swell, 3000).is_empty()
}

test "the sea waits ten seconds after a person's wave" {
  var swell = Swell()
  swell.start_waiting()
  expect waves_during(edit swell, 700).map(wave => wave.0) == [599]
}

test "the tide ebbs for a hundred seconds, and comes back" {
  var swell = Swell()
  reaches = waves_during(edit swell, 12_001).map(wave => wave.1)
  expect reaches[0] - reaches[12] > 6 and reaches[25] - reaches[12] > 6
}
