import /site/src/helpers/strokes { wave_of }
import ./wave { Front }

fn even_wave(reach: F32) -> Wave { Wave(1, _ => Front { age: -1, reach }) }

fn run(edit beach: Beach, ticks: Int) {
  for _ in 0..ticks { beach.tick() }
}

fn offered(beach: Beach, from_row: sand.Row, to_row: sand.Row) -> Int {
  var count = 0
  for strip in beach.strips {
    for row in from_row..=to_row {
      if strip.offers_morsel(row) { count += 1 }
    }
  }

  count
}

test "a wave stays at sea for a while, climbs to its reach, and drains away" {
  var beach = Beach(1)
  beach.send(even_wave(44))
  run(edit beach, 50)
  expect beach.waterlines.all(water => water.level == 0)
  run(edit beach, 180)
  expect beach.waterlines.all(water => 405 <= water.level <= 460)
  run(edit beach, 280)
  expect beach.waterlines.all(water => water.level == 0)
  run(edit beach, 3000)
  expect beach.waves.is_empty()
}

test "morsels show in a band behind the backwash, and only for a moment" {
  var beach = Beach(1)
  beach.send(even_wave(44))
  run(edit beach, 200)
  expect offered(beach, 0, 79) == 0
  run(edit beach, 180)
  expect offered(beach, 30, 45) > 100
  expect offered(beach, 0, 20) == 0 and offered(beach, 47, 79) == 0
  run(edit beach, 300)
  expect offered(beach, 0, 79) == 0
}

test "no number of waves floods the dunes, or cuts short one that's running" {
  var beach = Beach(1)
  beach.send(even_wave(500))
  for _ in 0..30 { beach.send(even_wave(10)) }
  run(edit beach, 268)
  expect beach.waves.size == 16
  expect beach.waterlines.all(water => 605 <= water.level <= 660)
}

type Tip = Int where 14 <= it <= 64
type Gap = Int where 0 <= it <= 45
data Tap { strip: StripIndex, tip: Tip, gap: Gap }

fn Tap.wave(self) -> Wave { wave_of([vec2(F32(@strip), F32(@tip))]) }

test "however quickly waves are sent, each runs as far as it should, and the water never jumps" (
  taps: [Tap; 40],
) {
  set_time_limit(5m)
  var beach = Beach(1), sent = List<(Int, Wave)>(), levels = List.filled(1, List.filled(200, 0))
  for index, tap in taps {
    sent.push((levels.size, tap.wave()))
    beach.send(tap.wave())
    for _ in 0..(if index == taps.size - 1 { 360 } else { Int(tap.gap) }) {
      beach.tick()
      levels.push(beach.waterlines.map(water => Int(water.level)))
    }
  }

  // The slowest wave turns within six seconds.
  for (sent_at, wave) in sent {
    for strip, front in wave.fronts {
      expect levels[sent_at..sent_at + 360].any(level => F32(level[strip] + 2) > front.reach * 10)
    }
  }

  // The fastest covers about six centimeters in a tick.
  for tick in 1..levels.size {
    for strip, level in levels[tick] { expect (level - levels[tick - 1][strip]).abs() <= 7 }
  }
}

test "no rate of tapping piles up more waves than can be drawn" {
  set_time_limit(2m)
  tap = Tap { strip: 0, tip: 64, gap: each(2, 14, 33) }
  var beach = Beach(1)
  for _ in 0..1500 / tap.gap {
    beach.send(tap.wave())
    run(edit beach, tap.gap)
    expect beach.waves.size < 40
  }
}

type Play = same_place | ever_lower | long_among_short

// The second leaves the most stains, since none hides the last. In the third, waves that are over
// have to wait longest for an older one.
fn Play.wave(self, now: Int) -> Wave {
  match self {
    :same_place => Tap { strip: 5, tip: 15, gap: 0 }.wave()
    :ever_lower => Wave(1, _ => Front { age: -0.55, reach: 64 - F32(now % 3600) / 72 })
    :long_among_short =>
      Tap { strip: 100, tip: if now % 600 == 0 { 64 } else { 14 }, gap: 0 }.wave()
  }
}

test "however long someone taps, there's only so much to draw on a strip, and it all dries" {
  set_time_limit(5m)
  (play, most) = each((Play.same_place, 30), (:ever_lower, 140), (:long_among_short, 50))
  var beach = Beach(1)
  for now in 0..3 * 3600 by 4 {
    beach.send(play.wave(now))
    run(edit beach, 4)
    expect beach.stains.strips.all(stains => beach.waves.size + stains.size <= most)
  }

  run(edit beach, 3600)
  expect beach.waves.is_empty() and beach.stains.strips.all(stains => stains.is_empty())
}

test "a front knows when its backwash left each level" {
  front = Front { age: each(3.0, 4.5, 6.0), reach: 40 }
  expect front.seconds_since_leaving(front.edge()).abs() < 0.001
}

test "the sand drains just where the highest of the waves has left it" {
  var beach = Beach(1)
  beach.send(Wave(1, x => Front { age: -1 - x * 0.01, reach: 10 + x * 0.25 }))
  beach.send(Wave(2, x => Front { age: -4, reach: 50 - x * 0.25 }))

  // This is worked out from the waves, as they're drawn, and not from the waterlines.
  var last_wet_at = List.filled(200, List.filled(80, -1000)), draining = 0
  for now in 0..900 {
    beach.tick()
    for index, strip in beach.strips {
      edge = max(beach.waves[0].fronts[index].edge(), beach.waves[1].fronts[index].edge())
      centimeters = max(edge * 10, 0).floor()
      expect F32(beach.waterlines[index].level) == centimeters
      for row in 0..80 {
        if F32(row * 10) < centimeters { last_wet_at[index][row] = now }
        expect strip.is_draining(row) == (1 <= now - last_wet_at[index][row] <= 130)
        if strip.is_draining(row) { draining += 1 }
      }
    }
  }

  expect draining > 200 * 30 * 130
}
