// The figures that the page shows about the flock.
import ./birds/bird { Bird }
import ./world { World }

// `boldness` is the birds' average, from 0 to 100.
pub data Census { boldness: Int, on_foot: Int, airborne: Int, morsels_taken: Int }

pub fn Census.of(world: World) -> Census {
  birds = world.flock.birds
  airborne = birds.count(bird => bird.is_airborne())
  Census {
    boldness: birds.sum(boldness_of) / birds.size,
    on_foot: birds.size - airborne,
    airborne,
    morsels_taken: world.beach.morsels_taken(),
  }
}

pub fn boldness_of(bird: Bird) -> Int { 100 - (bird.memory.plan?.doubt else 100) }

pub fn Census.temper(self) -> Str {
  if @airborne * 3 > @on_foot { "Startled" } else { describe_boldness(@boldness) }
}

pub table describe_boldness(boldness: Int) -> Str {
  75..=100 => "Bold"
  45..=74  => "Watchful"
  else     => "Wary"
}

expect Census { boldness: 90, on_foot: 2000, airborne: 100, morsels_taken: 0 }.temper() == "Bold"
expect Census { boldness: 44, on_foot: 2000, airborne: 100, morsels_taken: 0 }.temper() == "Wary"

expect Census { boldness: 90, on_foot: 1400, airborne: 700, morsels_taken: 0 }.temper()
  == "Startled"
