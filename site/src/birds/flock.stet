// All of the birds. They feed in several parties, which drift along the shore after the food.
import shading { sin }
import /site/src/rules/sand { Strip }
import /site/src/rules/waterline { Waterline }
import /site/src/shore/layout { strip_at }
import ./bird { Bird }
import ./crowd { Crowd }
import ./foraging

const party_count = 6

// A party is centered on `x`, which never strays far from its `home`.
type Party { home: F32, x: F32 }

pub type Flock { pub readonly birds: List<Bird>, parties: List<Party>, crowd: Crowd = Crowd() }

pub fn Flock.new(seed: Int, size: Size) -> Flock {
  parties = List.filled_by(party_count, k => {
    home = (F32(k) + 0.6) * layout.width / (F32(party_count) + 0.2) + sin(F32(k) * 2.4) * 4
    Party { home, x: home }
  })

  birds = List.filled_by(size, k => Bird(seed * size + k, parties[k % party_count].x))
  Flock { birds, parties }
}

pub fn Flock.tick(edit self, waterlines: [Waterline], edit strips: [Strip]) {
  @crowd.update(@birds)
  for index, edit bird in @birds {
    edit party = @parties[index % party_count]
    water = waterlines[strip_at(bird.at.x)]
    meals_before = bird.energy.meals
    bird.ticks += 1
    bird.memory.watch(water)
    foraging.tick(edit bird, water, edit strips, party.lane_x(bird), @crowd.jostle(bird.at))
    if bird.energy.meals > meals_before { party.drift_toward(bird.at.x) }
  }
}

fn Party.lane_x(self, bird: Bird) -> F32 { @x + bird.lane * 18 }

fn Party.drift_toward(edit self, meal_x: F32) {
  @x = (@x + (meal_x - @x) * 0.008).clamp(@home - 14, @home + 14).clamp(18, layout.width - 18)
}
