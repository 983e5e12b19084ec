// Keeps birds from standing on each other. Each square of the beach remembers just one of the birds
// in it, which is enough, since the others are soon pushed out.
import shading { Vec2 }
import /site/src/rules/sand { row_count }
import /site/src/shore/layout { row_at, strip_at, strip_count }
import ./bird { Bird }

const elbow_room: F32 = 1.4
const nobody = -1

pub type Crowd { occupants: List<i32>, places: List<Vec2> = [] }

pub fn Crowd.new() -> Crowd {
  Crowd { occupants: List.filled(strip_count * row_count, nobody) }
}

pub fn Crowd.update(edit self, birds: [Bird]) {
  @places = birds.map(bird => bird.at)
  @occupants.fill(nobody)
  for index, bird in birds {
    if not bird.is_airborne() { @occupants[square(bird.at.x, bird.at.y)] = i32(index) }
  }
}

fn square(x: F32, y: F32) -> Int { strip_at(x) * row_count + row_at(y) }

// The push on a bird from those in the four nearest squares, as a velocity.
pub fn Crowd.jostle(self, at: Vec2) -> Vec2 {
  var push = Vec2.zero()
  for corner in 0..4 {
    other = @occupants[square(at.x + F32(corner % 2) - 0.5, at.y + F32(corner / 2) - 0.5)]
    if other == nobody { continue }
    away = at - @places[other]
    squared = away.length_squared()
    if 1e-6 < squared < elbow_room * elbow_room {
      push += away * ((elbow_room / squared.sqrt() - 1) * 9)
    }
  }

  push
}
