// Helpers for tests that toss food.
import /site/src/rules/handful { Aim }
import /site/src/rules/sand { Strip }

// Halfway along the shore, and halfway from the open sea's edge to the dunes.
pub const middle_of_the_beach = Aim { x: 1000, y: 240 }

// The strip and the row of each tossed morsel.
pub fn tossed_squares(strips: [Strip]) -> List<(Int, Int)> {
  var found = List<(Int, Int)>()
  for index, strip in strips {
    for row, is_tossed in strip.is_tossed {
      if is_tossed { found.push((index, row)) }
    }
  }

  found
}

// Whether all of a square is that many centimeters from the aim, or nearer.
pub fn is_within(square: (Int, Int), centimeters: Int, aim: Aim) -> Bool {
  (along, up) = ((square.0 * 10 + 5 - aim.x).abs() + 5, (square.1 * 10 + 5 - aim.y).abs() + 5)
  along * along + up * up <= centimeters * centimeters
}
