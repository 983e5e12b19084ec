// A handful of food, and where it lands.
import ./sand { Row, Strip, row_count }

const handful_size = 50

// Centimeters along the shore, and up the beach. It needn't be on the sand.
pub data Aim { x: Int, y: Int }

data Square { strip: Size, row: Row }

// The square of the distance to its middle.
fn Square.remoteness(self, aim: Aim) -> Int {
  (along, up) = (@strip * 10 + 5 - aim.x, @row * 10 + 5 - aim.y)
  along * along + up * up
}

// Puts a morsel in each of the nearest squares that have none.
pub fn toss(edit strips: [Strip], aim: Aim) {
  var squares = empty_squares(strips)
  squares.sort_by(square => square.remoteness(aim))
  squares.truncate(handful_size)
  for square in squares { strips[square.strip].toss_in(square.row) }
}

// They're listed from the left, and then from the sea, which is what settles a tie.
fn empty_squares(strips: [Strip]) -> List<Square> {
  var empty = List<Square>()
  for index, strip in strips {
    for row in 0..row_count {
      if not strip.has_morsel[row] { empty.push(Square { strip: index, row }) }
    }
  }

  empty
}
