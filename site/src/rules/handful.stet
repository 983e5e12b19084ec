// A handful of food, and where it lands.
import ./sand { Row, Strip, morsels_in, row_count }

const handful_size = 50

// Centimeters along the shore, and up the beach. It needn't be on the sand.
pub data Aim { x: Int, y: Int }

data Square { strip: Size, row: Row }

// The square of the distance to its middle.
fn Square.remoteness(self, aim: Aim) -> Int {
  claim result == distance_squared(@strip, @row, aim)

  (along, up) = (@strip * 10 + 5 - aim.x, @row * 10 + 5 - aim.y)
  along * along + up * up
}

// This is `remoteness` again, so that a slip there can't hide here too.
spec fn distance_squared(strip: Int, row: Int, aim: Aim) -> Int {
  (10 * strip + 5 - aim.x) * (10 * strip + 5 - aim.x)
    + (10 * row + 5 - aim.y) * (10 * row + 5 - aim.y)
}

// Whether 50 morsels have landed in empty squares, or as many as there was room for, and no square
// that's still empty is nearer to the aim than one of them.
pub spec fn has_landed(strips: [Strip], earlier: [Strip], aim: Aim) -> Bool {
  strips.size == earlier.size
    and (every k in 0..strips.size { strips[k].was_only_tossed_on(earlier[k]) })
    and morsels_in(strips) - morsels_in(earlier)
      == min(50, earlier.size * row_count - morsels_in(earlier))
    and every k in 0..strips.size {
      every row in 0..row_count {
        if strips[k].has_morsel[row] and not earlier[k].has_morsel[row] {
          is_full_within(strips, distance_squared(k, row, aim), aim)
        }
      }
    }
}

spec fn is_full_within(strips: [Strip], limit: Int, aim: Aim) -> Bool {
  every k in 0..strips.size {
    every row in 0..row_count {
      strips[k].has_morsel[row] or distance_squared(k, row, aim) >= limit
    }
  }
}

// Puts a morsel in each of the nearest squares that have none.
pub fn toss(edit strips: [Strip], aim: Aim) {
  claim has_landed(strips, old strips, aim)

  var squares = empty_squares(strips)
  squares.sort_by(square => square.remoteness(aim))
  landing = min(handful_size, squares.size)
  prove every near in squares[..landing] {
    every far in squares[landing..] {
      distance_squared(near.strip, near.row, aim) <= distance_squared(far.strip, far.row, aim)
    }
  }

  prove every k in 0..strips.size {
    every row: Row {
      strips[k].has_morsel[row] or squares.has(Square { strip: k, row })
    }
  }

  for done, square in squares[..landing] {
    invariant morsels_in(strips) == old morsels_in(strips) + done
    invariant every k in 0..strips.size { strips[k].was_only_tossed_on((old strips)[k]) }
    invariant every k in 0..strips.size {
      every row: Row {
        strips[k].has_morsel[row]
          == ((old strips)[k].has_morsel[row] or squares[..done].has(Square { strip: k, row }))
      }
    }

    strips[square.strip].toss_in(square.row)
  }

  prove every k in 0..strips.size {
    every row: Row {
      strips[k].has_morsel[row] or squares[landing..].has(Square { strip: k, row })
    }
  }

  prove every near in squares[..landing] {
    is_full_within(strips, distance_squared(near.strip, near.row, aim), aim)
  }
}

// They're listed from the left, and then from the sea, which is what settles a tie.
fn empty_squares(strips: [Strip]) -> List<Square> {
  claim result.size == strips.size * row_count - morsels_in(strips)
  claim every k in 0..strips.size {
    every row: Row {
      strips[k].has_morsel[row] or result.has(Square { strip: k, row })
    }
  }

  var empty = List<Square>()
  for index, strip in strips {
    for row in 0..row_count {
      invariant empty.size
        == index * row_count
          - morsels_in(strips[..index])
          + row
          - strip.has_morsel[..row].count(is_there => is_there)

      if not strip.has_morsel[row] { empty.push(Square { strip: index, row }) }
    }
  }

  empty
}
