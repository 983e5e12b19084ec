import /site/src/helpers/tosses { tossed_squares }

// A plain model, which looks over all of the sand for each morsel.
fn toss_one_by_one(edit strips: [Strip], aim: Aim) {
  for _ in 0..50 {
    var best: (F64, Int, Int)? = none
    for index, strip in strips {
      for row in 0..80 {
        (along, up) = (F64(index * 10 - aim.x) + 5.0, F64(row * 10 - aim.y) + 5.0)
        distance = (along * along + up * up).sqrt()
        if not strip.has_morsel[row] and distance < (best?.0 else 1e9) {
          best = (distance, index, row)
        }
      }
    }

    (_, index, row) = best else return
    strips[index].toss_in(row)
  }
}

test "each handful fills the nearest empty squares, wherever it's aimed" (
  washed: List<(u8, u8)>,
  aims: List<(i8, i8)>,
) {
  var strips = List.filled(6, Strip())
  for edit strip in strips { strip.tick(80) }
  for (index, row) in washed { strips[index % 6].wash_in(row % 80) }
  var model = copy strips
  for (x, y) in aims {
    aim = Aim { x, y: Int(y) * 5 + 400 }
    toss(edit strips, aim)
    toss_one_by_one(edit model, aim)
    expect strips == model
  }
}

test "food that's aimed at the sea lands on the nearest sand" {
  var strips = List.filled(1, Strip())
  toss(edit strips, Aim { x: 5, y: -300 })
  expect tossed_squares(strips) == List.filled_by(50, row => (0, row))
}

test "if fewer than 50 squares are empty, just those are filled" {
  var strips = List.filled(1, Strip())
  strips[0].tick(10)
  for row in 0..10 { strips[0].wash_in(row) }
  for count in [50, 70, 70] {
    toss(edit strips, Aim { x: 5, y: 0 })
    expect tossed_squares(strips) == List.filled_by(count, k => (0, k + 10))
    expect strips[0].tossed_in == count
  }
}
