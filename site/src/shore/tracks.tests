import ./beach { Beach }
import ./wave { Front, Wave }

fn mark_at(marks: [u32], at: Vec2) -> Mark { Mark.unpack(marks[cell_at(at)]) }

test "a print keeps its place and heading, and a fainter one doesn't replace it" {
  var tracks = Tracks()
  tracks.add_print(vec2(10.25, 20.5), vec2(0, -1), 1)
  tracks.add_print(vec2(10.1, 20.1), vec2(1, 0), 0.5)
  print = mark_at(tracks.prints, vec2(10.25, 20.5))
  expect print.depth == 1 and print.heading.is_near(0.75, 0.01)
  expect (print.offset - vec2(0.4, 0.8)).length() < 0.01
}

test "a wave erases marks low on the beach, softens those near its reach, and spares the rest" {
  var tracks = Tracks(), beach = Beach(1)
  (low, near_reach, above) = (vec2(50, 3), vec2(50, 40), vec2(50, 50))
  for at in [low, near_reach, above] {
    tracks.add_print(at, vec2(1, 0), 1)
    tracks.add_hole(at, 1)
  }

  beach.send(Wave(1, _ => Front { age: 0, reach: 44 }))
  for now in 0..480 {
    beach.tick()
    tracks.wear(now, beach.waterlines)
  }

  for marks in [tracks.prints, tracks.holes] {
    expect mark_at(marks, low).depth == 0
    expect 0.2 < mark_at(marks, near_reach).depth < 0.85
    expect 0.85 < mark_at(marks, above).depth < 1
  }
}
