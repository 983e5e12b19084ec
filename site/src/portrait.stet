// What the page says about the bird that the camera follows.
import shading { Vec2 }
import ./birds/bird { Bird }
import ./census { boldness_of, describe_boldness }
import ./shore/layout { from_centimeters }

pub data Portrait { doing: Text, temper: Text, energy: Int, remembers: Text, expects: Text }

pub fn Portrait.of(bird: Bird, now: Int) -> Portrait {
  Portrait {
    doing: bird.activity.label,
    temper: describe_boldness(boldness_of(bird)),
    energy: bird.energy.left,
    remembers: bird.memory.waves.map(wave => meters(wave.reach)).join(", ") + " m",
    expects: expectation(bird, now),
  }
}

fn expectation(bird: Bird, now: Int) -> Text {
  plan = bird.memory.plan else return "Nothing yet"
  when = if plan.due > now { "in {(plan.due - now).ceil_div(60)} s" } else { "any moment" }
  "{meters(plan.reach)} m, {when}"
}

fn meters(centimeters: Int) -> Text { (F64(centimeters) / 100).to_fixed(1) }

// The nearest bird that has a good appetite, so that it won't soon go off to rest.
pub fn choose_subject(birds: [Bird], near: Vec2) -> Int? {
  List.filled_by(birds.size, index => index).min_by(index => {
    bird = birds[index]
    (bird.at - near).length() + (bird.fullness() - 0.4).abs() * 100
  })
}

// The bird that's drawn nearest to a tap, if that's within 50 centimeters.
pub fn tapped_bird(birds: [Bird], tap: Vec2) -> Int? {
  distances = birds.map(bird => (bird.middle() - tap).length())
  nearest = try distances.min()
  if nearest <= from_centimeters(50) { distances.find(nearest) } else { none }
}
