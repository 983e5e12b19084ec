import shading { vec2 }
import ./comparing { expect_same }

fn run(edit player: Player, ticks: Int) {
  for _ in 0..ticks { player.pass_time(:full) }
}

fn stroke_across(edit player: Player, y: F32) {
  for input in [Input.press_at(vec2(0, y)), :press_at(vec2(200, y)), :lift] { player.handle(input) }
}

type Gesture = stroke | hold_still | button

test "however a person sends a wave, the sea's next one starts ten seconds later" {
  set_time_limit(2m)
  var player = Player(World(1))
  earlier = player.timeline.world.beach.waves.size
  match each(Gesture.stroke, :hold_still, :button) {
    :stroke => stroke_across(edit player, 30)
    :button => player.handle(:request(:long_wave))
    :hold_still => {
      player.handle(:press_at(vec2(60, 30)))
      run(edit player, 39)
      expect player.timeline.world.beach.waves.size == earlier
    }
  }

  for _ in 1..600 {
    player.tick()
    expect player.timeline.world.beach.waves.size == earlier + 1
  }

  player.tick()
  expect player.timeline.world.beach.waves.size == earlier + 2
}

test "a stroke that's canceled sends no wave, and doesn't hold up the sea" {
  var untouched = Player(World(1))
  var canceled = copy untouched
  for input in [Input.press_at(vec2(60, 30)), :cancel_stroke, :lift] { canceled.handle(input) }
  run(edit untouched, 400)
  run(edit canceled, 400)
  expect canceled.timeline.world.beach.waves == untouched.timeline.world.beach.waves
  expect untouched.timeline.world.beach.waves.any(wave => wave.ticks < 400)
}

test "the sea's wait stands still in a pause, and takes forty seconds when it's slow" {
  set_time_limit(2m)
  var plain = Player(World(1))
  stroke_across(edit plain, 30)
  var watched = copy plain
  run(edit plain, 599)
  for _ in 0..1200 { watched.pass_time(:paused) }
  for _ in 1..2400 { watched.pass_time(:slow) }
  expect_same(watched.timeline.world, plain.timeline.world)

  waiting = watched.timeline.world.beach.waves.size
  watched.pass_time(:slow)
  expect watched.timeline.world.beach.waves.size == waiting + 1
}
