import random
import shading { vec2 }
import ./helpers/worlds { expect_same }
import ./rules/handful { Aim }
import ./shore/swell { Mood }

fn run(edit player: Player, ticks: Int) {
  for _ in 0..ticks { player.pass_time(:full) }
}

fn stroke_across(edit player: Player, y: F32) {
  for input in [Input.press_at(vec2(0, y)), :press_at(vec2(200, y)), :lift] { player.handle(input) }
}

type Gesture = stroke | hold_still | button

test "however a person sends a wave, the sea's next one starts ten seconds later" {
  set_time_limit(2m)
  var player = Player(World(1))
  earlier = player.timeline.world.beach.waves.size
  match each(Gesture.stroke, :hold_still, :button) {
    :stroke => stroke_across(edit player, 30)
    :button => player.handle(:request(:long_wave))
    :hold_still => {
      player.handle(:press_at(vec2(60, 30)))
      run(edit player, 39)
      expect player.timeline.world.beach.waves.size == earlier
    }
  }

  for _ in 1..600 {
    player.tick()
    expect player.timeline.world.beach.waves.size == earlier + 1
  }

  player.tick()
  expect player.timeline.world.beach.waves.size == earlier + 2
}

test "a stroke that's canceled sends no wave, and doesn't hold up the sea" {
  var untouched = Player(World(1))
  var canceled = copy untouched
  for input in [Input.press_at(vec2(60, 30)), :cancel_stroke, :lift] { canceled.handle(input) }
  run(edit untouched, 400)
  run(edit canceled, 400)
  expect canceled.timeline.world.beach.waves == untouched.timeline.world.beach.waves
  expect untouched.timeline.world.beach.waves.any(wave => wave.ticks < 400)
}

test "the sea's wait stands still in a pause, and takes forty seconds when it's slow" {
  set_time_limit(2m)
  var plain = Player(World(1))
  stroke_across(edit plain, 30)
  var watched = copy plain
  run(edit plain, 599)
  for _ in 0..1200 { watched.pass_time(:paused) }
  for _ in 1..2400 { watched.pass_time(:slow) }
  expect_same(watched.timeline.world, plain.timeline.world)

  waiting = watched.timeline.world.beach.waves.size
  watched.pass_time(:slow)
  expect watched.timeline.world.beach.waves.size == waiting + 1
}

test "a stroke over a replay drops what followed only when its wave goes" {
  set_time_limit(2m)
  var player = Player(World(1))
  run(edit player, 300)
  for input in [Input.wind_to(40), :press_at(vec2(60, 30))] { player.handle(input) }
  run(edit player, 36)
  expect player.timeline.tenths_ago() == 34
  ending = each(Input.lift, :cancel_stroke, :press_at(vec2(60, 30)))
  player.handle(ending)
  run(edit player, 42)
  expect player.timeline.tenths_ago() == if ending == :cancel_stroke { 27 } else { 0 }
}

// A plain model, which keeps every request since the page opened, and no world. `furthest` is the
// latest tick that has ever been the present.
data Diary {
  requests: List<(Int, Request)> = [],
  now: Int = 0,
  present: Int = 0,
  furthest: Int = 0,
}

fn Diary.mood(self) -> Mood {
  var latest = Mood.rolling
  for (tick, request) in @requests {
    if tick <= @now and request is :set_mood(mood) { latest = mood }
  }

  latest
}

fn Diary.add(edit self, request: Request) {
  if request == :set_mood(@mood()) { return }
  now = @now
  if now < @present {
    @requests.retain(((tick, kept)) => tick < now or (tick == now and kept is :set_mood(_)))
  }

  @present = now
  @requests.push((now, request))
}

fn Diary.world(self, opening: World) -> World {
  var world = opening
  for now in 0..@now {
    for (tick, request) in @requests {
      if tick == now { world.grant(request) }
    }

    world.tick()
  }

  world
}

test "however it's paused, slowed, wound back and changed, the beach is that of one plain run" {
  set_time_limit(10m)
  opening = World(1)
  var luck = random.new(each(1..=4)), player = Player(opening), diary = Diary {}
  for step in 1..=192 {
    match luck.below(9) {
      0 => {
        request = if luck.chance(0.5) {
          Request.long_wave
        } else {
          :set_mood(Mood.all[luck.below(3)])
        }

        player.handle(:request(request))
        diary.add(request)
      }
      1 => for input in [Input.press_at(vec2(60, 60)), :cancel_stroke, :lift] {
        player.handle(input)
      }
      2 => {
        wanted = luck.below(if luck.chance(0.1) { 400 } else { 25 })
        player.handle(:wind_to(wanted))
        wound = player.timeline.tenths_ago()

        // Only a moment that has once been over thirty seconds old can be out of reach.
        earliest = max(diary.furthest - 1800, 0)
        expect min(wanted, (diary.present - earliest) / 6) <= wound <= min(wanted, 300)
        diary.now = diary.present - wound * 6
      }
      3 => {
        request = Request.toss(Aim { x: luck.below(2000), y: luck.below(1120) - 320 })
        player.handle(:request(request))
        diary.add(request)
      }
      else => {
        (pace, length) = ([Pace.paused, :slow, :full, :full][luck.below(4)], luck.below(60) * 4)
        for _ in 0..length { player.pass_time(pace) }
        diary.now += [0, length / 4, length][Int(pace)]
        diary.present = max(diary.present, diary.now)
        diary.furthest = max(diary.furthest, diary.now)
      }
    }

    expect player.timeline.world.now == opening.now + diary.now
    expect player.timeline.mood() == diary.mood()
    if step % 32 == 0 { expect_same(player.timeline.world, diary.world(opening)) }
  }

  expect diary.furthest > 1860
}
