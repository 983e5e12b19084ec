// The frame loop. It passes on what the person has asked for, ticks the world 60 times a second,
// and shows each frame.
import browser
import ./census { Census }
import ./controls { Errand }
import ./looking
import ./player { Player }
import ./portrait { Portrait }
import ./rules/handful { Aim }
import ./screen
import ./shore/layout { to_centimeters }
import ./world { World }

const tick_ms = 1000.0 / 60.0

var mounted_canvas: HTMLCanvasElement? = none
pub var latest_census: Census? = none
pub var latest_portrait: Portrait? = none

pub fn show_on(canvas: HTMLCanvasElement) { @mounted_canvas = canvas }

task play {
  run while screen.has_had_gpu and @mounted_canvas is some(canvas)

  var player = Player(World(1))
  var last_frame = await Window.next_frame(), unspent = tick_ms / 4.0
  loop {
    now = await Window.next_frame()
    for errand in controls.take_errands() { carry_out(errand, edit player) }

    // Ticks are all the same length. A hidden tab gets no frames, so the gap is limited.
    unspent = min(unspent + now - last_frame, 4.25 * tick_ms)
    last_frame = now
    while unspent >= tick_ms {
      player.pass_time(controls.pace)
      looking.glide()
      unspent -= tick_ms
    }

    birds = player.timeline.world.flock.birds
    looking.settle(birds)
    looking.point(canvas, birds)
    show(canvas, player)
  }
}

fn carry_out(errand: Errand, edit player: Player) {
  match errand {
    :input(input) => player.handle(input)
    :toss => {
      // The toss goes to a bird that was chosen before it, even in this same frame.
      looking.settle(player.timeline.world.flock.birds)
      place = looking.place_of_interest(player.timeline.world.flock.birds)
      player.handle(:request(:toss(Aim { x: to_centimeters(place.x), y: to_centimeters(place.y) })))
    }
  }
}

fn show(canvas: HTMLCanvasElement, player: Player) {
  world = player.timeline.world
  followed = looking.followed(world.flock.birds)
  controls.keep_up_with(player.timeline)
  @latest_census = Census.of(world)
  @latest_portrait = followed.map(bird => Portrait.of(bird, world.now))
  screen.draw(canvas, world, looking.shown(), followed, player.hand.outline())
}
