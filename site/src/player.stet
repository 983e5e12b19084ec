// Runs the world for a person. A stroke changes nothing until it has become a wave, so it can be
// drawn over a replay.
import shading { Vec2 }
import ./shore/stroke { Hand }
import ./timeline { Timeline }
import ./world { Request, World }

pub type Input = press_at(Vec2) | lift | cancel_stroke | request(Request) | wind_to(tenths_ago: Int)

// `quarters` is how many quarters of the beach's tick pass in one of the page's.
pub table Pace | quarters: Int {
  paused       | 0
  slow         | 1
  full         | 4
}

pub type Player {
  pub readonly timeline: Timeline,
  pub readonly hand: Hand = Hand(),
  quarters: Int = 0,
}
  claim 0 <= @quarters < 4

pub fn Player.new(take world: World) -> Player { Player { timeline: Timeline(world) } }

pub fn Player.handle(edit self, input: Input) {
  claim if Hand.lift returned some(_) { @timeline.has_wave_to_send() }

  // A stroke that's under way or canceled, as by a pinch, drops nothing.
  claim if input is :press_at(_) | :cancel_stroke or Hand.lift returned none {
    identical(@timeline, old @timeline)
  }

  match input {
    :press_at(at) => @hand.press_at(at)
    :lift => if @hand.lift() is some(wave) { @timeline.grant(:send(wave)) }
    :cancel_stroke => @hand = Hand()
    :request(request) => @timeline.grant(request)
    :wind_to(tenths_ago) => @timeline.wind_to(tenths_ago)
  }
}

// The beach's ticks are the same at any pace, and only come less often.
pub fn Player.pass_time(edit self, pace: Pace) {
  claim if pace == :paused { identical(self, old self) }

  @quarters += pace.quarters
  if @quarters < 4 { return }
  @quarters -= 4
  @tick()
}

fn Player.tick(edit self) {
  // A pointer that's held still lets its wave go here, and this is the first tick of the sea's
  // wait.
  claim if Hand.tick returned some(_) { @timeline.world.ticks_to_wait() == 599 }

  if @hand.tick() is some(wave) { @timeline.grant(:send(wave)) }
  @timeline.tick()
}
