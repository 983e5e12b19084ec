// Runs the world for a person. A stroke is no part of the world until it has become a wave.
import shading { Vec2 }
import ./shore/stroke { Hand }
import ./world { Request, World }

pub type Input = press_at(Vec2) | lift | cancel_stroke | request(Request)

pub type Player { pub readonly world: World, pub readonly hand: Hand = Hand() }

pub fn Player.new(take world: World) -> Player { Player { world } }

pub fn Player.handle(edit self, input: Input) {
  claim if Hand.lift returned some(_) { @world.ticks_to_wait() == 600 }

  match input {
    :press_at(at) => @hand.press_at(at)
    :lift => if @hand.lift() is some(wave) { @world.grant(:send(wave)) }
    :cancel_stroke => @hand = Hand()
    :request(request) => @world.grant(request)
  }
}

pub fn Player.tick(edit self) {
  // A pointer that's held still lets its wave go here, and this is the first tick of the sea's
  // wait.
  claim if Hand.tick returned some(_) { @world.ticks_to_wait() == 599 }

  if @hand.tick() is some(wave) { @world.grant(:send(wave)) }
  @world.tick()
}
