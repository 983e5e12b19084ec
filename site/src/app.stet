// The page.
import browser
import extra/gestures
import extra/zoomable/buttons
import widgets/shortcuts { Command }
import widgets/tooltips { Tooltips }
import ./camera { closest_zoom }
import ./controls
import ./looking
import ./panels { BirdCard, Controls, Tally }
import ./screen
import ./shore/layout { from_centimeters }
import ./stage

type Action =
  | send_wave
  | stroke(meters: Int)
  | toss
  | follow
  | pause
  | slow
  | bare
  | step_back
  | step_forward

live commands = List.filled_by(6, k => stroke_command(k + 1)) + [
  Command { id: Action.send_wave, label: "Send a wave", keys: "w" },
  Command { id: Action.toss, label: "Toss food", keys: "t" },
  Command { id: Action.follow, label: "Follow a bird", keys: "f" },
  Command { id: Action.pause, label: "Pause or play", keys: "p" },
  Command { id: Action.slow, label: "Slow", keys: "s" },
  Command { id: Action.bare, label: "Bare sand", keys: "b" },
  Command { id: Action.step_back, label: "Step back", keys: "," },
  Command { id: Action.step_forward, label: "Step forward", keys: "." },
]

fn stroke_command(meters: Int) -> Command<Action> {
  Command { id: Action.stroke(meters), label: "Send a wave {meters} m", keys: "{meters}" }
}

fn run(action: Action) {
  match action {
    :send_wave => controls.send_long_wave()
    :stroke(meters) => controls.stroke_through(looking.across_view(from_centimeters(meters * 100)))
    :toss => controls.toss_food()
    :follow => looking.toggle_following()
    :pause => controls.toggle_paused()
    :slow => controls.toggle_slow()
    :bare => screen.toggle_bare()
    :step_back => controls.step_back()
    :step_forward => controls.step_forward()
  }
}

view Page() {
  var listener = shortcuts.Listener()

  fn press_key(event: KeyEvent) {
    // No control has a use for the camera's keys, so they work wherever the focus is.
    if gestures.key(KeyEvent { ..event, target_is_self: true }, 1.0, 1.0) is some(motion) {
      looking.move(motion, 1.0, 1.0)
    } else if @listener.press(event, @commands) is some(id) {
      if not event.repeat or id is :step_back | :step_forward { run(id) }
    }
  }

  <main class="dark" on.keydown={press_key(event)}>
    <Beach/>
    <header>
      <hgroup
        class="title"
        class.notice={screen.lacks_gpu}
        class.faded={looking.zoom > 1.3 and not screen.lacks_gpu}
      >
        <h1>"Running the Wave’s Edge"</h1>
        if screen.lacks_gpu {
          <p>"This page needs WebGPU."</p>
        } else {
          <p>
            if controls.is_paused {
              "Drag to move the view. Tap a bird to follow it."
            } else {
              "Stroke the sand to send a wave. Keep a rhythm to make the birds bold, and then break it."
            }
          </p>
          <p class="keys">
            "1 to 6 send a wave that many meters. The arrows, + and − move the view."
          </p>
        }
      </hgroup>
      if stage.latest_census is some(census) { <Tally census={census}/> }
      if stage.latest_portrait is some(bird) { <BirdCard bird={bird}/> }
    </header>
    if stage.latest_census is not none {
      <Controls/>
      <div class="zoom">
        <buttons.Buttons
          can_zoom_in={looking.zoom < closest_zoom}
          can_zoom_out={looking.can_show_all}
          on.zoom={looking.zoom_by(value)}
        />
      </div>
    }
    <Tooltips/>
  </main>
}

// One pointer draws a wave, unless the beach is paused. Any other drag, or a wheel, moves the
// camera.
view Beach() {
  var pointers = gestures.Pointers.new()
  var began_in_pause = false

  fn press(event: PointerEvent) {
    // The other buttons are the browser's, and its menu may swallow their release.
    if event.button != 0 { return }
    @pointers.press(event)
    @began_in_pause = controls.is_paused
    if @pointers.count() == 1 and not controls.is_paused {
      controls.stroke_to(looking.place_under(event))
    } else {
      controls.cancel_stroke()
    }
  }

  fn drag(event: PointerEvent) {
    motion = @pointers.move(event) else return
    if controls.is_stroking {
      controls.stroke_to(looking.place_under(event))
    } else {
      looking.move(motion, event.width, event.height)
    }
  }

  fn lift(event: PointerEvent) {
    if @pointers.lift(event) and @began_in_pause {
      looking.follow_bird_at(looking.place_under(event))
    }

    controls.end_stroke()
  }

  <canvas
    role="img"
    aria-label="Sandpipers chasing waves on a beach. Stroke the sand to send a wave."
    on.mount={stage.show_on(element)}
    on.pointerdown={press(event)}
    on.pointermove={drag(event)}
    on.pointerup={lift(event)}
    on.pointercancel={
      @pointers.cancel(event)
      controls.cancel_stroke()
    }
    on.wheel.prevent={looking.move(
      gestures.wheel(event, always_zooms: true),
      event.width,
      event.height,
    )}
  ></canvas>
}
