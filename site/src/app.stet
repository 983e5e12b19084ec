// The page.
import browser
import extra/gestures
import extra/zoomable/buttons
import widgets/shortcuts { Command }
import widgets/tooltips { Tooltips }
import ./camera { closest_zoom }
import ./panels { BirdCard, Controls, Tally }
import ./shore/layout { from_centimeters }
import ./stage

type Action =
  | send_wave
  | stroke(meters: Int)
  | toss
  | follow
  | pause
  | slow
  | bare
  | step_back
  | step_forward

live commands = List.filled_by(6, k => stroke_command(k + 1)) + [
  Command { id: Action.send_wave, label: "Send a wave", keys: "w" },
  Command { id: Action.toss, label: "Toss food", keys: "t" },
  Command { id: Action.follow, label: "Follow a bird", keys: "f" },
  Command { id: Action.pause, label: "Pause or play", keys: "p" },
  Command { id: Action.slow, label: "Slow", keys: "s" },
  Command { id: Action.bare, label: "Bare sand", keys: "b" },
  Command { id: Action.step_back, label: "Step back", keys: "," },
  Command { id: Action.step_forward, label: "Step forward", keys: "." },
]

fn stroke_command(meters: Int) -> Command<Action> {
  Command { id: Action.stroke(meters), label: "Send a wave {meters} m", keys: "{meters}" }
}

fn run(action: Action) {
  match action {
    :send_wave => stage.send_long_wave()
    :stroke(meters) => stage.stroke_across_view(from_centimeters(meters * 100))
    :toss => stage.toss_food()
    :follow => stage.toggle_following()
    :pause => stage.toggle_paused()
    :slow => stage.toggle_slow()
    :bare => stage.toggle_bare()
    :step_back => stage.step_back()
    :step_forward => stage.step_forward()
  }
}

view Page() {
  var listener = shortcuts.Listener()

  fn press_key(event: KeyEvent) {
    // No control has a use for the camera's keys, so they work wherever the focus is.
    if gestures.key(KeyEvent { ..event, target_is_self: true }, 1.0, 1.0) is some(motion) {
      stage.move_camera(motion, 1.0, 1.0)
    } else if @listener.press(event, @commands) is some(id) {
      if not event.repeat or id is :step_back | :step_forward { run(id) }
    }
  }

  <main class="dark" on.keydown={press_key(event)}>
    <Beach/>
    <header>
      <hgroup
        class="title"
        class.notice={stage.lacks_gpu}
        class.faded={stage.zoom > 1.3 and not stage.lacks_gpu}
      >
        <h1>"Running the Wave’s Edge"</h1>
        if stage.lacks_gpu {
          <p>"This page needs WebGPU."</p>
        } else {
          <p>
            if stage.is_paused {
              "Drag to move the view. Tap a bird to follow it."
            } else {
              "Stroke the sand to send a wave. Keep a rhythm to make the birds bold, and then break it."
            }
          </p>
          <p class="keys">
            "1 to 6 send a wave that many meters. The arrows, + and − move the view."
          </p>
        }
      </hgroup>
      if stage.latest_census is some(census) { <Tally census={census}/> }
      if stage.latest_portrait is some(bird) { <BirdCard bird={bird}/> }
    </header>
    if stage.latest_census is not none {
      <Controls/>
      <div class="zoom">
        <buttons.Buttons
          can_zoom_in={stage.zoom < closest_zoom}
          can_zoom_out={stage.can_show_all}
          on.zoom={stage.zoom_by(value)}
        />
      </div>
    }
    <Tooltips/>
  </main>
}

// One pointer draws a wave, unless the beach is paused. Any other drag, or a wheel, moves the
// camera.
view Beach() {
  var pointers = gestures.Pointers.new()
  var began_in_pause = false

  fn press(event: PointerEvent) {
    // The other buttons are the browser's, and its menu may swallow their release.
    if event.button != 0 { return }
    @pointers.press(event)
    @began_in_pause = stage.is_paused
    if @pointers.count() == 1 and not stage.is_paused {
      stage.stroke_to(stage.place_under(event))
    } else {
      stage.cancel_stroke()
    }
  }

  fn drag(event: PointerEvent) {
    motion = @pointers.move(event) else return
    if stage.is_stroking {
      stage.stroke_to(stage.place_under(event))
    } else {
      stage.move_camera(motion, event.width, event.height)
    }
  }

  fn lift(event: PointerEvent) {
    if @pointers.lift(event) and @began_in_pause { stage.follow_bird_at(stage.place_under(event)) }
    stage.end_stroke()
  }

  <canvas
    role="img"
    aria-label="Sandpipers chasing waves on a beach. Stroke the sand to send a wave."
    on.mount={stage.show_on(element)}
    on.pointerdown={press(event)}
    on.pointermove={drag(event)}
    on.pointerup={lift(event)}
    on.pointercancel={
      @pointers.cancel(event)
      stage.cancel_stroke()
    }
    on.wheel.prevent={stage.move_camera(
      gestures.wheel(event, always_zooms: true),
      event.width,
      event.height,
    )}
  ></canvas>
}
