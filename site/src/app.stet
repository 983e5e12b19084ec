// The page.
import browser
import extra/gestures
import extra/zoomable/buttons
import widgets/shortcuts { Command }
import widgets/tooltips { Tooltips }
import ./camera { closest_zoom }
import ./panels { BirdCard, Controls, Tally }
import ./shore/layout { from_centimeters }
import ./stage

type Action = send_wave | stroke(meters: Int) | follow

live commands = List.filled_by(6, k => stroke_command(k + 1)) + [
  Command { id: Action.send_wave, label: "Send a wave", keys: "w" },
  Command { id: Action.follow, label: "Follow a bird", keys: "f" },
]

fn stroke_command(meters: Int) -> Command<Action> {
  Command { id: Action.stroke(meters), label: "Send a wave {meters} m", keys: "{meters}" }
}

fn run(action: Action) {
  match action {
    :send_wave => stage.ask(:request(:long_wave))
    :stroke(meters) => stage.stroke_across_view(from_centimeters(meters * 100))
    :follow => stage.toggle_following()
  }
}

view Page() {
  var listener = shortcuts.Listener()

  fn press_key(event: KeyEvent) {
    // No control has a use for the camera's keys, so they work wherever the focus is.
    if gestures.key(KeyEvent { ..event, target_is_self: true }, 1.0, 1.0) is some(motion) {
      stage.move_camera(motion, 1.0, 1.0)
    } else if not event.repeat and @listener.press(event, @commands) is some(id) {
      run(id)
    }
  }

  <main class="dark" on.keydown={press_key(event)}>
    <Beach/>
    <header>
      <hgroup class="title" class.faded={stage.zoom > 1.3 and not stage.lacks_gpu}>
        <h1>"Running the Wave’s Edge"</h1>
        if stage.lacks_gpu {
          <p>"This page needs WebGPU."</p>
        } else {
          <p>
            "Stroke the sand to send a wave. Keep a rhythm to make the birds bold, and then break it."
          </p>
          <p class="keys">
            "1 to 6 send a wave that many meters. The arrows, + and − move the view."
          </p>
        }
      </hgroup>
      if stage.latest_census is some(census) { <Tally census={census}/> }
      if stage.latest_portrait is some(bird) { <BirdCard bird={bird}/> }
    </header>
    if stage.latest_census is not none {
      <Controls/>
      <div class="zoom">
        <buttons.Buttons
          can_zoom_in={stage.zoom < closest_zoom}
          can_zoom_out={stage.zoom > 1}
          on.zoom={stage.zoom_by(F32(value))}
        />
      </div>
    }
    <Tooltips/>
  </main>
}

// One pointer draws a wave. Two fingers, or a wheel, move the camera.
view Beach() {
  var pointers = gestures.Pointers.new()
  var is_pinching = false

  fn press(event: PointerEvent) {
    // The other buttons are the browser's, and its menu may swallow their release.
    if event.button != 0 { return }
    @pointers.press(event)
    stage.ask(
      if @pointers.count() == 1 { :press_at(stage.place_under(event)) } else { :cancel_stroke }
    )
    @is_pinching = @pointers.count() > 1
  }

  fn drag(event: PointerEvent) {
    motion = @pointers.move(event) else return
    if @is_pinching {
      stage.move_camera(motion, event.width, event.height)
    } else {
      stage.ask(:press_at(stage.place_under(event)))
    }
  }

  <canvas
    role="img"
    aria-label="Sandpipers chasing waves on a beach. Stroke the sand to send a wave."
    on.mount={stage.show_on(element)}
    on.pointerdown={press(event)}
    on.pointermove={drag(event)}
    on.pointerup={
      @pointers.lift(event)
      stage.ask(:lift)
    }
    on.pointercancel={
      @pointers.cancel(event)
      stage.ask(:cancel_stroke)
    }
    on.wheel.prevent={stage.move_camera(
      gestures.wheel(event, always_zooms: true),
      event.width,
      event.height,
    )}
  ></canvas>
}
