// The page.
import browser
import extra/gestures
import extra/zoomable/buttons
import widgets/shortcuts { Command }
import widgets/tooltips { Tooltips }
import ./camera { closest_zoom }
import ./panels { BirdCard, Controls, Tally }
import ./stage

type Action = send_wave | follow

live commands = [
  Command { id: Action.send_wave, label: "Send a wave", keys: "w" },
  Command { id: Action.follow, label: "Follow a bird", keys: "f" },
]

fn run(action: Action) {
  match action {
    :send_wave => stage.ask(:long_wave)
    :follow => stage.toggle_following()
  }
}

view Page() {
  var listener = shortcuts.Listener()

  <main
    class="dark"
    on.keydown={if not event.repeat and @listener.press(event, @commands) is some(id) { run(id) }}
  >
    <Beach/>
    <header>
      <hgroup class="title" class.faded={stage.zoom > 1.3 and not stage.lacks_gpu}>
        <h1>"Running the Wave’s Edge"</h1>
        if stage.lacks_gpu {
          <p>"This page needs WebGPU."</p>
        } else {
          <p>
            "Stroke the sand to send a wave. Keep a rhythm to make the birds bold, and then break it."
          </p>
        }
      </hgroup>
      if stage.latest_census is some(census) { <Tally census={census}/> }
      if stage.latest_portrait is some(bird) { <BirdCard bird={bird}/> }
    </header>
    if stage.latest_census is not none {
      <Controls/>
      <div class="zoom">
        <buttons.Buttons
          can_zoom_in={stage.zoom < closest_zoom}
          can_zoom_out={stage.zoom > 1}
          on.zoom={stage.zoom_by(F32(value))}
        />
      </div>
    }
    <Tooltips/>
  </main>
}

// One pointer draws a wave. Two fingers, or a wheel, move the camera.
view Beach() {
  var pointers = gestures.Pointers.new()
  var is_pinching = false

  fn press(event: PointerEvent) {
    // The other buttons are the browser's, and its menu may swallow their release.
    if event.button != 0 { return }
    @pointers.press(event)
    stage.ask(
      if @pointers.count() == 1 { :press_at(stage.place_under(event)) } else { :cancel_stroke }
    )
    @is_pinching = @pointers.count() > 1
  }

  fn drag(event: PointerEvent) {
    motion = @pointers.move(event) else return
    if @is_pinching {
      stage.move_camera(motion, event)
    } else {
      stage.ask(:press_at(stage.place_under(event)))
    }
  }

  <canvas
    role="img"
    aria-label="Sandpipers chasing waves on a beach. Stroke the sand to send a wave."
    on.mount={stage.show_on(element)}
    on.pointerdown={press(event)}
    on.pointermove={drag(event)}
    on.pointerup={
      @pointers.lift(event)
      stage.ask(:lift)
    }
    on.pointercancel={
      @pointers.cancel(event)
      stage.ask(:cancel_stroke)
    }
    on.wheel.prevent={stage.move_camera(gestures.wheel(event, always_zooms: true), event)}
  ></canvas>
}
