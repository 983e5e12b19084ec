// The page.
import browser
import extra/gestures
import widgets/shortcuts { Command }
import widgets/tooltips { Tooltips }
import ./panels { Controls, Tally }
import ./stage

type Action = send_wave

live commands = [Command { id: Action.send_wave, label: "Send a wave", keys: "w" }]

fn run(action: Action) {
  match action {
    :send_wave => stage.ask(:long_wave)
  }
}

view Page() {
  var listener = shortcuts.Listener()

  <main class="dark" on.keydown={if @listener.press(event, @commands) is some(id) { run(id) }}>
    <Beach/>
    <hgroup class="title">
      <h1>"Running the Wave’s Edge"</h1>
      if stage.lacks_gpu {
        <p>"This page needs WebGPU."</p>
      } else {
        <p>
          "Stroke the sand to send a wave. Keep a rhythm to make the birds bold, and then break it."
        </p>
      }
    </hgroup>
    if stage.latest_census is some(census) {
      <Tally census={census}/>
      <Controls/>
    }
    <Tooltips/>
  </main>
}

view Beach() {
  var pointers = gestures.Pointers.new()

  <canvas
    role="img"
    aria-label="Sandpipers chasing waves on a beach. Stroke the sand to send a wave."
    on.mount={stage.show_on(element)}
    on.pointerdown={
      @pointers.press(event)
      if @pointers.count() == 1 { stage.ask(:press_at(stage.place_under(event))) }
    }
    on.pointermove={
      if @pointers.move(event)?.pointer_count == 1 {
        stage.ask(:press_at(stage.place_under(event)))
      }
    }
    on.pointerup={
      @pointers.lift(event)
      stage.ask(:lift)
    }
    on.pointercancel={
      @pointers.cancel(event)
      stage.ask(:cancel_stroke)
    }
  ></canvas>
}
