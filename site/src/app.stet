// The page.
import browser
import extra/gestures
import ./stage

view Page() {
  <main>
    <Beach/>
    if stage.lacks_gpu { <p>"This page needs WebGPU."</p> }
  </main>
}

view Beach() {
  var pointers = gestures.Pointers.new()

  <canvas
    role="img"
    aria-label="Sandpipers chasing waves on a beach. Stroke the sand to send a wave."
    on.mount={stage.show_on(element)}
    on.pointerdown={
      @pointers.press(event)
      if @pointers.count() == 1 { stage.ask(:press_at(stage.place_under(event))) }
    }
    on.pointermove={
      if @pointers.move(event)?.pointer_count == 1 {
        stage.ask(:press_at(stage.place_under(event)))
      }
    }
    on.pointerup={
      @pointers.lift(event)
      stage.ask(:lift)
    }
    on.pointercancel={
      @pointers.cancel(event)
      stage.ask(:cancel_stroke)
    }
  ></canvas>
}
