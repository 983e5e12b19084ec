// The words and controls that lie over the beach.
import icons { Icon }
import ./census { Census }
import ./controls
import ./looking
import ./portrait { Portrait }
import ./rules/energy { capacity }
import ./screen
import ./shore/swell { Mood }

pub view Tally(census: Census) {
  <dl class="tally panel">
    <div>
      <dt>"The flock is"</dt>
      <dd>
        {census.temper()}<meter aria-label="Boldness" max="100" value={census.boldness}></meter>
      </dd>
    </div>
    <div><dt>"On foot"</dt><dd>{census.on_foot.with_commas()}</dd></div>
    <div><dt>"In the air"</dt><dd>{census.airborne.with_commas()}</dd></div>
    <div><dt>"Morsels taken"</dt><dd>{census.morsels_taken.with_commas()}</dd></div>
  </dl>
}

pub view BirdCard(bird: Portrait) {
  <section class="bird panel" aria-label="The bird that you're following">
    <h2>{bird.doing}</h2>
    <dl>
      <dt class="key remembered">"Last waves"</dt><dd>{bird.remembers}</dd>
      <dt class="key expected">"Expects"</dt><dd>{bird.expects}</dd>
      <dt class="key dared">"Daring"</dt><dd>{bird.temper}</dd>
      <dt>"Energy"</dt>
      <dd>
        {bird.energy.with_commas()}
        <meter aria-label="Energy" max={capacity} value={bird.energy}></meter>
      </dd>
    </dl>
  </section>
}

pub view Controls() {
  <div class="controls panel">
    if controls.is_paused or controls.tenths_ago > 0 { <LookBack/> }
    <div class="waves">
      <button
        class="primary"
        data-tip="A wave along the whole beach"
        data-tip-keys="W"
        on.click={controls.send_long_wave()}
      >
        <Icon name={icons.waves}/>"Send a wave"
      </button>
      <button
        data-tip="A handful for the followed bird, or the middle of the view"
        data-tip-keys="T"
        on.click={controls.toss_food()}
      >
        <Icon name={icons.shrimp}/>"Toss food"
      </button>
      <div class="segmented" role="group" aria-label="The sea">
        for mood in Mood.all {
          <button
            aria-pressed={controls.sea == mood}
            data-tip={mood.description}
            on.click={controls.choose_sea(mood)}
          >
            {mood.label}
          </button>
        }
      </div>
    </div>
    <Tools/>
  </div>
}

fn time_ago(tenths: Int) -> Text {
  if tenths == 0 { "Now" } else { "{tenths / 10}.{tenths % 10} s ago" }
}

expect [0, 1, 42, 300].map(time_ago) == ["Now", "0.1 s ago", "4.2 s ago", "30.0 s ago"]

// A finger can't pick one tenth out of three hundred, so there's a button at each end.
view LookBack() {
  fn press_key(event: KeyEvent) {
    if event.key is "ArrowLeft" | "ArrowRight" | "ArrowUp" | "ArrowDown" {
      event.stop_propagation()
      controls.pause()
    }
  }

  <div class="look-back">
    <button
      class="icon"
      aria-label="Step back"
      data-tip="Step back"
      data-tip-keys=","
      on.click={controls.step_back()}
    >
      <Icon name={icons.step_back}/>
    </button>
    <input
      type="range"
      aria-label="Look back"
      aria-valuetext={time_ago(controls.tenths_ago)}
      min={-controls.tenths_kept}
      max="0"
      value={-controls.tenths_ago}
      on.input={controls.wind_to(-value)}
      on.pointerdown={controls.pause()}
      on.keydown={press_key(event)}
    />
    <button
      class="icon"
      aria-label="Step forward"
      data-tip="Step forward"
      data-tip-keys="."
      on.click={controls.step_forward()}
    >
      <Icon name={icons.step_forward}/>
    </button>
    <span>{time_ago(controls.tenths_ago)}</span>
  </div>
}

// Ways of looking, none of which changes what happens.
view Tools() {
  <div class="tools">
    <button
      data-tip="Stop or start the beach"
      data-tip-keys="P"
      on.click={controls.toggle_paused()}
    >
      if controls.is_paused {
        <Icon name={icons.play}/>"Play"
      } else {
        <Icon name={icons.pause}/>"Pause"
      }
    </button>
    <button
      aria-pressed={controls.is_slow}
      data-tip="A quarter of the speed"
      data-tip-keys="S"
      on.click={controls.toggle_slow()}
    >
      <Icon name={icons.snail}/>"Slow"
    </button>
    <button
      aria-pressed={looking.is_following}
      data-tip="See what one bird knows"
      data-tip-keys="F"
      on.click={looking.toggle_following()}
    >
      <Icon name={icons.bird}/>"Follow a bird"
    </button>
    <button
      aria-pressed={screen.is_bare}
      data-tip="See the tracks without the birds"
      data-tip-keys="B"
      on.click={screen.toggle_bare()}
    >
      <Icon name={icons.footprints}/>"Bare sand"
    </button>
    <button
      disabled={screen.lacks_gpu}
      data-tip="Download this view"
      on.click={screen.save_picture()}
    >
      <Icon name={icons.camera}/>"Save a picture"
    </button>
  </div>
}
