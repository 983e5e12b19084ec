// The words and controls that lie over the beach.
import icons { Icon }
import ./census { Census }
import ./shore/swell { Mood }
import ./stage

pub view Tally(census: Census) {
  <dl class="tally panel">
    <div>
      <dt>"The flock is"</dt>
      <dd>
        {census.temper()}<meter aria-label="Boldness" max="100" value={census.boldness}></meter>
      </dd>
    </div>
    <div><dt>"On foot"</dt><dd>{census.on_foot.with_commas()}</dd></div>
    <div><dt>"In the air"</dt><dd>{census.airborne.with_commas()}</dd></div>
    <div><dt>"Morsels taken"</dt><dd>{census.morsels_taken.with_commas()}</dd></div>
  </dl>
}

pub view Controls() {
  var chosen = Mood.rolling

  fn choose(mood: Mood) {
    @chosen = mood
    stage.ask(:set_mood(mood))
  }

  <div class="controls panel row">
    <button
      class="primary"
      data-tip="A wave along the whole beach"
      data-tip-keys="W"
      on.click={stage.ask(:long_wave)}
    >
      <Icon name={icons.waves}/>"Send a wave"
    </button>
    <div class="segmented" role="group" aria-label="The sea">
      for mood in Mood.all {
        <button aria-pressed={@chosen == mood} data-tip={mood.description} on.click={choose(mood)}>
          {mood.label}
        </button>
      }
    </div>
  </div>
}
