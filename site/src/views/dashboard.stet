// What Pip says and knows at the current sentence, and the controls that step through them.
import icons { Icon }
import ../desk
import ../rules/walk { measured }
import ./editor
import ./pip { Pip }

const time_per_sentence = 1600ms
const time_per_note = 3500ms

pub view Speech() {
  <div class="speech">
    <svg viewBox="-20 -56 44 60" aria-hidden="true"><Pip mood={desk.remark.mood}/></svg>
    <p>{desk.remark.words}</p>
  </div>
}

pub view Gauges() {
  (legs, distances_in) = (desk.report.walk.walker.legs, desk.report.distances_in)

  <dl class="gauges">
    <div>
      <dt class="caption">"Heading"</dt>
      <dd>
        if desk.facing is some(point) {
          <svg class="needle" viewBox="-10 -10 20 20" aria-hidden="true">
            <path transform="rotate({point.degrees()})" d="M0 -9L6 7L0 4L-6 7Z"/>
          </svg>
          {point.label}
        } else {
          "unknown"
        }
      </dd>
    </div>
    <div>
      <dt class="caption">"Walked"</dt>
      <dd>
        {distances_in.distance(measured(legs[..(desk.stop?.legs_walked else 0)]))}
        <small>" of {distances_in.distance(measured(legs))}"</small>
      </dd>
    </div>
    <div>
      <dt class="caption">"Height"</dt>
      <dd>
        if desk.stop?.height is some(height) {
          {desk.report.heights_in.height(height)}
        } else {
          "unknown"
        }
      </dd>
    </div>
  </dl>
}

pub view Controls() {
  live count = desk.report.walk.stops.size
  live current: Int = desk.report.sentence_at(desk.caret)

  fn step_to(index: Int) {
    if desk.report.sheet.passages.get(index) is some(passage) { editor.go_to(passage.source.start) }
  }

  fn play_from(index: Int) {
    step_to(index)
    if index < @count - 1 { desk.play() }
  }

  task stroll {
    run while desk.is_playing

    loop {
      await sleep(if desk.selected is none { time_per_sentence } else { time_per_note })
      play_from(@current + 1)
    }
  }

  <div class="controls">
    <button
      class="primary"
      disabled={@count < 2}
      on.click={if desk.is_playing { desk.pause() } else { play_from((@current + 1) % @count) }}
    >
      if desk.is_playing {
        <Icon name={icons.pause}/>"Pause"
      } else {
        <Icon name={icons.footprints}/>"Walk it"
      }
    </button>
    <button
      class="ghost icon"
      aria-label="Previous sentence"
      disabled={@current == 0}
      on.click={step_to(@current - 1)}
    >
      <Icon name={icons.chevron_left}/>
    </button>
    <input
      type="range"
      aria-label="Sentence"
      min="1"
      max={max(1, @count)}
      disabled={@count < 2}
      value={@current + 1}
      on.input={step_to(value - 1)}
    />
    <button
      class="ghost icon"
      aria-label="Next sentence"
      disabled={@current >= @count - 1}
      on.click={step_to(@current + 1)}
    >
      <Icon name={icons.chevron_right}/>
    </button>
  </div>
}
