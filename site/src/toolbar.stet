// The line under the picture that says what's going on, and the buttons beside it.
import icons { Icon }
import ./state/advice
import ./state/holding
import ./state/trial

pub view Toolbar() {
  <div class="toolbar">
    <p role="status" class="news {advice.shown.tone.name}-news">{advice.shown.text}</p>
    <div class="buttons">
      if holding.held is not none {
        <HoldingButtons/>
      } else if trial.is_under_way {
        <button on.click={trial.call_back()}>"Call them back"</button>
        <button class="primary" disabled={trial.is_hurried} on.click={trial.hurry()}>
          <Icon name={icons.fast_forward}/>"Hurry"
        </button>
      } else {
        <button class.primary={not trial.is_won} on.click={trial.start()}>
          <Icon name={icons.footprints}/>"Send them over"
        </button>
      }
    </div>
  </div>
}

view HoldingButtons() {
  <button class="icon" aria-label="Move left" on.click={holding.nudge(-1)}>
    <Icon name={icons.arrow_left}/>
  </button>
  <button class="icon" aria-label="Move right" on.click={holding.nudge(1)}>
    <Icon name={icons.arrow_right}/>
  </button>
  <button on.click={holding.turn()}><Icon name={icons.rotate_cw}/>"Turn"</button>
  <button on.click={holding.put_back()}>"To the pile"</button>
  <button class="primary" disabled={holding.landing is none} on.click={holding.let_go()}>
    "Lay it"
  </button>
}
