// The line under the picture that says what's going on, and the buttons beside it.
import icons { Icon }
import ./state/advice
import ./state/holding
import ./state/moves
import ./state/setback
import ./state/trial
import ./state/works

pub view Toolbar() {
  <div class="toolbar" class.after-fall={setback.latest is not none}>
    <p role="status" class="news {advice.shown.tone.name}-news">{advice.shown.text}</p>
    <div class="buttons">
      if holding.held is not none {
        <HoldingButtons/>
      } else if trial.is_under_way {
        <CrossingButtons/>
      } else {
        <BuildingButtons/>
      }
    </div>
  </div>
}

view BuildingButtons() {
  <IconButton label="Undo" disabled={not works.can_undo} on.click={moves.undo()}>
    <Icon name={icons.undo_2}/>
  </IconButton>
  <IconButton label="Redo" disabled={not works.can_redo} on.click={moves.redo()}>
    <Icon name={icons.redo_2}/>
  </IconButton>
  <IconButton label="Start over" on.click={moves.start_over()}>
    <Icon name={icons.eraser}/>
  </IconButton>
  <button on.click={moves.ask_for_hint()}><Icon name={icons.lightbulb}/>"Hint"</button>
  <div class="buttons sending">
    if moves.can_carry_on {
      <button on.click={moves.carry_on()}><Icon name={icons.step_forward}/>"Carry on"</button>
    }
    <button class.primary={not trial.is_won} on.click={moves.send_over()}>
      <Icon name={icons.footprints}/>"Send them over"
    </button>
  </div>
}

view CrossingButtons() {
  <button on.click={trial.call_back()}>"Call them back"</button>
  <button class="primary" disabled={trial.is_hurried} on.click={trial.hurry()}>
    <Icon name={icons.fast_forward}/>"Hurry"
  </button>
}

view HoldingButtons() {
  <IconButton label="Move left" on.click={holding.nudge(:left)}>
    <Icon name={icons.arrow_left}/>
  </IconButton>
  <IconButton label="Move right" on.click={holding.nudge(:right)}>
    <Icon name={icons.arrow_right}/>
  </IconButton>
  <button data-tip="Or right-click" data-tip-keys="R" on.click={holding.turn()}>
    <Icon name={icons.rotate_cw}/>"Turn"
  </button>
  <button on.click={holding.put_back()}>"To the pile"</button>
  <button class="primary" disabled={holding.landing is none} on.click={holding.let_go()}>
    "Lay it"
  </button>
}

pub view IconButton(label: Str, children: view(), ...button) {
  <button class="icon" aria-label={label} data-tip={label} ...>children()</button>
}
