// The line under the picture that says what's going on, and the buttons beside it.
import icons { Icon }
import ./state/holding
import ./state/news { News }
import ./state/sight
import ./state/works

live shown = news.latest else advice()

fn advice() -> News {
  held =
    holding.held else return plain("Drag a slab from the pile to a bank. Its number is its weight.")
  if held.center is not none and holding.landing is none {
    return News { text: "There's no room for it here, this way up.", tone: :bad }
  }

  if sight.doomed.is_empty() { return plain("{held_place()}: everything would stand.") }
  News {
    text: "{held_place()}: {sight.doomed.size.with_noun("slab", "slabs")} would fall.",
    tone: :bad,
  }
}

fn held_place() -> Text {
  block = works.ford.site.block_of(holding.landing else return "Back on the pile")
  if block.width() == 1 { return "At footstep {block.right}" }
  "At footsteps {block.left + 1} to {block.right}"
}

fn plain(text: Str) -> News { News { text, tone: :plain } }

pub view Toolbar() {
  <div class="toolbar">
    <p role="status" class="news {@shown.tone.name}-news">{@shown.text}</p>
    <div class="buttons">
      if holding.held is not none { <HoldingButtons/> }
    </div>
  </div>
}

view HoldingButtons() {
  <button class="icon" aria-label="Move left" on.click={holding.nudge(-1)}>
    <Icon name={icons.arrow_left}/>
  </button>
  <button class="icon" aria-label="Move right" on.click={holding.nudge(1)}>
    <Icon name={icons.arrow_right}/>
  </button>
  <button on.click={holding.turn()}><Icon name={icons.rotate_cw}/>"Turn"</button>
  <button on.click={holding.put_back()}>"To the pile"</button>
  <button class="primary" disabled={holding.landing is none} on.click={holding.let_go()}>
    "Lay it"
  </button>
}
