// The list of the player's own fords, and what can be done with them.
import icons { Icon }
import widgets/tabs
import ./route { Stars }
import ./rules/fords { Ford }
import ./state/making
import ./state/moves
import ./state/works

pub view YourFords() {
  <section class="yours" aria-label="Your fords">
    <b>"Your fords"</b>
    if works.your_fords.is_empty() { <p class="muted">"None yet."</p> } else { <YourTabs/> }
    <div class="buttons">
      if works.ford.origin is :made(_) {
        <button id="change" on.click={making.begin(is_change: true)}>"Change"</button>
      }
      if works.ford.origin != :village {
        <button on.click={making.ask_to_delete()}>"Delete"</button>
      }
      <button id="make" on.click={making.begin()}><Icon name={icons.plus}/>"Make a ford"</button>
    </div>
  </section>
}

view YourTabs() {
  <tabs.Tabs
    id="yours"
    aria-label="Your fords"
    items={works.your_fords}
    selected={works.ford}
    on.select={moves.visit(value)}
  >
    view label(ford) {
      <b>"{ford.name} "</b>
      if ford.is_untried() { <i>"untried"</i> } else { <Stars count={works.your_stars_at(ford)}/> }
    }
  </tabs.Tabs>
}
