// The list of the player's own fords, and what can be done with them.
import browser
import icons { Icon }
import widgets/dialog
import widgets/tabs
import ./route { Stars }
import ./state/making
import ./state/moves
import ./state/saves
import ./state/sharing { Offer }
import ./state/works

pub view YourFords() {
  <section class="yours" aria-label="Your fords">
    <b>"Your fords"</b>
    if saves.your_fords.is_empty() { <p class="muted">"None yet."</p> } else { <YourTabs/> }
    <div class="buttons">
      if works.ford.origin != :village and not works.ford.is_untried() {
        <button on.click={sharing.share()}>"Share"</button>
      }
      if works.ford.origin is :made(_) {
        <button id="change" on.click={making.begin(is_change: true)}>"Change"</button>
      }
      if works.ford.origin != :village {
        <button on.click={making.ask_to_delete()}>"Delete"</button>
      }
      <button id="make" on.click={making.begin()}><Icon name={icons.plus}/>"Make a ford"</button>
    </div>
  </section>
  if sharing.offer is some(offer) { <Link offer={offer}/> }
}

view YourTabs() {
  // The list scrolls, and a new ford is at its far end.
  task show_selected {
    restart on works.ford.id()

    Window.scroll_into_view("your-{works.ford.id()}")
  }

  <tabs.Tabs
    id="yours"
    aria-label="Your fords"
    items={saves.your_fords}
    selected={works.ford}
    on.select={moves.visit(value)}
  >
    view label(ford) {
      <span id="your-{ford.id()}">
        <b>"{ford.name} "</b>
        if ford.is_untried() {
          <i>"untried"</i>
        } else {
          <Stars count={saves.at(ford).stars()}/>
        }
      </span>
    }
  </tabs.Tabs>
}

view Link(offer: Offer) {
  <dialog.Dialog class="help share" aria-label="Share this ford" on.close={sharing.close()}>
    <h2>{offer.ford.name}</h2>
    <p>"Send this link to a friend. It holds the ford and its plan."</p>
    <input readonly aria-label="Link" value={offer.address} on.mount={element.select()}/>
    <p role="status">
      if offer.is_copied { "It's been copied." } else { "Copy it from here." }
    </p>
    <button class="primary" on.click={sharing.close()}>"Back to the ford"</button>
  </dialog.Dialog>
}
