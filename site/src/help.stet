// How to play.
import widgets/dialog
import widgets/shortcuts
import ./play/words { planner }
import ./rules/footsteps { highest_step, walker_weight }
import ./state/keys
import ./state/works

pub view Help(on.close) {
  <dialog.Dialog class="help" aria-label="How to play" on.close={on.close()}>
    <h2 tabindex="-1" autofocus>"How to play"</h2>
    <p>
      <b>"Build. "</b>
      "Drag slabs from the pile to anywhere between the flags, or click one and then its place. "
      "A right click turns the slab in your hand. A slab's number is its weight, and the dark "
      "ones make the best counterweights."
    </p>
    <p>
      <b>"Read the arrows. "</b>
      "There's no mortar, so stones can only push. Each arrow shows how hard one contact pushes, "
      "and where. It goes from green to amber to red as it nears the edge. If it would have to go "
      "further, the slab tips."
    </p>
    <p>
      <b>"Send them over. "</b>
      "Every marked footstep has to be on stone, and no more than {highest_step} above or below "
      "the last. The walker weighs {walker_weight}. The donkey follows, with "
      "{works.ford.site.hoof_weight} on its front hooves and as much again two steps behind."
    </p>
    <p>
      <b>"Carry on. "</b>
      "After a traveler falls, mend the stack and press Carry on, or C. They start three footsteps "
      "before the fall, or sooner if the stack would now stop them sooner."
    </p>
    <p>
      <b>"Read the marks. "</b>
      "A footstep's mark is white on stone, and pale blue in the water. It turns yellow once it has "
      "borne the walker, and green once the donkey has trodden there too. A red ! is a step that's "
      "too steep, and a red × is where the stone gave way."
    </p>
    <p>
      <b>"Match the {planner(works.ford)}. "</b>
      "Use no more slabs than the {planner(works.ford)} for three stars, or one more for two."
    </p>
    <p>
      <b>"Make a ford. "</b>
      "It starts as a copy of the one in view. Get both travelers over it yourself, and then you "
      "can share it with a friend."
    </p>
    <details>
      <summary>"Keys"</summary>
      <p>"Tab to a slab in the pile, or to its hollow, and press Enter to pick it up."</p>
      <shortcuts.Sheet commands={keys.all}/>
    </details>
    <button class="primary" on.click={on.close()}>"Back to the ford"</button>
  </dialog.Dialog>
}
