// The village's pile of slabs. One that's laid leaves a hollow, by which it can be picked up again.
import ./play/stone { material_of }
import ./play/words { slab_name }
import ./rules/site { Slab }
import ./state/hinting
import ./state/holding
import ./state/pointing
import ./state/works

pub view Pile() {
  <div
    class="pile"
    role="group"
    aria-label="The pile"
    style.--columns={works.ford.site.pile.sum(slab => slab.width + 1)}
  >
    for index, slab in works.ford.site.pile key index { <PileSlab index={index} slab={slab}/> }
  </div>
}

view PileSlab(index: Int, slab: Slab) {
  live is_laid = works.built.layout.placement_of(index) is not none
  live is_held = holding.slab == index
  live material = material_of(slab)

  // A click that no pointer made is from the keyboard, or from a screen reader.
  fn choose(event: PointerEvent) {
    if event.click_count > 0 { return }
    if @is_held { holding.let_go() } else { pointing.pick_up(index) }
  }

  <button
    class="plain slab"
    class.laid={@is_laid}
    class.hinted={hinting.outlined.any(place => place.slab == index)}
    aria-label="{slab_name(slab)}{if @is_laid { ", laid" } else { "" }}"
    aria-pressed={@is_held}
    style.--across={slab.width}
    style.--up={slab.height}
    style.--face={@material.face}
    style.--edge={@material.edge}
    style.--number={@material.ink}
    on.click={choose(event)}
    on.pointerdown={pointing.press_pile(event, index)}
    on.pointermove={pointing.drag(event)}
    on.pointerup={pointing.release(event)}
    on.pointercancel={pointing.interrupt(event)}
    on.contextmenu.prevent={if not event.touch { holding.turn() }}
  >
    "{slab.weight}"
  </button>
}

// A slab that's only to be looked at.
pub view SlabSample(slab: Slab) {
  live material = material_of(slab)

  <span
    class="slab"
    role="img"
    aria-label={slab_name(slab)}
    style.--across={slab.width}
    style.--up={slab.height}
    style.--face={@material.face}
    style.--edge={@material.edge}
    style.--number={@material.ink}
  >
    "{slab.weight}"
  </span>
}
