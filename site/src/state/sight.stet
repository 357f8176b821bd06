// What there is to see just now.
import ../picture/masonry { Outline }
import ../picture/scene { Scene }
import ../play/arrows { arrows_of }
import ../play/stone { Stone, stones_of }
import ./holding

pub live doomed =
  stones_of(holding.proposal).filter(it => holding.standing.layout.placement_of(it.slab) is none)

live landing = stones_of(holding.proposal).filter(it => it.slab == holding.slab)

pub live current = Scene {
  stones: stones_of(holding.proposal).map(raised),
  arrows: arrows_of(holding.standing.layout, holding.standing.balance),
  outlines: @landing.map(it => Outline { stone: it, kind: :landing })
    + @doomed.map(it => Outline { stone: it, kind: :doomed }),
}

// The slab in hand hovers straight above the place where it would land.
fn raised(laid: Stone) -> Stone {
  var seen = laid
  if laid.slab == holding.slab and holding.held?.center is some(center) {
    seen.center.y = max(laid.center.y, center.y)
  }

  seen
}
