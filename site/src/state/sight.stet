// What there is to see just now.
import ../picture/masonry { Outline }
import ../picture/scene { Party, Scene }
import ../play/arrows { arrows_of }
import ../play/journey { waiting_place }
import ../play/path { legs_at, marks }
import ../play/stone { Stone, stones_of }
import ../rules/footsteps { Traveler, donkey_length }
import ./holding
import ./trial

pub live doomed =
  stones_of(holding.proposal).filter(it => holding.standing.layout.placement_of(it.slab) is none)

live landing = stones_of(holding.proposal).filter(it => it.slab == holding.slab)

pub live resting_arrows = arrows_of(holding.standing.layout, holding.standing.balance)
pub live marked = marks(holding.proposal, trial.journey)

pub live current = Scene {
  stones: stones_of(holding.proposal).map(raised),
  arrows: trial.journey?.arrows() else @resting_arrows,
  marks: @marked,
  party: party_on_foot(),
  outlines: @landing.map(it => Outline { stone: it, kind: :landing })
    + @doomed.map(it => Outline { stone: it, kind: :doomed }),
}

fn party_on_foot() -> Party {
  blocks = holding.proposal.blocks()
  Party {
    walker: legs_at(blocks, position(:walker)),
    donkey_front: legs_at(blocks, position(:donkey)),
    donkey_hind: legs_at(blocks, position(:donkey) - F64(donkey_length)),
    has_arms_up: trial.is_won,
  }
}

fn position(traveler: Traveler) -> F64 {
  trial.journey?.position(traveler) else waiting_place(traveler)
}

// The slab in hand hovers straight above the place where it would land.
fn raised(laid: Stone) -> Stone {
  var seen = laid
  if laid.slab == holding.slab and holding.held?.center is some(center) {
    seen.center.y = max(laid.center.y, center.y)
  }

  seen
}
