// Whether the stack at a maker's ford outlasts a change to that ford.
import ../rules/site { Placement, Site }
import ../rules/stack { Stack }
import ./order { can_be_laid, laying_order }

// Why the laid slabs can't stay: they don't all fit and stand, or there's no order to lay them in.
pub type Snag = no_stack | no_order

// The slabs that are laid after a change, or else fails with a Snag. `sources` says where each slab
// of the new pile was in the old one, or has none for one that's new.
pub fn outlasting_slabs(
  laid: [Placement],
  from: Site,
  to: Site,
  sources: [Int?],
) -> List<Placement> {
  spec rest = renumbered(laid, sources)
  spec stands = Stack.rebuild(to, rest) is not none
  spec is_just_the_donkey = rest == laid and Site { ..from, hoof_weight: to.hoof_weight } == to
  claim succeeds == (stands and (is_just_the_donkey or laying_order(to, rest) is not none))
  claim if succeeds { result == rest }
  claim if fails snag { (snag == :no_stack) != stands }

  remaining = renumbered(laid, sources)
  if Stack.rebuild(to, remaining) is none { fail Snag.no_stack }

  // The donkey has no part in building, so a stack that was slid into place still can be.
  if remaining == laid and Site { ..to, hoof_weight: from.hoof_weight } == from { return remaining }
  if laying_order(to, remaining) is none { fail Snag.no_order }
  remaining
}

// The laid slabs that are still in the pile, by their new positions in it.
fn renumbered(laid: [Placement], sources: [Int?]) -> List<Placement> {
  claim every now in result {
    sources.get(now.slab) is some(some(slab)) and laid.has(Placement { ..now, slab })
  }

  claim every was in laid {
    if sources.find(was.slab) is some(slab) { result.has(Placement { ..was, slab }) }
  }

  laid.filter_map(was => sources.find(was.slab).map(slab => Placement { ..was, slab }))
}

// A change has left no stack that can't be built, unless the same one was there before, on the same
// ground and from the same pile.
pub spec fn is_no_harder_to_build(
  was: [Placement],
  from: Site,
  now: [Placement],
  to: Site,
) -> Bool {
  now.is_empty()
    or can_be_laid(to, now)
    or (now == was and (to.width, to.ground, to.pile) == (from.width, from.ground, from.pile))
}
