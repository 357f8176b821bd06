// Looks for an order in which a stack can be built with no sliding or propping.
import ../rules/site { Placement, Site }
import ../rules/stack { Stack }

spec fn stands_after_each(site: Site, order: [Placement], from: Size) -> Bool {
  every count in from + 1..=order.size {
    any built: Stack {
      built.layout.site == site and built.layout.laid == order[..count]
    }
  }
}

// From bare banks, these can be laid straight into place in some order, standing after each.
pub spec fn can_be_laid(site: Site, slabs: [Placement]) -> Bool {
  any order: List<Placement> {
    stands_after_each(site, order, 0) and every it: Placement { order.has(it) == slabs.has(it) }
  }
}

// An order in which the plan's other slabs can be laid straight into place, standing after each.
pub fn laying_order(site: Site, plan: [Placement], laid: [Placement] = []) -> List<Placement>? {
  claim if result is some(order) {
    stands_after_each(site, order, laid.size)
      and every it: Placement { order.has(it) == (plan.has(it) or laid.has(it)) }
  }

  var tried = Set<List<Placement>>()

  // Lower slabs are tried first, so that most can be dropped from above.
  rest = plan.filter(it => not laid.has(it)).sorted_by(it => it.bottom)
  finish(site, laid, rest, edit tried)
}

// Whether some slabs stand doesn't depend on their order, so each set of them is tried just once.
fn finish(
  site: Site,
  laid: [Placement],
  rest: [Placement],
  edit tried: Set<List<Placement>>,
) -> List<Placement>? {
  claim if result is some(order) {
    order.size >= laid.size
      and order[..laid.size] == laid
      and stands_after_each(site, order, laid.size)
      and every it: Placement { order.has(it) == (rest.has(it) or laid.has(it)) }
  }

  if rest.is_empty() { return laid }
  for next in rest {
    (more, fewer) = (laid + [next], rest.filter(it => it != next))
    if not tried.add(fewer) or Stack.rebuild(copy site, more) is none { continue }
    if finish(site, more, fewer, edit tried) is some(order) { return order }
  }

  none
}
