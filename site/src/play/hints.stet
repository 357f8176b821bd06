// Hints. The mason's plan is in the order that she'd lay it, but a maker's is just a stack, so an
// order has to be found for it, and there may be none.
import ../rules/ford { Ford }
import ../rules/layout { Layout }
import ../rules/site { Placement }
import ../rules/stack { Stack }
import ./order { laying_order }

// A stray is a laid slab that the plan doesn't have where it lies.
pub type Hint =
  | no_plan
  | lay(Placement)
  | put_back(stray: Placement)
  | start_over
  | all_in_place
  | whole_plan

pub fn hint_for(ford: Ford, built: Layout) -> Hint {
  claim (result == :no_plan) == ford.plan.is_empty()

  // A move that's hinted has room, and topples nothing.
  claim if result is :lay(place) {
    built.without(place.slab).has_room_for(place) and stands(built.moving(place.slab, place))
  }

  claim if result is :put_back(stray) {
    built.laid.has(stray) and stands(built.without(stray.slab))
  }

  // The mason's plan is only called finished if nothing else is laid.
  claim if result == :all_in_place and ford.origin == :village {
    (every wanted in ford.plan { built.lies_at(wanted) }) and every it in built.laid {
      any wanted in ford.plan { wanted.slab == it.slab }
    }
  }

  if ford.is_untried() { return :no_plan }
  order = if ford.origin == :village {
    ford.plan
  } else {
    makers_order(ford, built) else return :whole_plan
  }

  strays = built.laid.filter(it => {
    not order.any(wanted => wanted.slab == it.slab and built.lies_at(wanted))
  })

  place = order.first_where(wanted => not built.lies_at(wanted)) else {
    return if strays.is_empty() { :all_in_place } else { clearing(built, strays) }
  }

  has_room = built.without(place.slab).has_room_for(place)
  if has_room and would_stand(built.moving(place.slab, place)) { return :lay(place) }
  clearing(built, strays)
}

// Of the strays that can go without a fall, this takes the highest, and then the leftmost.
fn clearing(built: Layout, strays: [Placement]) -> Hint {
  loose = strays.filter(it => would_stand((copy built).without(it.slab)))
  first = loose.min_by(it => (-built.site.block_of(it).top, it.left)) else return :start_over
  :put_back(first)
}

fn would_stand(take layout: Layout) -> Bool {
  _ = Stack(layout) catch _ { return false }
  true
}

spec fn stands(layout: Layout) -> Bool {
  any built: Stack { built.layout == layout }
}

pub fn Hint.outlined(self, ford: Ford) -> List<Placement> {
  match self {
    :lay(place) | :put_back(place) => [place]
    :whole_plan => ford.plan
    :no_plan | :start_over | :all_in_place => []
  }
}

// The player may have begun the plan in another order. If that can be finished, it's followed.
fn makers_order(ford: Ford, built: Layout) -> List<Placement>? {
  plan = with_twins_swapped(ford.plan, built)
  order = try laying_order(ford.site, plan)
  laying_order(ford.site, plan, laid: order.filter(wanted => built.lies_at(wanted))) else order
}

// A maker's pile may have slabs that are just alike. Whichever of them lies in a place will do.
fn with_twins_swapped(take plan: List<Placement>, built: Layout) -> List<Placement> {
  site = built.site
  for laid in built.laid {
    wanted = plan.first_where(it => site.block_of(it) == site.block_of(laid))?.slab else continue
    if site.pile[wanted].weight != site.pile[laid.slab].weight { continue }
    is_crosswise = site.pile[wanted].width != site.pile[laid.slab].width
    for edit it in plan {
      if it.slab != wanted and it.slab != laid.slab { continue }
      it.slab = if it.slab == wanted { laid.slab } else { wanted }
      it.is_turned = it.is_turned != is_crosswise
    }
  }

  plan
}
