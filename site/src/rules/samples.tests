// Sites and layouts that the tests of the rules share.
import ./block { Block }
import ./crossing { Crossing }
import ./design { Bank, Cut, Design }
import ./layout { Layout }
import ./loading { Foot }
import ./site { Placement, Positive, Site, Slab }
import ./stack { Fall, Stack, bear }

pub fn slab(width: Positive, height: Positive, weight: Positive) -> Slab {
  Slab { width, height, weight }
}

pub fn at(slab: Int, left: Int, bottom: Int) -> Placement { Placement { slab, left, bottom } }

// The stream runs from 7 to 13, between level banks.
pub fn brook(take pile: List<Slab>) -> Site {
  near = Block { left: -9, right: 7, bottom: -9, top: 0 }
  far = Block { left: 13, right: 29, bottom: -9, top: 0 }
  Site { width: 20, ground: [near, far], pile }
}

// Its pile is a plank and a block.
pub const duck_ditch = Design {
  name: "Duck Ditch",
  footsteps: 12,
  near: Bank { length: 4, height: 0 },
  far: Bank { length: 4, height: 0 },
  rocks: [],
  slabs: [Cut { width: 6, height: 1, weight: 2 }, Cut { width: 2, height: 1, weight: 20 }],
  hoof_weight: 3,
}

// Two ways over Duck Ditch. In the first, neither slab would stand alone in its place.
pub const propped: List<Placement> = [at(1, 2, 1), at(0, 2, 0)]
pub const plank_alone: List<Placement> = [at(0, 3, 0)]

pub fn laid_out(take pile: List<Slab>, placements: [Placement]) -> Layout {
  Layout.of(brook(pile), placements) else panic("it doesn't fit")
}

// Says how far the travelers get.
pub fn outcome(layout: Layout) -> Text {
  var trip = Crossing(Stack(layout) catch _ { return "it doesn't stand" })
  while not trip.is_over() {
    step = trip.next_step()
    mishap = trip.step() else continue
    what = match mishap {
      :blocked(found) => "{found.name}"
      :fell(blame) => "slab {blame.part.first_slab().slab} falls"
    }

    return "{step.traveler.name} at {step.column}: {what}"
  }

  "over in {trip.held.size} steps"
}

// The crossing as it is when the travelers are over, or have been stopped.
pub fn walked(built: Stack) -> Crossing {
  var trip = Crossing(built)
  while not trip.is_over() {
    if trip.step() is not none { break }
  }

  trip
}

pub fn fall_of(layout: Layout, feet: [Foot]) -> Fall {
  _ = bear(layout, feet) catch fall { return fall }
  panic("it stood")
}

// Whether the slabs can be laid straight into place, standing after each. It tries every order.
pub fn has_an_order(site: Site, plan: [Placement]) -> Bool {
  plan.is_empty()
    or (Stack.rebuild(site, plan) is not none
      and plan.any(last => has_an_order(site, plan.filter(it => it != last))))
}
