// How the generated tests drop slabs into heaps.
import ./design { Bank, Cut, Design, Rock }
import ./layout { Layout }
import ./site { Placement, Site, ceiling }
import ./stack { Stack }
import ./village

pub type FordIndex = Int where 0 <= it < 8

test "any of the village's fords can be drawn" {
  expect FordIndex.of(village.fords.size - 1) is not none
    and FordIndex.of(village.fords.size) is none
}

// A slab that's held over all that can be built.
pub fn from_above(slab: Int, left: Int, is_turned: Bool = false) -> Placement {
  Placement { slab, left, bottom: ceiling + 1, is_turned }
}

// The first slab of the pile over the first of these columns, and so on.
pub fn over_columns(columns: [Int]) -> List<Placement> {
  List.filled_by(columns.size, slab => from_above(slab, columns[slab]))
}

// Lets go of a slab where it's held. If it has nowhere to land, it's left on the pile.
pub fn dropped(heap: Layout, held: Placement) -> Layout {
  heap.moving(held.slab, heap.without(held.slab).landing(held))
}

// The heap at the start and after each drop, whether it would stand or not.
pub fn heaps(start: Layout, drops: [Placement]) -> List<Layout> {
  var all: List<Layout> = [start]
  for held in drops { all.push(dropped(all[all.size - 1], held)) }
  all
}

// The same from bare banks, but a drop that topples anything is taken back.
pub fn stacks(site: Site, drops: [Placement]) -> List<Stack> {
  var all: List<Stack> = [Stack(Layout(site)) catch _ { panic("bare banks stand") }]
  for held in drops {
    next = Stack(dropped(all[all.size - 1].layout, held)) catch _ { continue }
    all.push(next)
  }

  all
}

pub fn last_stack(site: Site, drops: [Placement]) -> Stack {
  stacks(site, drops).last() else panic("there are always the bare banks")
}

// A slab of a maker's pile, and where it's dropped.
pub data Drop { width: u8, height: u8, weight: u8, column: u8 }

// Any ford that's within the limits. Makers can ask more of the game than the village's fords do.
pub fn design_from(numbers: [u8; 7], drops: [Drop]) -> Design {
  [span, near, water, near_height, far_height, hooves, rock] =
    numbers.map(it => Int(it)) else panic("there are seven")
  footsteps = 12 + span % 21
  gap = 1 + water % 8
  length = 2 + near % (footsteps - gap - 3)
  Design {
    name: "Ford",
    footsteps,
    near: Bank { length, height: near_height % 4 },
    far: Bank { length: footsteps - gap - length, height: far_height % 4 },
    rocks: if rock % 8 + 2 < gap {
      [Rock { footstep: length + 2 + rock % 8, width: 1 }]
    } else {
      []
    },
    // Most are thin, since a heap of those has the most contacts.
    slabs: drops.map(it => Cut {
      width: 1 + it.width % 9,
      height: max(1, Int(it.height % 8) - 4),
      weight: 1 + it.weight % 20,
    }),
    hoof_weight: 1 + hooves % 9,
  }
}

pub fn held_over(design: Design, drops: [Drop]) -> List<Placement> {
  over_columns(drops.map(it => Int(it.column) % design.footsteps))
}
