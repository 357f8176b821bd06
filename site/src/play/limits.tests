// Makers can ask more of the game than the village's fords do.
import ../rules/design { Bank, Cut, Design, Islet }
import ../rules/footsteps { Footstep, Traveler }
import ../rules/layout { Layout }
import ../rules/link { Parcel, Refusal, pack, unpack }
import ../rules/site { Placement }
import ../rules/stack { Stack }
import ./journey { Journey }
import ./wreck { Wreck }

data Drop { width: u8, height: u8, weight: u8, column: u8 }

fn design_from(numbers: [u8; 7], drops: [Drop]) -> Design {
  [span, near, water, near_height, far_height, hooves, rock] =
    numbers.map(it => Int(it)) else panic("there are seven")
  footsteps = 12 + span % 21
  gap = 1 + water % 8
  length = 2 + near % (footsteps - gap - 3)
  Design {
    name: "Ford",
    footsteps,
    near: Bank { length, height: near_height % 4 },
    far: Bank { length: footsteps - gap - length, height: far_height % 4 },
    rocks: if rock % 8 + 2 < gap {
      [Islet { footstep: length + 2 + rock % 8, width: 1 }]
    } else {
      []
    },
    // Most are thin, since a heap of those has the most contacts.
    slabs: drops.map(it => Cut {
      width: 1 + it.width % 9,
      height: max(1, Int(it.height % 8) - 4),
      weight: 1 + it.weight % 20,
    }),
    hoof_weight: 1 + hooves % 9,
  }
}

// Returns none if the slab topples anything.
fn dropped_on(built: Stack, slab: Int, drop: Drop) -> Stack? {
  above = Placement { slab, left: Int(drop.column) % built.layout.site.width, bottom: 9 }
  Stack(built.layout.moving(slab, built.layout.landing(above))) catch _ { return none }
}

test "a heap at any ford has a link just if the travelers get over it" (
  numbers: [u8; 7],
  drops: [Drop; 12],
) {
  design = design_from(numbers, drops)
  expect design.flaw() is none
  var built = Stack(Layout(design.site()))
  for slab, drop in drops {
    built = dropped_on(built, slab, drop) else continue
    parcel = Parcel { design: copy design, plan: built.layout.laid }
    var trip = Journey(built)
    trip.advance(1000.0)
    if trip.mishap is none {
      expect unpack(pack(parcel)) == parcel
    } else {
      expect pack(parcel) fails Refusal.no_crossing(_) | Refusal.no_plan
      if trip.blame() is some(it) { expect Wreck(it.fall).stones_now().size == parcel.plan.size }
      expect 0 <= trip.last_tried().column <= design.footsteps
    }
  }
}

test "wherever a walk is picked up on a heap, it ends as the whole walk does" (
  numbers: [u8; 7],
  drops: [Drop; 12],
  column: u8,
) {
  design = design_from(numbers, drops)
  var built = Stack(Layout(design.site()))
  for slab, drop in drops { built = dropped_on(built, slab, drop) else continue }
  var whole = Journey(built)
  whole.advance(1000.0)
  for traveler in Traveler.all {
    trouble = Footstep { traveler, column: Int(column) % design.footsteps }
    var resumed = Journey.leading_to(built, trouble)
    expect not resumed.has_ended()
    resumed.advance(1000.0)
    expect resumed.crossing == whole.crossing and resumed.mishap == whole.mishap
  }
}
