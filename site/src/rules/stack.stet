// A layout that has been judged, and either stands or falls.
import ./checks { speed_at }
import ./layout { Layout }
import ./loading { Foot, footfall, loaded, underfoot }
import ./site { Placement, Site }
import ./solver { judge, moving_slabs }
import ./statics {
  Balance, Collapse, Motion, dips, is_balance, is_collapse, is_minimal, moves, grain, rise,
}
import ./virtual_work { needed_slab_dips, nothing_holds_a_collapse }

// Whatever the player has built is kept as one of these, so it always has pushes that hold it up.
pub type Stack { pub readonly layout: Layout, pub readonly balance: Balance }
  claim is_balance(loaded(@layout, []), @balance)

pub type Fall {
  pub readonly layout: Layout,
  pub readonly feet: List<Foot>,
  pub readonly collapse: Collapse,
}
  claim is_collapse(loaded(@layout, @feet), @collapse)
  claim is_minimal(loaded(@layout, @feet), @collapse)
  claim @collapse.motions.size == @layout.laid.size

// Fails with a Fall if the layout can't bear its own weight.
pub fn Stack.new(take layout: Layout) -> Stack {
  claim if succeeds { result.layout == layout }
  claim if fails fall { fall.layout == layout and fall.feet.is_empty() }

  Stack { balance: bear(layout, []), layout }
}

// Returns none unless all of these fit, and stand together.
pub fn Stack.rebuild(take site: Site, placements: [Placement]) -> Stack? {
  claim if result is some(built) {
    built.layout.site == site and built.layout.laid == placements
  }

  // No stack that has stood here is refused.
  claim every kept: Stack {
    if kept.layout.site == site and kept.layout.laid == placements { result is not none }
  }

  Stack(try Layout.of(site, placements)) catch fall {
    prove every kept: Stack { kept.layout != fall.layout } by {
      if loaded(fall.layout, fall.feet) returns structure {
        nothing_holds_a_collapse(structure, fall.collapse, kept.balance)
      }
    }

    return none
  }
}

// Returns the pushes that hold up both the layout and these feet, or fails with a Fall.
pub fn bear(layout: Layout, feet: [Foot]) -> Balance {
  claim if succeeds { is_balance(loaded(layout, feet), result) }
  claim if fails fall { fall.layout == layout and fall.feet == feet }
  claim fails == (judge(loaded(layout, feet)) is :falls(_))

  match judge(loaded(layout, feet)) {
    :stands(balance) => balance
    :falls(collapse) => fail Fall { layout, feet, collapse }
  }
}

// The first slab to lose its support is the lowest one that moves. The rest go because it does.
pub fn Fall.first_slab(self) -> Placement {
  claim @layout.laid.has(result)
  claim every index, placement in @layout.laid {
    if moves(@collapse.motions, index) {
      result.bottom <= placement.bottom
    } else {
      result != placement
    }
  }

  moving = moving_slabs(@collapse).map(index => @layout.laid[index])
  moving.min_by(placement => placement.bottom) else panic("a collapse moves something")
}

// The slab that's named does lose its support: it goes down, though nothing that's under it moves.
pub proof fn first_slab_tips(fall: Fall, index: Size) {
  require every foot in fall.feet { foot.weight >= 0 }
  require fall.layout.laid.get(index) == fall.first_slab()
  claim if loaded(fall.layout, fall.feet) returns structure {
    dips(fall.collapse.motions[index], structure.blocks[index])
  }

  if loaded(fall.layout, fall.feet) returns structure {
    needed_slab_dips(structure, fall.collapse, index)
  }
}

// A foot is in this column, and the stone goes down under it.
pub spec fn gives_way_at(fall: Fall, column: Int) -> Bool {
  any foot in fall.feet {
    foot.column == column
      and underfoot(fall.layout.blocks(), foot.column) is some(block)
      and rise(fall.collapse.motions, block, grain * column + grain / 2) < 0
  }
}

// The foremost of the feet that the stone goes down under.
pub fn Fall.sinking_foot(self) -> Foot? {
  claim if result is some(foot) { gives_way_at(self, foot.column) }
  claim every column: Int {
    if gives_way_at(self, column) { result is some(foot) and column <= foot.column }
  }

  blocks = @layout.blocks()
  sinking = @feet.filter(foot => {
    footfall(blocks, foot) is some(load) and speed_at(@collapse.motions, load.block, load.x) < 0
  })

  sinking.max_by(foot => foot.column)
}

// What's left once the slabs that move have gone, and any others that can't stand without them or
// under a foot of their own.
pub fn Fall.survivors(self) -> Stack {
  // No slab is added or shifted, and none that moves is left.
  claim result.layout.site == @layout.site
  claim every placement in result.layout.laid { @layout.laid.has(placement) }
  claim every index, placement in @layout.laid {
    if moves(@collapse.motions, index) { not result.layout.laid.has(placement) }
  }

  // All the others are left, unless they have a fall of their own.
  claim if @settle() returns rest { result.layout == rest.layout }
  claim if @settle() fails next { result.layout == next.survivors().layout }

  @settle() catch next { next.survivors() }
}

// The fall of the slabs that don't move in this one, if they have one.
pub fn Fall.sequel(self) -> Fall? {
  _ = @settle() catch next { return next }
  none
}

// This fall, and then each that follows it.
pub fn Fall.parts(self) -> List<Fall> {
  claim result.size >= 1 and result[0] == self
  claim every index, part in result { part.sequel() == result.get(index + 1) }

  next = @sequel() else return [self]
  [self] + next.parts()
}

// The slabs that don't move have to bear any foot that's still on them, and then stand alone. This
// fails with their Fall if they can't.
fn Fall.settle(self) -> Stack {
  claim if succeeds { result.layout == @unmoved() }
  claim if succeeds and not @firm_feet().is_empty() { bear(@unmoved(), @firm_feet()) succeeds }
  claim if fails next {
    next.layout == @unmoved() and (next.feet == @firm_feet() or next.feet.is_empty())
  }

  (rest, feet) = (@unmoved(), @firm_feet())
  if not feet.is_empty() { _ = bear(rest, feet) }
  Stack(rest)
}

fn Fall.unmoved(self) -> Layout {
  claim result.site == @layout.site
  claim every placement in result.laid { @layout.laid.has(placement) }
  claim every index, placement in @layout.laid {
    result.laid.has(placement) != moves(@collapse.motions, index)
  }

  var rest = @layout
  for index, placement in @layout.laid {
    if @collapse.motions[index] != Motion {} { rest = rest.without(placement.slab) }
  }

  rest
}

// The feet that are on a slab that doesn't move.
fn Fall.firm_feet(self) -> List<Foot> {
  claim result == @feet.filter(foot => {
    underfoot(@layout.blocks(), foot.column) is some(index)
      and index < @layout.laid.size
      and not moves(@collapse.motions, index)
  })

  blocks = @layout.blocks()
  @feet.filter(foot => {
    underfoot(blocks, foot.column) is some(index) and @collapse.motions.get(index) == Motion {}
  })
}
