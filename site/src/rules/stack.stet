// A layout that has been judged, and either stands or falls.
import ./layout { Layout }
import ./loading { Foot, loaded }
import ./site { Placement, Site }
import ./solver { judge, moving_slabs }
import ./statics { Balance, Collapse, is_balance, is_collapse }

// Whatever the player has built is kept as one of these, so it always has pushes that hold it up.
pub type Stack { pub readonly layout: Layout, pub readonly balance: Balance }
  claim is_balance(loaded(@layout, []), @balance)

pub type Fall {
  pub readonly layout: Layout,
  pub readonly feet: List<Foot>,
  pub readonly collapse: Collapse,
}
  claim is_collapse(loaded(@layout, @feet), @collapse)

// Fails with a Fall if the layout can't bear its own weight.
pub fn Stack.new(take layout: Layout) -> Stack {
  claim if succeeds { result.layout == layout }

  Stack { balance: bear(layout, []), layout }
}

pub fn Stack.bare(take site: Site) -> Stack {
  Stack(Layout(site)) catch _ { panic("there's nothing to fall") }
}

// Returns none unless all of these fit, and stand together.
pub fn Stack.rebuild(take site: Site, placements: [Placement]) -> Stack? {
  var layout = Layout(site)
  for placement in placements { layout = try layout.adding(placement) }
  Stack(layout) catch _ { return none }
}

// Returns the pushes that hold up both the layout and these feet, or fails with a Fall.
pub fn bear(layout: Layout, feet: [Foot]) -> Balance {
  claim if succeeds { is_balance(loaded(layout, feet), result) }
  claim fails == (judge(loaded(layout, feet)) is :falls(_))

  match judge(loaded(layout, feet)) {
    :stands(balance) => balance
    :falls(collapse) => fail Fall { layout, feet, collapse }
  }
}

// The first slab to lose its support is the lowest one that moves. The rest go because it does.
pub fn Fall.first_slab(self) -> Placement {
  moving = moving_slabs(@collapse).map(index => @layout.laid[index])
  moving.min_by(placement => placement.bottom) else panic("a collapse moves something")
}

// What's left once the slabs that move have gone, and any that they were holding in place.
pub fn Fall.survivors(self) -> Stack {
  var rest = @layout
  for index in moving_slabs(@collapse) { rest = rest.without(@layout.laid[index].slab) }
  Stack(rest) catch next { next.survivors() }
}
