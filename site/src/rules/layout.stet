// Which slabs lie where. A layout says nothing about whether they'd stay there.
import ./block { Block }
import ./site { Placement, Site, ceiling, lowest_ground }

pub type Layout { pub readonly site: Site, pub readonly laid: List<Placement> }
  claim every placement in @laid { @site.admits(placement) }
  claim every i in 0..@laid.size {
    every j in 0..i { @site.are_apart(@laid[j], @laid[i]) }
  }
  // Each slab is used at most once.
  claim every i in 0..@laid.size {
    every j in 0..i { @laid[j].slab != @laid[i].slab }
  }
  // No slab is in the ground, outside the flags or above the ceiling.
  claim every placement in @laid { is_in_open_air(@site, placement) }
  // No square of the grid has two slabs in it.
  claim every i in 0..@laid.size {
    every j in 0..i { share_no_square(@site, @laid[j], @laid[i]) }
  }

// These go square by square, and call none of the checks that the code makes, so a slip in one of
// those can't hide here too.
spec fn fills(site: Site, placement: Placement, column: Int, row: Int) -> Bool {
  slab = site.pile.get(placement.slab) else return false
  (across, up) = (column - placement.left, row - placement.bottom)
  if placement.is_turned {
    0 <= across < slab.height and 0 <= up < slab.width
  } else {
    0 <= across < slab.width and 0 <= up < slab.height
  }
}

spec fn is_ground(site: Site, column: Int, row: Int) -> Bool {
  any rock in site.ground {
    rock.left <= column < rock.right and rock.bottom <= row < rock.top
  }
}

spec fn is_in_open_air(site: Site, placement: Placement) -> Bool {
  every column: Int {
    every row: Int {
      if fills(site, placement, column, row) {
        0 <= column < site.width and 0 <= row < 8 and not is_ground(site, column, row)
      }
    }
  }
}

spec fn share_no_square(site: Site, one: Placement, other: Placement) -> Bool {
  every column: Int {
    every row: Int {
      not (fills(site, one, column, row) and fills(site, other, column, row))
    }
  }
}

// A slab from the pile is never refused a place whose squares are all free.
pub proof fn free_squares_are_room(layout: Layout, placement: Placement) {
  require every rock in layout.site.ground { rock.left < rock.right and rock.bottom < rock.top }
  require 0 <= placement.slab < layout.site.pile.size, is_in_open_air(layout.site, placement)
  require every other in layout.laid {
    other.slab != placement.slab and share_no_square(layout.site, other, placement)
  }

  claim layout.has_room_for(placement)

  // Each refusal would have a square to show for it: at the slab's corner, past an edge of the
  // site, or at the corner of an overlap.
  (site, left, bottom) = (layout.site, placement.left, placement.bottom)
  prove fills(site, placement, left, bottom)
  prove not fills(site, placement, site.width, bottom) and not fills(site, placement, left, 8)
  prove every rock in site.ground { not rock.overlaps(site.block_of(placement)) } by {
    (column, row) = (max(left, rock.left), max(bottom, rock.bottom))
    prove not (fills(site, placement, column, row) and is_ground(site, column, row))
  }

  prove every other in layout.laid { site.are_apart(other, placement) } by {
    (column, row) = (max(left, other.left), max(bottom, other.bottom))
    prove not (fills(site, other, column, row) and fills(site, placement, column, row))
  }
}

pub fn Layout.new(take site: Site) -> Layout {
  claim result.site == site and result.laid.is_empty()

  Layout { site, laid: [] }
}

// Returns none unless all of these fit.
pub fn Layout.of(take site: Site, placements: [Placement]) -> Layout? {
  claim if result is some(made) { made.site == site and made.laid == placements }
  claim every other: Layout {
    if other.site == site and other.laid == placements { result is not none }
  }

  var layout = Layout(site)
  for placement in placements { layout = try layout.adding(placement) }
  layout
}

pub fn Layout.placement_of(self, slab: Int) -> Placement? {
  @laid.first_where(placement => placement.slab == slab)
}

// It's the blocks that are compared, since turning a square slab changes nothing.
pub fn Layout.lies_at(self, wanted: Placement) -> Bool {
  @placement_of(wanted.slab).map(it => @site.block_of(it)) == @site.block_of(wanted)
}

pub fn Layout.has_room_for(self, placement: Placement) -> Bool {
  @site.admits(placement) and @laid.all(other => @site.are_apart(other, placement))
}

// Returns none if the slab is already laid, or doesn't fit there.
pub fn Layout.adding(take self, placement: Placement) -> Layout? {
  claim (result is not none) == @has_room_for(placement)
  claim if result is some(next) { next.site == @site and next.laid == @laid + [placement] }

  if not @has_room_for(placement) { return none }
  Layout { site: @site, laid: @laid + [placement] }
}

pub fn Layout.without(take self, slab: Int) -> Layout {
  claim result.site == @site
  claim every placement in result.laid { placement.slab != slab and @laid.has(placement) }
  claim every placement in @laid { placement.slab == slab or result.laid.has(placement) }

  index = @laid.find_where(placement => placement.slab == slab) else return self
  var laid = @laid
  _ = laid.remove(index)
  Layout { site: @site, laid }
}

// The slab is lifted if it's laid, and then laid at `to`, which must have room, or left on the
// pile.
pub fn Layout.moving(take self, slab: Int, to: Placement?) -> Layout {
  claim result.site == @site
  claim every placement: Placement {
    result.laid.has(placement)
      == (to == placement or (placement.slab != slab and @laid.has(placement)))
  }

  rest = @without(slab)
  rest.adding(to else return rest) else panic("a landing has room")
}

// Whether the same slabs lie in the same places, in whatever order they were laid.
pub fn Layout.is_same_as(self, other: Layout) -> Bool {
  claim result
    == (@site == other.site and every it: Placement { @laid.has(it) == other.laid.has(it) })

  @site == other.site
    and @laid.all(it => other.laid.has(it))
    and other.laid.all(it => @laid.has(it))
}

// The same slabs, as if they had been laid from the bottom up, and from left to right.
pub fn Layout.sorted(self) -> Layout {
  claim result.is_same_as(self) and result.laid.strictly_sorted(comes_before)

  Layout.of(@site, @laid.sorted_by(it => (it.bottom, it.left))) else panic("they fit in any order")
}

spec fn comes_before(one: Placement, other: Placement) -> Bool {
  one.bottom < other.bottom or (one.bottom == other.bottom and one.left < other.left)
}

pub proof fn sorting_forgets_the_order(one: Layout, other: Layout) {
  require one.is_same_as(other)
  claim if one.sorted() returns first and other.sorted() returns second { first == second }

  if one.sorted() returns first and other.sorted() returns second {
    same_members_sorted(first.laid, second.laid, comes_before)
  }
}

// The slabs in the order that they were laid, and then the ground.
pub fn Layout.blocks(self) -> List<Block> {
  claim result.size == @laid.size + @site.ground.size and result[@laid.size..] == @site.ground

  // The blocks that are judged are just the squares that the slabs fill.
  claim every index, placement in @laid {
    every column: Int {
      every row: Int {
        Block { left, right, bottom, top } = result[index]
        fills(@site, placement, column, row) == (left <= column < right and bottom <= row < top)
      }
    }
  }

  @laid.map(placement => @site.block_of(placement)) + @site.ground
}

// Where a slab that's held at `held` comes to rest. It's kept within the site, lifted clear of
// whatever it runs into, and then lowered until it meets something or reaches the water.
pub fn Layout.landing(self, held: Placement) -> Placement? {
  require @site.has_slab(held.slab)
  claim if result is some(place) {
    @has_room_for(place) and place.slab == held.slab and place.is_turned == held.is_turned
  }

  shape = @site.block_of(held)
  left = max(0, min(held.left, @site.width - shape.width()))
  bottom = max(lowest_ground, min(held.bottom, ceiling - shape.height()))
  var place = Placement { ..held, left, bottom }
  while not @has_room_for(place) {
    if place.bottom >= ceiling { return none }
    place.bottom += 1
  }

  while @has_room_for(Placement { ..place, bottom: place.bottom - 1 }) { place.bottom -= 1 }
  place
}
