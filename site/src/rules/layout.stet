// Which slabs lie where. A layout says nothing about whether they'd stay there.
import ./block { Block }
import ./site { Placement, Site, ceiling, lowest_ground }

pub type Layout { pub readonly site: Site, pub readonly laid: List<Placement> }
  claim every placement in @laid { @site.admits(placement) }
  claim every i in 0..@laid.size {
    every j in 0..i { @site.are_apart(@laid[j], @laid[i]) }
  }
  // Each slab is used at most once.
  claim every i in 0..@laid.size {
    every j in 0..i { @laid[j].slab != @laid[i].slab }
  }

pub fn Layout.new(take site: Site) -> Layout {
  claim result.site == site and result.laid.is_empty()

  Layout { site, laid: [] }
}

pub fn Layout.placement_of(self, slab: Int) -> Placement? {
  @laid.first_where(placement => placement.slab == slab)
}

pub fn Layout.has_room_for(self, placement: Placement) -> Bool {
  @site.admits(placement) and @laid.all(other => @site.are_apart(other, placement))
}

// Returns none if the slab is already laid, or doesn't fit there.
pub fn Layout.adding(take self, placement: Placement) -> Layout? {
  claim (result is not none) == @has_room_for(placement)
  claim if result is some(next) { next.site == @site and next.laid == @laid + [placement] }

  if not @has_room_for(placement) { return none }
  Layout { site: @site, laid: @laid + [placement] }
}

pub fn Layout.without(take self, slab: Int) -> Layout {
  claim result.site == @site
  claim every placement in result.laid { placement.slab != slab and @laid.has(placement) }
  claim every placement in @laid { placement.slab == slab or result.laid.has(placement) }

  index = @laid.find_where(placement => placement.slab == slab) else return self
  var laid = @laid
  _ = laid.remove(index)
  Layout { site: @site, laid }
}

// The slabs in the order that they were laid, and then the ground.
pub fn Layout.blocks(self) -> List<Block> {
  @laid.map(placement => @site.block_of(placement)) + @site.ground
}

// Where a slab that's held at `held` comes to rest. It's kept within the site, lifted clear of
// whatever it runs into, and then lowered until it meets something or reaches the water.
pub fn Layout.landing(self, held: Placement) -> Placement? {
  require @site.has_slab(held.slab)
  claim if result is some(place) {
    @has_room_for(place) and place.slab == held.slab and place.is_turned == held.is_turned
  }

  shape = @site.block_of(held)
  left = max(0, min(held.left, @site.width - shape.width()))
  bottom = max(lowest_ground, min(held.bottom, ceiling - shape.height()))
  var place = Placement { ..held, left, bottom }
  while not @has_room_for(place) {
    if place.bottom >= ceiling { return none }
    place.bottom += 1
  }

  while @has_room_for(Placement { ..place, bottom: place.bottom - 1 }) { place.bottom -= 1 }
  place
}
