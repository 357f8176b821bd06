// A slab that the player has picked up. Nothing that's built changes until they let go of it.
import ../rules/layout { Layout }
import ../rules/site { Placement, Site, ceiling, lowest_ground }
import ./stone { Stone }
import ./vector { Vector }

// `center` is none while the slab is held outside the picture, on its way back to the pile.
pub data Hand { slab: Int, is_turned: Bool = false, center: Vector? }

// The ways that a key or a button can move the slab.
pub type Way = left | right | up | down

// A slab that's laid is taken hold of where it lies. One from the pile is held over the site.
pub fn Hand.new(layout: Layout, slab: Int) -> Hand {
  if layout.placement_of(slab) is some(place) {
    return Hand { slab, is_turned: place.is_turned, center: Stone(layout.site, place).center }
  }

  Hand { slab, center: Vector(F64(layout.site.width) / 2.0, 7.0) }
}

pub fn Hand.landing(self, layout: Layout) -> Placement? {
  corner = (try @center) - @size(layout.site) / 2.0
  layout.without(@slab).landing(Placement {
    slab: @slab,
    left: corner.x.round().to_int_clamped(-999, 999),
    bottom: corner.y.round().to_int_clamped(-999, 999),
    is_turned: @is_turned,
  })
}

pub fn Hand.nudge(edit self, layout: Layout, way: Way) {
  match way {
    :left => @slide(layout.site, -1)
    :right => @slide(layout.site, 1)
    :up => @climb(layout, 1)
    :down => @climb(layout, -1)
  }
}

// Moves the slab sideways, as far as the ends of the site.
fn Hand.slide(edit self, site: Site, columns: Int) {
  center = @center else return
  half = @size(site).x / 2.0
  (least, most) = (half, F64(site.width) - half)
  @center = Vector((center.x.clamp(least, most) + F64(columns)).clamp(least, most), center.y)
}

// Moves the slab past an overhang, to the next height at which it can land, if there is one.
fn Hand.climb(edit self, layout: Layout, direction: Int) {
  center = @center else return
  (from, half) = (@landing(layout), @size(layout.site).y / 2.0)
  var bottom = from?.bottom else ceiling
  while lowest_ground <= bottom <= ceiling {
    tried = Hand { ..self, center: Vector(center.x, F64(bottom) + half) }
    if tried.landing(layout) is some(place) and place != from {
      @center = Vector(center.x, F64(place.bottom) + half)
      return
    }

    bottom += direction
  }
}

fn Hand.size(self, site: Site) -> Vector {
  Stone(site, Placement { slab: @slab, left: 0, bottom: 0, is_turned: @is_turned }).size
}

// The laid slab that's nearest to a point, if any is within `reach` of it.
pub fn slab_near(layout: Layout, point: Vector, reach: F64) -> Int? {
  nearest = try layout.laid.min_by(place => distance(Stone(layout.site, place), point))
  if distance(Stone(layout.site, nearest), point) <= reach { nearest.slab } else { none }
}

fn distance(from: Stone, point: Vector) -> F64 {
  offset = point - from.center
  max(offset.x.abs() - from.size.x / 2.0, offset.y.abs() - from.size.y / 2.0)
}
