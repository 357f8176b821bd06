// A building site: the ground, the pile of slabs, and where a slab would lie.
import json { Json }
import ./block { Block }

// No slab may reach above this height, which keeps the stack and its travelers in the picture.
pub const ceiling = 8

// No ground is lower than this, so no slab is laid below it.
pub const lowest_ground = 0

// The weight on each pair of hooves, when the donkey has nothing to carry.
pub const unladen = 4

pub type Positive = Int where it >= 1

pub data Slab { width: Positive, height: Positive, weight: Positive }

// Slabs are laid within the columns `0..width`. The banks run on beyond those on both sides.
// The donkey puts `hoof_weight` on its front hooves, and as much again on its hind ones.
pub data Site {
  width: Positive,
  ground: List<Block>,
  pile: List<Slab>,
  hoof_weight: Positive = unladen,
}

// `slab` is a position in the pile. A slab that's turned has its width and height swapped.
pub data Placement { slab: Int, left: Int, bottom: Int, is_turned: Bool = false }
pub Placement is Json

pub fn Site.has_slab(self, slab: Int) -> Bool { 0 <= slab < @pile.size }

pub fn Site.block_of(self, placement: Placement) -> Block {
  require @has_slab(placement.slab)
  spec size = (result.right - result.left, result.top - result.bottom)
  spec cut = @pile[placement.slab]
  claim size == if placement.is_turned { (cut.height, cut.width) } else { (cut.width, cut.height) }

  slab = @pile[placement.slab]
  Block {
    left: placement.left,
    right: placement.left + (if placement.is_turned { slab.height } else { slab.width }),
    bottom: placement.bottom,
    top: placement.bottom + (if placement.is_turned { slab.width } else { slab.height }),
  }
}

// Whether this is one of the pile's slabs, inside the site and clear of the ground.
pub fn Site.admits(self, placement: Placement) -> Bool {
  @has_slab(placement.slab)
    and 0 <= placement.left < @width
    and lowest_ground <= placement.bottom < ceiling
    and @block_of(placement).right <= @width
    and @block_of(placement).top <= ceiling
    and @ground.all(rock => not rock.overlaps(@block_of(placement)))
}

// Whether these are two different slabs that don't run into each other.
pub fn Site.are_apart(self, one: Placement, other: Placement) -> Bool {
  @has_slab(one.slab)
    and @has_slab(other.slab)
    and one.slab != other.slab
    and not @block_of(one).overlaps(@block_of(other))
}
