// What it means for a stack to stand, and what it means for one to fall.
//
// The stones are wet and smooth, and their sides are taken not to touch, so every push is straight
// up and down. A stack stands if there's a Balance for it, and falls if there's a Collapse. Both
// are made of whole numbers, so a slab that balances on the very edge is judged exactly.
import ./block { Block }

// An `x` here counts quarters of a column, so that the middle of anything is a whole number.
pub const grain = 4

// `block` is a position in a structure's blocks.
pub data Load { block: Int, x: Int, weight: Int }

// The first `loose` blocks are slabs, and the rest are the ground, which bears anything. The loads
// include the slabs' own weights.
pub data Structure { blocks: List<Block>, loose: Size, loads: List<Load> }
  where loose <= blocks.size

// The lower block pushes the upper one up, and is pushed down just as hard.
pub data Push { upper: Int, lower: Int, x: Int, force: Int }

// The true size of a push is `force / scale`.
pub data Balance { pushes: List<Push>, scale: Int }

// How a rigid block starts to move. Its point at `x` rises at the speed `lift + tilt * x`.
pub data Motion { lift: Int = 0, tilt: Int = 0 }

// There's a motion for each slab.
pub data Collapse { motions: List<Motion> }

// Whether the upper block lies on the lower one at `x`.
pub spec fn touch_at(upper: Block, lower: Block, x: Int) -> Bool {
  upper.bottom == lower.top
    and upper.left < lower.right
    and lower.left < upper.right
    and grain * upper.left <= x <= grain * upper.right
    and grain * lower.left <= x <= grain * lower.right
}

// Stones only push, and only where they touch.
pub spec fn is_push(structure: Structure, push: Push) -> Bool {
  push.force >= 0
    and 0 <= push.upper < structure.loose
    and 0 <= push.lower < structure.blocks.size
    and touch_at(structure.blocks[push.upper], structure.blocks[push.lower], push.x)
}

pub spec fn upward(push: Push, slab: Int) -> Int {
  (if push.upper == slab { push.force } else { 0 })
    - (if push.lower == slab { push.force } else { 0 })
}

pub spec fn downward(load: Load, slab: Int) -> Int {
  if load.block == slab { load.weight } else { 0 }
}

// The pushes on a slab match the weight on it, and their leverage matches its leverage.
pub spec fn is_at_rest(structure: Structure, balance: Balance, slab: Int) -> Bool {
  balance.pushes.sum(push => upward(push, slab))
      == balance.scale * structure.loads.sum(load => downward(load, slab))
    and balance.pushes.sum(push => upward(push, slab) * push.x)
      == balance.scale * structure.loads.sum(load => downward(load, slab) * load.x)
}

pub spec fn is_balance(structure: Structure, balance: Balance) -> Bool {
  balance.scale > 0
    and (every push in balance.pushes { is_push(structure, push) })
    and (every slab in 0..structure.loose { is_at_rest(structure, balance, slab) })
}

// The same, if all but the free slabs are taken to be as firm as the ground.
pub spec fn is_balance_of(structure: Structure, balance: Balance, free: [Int]) -> Bool {
  balance.scale > 0
    and (every push in balance.pushes { is_push(structure, push) })
    and (every slab in free { is_at_rest(structure, balance, slab) })
}

pub spec fn moves(motions: [Motion], block: Int) -> Bool {
  0 <= block < motions.size and (motions[block].lift != 0 or motions[block].tilt != 0)
}

// The ground never moves.
pub spec fn rise(motions: [Motion], block: Int, x: Int) -> Int {
  if 0 <= block < motions.size { motions[block].lift + motions[block].tilt * x } else { 0 }
}

// The upper block doesn't sink into the lower one anywhere.
pub spec fn stays_clear(structure: Structure, motions: [Motion], upper: Int, lower: Int) -> Bool {
  require 0 <= upper < structure.blocks.size, 0 <= lower < structure.blocks.size

  every x: Int {
    if touch_at(structure.blocks[upper], structure.blocks[lower], x) {
      rise(motions, upper, x) >= rise(motions, lower, x)
    }
  }
}

// Nothing is in the way of this motion, and on the whole it lets the weight down.
pub spec fn is_collapse(structure: Structure, collapse: Collapse) -> Bool {
  collapse.motions.size == structure.loose
    and structure.loads.sum(load => load.weight * rise(collapse.motions, load.block, load.x)) < 0
    and (every upper in 0..structure.loose {
      every lower in 0..structure.blocks.size {
        stays_clear(structure, collapse.motions, upper, lower)
      }
    })
}

// Every slab that moves in the part also moves in the whole.
pub spec fn is_within(part: Collapse, whole: Collapse) -> Bool {
  every slab in 0..part.motions.size {
    if moves(part.motions, slab) { moves(whole.motions, slab) }
  }
}

// If this slab were held still, the others that move in the collapse couldn't fall.
pub spec fn is_needed(structure: Structure, collapse: Collapse, slab: Int) -> Bool {
  every other: Collapse {
    if is_collapse(structure, other) and is_within(other, collapse) { moves(other.motions, slab) }
  }
}

// The collapse moves no slab that has no part in it.
pub spec fn is_minimal(structure: Structure, collapse: Collapse) -> Bool {
  every slab in 0..structure.loose {
    if moves(collapse.motions, slab) { is_needed(structure, collapse, slab) }
  }
}

// One end of the block at least goes down.
pub spec fn dips(motion: Motion, block: Block) -> Bool {
  motion.lift + motion.tilt * grain * block.left < 0
    or motion.lift + motion.tilt * grain * block.right < 0
}
