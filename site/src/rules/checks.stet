// The solver only proposes an answer. These checks decide whether it's right.
import ./block { Block }
import ./statics {
  Balance, Collapse, Motion, Push, Structure, grain, is_at_rest, is_balance, is_balance_of,
  is_collapse, is_push, rise, stays_clear,
}

pub fn balances(structure: Structure, balance: Balance) -> Bool {
  claim result == is_balance(structure, balance)

  balance.scale > 0
    and balance.pushes.all(push => can_push(structure, push))
    and every slab in 0..structure.loose { rests(structure, balance, slab) }
}

pub fn balances_some(structure: Structure, balance: Balance, free: [Int]) -> Bool {
  claim result == is_balance_of(structure, balance, free)

  balance.scale > 0
    and balance.pushes.all(push => can_push(structure, push))
    and free.all(slab => rests(structure, balance, slab))
}

pub fn collapses(structure: Structure, collapse: Collapse) -> Bool {
  claim result == is_collapse(structure, collapse)

  motions = collapse.motions
  motions.size == structure.loose
    and structure.loads.sum(load => load.weight * speed_at(motions, load.block, load.x)) < 0
    and every upper in 0..structure.loose {
      every lower in 0..structure.blocks.size { clears(structure, motions, upper, lower) }
    }
}

// The `x` at each end of the stretch that two blocks share.
pub fn shared_ends(upper: Block, lower: Block) -> (Int, Int) {
  (grain * max(upper.left, lower.left), grain * min(upper.right, lower.right))
}

pub fn speed_at(motions: [Motion], block: Int, x: Int) -> Int {
  claim result == rise(motions, block, x)

  motion = motions.get(block) else return 0
  motion.lift + motion.tilt * x
}

fn can_push(structure: Structure, push: Push) -> Bool {
  claim result == is_push(structure, push)

  if push.force < 0 or not (0 <= push.upper < structure.loose) { return false }
  upper = structure.blocks[push.upper]
  lower = structure.blocks.get(push.lower) else return false
  (left, right) = shared_ends(upper, lower)
  upper.rests_on(lower) and left <= push.x <= right
}

fn rests(structure: Structure, balance: Balance, slab: Int) -> Bool {
  claim result == is_at_rest(structure, balance, slab)

  var force = 0, moment = 0, weight = 0, leverage = 0
  for push in balance.pushes {
    var up = 0
    if push.upper == slab { up += push.force }
    if push.lower == slab { up -= push.force }
    force += up
    moment += up * push.x
  }

  for load in structure.loads {
    if load.block != slab { continue }
    weight += load.weight
    leverage += load.weight * load.x
  }

  force == balance.scale * weight and moment == balance.scale * leverage
}

// Both blocks are rigid, so it's enough to look at the two ends of their contact.
fn clears(structure: Structure, motions: [Motion], upper: Int, lower: Int) -> Bool {
  require 0 <= upper < structure.blocks.size, 0 <= lower < structure.blocks.size
  claim result == stays_clear(structure, motions, upper, lower)

  (left, right) = shared_ends(structure.blocks[upper], structure.blocks[lower])
  if left > right or not structure.blocks[upper].rests_on(structure.blocks[lower]) { return true }
  speed_at(motions, upper, left) >= speed_at(motions, lower, left)
    and speed_at(motions, upper, right) >= speed_at(motions, lower, right)
}
