// Finds the pushes that hold a stack up, or else the way that it falls.
import ./checks { balances, balances_some, collapses, shared_ends }
import ./simplex
import ./statics {
  Balance, Collapse, Motion, Push, Structure, grain, is_balance, is_collapse, is_minimal, is_needed,
  is_within, moves,
}
import ./virtual_work { nothing_holds_a_collapse, nothing_holds_what_moves }

// A contact may push at five evenly spaced points. Its two ends would be enough to decide whether
// the stack stands. But many balances may be possible, and with these costs the one that's chosen
// keeps away from the edges where it can.
const point_costs: [Size; 5] = [12, 1, 0, 1, 12]

pub type Verdict = stands(Balance) | falls(Collapse)

// A place where a push might be.
type Point { upper: Int, lower: Int, x: Int, cost: Size }

pub fn judge(structure: Structure) -> Verdict {
  claim if result is :stands(balance) { is_balance(structure, balance) }
  claim if result is :falls(collapse) { is_collapse(structure, collapse) }
  claim if result is :falls(collapse) { is_minimal(structure, collapse) }

  match propose(structure, List.filled_by(structure.loose, slab => slab)) {
    :stands(balance) => {
      if not balances(structure, balance) { panic("the solver's pushes don't balance") }
      :stands(balance)
    }
    :falls(proposed) => {
      collapse = narrowed(structure, proposed)
      if not collapses(structure, collapse) { panic("the solver's collapse can't happen") }
      :falls(collapse)
    }
  }
}

// Nobody loses a stack that some set of pushes could have held up.
pub proof fn falls_are_fair(structure: Structure, balance: Balance) {
  claim if judge(structure) is :falls(_) { not is_balance(structure, balance) }

  if judge(structure) is :falls(collapse) { nothing_holds_a_collapse(structure, collapse, balance) }
}

// A collapse may happen to move slabs that have no part in it, such as one that's balanced on the
// other bank. This holds each slab still in turn, and leaves it so if the rest fall anyway.
fn narrowed(structure: Structure, take proposed: Collapse) -> Collapse {
  claim is_minimal(structure, result)

  var collapse = proposed
  for slab in 0..structure.loose {
    invariant every done in 0..slab {
      if moves(collapse.motions, done) { is_needed(structure, collapse, done) }
    }

    if collapse.motions[slab] == Motion {} { continue }
    if sparing(structure, collapse, slab) is some(smaller) { collapse = smaller }
  }

  collapse
}

// Proposes a part of the collapse in which this slab is still. If there's none, the pushes that
// show it are checked.
fn sparing(structure: Structure, collapse: Collapse, slab: Int) -> Collapse? {
  claim if result is some(part) { is_within(part, collapse) and not moves(part.motions, slab) }
  claim if result is none { is_needed(structure, collapse, slab) }

  others = moving_slabs(collapse).filter(other => other != slab)
  match propose(structure, others) {
    :falls(part) => part
    :stands(balance) => {
      if not balances_some(structure, balance, others) {
        panic("the solver's pushes don't balance")
      }

      prove every part: Collapse {
        if is_collapse(structure, part) and is_within(part, collapse) { moves(part.motions, slab) }
      } by {
        if not moves(part.motions, slab) {
          nothing_holds_what_moves(structure, part, balance, others)
        }
      }

      none
    }
  }
}

pub fn moving_slabs(collapse: Collapse) -> List<Int> {
  claim every slab in result { moves(collapse.motions, slab) }
  claim every slab in 0..collapse.motions.size {
    if moves(collapse.motions, slab) { result.has(slab) }
  }

  slabs = List.filled_by(collapse.motions.size, slab => slab)
  slabs.filter(slab => collapse.motions[slab] != Motion {})
}

// Each free slab gives two equations, which balance the leverage about each of its ends. The other
// slabs are taken to be as firm as the ground.
fn propose(structure: Structure, free: [Int]) -> Verdict {
  claim if result is :falls(collapse) {
    every slab in 0..collapse.motions.size {
      if moves(collapse.motions, slab) { free.has(slab) }
    }
  }

  points = contact_points(structure)
  columns = points.map(point => simplex.Column {
    entries: free.flat_map(slab => leverage_of_push(structure, slab, point)),
    cost: point.cost,
  })

  match simplex.solve(columns, free.flat_map(slab => leverage_of_loads(structure, slab))) {
    :mix(forces, scale) => :stands(Balance { pushes: pushes_at(points, forces), scale })
    :out_of_reach(prices) => :falls(collapse_from(structure, free, prices))
  }
}

fn contact_points(structure: Structure) -> List<Point> {
  var points = List<Point>()
  for upper, slab in structure.blocks[..structure.loose] {
    for lower, support in structure.blocks {
      if not slab.rests_on(support) { continue }
      (left, right) = shared_ends(slab, support)
      for index, cost in point_costs {
        x = left + (right - left) * index / (point_costs.size - 1)
        points.push(Point { upper, lower, x, cost })
      }
    }
  }

  points
}

// The leverage of a force about a slab's right end, and about its left.
fn leverage(structure: Structure, slab: Int, x: Int, force: Int) -> List<Int> {
  block = structure.blocks[slab]
  [force * (grain * block.right - x), force * (x - grain * block.left)]
}

fn leverage_of_push(structure: Structure, slab: Int, point: Point) -> List<Int> {
  direction = if point.upper == slab { 1 } else if point.lower == slab { -1 } else { 0 }
  leverage(structure, slab, point.x, direction)
}

fn leverage_of_loads(structure: Structure, slab: Int) -> List<Int> {
  borne = structure.loads.filter(load => load.block == slab)
  leverages = borne.map(load => leverage(structure, slab, load.x, load.weight))
  [leverages.sum(pair => pair[0]), leverages.sum(pair => pair[1])]
}

fn pushes_at(points: [Point], forces: [Int]) -> List<Push> {
  var pushes = List<Push>()
  for index, point in points {
    force = forces[index]
    if force > 0 {
      pushes.push(Push { upper: point.upper, lower: point.lower, x: point.x, force })
    }
  }

  pushes
}

// The price of an equation is how fast its slab swings down about that end.
fn collapse_from(structure: Structure, free: [Int], prices: [Int]) -> Collapse {
  var motions = List.filled(structure.loose, Motion {})
  for index, slab in free {
    block = structure.blocks[slab]
    (about_right, about_left) = (prices[2 * index], prices[2 * index + 1])
    motions[slab] = Motion {
      lift: grain * (about_left * block.left - about_right * block.right),
      tilt: about_right - about_left,
    }
  }

  Collapse { motions }
}
