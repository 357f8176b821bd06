// The proof that a fall is always fair: if a stack has a collapse, no pushes at all could hold it.
//
// It's the principle of virtual work. Along any motion, balanced pushes do as much work as it takes
// to lift the loads. In a collapse the loads sink, so that work is negative. But a push can't do
// negative work, since the stones that it's between only ever part.
import ./statics {
  Balance, Collapse, Load, Motion, Push, Structure, dips, downward, grain, is_at_rest, is_balance,
  is_balance_of, is_collapse, is_needed, moves, rise, upward,
}

spec fn push_work(motions: [Motion], push: Push) -> Int {
  push.force * (rise(motions, push.upper, push.x) - rise(motions, push.lower, push.x))
}

spec fn load_work(motions: [Motion], load: Load) -> Int {
  load.weight * rise(motions, load.block, load.x)
}

pub proof fn nothing_holds_a_collapse(structure: Structure, collapse: Collapse, balance: Balance) {
  require is_collapse(structure, collapse)
  claim not is_balance(structure, balance)

  if is_balance(structure, balance) {
    works_match(structure, balance, collapse.motions)
    prove every push in balance.pushes { push_work(collapse.motions, push) >= 0 }
  }
}

// Nor can pushes hold up just the slabs that move, however firm the others are.
pub proof fn nothing_holds_what_moves(
  structure: Structure,
  collapse: Collapse,
  balance: Balance,
  free: [Int],
) {
  require is_collapse(structure, collapse)
  require every slab in 0..structure.loose {
    if moves(collapse.motions, slab) { free.has(slab) }
  }

  claim not is_balance_of(structure, balance, free)

  if is_balance_of(structure, balance, free) { works_match(structure, balance, collapse.motions) }
}

// This sets the slabs moving one at a time.
proof fn works_match(structure: Structure, balance: Balance, motions: [Motion]) {
  require every slab in 0..motions.size {
    if moves(motions, slab) { is_at_rest(structure, balance, slab) }
  }

  claim balance.pushes.sum(push => push_work(motions, push))
    == balance.scale * structure.loads.sum(load => load_work(motions, load))

  if motions.size > 0 {
    last = motions.size - 1
    works_match(structure, balance, motions[..last])
    work_of_pushes_on_last(balance.pushes, motions, last)
    work_of_loads_on_last(structure.loads, motions, last)
  }
}

proof fn work_of_pushes_on_last(pushes: [Push], motions: [Motion], last: Int) {
  require last >= 0 and last == motions.size - 1
  claim pushes.sum(push => push_work(motions, push))
    == pushes.sum(push => push_work(motions[..last], push))
      + motions[last].lift * pushes.sum(push => upward(push, last))
      + motions[last].tilt * pushes.sum(push => upward(push, last) * push.x)

  if pushes.size > 0 {
    work_of_pushes_on_last(pushes[..pushes.size - 1], motions, last)
  }
}

proof fn work_of_loads_on_last(loads: [Load], motions: [Motion], last: Int) {
  require last >= 0 and last == motions.size - 1
  claim loads.sum(load => load_work(motions, load))
    == loads.sum(load => load_work(motions[..last], load))
      + motions[last].lift * loads.sum(load => downward(load, last))
      + motions[last].tilt * loads.sum(load => downward(load, last) * load.x)

  if loads.size > 0 {
    work_of_loads_on_last(loads[..loads.size - 1], motions, last)
  }
}

// A slab whose supports are still is only needed if it dips. If it only rose, the collapse would go
// at least as well without it.
pub proof fn needed_slab_dips(structure: Structure, collapse: Collapse, slab: Size) {
  require is_collapse(structure, collapse), slab < structure.loose
  require is_needed(structure, collapse, slab)
  require every lower, support in structure.blocks {
    if support.top == structure.blocks[slab].bottom { not moves(collapse.motions, lower) }
  }

  require every load in structure.loads {
    block = structure.blocks[slab]
    if load.block == slab {
      load.weight >= 0 and grain * block.left <= load.x <= grain * block.right
    }
  }

  claim dips(collapse.motions[slab], structure.blocks[slab])

  (motions, block) = (collapse.motions, structure.blocks[slab])
  if not dips(motions[slab], block) {
    prove every x: Int {
      if grain * block.left <= x <= grain * block.right { rise(motions, slab, x) >= 0 }
    }

    part = Collapse { motions: motions.with_item_at(slab, Motion {}) }

    // Holding the slab still lifts no load any faster.
    sum_le(structure.loads, load => load_work(part.motions, load), load => load_work(motions, load))
    prove is_collapse(structure, part)
  }
}
