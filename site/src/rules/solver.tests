import ./heaps { dropped, over_columns }
import ./layout { Layout }
import ./loading { Foot, loaded }
import ./samples { at, brook, laid_out, slab }
import ./site { Placement, Slab }

fn stands(layout: Layout, feet: [Foot] = []) -> Bool { judge(loaded(layout, feet)) is :stands(_) }

test "a plank can reach out by exactly half its length" {
  expect stands(laid_out([slab(6, 1, 4)], [at(0, 4, 0)]))
  expect not stands(laid_out([slab(6, 1, 4)], [at(0, 5, 0)]))
  expect stands(laid_out([slab(6, 1, 4)], [at(0, 10, 0)]))
  expect not stands(laid_out([slab(6, 1, 4)], [at(0, 9, 0)]))
}

test "a plank that only meets the banks at its corners falls" {
  expect not stands(laid_out([slab(6, 1, 4)], [at(0, 7, 0)]))
}

test "a counterweight of 5, set 2 back, holds just 4 at 2½ out" {
  lever = laid_out([slab(6, 1, 4), slab(2, 2, 5)], [at(0, 4, 0), at(1, 4, 1)])
  expect stands(lever, feet: [Foot { column: 9, weight: 4 }])
  expect not stands(lever, feet: [Foot { column: 9, weight: 5 }])
}

test "a plank across both banks shares a load by the law of the lever" {
  bridge = laid_out([slab(8, 1, 4)], [at(0, 6, 0)])

  // The supports are 7 apart, and the foot is 2 from the near one.
  near = Push { upper: 0, lower: 1, x: 26, force: 2 + 5 }
  far = Push { upper: 0, lower: 2, x: 54, force: 2 + 2 }
  expect judge(loaded(bridge, [Foot { column: 8, weight: 7 }]))
    == :stands(Balance { pushes: [near, far], scale: 1 })
}

test "a slab that's balanced on the far bank has no part in a fall on the near one" {
  both = laid_out([slab(6, 1, 4), slab(4, 1, 4)], [at(0, 10, 0), at(1, 6, 0)])
  expect judge(loaded(both, [])) is :falls(collapse) and moving_slabs(collapse) == [1]
}

type Length = Int where 1 <= it <= 10
type Weight = Int where 1 <= it <= 20
type Offset = Int where -3 <= it <= 3
type Column = Int where 0 <= it < 20

// In a single tower, the middle of the weight above each joint has to be over that joint.
fn tower_stands(tower: Layout) -> Bool {
  blocks = tower.blocks()
  var weight = 0, twice_moment = 0
  for level in reverse 0..tower.laid.size {
    block = blocks[level]
    below = if level == 0 { tower.site.ground[0] } else { blocks[level - 1] }
    weight += tower.site.pile[level].weight
    twice_moment += tower.site.pile[level].weight * (block.left + block.right)
    (left, right) = (max(block.left, below.left), min(block.right, below.right))
    if left >= right or not (2 * left * weight <= twice_moment <= 2 * right * weight) {
      return false
    }
  }

  true
}

test "towers agree with the schoolbook rule" (courses: [(Length, Weight, Offset); 6]) {
  var tower = Layout(brook(courses.map(((length, weight, _)) => slab(length, 1, weight))))
  for level, (length, _, offset) in courses {
    tower = tower.adding(at(level, (6 + offset - length / 2).clamp(0, 13 - length), level))
      else panic("each course has a level to itself")
    expect stands(tower) == tower_stands(tower)
  }
}

fn mirrored(heap: Layout) -> Layout {
  site = heap.site
  flipped = heap.laid.map(it => Placement { ..it, left: site.width - site.block_of(it).right })
  Layout.of(site, flipped) else panic("the brook is symmetric")
}

// The judge panics unless its answer passes the checks, so this also tests that it finds one.
test "any heap is judged the same as its mirror image" (drops: [(Length, Weight, Column); 12]) {
  pile: List<Slab> = drops.map(((length, weight, _)) => slab(length, 1, weight))
  var heap = Layout(brook(pile))
  for held in over_columns(drops.map(((_, _, column)) => Int(column))) {
    next = dropped(heap, held)
    expect stands(next) == stands(mirrored(next))
    if stands(next) { heap = next }
  }
}
