// Puts the weights on a layout, so that it can be judged.
import ./block { Block }
import ./layout { Layout }
import ./statics { Load, Structure, grain }

// A weight that's set down in the middle of a column.
pub data Foot { column: Int, weight: Int }

// The highest block in a column, which is the one that a foot lands on.
pub fn underfoot(blocks: [Block], column: Int) -> Int? {
  claim (result is none) == every block in blocks { not block.covers(column) }
  claim if result is some(found) {
    0 <= found < blocks.size and blocks[found].covers(column) and every block in blocks {
      if block.covers(column) { block.top <= blocks[found].top }
    }
  }

  // The same again without `covers`, which the code calls too.
  claim every block in blocks {
    if block.left <= column < block.right {
      result is some(found) and block.top <= blocks[found].top
    }
  }

  claim if result is some(found) { blocks[found].left <= column < blocks[found].right }

  var highest: Int? = none
  for index, block in blocks {
    if not block.covers(column) { continue }
    if highest is some(rival) and blocks[rival].top >= block.top { continue }
    highest = index
  }

  highest
}

// A foot that's over open water weighs on nothing.
pub fn loaded(layout: Layout, feet: [Foot]) -> Structure {
  claim result.blocks == layout.blocks() and result.loose == layout.laid.size

  // Each slab weighs on its own middle, each foot on what's under it, and there are no other loads.
  claim result.loads[layout.laid.size..] == feet.filter_map(foot => footfall(result.blocks, foot))
  claim every index, placement in layout.laid {
    load = result.loads[index]
    block = layout.site.block_of(placement)
    load.block == index
      and result.blocks[index] == block
      and 2 * load.x == grain * (block.left + block.right)
      and load.weight == layout.site.pile[placement.slab].weight
  }

  blocks = layout.blocks()
  own_weights = List.filled_by(layout.laid.size, block => Load {
    block,
    x: grain * (blocks[block].left + blocks[block].right) / 2,
    weight: layout.site.pile[layout.laid[block].slab].weight,
  })

  footfalls = feet.filter_map(foot => footfall(blocks, foot))
  Structure { blocks, loose: layout.laid.size, loads: own_weights + footfalls }
}

pub fn footfall(blocks: [Block], foot: Foot) -> Load? {
  claim result?.block == underfoot(blocks, foot.column)
  claim if result is some(load) {
    load.weight == foot.weight and 2 * load.x == grain * (2 * foot.column + 1)
  }

  block = try underfoot(blocks, foot.column)
  Load { block, x: grain * foot.column + grain / 2, weight: foot.weight }
}
