// Rectangles on the building grid. Columns count to the right, and heights count upward.

pub data Block { left: Int, right: Int, bottom: Int, top: Int }

pub fn Block.width(self) -> Int { @right - @left }

pub fn Block.height(self) -> Int { @top - @bottom }

pub fn Block.covers(self, column: Int) -> Bool { @left <= column < @right }

pub fn Block.shares_a_column(self, other: Block) -> Bool {
  @left < other.right and other.left < @right
}

pub fn Block.overlaps(self, other: Block) -> Bool {
  // Blocks that don't overlap have no square of the grid in common.
  claim every column: Int {
    every row in @bottom..@top {
      result or not (@covers(column) and other.covers(column) and other.bottom <= row < other.top)
    }
  }

  @shares_a_column(other) and @bottom < other.top and other.bottom < @top
}

// Blocks that meet only at a corner don't rest on each other.
pub fn Block.rests_on(self, other: Block) -> Bool {
  @shares_a_column(other) and @bottom == other.top
}
