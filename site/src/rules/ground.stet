// The banks and the rocks that a site's ground is made of.
import ./block { Block }

// The ground goes this far beyond the site, which is out of the picture.
const far_away = 60

pub fn near_bank(edge: Int, top: Int = 0) -> Block {
  Block { left: -far_away, right: edge, bottom: -far_away, top }
}

pub fn far_bank(edge: Int, top: Int = 0) -> Block {
  Block { left: edge, right: edge + far_away, bottom: -far_away, top }
}

pub fn rock(left: Int, right: Int) -> Block { Block { left, right, bottom: -far_away, top: 0 } }

// A bank runs on out of the picture, and a rock is never nearly so wide.
pub fn is_bank(ground: Block) -> Bool { ground.width() >= far_away }
