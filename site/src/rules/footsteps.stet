// Where the walker and the donkey put their feet, and where they can't.
import ./block { Block }
import ./loading { Foot, underfoot }
import ./site { Site }

pub const walker_weight = 3

// The donkey's hind hooves are this many columns behind its front ones.
pub const donkey_length = 2

// Nobody steps further up or down than this.
pub const highest_step = 2

pub type Traveler = walker | donkey

// The column is where the walker stands, or where the donkey's front hooves are.
pub data Footstep { traveler: Traveler, column: Int }

pub type Obstacle = open_water | too_steep

// Each traveler treads on every column, and goes on until even hind hooves are past the site.
pub fn steps_each(site: Site) -> Int { site.width + donkey_length }

// The steps are numbered from 0. The walker takes all of hers before the donkey starts.
pub fn footstep(site: Site, number: Int) -> Footstep {
  if number < steps_each(site) { return Footstep { traveler: :walker, column: number } }
  Footstep { traveler: :donkey, column: number - steps_each(site) }
}

pub fn Footstep.feet(self, site: Site) -> List<Foot> {
  match @traveler {
    :walker => [Foot { column: @column, weight: walker_weight }]
    :donkey => [
      Foot { column: @column, weight: site.hoof_weight },
      Foot { column: @column - donkey_length, weight: site.hoof_weight },
    ]
  }
}

// The height of the path in a column, or none over open water.
pub fn surface(blocks: [Block], column: Int) -> Int? { blocks[try underfoot(blocks, column)].top }

// What stops a traveler from stepping into this column from the one before.
pub fn obstacle(blocks: [Block], column: Int) -> Obstacle? {
  require column >= 0
  claim (result == :open_water) == every block in blocks { not block.covers(column) }
  claim if surface(blocks, column - 1) is some(from) and surface(blocks, column) is some(to) {
    (result is none) == (from - highest_step <= to <= from + highest_step)
  }

  claim if result is none { is_gentle(blocks, column) }
  claim if result == :too_steep { not is_gentle(blocks, column) }

  height = surface(blocks, column) else return :open_water
  previous = try surface(blocks, column - 1)
  if (height - previous).abs() > highest_step { :too_steep } else { none }
}

// The top of this column is within 2 of the top of the one before.
pub spec fn is_gentle(blocks: [Block], column: Int) -> Bool {
  every from in blocks {
    every to in blocks {
      if is_highest(blocks, from, column - 1) and is_highest(blocks, to, column) {
        from.top - 2 <= to.top <= from.top + 2
      }
    }
  }
}

spec fn is_highest(blocks: [Block], block: Block, column: Int) -> Bool {
  block.left <= column < block.right and every other in blocks {
    if other.left <= column < other.right { other.top <= block.top }
  }
}
