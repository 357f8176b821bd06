// A ford as its maker sets it out, and the limits that it has to keep to.
import json { Json }
import unicode
import ./ford { Ford }
import ./ground { far_bank, near_bank, rock }
import ./site { Site, Slab }

pub const longest_name = 30
pub const most_rocks = 2
pub const most_slabs = 12

// The longest bank leaves room for the shortest, and for one footstep of water.
pub table Setting | subject: Str              | least: Int | most: Int {
  footsteps       | "The number of footsteps" | 12         | 32
  bank_length     | "A bank's length"         | 2          | 29
  bank_height     | "A bank's height"         | 0          | 3
  rock_footstep   | "A rock's first footstep" | 1          | 32
  rock_width      | "A rock's width"          | 1          | 3
  slab_width      | "A slab's width"          | 1          | 9
  slab_height     | "A slab's height"         | 1          | 3
  slab_weight     | "A slab's weight"         | 1          | 20
  hoof_weight     | "The donkey's weight"     | 1          | 9
}

pub fn Setting.allows(self, number: Int) -> Bool { @least <= number <= @most }

pub data Bank { length: Int, height: Int }

// `footstep` is the first that's on the rock, counting from 1 as people do.
pub data Rock { footstep: Int, width: Int }

pub data Cut { width: Int, height: Int, weight: Int }

// This may come from a link or a save, so it can hold any numbers. `flaw` says what's wrong.
pub data Design {
  name: Text,
  footsteps: Int,
  near: Bank,
  far: Bank,
  rocks: List<Rock>,
  slabs: List<Cut>,
  hoof_weight: Int,
}

pub Bank is Json
pub Rock is Json
pub Cut is Json
pub Design is Json

pub type Flaw = bad_name | bad_number(Setting) | rock_count | slab_count | no_water | dry_rock

// The design of a ford that's already there, to make a copy from.
pub fn Design.new(ford: Ford) -> Design {
  Site { width, ground, pile, hoof_weight } = ford.site
  (near, far) = (ground[0], ground[ground.size - 1])
  Design {
    name: ford.name,
    footsteps: width,
    near: Bank { length: near.right, height: near.top },
    far: Bank { length: width - far.left, height: far.top },
    rocks: ground[1..ground.size - 1].map(it => Rock { footstep: it.left + 1, width: it.width() }),
    slabs: pile.map(it => Cut { width: it.width, height: it.height, weight: it.weight }),
    hoof_weight,
  }
}

// The first thing that stops this from being kept, if anything does.
pub fn Design.flaw(self) -> Flaw? {
  claim (result is none) == is_within_limits(self)

  if unicode.trim(@name) != @name or not (1 <= @name.char_count() <= longest_name) {
    return :bad_name
  }

  if @rocks.size > most_rocks { return :rock_count }
  if not (1 <= @slabs.size <= most_slabs) { return :slab_count }
  @check_numbers() catch setting { return :bad_number(setting) }

  (first_wet, last_wet) = (@near.length + 1, @footsteps - @far.length)
  if first_wet > last_wet { return :no_water }
  if @rocks.any(it => it.footstep <= first_wet or it.next_footstep() > last_wet) {
    return :dry_rock
  }

  [one, other] = @rocks else return none
  if one.next_footstep() < other.footstep or other.next_footstep() < one.footstep { return none }
  :dry_rock
}

// Fails with the first Setting that's out of its range.
fn Design.check_numbers(self) {
  check(:footsteps, @footsteps)
  check(:hoof_weight, @hoof_weight)
  for bank in [@near, @far] {
    check(:bank_length, bank.length)
    check(:bank_height, bank.height)
  }

  for it in @rocks {
    check(:rock_footstep, it.footstep)
    check(:rock_width, it.width)
  }

  for cut in @slabs {
    check(:slab_width, cut.width)
    check(:slab_height, cut.height)
    check(:slab_weight, cut.weight)
  }
}

fn check(setting: Setting, number: Int) {
  if not setting.allows(number) { fail setting }
}

fn Rock.next_footstep(self) -> Int { @footstep + @width }

// The limits are written out, so that a slip in the table above can't hide here too.
pub spec fn is_within_limits(design: Design) -> Bool {
  Design { name, footsteps, near, far, rocks, slabs, hoof_weight } = design
  unicode.trim(name) == name
    and 1 <= name.char_count() <= 30
    and 12 <= footsteps <= 32
    and (every bank in [near, far] { bank.length >= 2 and 0 <= bank.height <= 3 })
    and near.length + far.length < footsteps
    and rocks.size <= 2
    and (every index, it in rocks {
      1 <= it.width <= 3
        and near.length < it.footstep - 1
        and it.footstep + it.width <= footsteps - far.length
        and every other in rocks[..index] {
          other.footstep + other.width < it.footstep or it.footstep + it.width < other.footstep
        }
    })
    and 1 <= slabs.size <= 12
    and (every it in slabs {
      1 <= it.width <= 9 and 1 <= it.height <= 3 and 1 <= it.weight <= 20
    })
    and 1 <= hoof_weight <= 9
}

// Each number has to be in its range, but the banks and rocks may still run into each other.
pub fn Design.site(self) -> Site {
  claim result.width == @footsteps and result.hoof_weight == @hoof_weight
  claim result.pile.size == @slabs.size and every index, it in result.pile {
    @slabs[index] == Cut { width: it.width, height: it.height, weight: it.weight }
  }

  // The ground is just the two banks, and the rocks between them.
  spec last = @rocks.size + 1
  claim result.ground.size == last + 1
  claim result.ground[0].right == @near.length and result.ground[0].top == @near.height
  claim result.ground[last].left == @footsteps - @far.length
    and result.ground[last].top == @far.height
  claim every it in @rocks {
    any block in result.ground {
      block.left + 1 == it.footstep and block.right - block.left == it.width and block.top == 0
    }
  }

  rocks = @rocks.map(it => rock(it.footstep - 1, it.footstep - 1 + it.width))
  near = near_bank(@near.length, top: @near.height)
  far = far_bank(@footsteps - @far.length, top: @far.height)
  Site {
    width: @footsteps,
    ground: [near] + rocks.sorted_by(it => it.left) + [far],
    pile: @slabs.map(it => Slab { width: it.width, height: it.height, weight: it.weight }),
    hoof_weight: @hoof_weight,
  }
}
