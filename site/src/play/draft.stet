// A ford that's being made, with each number as it has been typed.
import unicode
import ../rules/design { Bank, Cut, Design, Flaw, Rock, Setting, is_within_limits }

// `number` is the last that was typed and allowed, so the picture has something to go by.
pub type Entry { pub readonly setting: Setting, pub readonly text: Text, pub readonly number: Int }
  claim @setting.allows(@number)

pub data RockEntries { footstep: Entry, width: Entry }

// `source` is where the slab was in the pile that the draft began with, unless it's new.
pub data SlabEntries { width: Entry, height: Entry, weight: Entry, source: Int? }

pub data Draft {
  name: Text,
  footsteps: Entry,
  hoof_weight: Entry,
  near_length: Entry,
  near_height: Entry,
  far_length: Entry,
  far_height: Entry,
  rocks: List<RockEntries>,
  slabs: List<SlabEntries>,
}

fn Entry.new(setting: Setting, number: Int) -> Entry {
  require setting.allows(number)

  Entry { setting, text: "{number}", number }
}

pub fn Entry.is_allowed(self) -> Bool { @text.trim().to_int() == @number }

pub fn Entry.enter(edit self, text: Str) {
  @text = text
  if text.trim().to_int() is some(number) and @setting.allows(number) { @number = number }
}

// At either end of its range, the number stays as it is.
pub fn Entry.step(edit self, change: Int) {
  @enter("{(@number + change).clamp(@setting.least, @setting.most)}")
}

fn RockEntries.new(rock: Rock) -> RockEntries {
  RockEntries {
    footstep: Entry(:rock_footstep, rock.footstep),
    width: Entry(:rock_width, rock.width),
  }
}

fn SlabEntries.new(cut: Cut, source: Int? = none) -> SlabEntries {
  SlabEntries {
    width: Entry(:slab_width, cut.width),
    height: Entry(:slab_height, cut.height),
    weight: Entry(:slab_weight, cut.weight),
    source,
  }
}

pub fn Draft.new(from: Design) -> Draft {
  Draft {
    name: from.name,
    footsteps: Entry(:footsteps, from.footsteps),
    hoof_weight: Entry(:hoof_weight, from.hoof_weight),
    near_length: Entry(:bank_length, from.near.length),
    near_height: Entry(:bank_height, from.near.height),
    far_length: Entry(:bank_length, from.far.length),
    far_height: Entry(:bank_height, from.far.height),
    rocks: from.rocks.map(it => RockEntries(it)),
    slabs: List.filled_by(from.slabs.size, index => SlabEntries(from.slabs[index], source: index)),
  }
}

// This always has a site to draw, even while it can't be kept.
pub fn Draft.sketch(self) -> Design {
  Design {
    name: unicode.trim(@name),
    footsteps: @footsteps.number,
    near: Bank { length: @near_length.number, height: @near_height.number },
    far: Bank { length: @far_length.number, height: @far_height.number },
    rocks: @rocks.map(it => Rock { footstep: it.footstep.number, width: it.width.number }),
    slabs: @slabs.map(it => Cut {
      width: it.width.number,
      height: it.height.number,
      weight: it.weight.number,
    }),
    hoof_weight: @hoof_weight.number,
  }
}

pub fn Draft.flaw(self) -> Flaw? {
  claim if result is none { is_within_limits(@sketch()) }

  entries = [@footsteps, @hoof_weight, @near_length, @near_height, @far_length, @far_height]
    + @rocks.flat_map(it => [it.footstep, it.width])
    + @slabs.flat_map(it => [it.width, it.height, it.weight])
  if entries.first_where(it => not it.is_allowed()) is some(wrong) {
    return :bad_number(wrong.setting)
  }

  @sketch().flaw()
}

// The rock goes in the middle of the widest stretch of water.
pub fn Draft.add_rock(edit self) {
  ground = @sketch().site().ground
  gaps = List.filled_by(ground.size - 1, index => (ground[index].right, ground[index + 1].left))
  (from, to) = gaps.max_by(((left, right)) => right - left) else panic("there are two banks")
  footstep = ((from + to) / 2 + 1).clamp(1, @footsteps.number)
  @rocks.push(RockEntries(Rock { footstep, width: 1 }))
}

// The new slab is like the last.
pub fn Draft.add_slab(edit self) {
  @slabs.push(SlabEntries(@sketch().slabs.last() else Cut { width: 4, height: 1, weight: 4 }))
}
