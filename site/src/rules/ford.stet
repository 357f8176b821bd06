// A place to cross, whether it's the village's or the player's own.
import ./site { Placement, Site }
import ./stack { Stack }

// A player's own ford has an id, since names may repeat.
pub type Origin = village | made(id: Text) | received(id: Text)

// `plan` is how the village mason would cross, in the order that she'd lay the slabs. The first
// `head_start` of them are in place when the player arrives. At a player's own ford, the plan is
// the stack that its maker crossed on, in any order, and is empty until there is one.
pub data Ford {
  name: Text,
  story: Text,
  site: Site,
  plan: List<Placement>,
  head_start: Size = 0,
  origin: Origin = :village,
}

pub fn Ford.id(self) -> Text {
  match @origin {
    :village => @name
    :made(id) | :received(id) => id
  }
}

pub fn Ford.is_untried(self) -> Bool { @plan.is_empty() }

// Three stars are for matching the mason, two for one slab more, and one for any other crossing.
pub fn Ford.stars(self, slabs_used: Int) -> Int {
  claim result == max(1, 3 - max(0, slabs_used - @plan.size))

  if slabs_used <= @plan.size { 3 } else if slabs_used == @plan.size + 1 { 2 } else { 1 }
}

// What's built when the player first arrives, or starts over.
pub fn Ford.opening_stack(self) -> Stack {
  Stack.rebuild(@site, @plan[..@head_start]) else panic("the mason's start stands")
}
