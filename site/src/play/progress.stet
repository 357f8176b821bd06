// What's kept between visits. It's plain data, and goes back through the rules when it's read.
import json { Json }
import ../rules/fords { Ford }
import ../rules/site { Placement }
import ../rules/stack { Stack }

// Fords are known by their names. `fewest` has the fewest slabs that each has been crossed on.
pub data Progress {
  last_visited: Text = "",
  laid: Map<Text, List<Placement>> = Map(),
  fewest: Map<Text, Int> = Map(),
}

pub Progress is Json

pub fn Progress.ford_index(self) -> Int {
  fords.all.find_where(ford => ford.name == @last_visited) else 0
}

// If what was saved doesn't fit or doesn't stand, the player starts that ford afresh.
pub fn Progress.stack_at(self, ford: Ford) -> Stack {
  placements = @laid.get(ford.name) else return opening_stack(ford)
  Stack.rebuild(ford.site, placements) else opening_stack(ford)
}

pub fn Progress.stars_at(self, ford: Ford) -> Int {
  ford.stars(@fewest.get(ford.name) else return 0)
}

pub fn Progress.record_win(edit self, name: Str, slabs: Int) {
  claim @fewest.get(name) == min(slabs, (old @fewest).get(name) else slabs)

  @fewest[name] = min(slabs, @fewest.get(name) else slabs)
}

pub fn opening_stack(ford: Ford) -> Stack {
  Stack.rebuild(ford.site, ford.plan[..ford.head_start]) else panic("the mason's start stands")
}
