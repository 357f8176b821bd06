// What's kept between visits. It's plain data, and goes back through the rules when it's read.
import json { Json }
import ../rules/ford { Ford }
import ../rules/site { Placement }
import ../rules/stack { Stack }
import ../rules/village
import ../rules/win { Win }

// The village's fords are known by their names. `fewest` has the fewest slabs that each has been
// crossed on. It's private, so that other modules can change it only with a Win.
pub type Progress {
  pub last_visited: Text = "",
  pub laid: Map<Text, List<Placement>> = Map(),
  fewest: Map<Text, Int> = Map(),
}

pub Progress is Json

pub fn Progress.new() -> Progress {
  claim result.fewest.is_empty()

  Progress {}
}

pub fn Progress.ford_index(self) -> Int {
  village.fords.find_where(ford => ford.name == @last_visited) else 0
}

// If what was saved doesn't fit or doesn't stand, the player starts that ford afresh.
pub fn Progress.stack_at(self, ford: Ford) -> Stack {
  claim result.layout.site == ford.site

  // Any stack that stood at this ford comes back just as it was saved.
  claim every kept: Stack {
    if kept.layout.site == ford.site and @laid.get(ford.name) == kept.layout.laid {
      result.layout == kept.layout
    }
  }

  placements = @laid.get(ford.name) else return ford.opening_stack()
  Stack.rebuild(ford.site, placements) else ford.opening_stack()
}

pub fn Progress.stars_at(self, ford: Ford) -> Int {
  claim if @fewest.get(ford.name) is some(slabs) {
    result == ford.stars(slabs)
  } else {
    result == 0
  }

  ford.stars(@fewest.get(ford.name) else return 0)
}

pub fn Progress.record_win(edit self, won: Win) {
  // A player's own ford may have the name of one of these.
  proved require won.ford.origin == :village

  spec name = won.ford.name
  spec slabs = won.crossing.layout.laid.size
  claim @fewest.get(name) == min(slabs, (old @fewest).get(name) else slabs)

  // The ford gets the stars for the stack that was crossed, unless it had more. No other gets any.
  claim @stars_at(won.ford) == max(old @stars_at(won.ford), won.ford.stars(slabs))
  claim every other: Text {
    other == name or @fewest.get(other) == (old @fewest).get(other)
  }

  claim identical(@laid, old @laid)

  edit best = @fewest.get_or_insert(won.ford.name, won.slabs())
  best = min(best, won.slabs())
}
