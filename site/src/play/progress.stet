// The player's stacks and stars at the village's fords, and the ford that they were at last. It's
// plain data, and goes back through the rules when it's read.
import json { Json }
import ../rules/ford { Ford }
import ../rules/site { Placement }
import ../rules/village
import ../rules/win { Win }
import ./saved_ford { SavedFord }

// The village's fords are known by their names. `fewest` has the fewest slabs that each has been
// crossed on. It's private, so that other modules can change it only with a Win.
pub type Progress {
  pub last_visited: Text = "",
  pub laid: Map<Text, List<Placement>> = Map(),
  fewest: Map<Text, Int> = Map(),
}

pub Progress is Json

pub fn Progress.new() -> Progress {
  claim result.fewest.is_empty()

  Progress {}
}

// This is the first ford if the player was last at none of the village's.
pub fn Progress.last_ford(self) -> Ford {
  village.fords.first_where(ford => ford.name == @last_visited) else village.fords[0]
}

pub fn Progress.at(self, ford: Ford) -> SavedFord {
  from ford
  claim result.ford == ford
  claim result.laid == @laid.get(ford.name) and result.fewest == @fewest.get(ford.name)

  SavedFord { ford, laid: @laid.get(ford.name), fewest: @fewest.get(ford.name) }
}

pub fn Progress.record_win(edit self, won: Win) {
  // A player's own ford may have the name of one of these.
  proved require won.ford.origin == :village

  spec name = won.ford.name
  spec slabs = won.crossing.layout.laid.size
  claim @fewest.get(name) == min(slabs, (old @fewest).get(name) else slabs)

  // The ford gets the stars for the stack that was crossed, unless it had more. No other gets any.
  claim @at(won.ford).stars() == max((old self).at(won.ford).stars(), won.ford.stars(slabs))
  claim every other: Text {
    other == name or @fewest.get(other) == (old @fewest).get(other)
  }

  claim identical(@laid, old @laid)

  edit best = @fewest.get_or_insert(won.ford.name, won.slabs())
  best = min(best, won.slabs())
}
