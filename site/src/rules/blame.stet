// Which footstep a traveler's fall is blamed on, and which slab is named for it.
import ./layout { Layout, sorting_forgets_the_order }
import ./loading { Foot }
import ./stack { Fall, bear, gives_way_at }

// `part` is the part of the fall that sinks the footstep in `column`, so its first slab is named.
pub type Blame { pub readonly fall: Fall, pub readonly part: Fall, pub readonly column: Int }
  claim @fall.parts().has(@part) and gives_way_at(@part, @column)
  // No footstep that's further on sinks, in any part of the fall.
  claim every other in @fall.parts() {
    every ahead: Int {
      if ahead > @column { not gives_way_at(other, ahead) }
    }
  }

// The layout has to stand alone, and fall under these feet. Where it could fall in several ways,
// the solver goes by the order of its slabs, so they're first sorted by where they lie.
pub fn Blame.new(layout: Layout, feet: [Foot]) -> Blame {
  claim result.fall.layout.is_same_as(layout) and result.fall.feet == feet

  _ = bear(layout.sorted(), feet) catch fall { return foremost(fall) }
  panic("a stack falls in any order, if it does in one")
}

// The order that slabs were laid in changes neither the footstep nor the slab.
pub proof fn order_never_shifts_blame(one: Layout, other: Layout, feet: [Foot]) {
  require one.is_same_as(other)
  claim if Blame(one, feet) returns first and Blame(other, feet) returns second { first == second }

  sorting_forgets_the_order(one, other)
}

fn foremost(take fall: Fall) -> Blame {
  sinking = fall.parts().filter_map(part => part.sinking_foot().map(foot => (foot.column, part)))
  (column, part) = sinking.max_by(it => it.0) else panic("the stack stood until it was trodden on")
  Blame { fall, part, column }
}
