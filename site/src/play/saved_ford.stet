// What a player has done at a ford, in the one shape that both a Progress and a Shelf give it out.
import ../rules/ford { Ford }
import ../rules/site { Placement }
import ../rules/stack { Stack }

// `laid` is none if no stack was saved, and `fewest` is the fewest slabs that they've crossed on.
pub data SavedFord { ford: read Ford, laid: List<Placement>?, fewest: Int? }

// If what was saved doesn't fit or doesn't stand, the player starts that ford afresh.
pub fn SavedFord.stack(self) -> Stack {
  claim result.layout.site == @ford.site

  // Any stack that stood at this ford comes back just as it was saved.
  claim every stood: Stack {
    if stood.layout.site == @ford.site and @laid == stood.layout.laid {
      result.layout == stood.layout
    }
  }

  laid = @laid else return @ford.opening_stack()
  Stack.rebuild(@ford.site, laid) else @ford.opening_stack()
}

pub fn SavedFord.stars(self) -> Int {
  claim result == if @fewest is some(slabs) { @ford.stars(slabs) } else { 0 }

  @ford.stars(@fewest else return 0)
}
