// What the player has built at a ford, and the moves that can be undone.
import extra/undo
import ../rules/site { Placement }
import ../rules/stack { Stack }

pub type Building { pub readonly built: Stack, pub readonly history: undo.History<Stack> }

pub fn Building.new(take built: Stack) -> Building {
  Building { built, history: undo.History<Stack>.new() }
}

// Moves a slab to a place, or else to the pile. Returns whether that changed anything, or fails
// with a Fall.
pub fn Building.move_slab(edit self, slab: Int, to: Placement?) -> Bool {
  spec wanted = (old @built).layout.moving(slab, to)
  claim fails == (Stack(wanted) fails _)

  // A move that topples leaves what was built as it was, and is no step to undo.
  claim if fails fall { identical(self, old self) and fall.layout == wanted }
  claim if succeeds { @built.layout.is_same_as(wanted) }

  // The caller saves only if it's told of a change.
  claim if succeeds { result != (old @built).layout.is_same_as(wanted) }

  @replace(Stack(@built.layout.moving(slab, to)))
}

// Returns whether that changed anything. A slab that's laid just where it was makes no step to
// undo.
pub fn Building.replace(edit self, take next: Stack) -> Bool {
  claim if result { @built == next } else { identical(self, old self) }
  claim result != (old @built).layout.is_same_as(next.layout)

  if @built.layout.is_same_as(next.layout) { return false }
  @history.record(@built)
  @built = next
  true
}

pub fn Building.undo(edit self) -> Bool { @history.undo(edit @built) }

pub fn Building.redo(edit self) -> Bool { @history.redo(edit @built) }
