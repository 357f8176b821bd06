// Whether the workshop is open in place of the game, and what it was opened for.
import ../rules/design { Design }
import ./moves
import ./works

// The ford that the maker started from.
pub var original: Design? = none

pub live is_open = @original is not none

pub fn begin() {
  moves.interrupt()
  @original = Design(works.ford)
}

pub fn keep(made: Design) {
  moves.interrupt()
  works.make(made)
  close()
}

pub fn close() {
  @original = none
  Window.focus("make")
}
