// The ford that the player is at, and what they've built there.
import ../play/building { Building }
import ../rules/ford { Ford }
import ../rules/site { Placement }
import ./saves

// The ford as it was when the player came to it.
var opened = saves.last_visited()
var work = Building(saves.at(@opened).stack())

pub live built = @work.built
pub live can_undo = @work.history.can_undo()
pub live can_redo = @work.history.can_redo()

// This is none if the ford has been deleted.
pub live as_saved = saves.latest(@opened)

// A new name or plan shows at once. After any other change, the ford has to be opened again.
pub live ford = if @as_saved is some(it) and it.site == @opened.site { it } else { @opened }

pub live is_up_to_date =
  @as_saved == @ford and @built.layout.is_same_as(saves.at(@ford).stack().layout)

tested claim @built.layout.site == @ford.site

// The stack in view is the one that's saved, so a move can't erase work that the player can't see.
tested claim @is_up_to_date

// The steps to undo are forgotten, since they belong to some other stack.
pub fn open(place: Ford) {
  @work = Building(saves.at(place).stack())
  @opened = place
}

// Returns whether that changed anything, or fails with a Fall if the move topples anything.
pub fn move_slab(slab: Int, to: Placement?) -> Bool {
  is_changed = @work.move_slab(slab, to)
  if is_changed { save() }
  is_changed
}

// Returns whether that changed anything.
pub fn start_over() -> Bool {
  is_changed = @work.replace(@ford.opening_stack())
  if is_changed { save() }
  is_changed
}

pub fn step_back() {
  if @work.undo() { save() }
}

pub fn step_forward() {
  if @work.redo() { save() }
}

fn save() { saves.keep_stack(@ford, @built.layout) }
