// The ford that the player is at, and what they've built there.
import ../play/building { Building }
import ../play/hints { Hint, hint_for }
import ../play/journey { Trouble }
import ../rules/ford { Ford }
import ../rules/site { Placement }
import ../rules/win { Win }
import ./saves

// Where a traveler fell.
pub data Setback { ford: Ford, trouble: Trouble }

// The ford as it was when the player came to it.
var opened = saves.last_visited()
var work = Building(saves.at(@opened).stack())
var wants_hint = false

// The latest fall since the player came here. It isn't saved, so no other tab hears of it.
pub var setback: Setback? = none

pub live built = @work.built
pub live can_undo = @work.history.can_undo()
pub live can_redo = @work.history.can_redo()
pub live hint: Hint? = if @wants_hint { hint_for(@ford, @built.layout) } else { none }
pub live hinted = @hint?.outlined(@ford) else []

// This is none if the ford has been deleted.
pub live as_saved = saves.latest(@opened)

// A new name or plan shows at once. After any other change, the ford has to be opened again.
pub live ford = if @as_saved is some(it) and it.site == @opened.site { it } else { @opened }

pub live is_up_to_date =
  @as_saved == @ford and @built.layout.is_same_as(saves.at(@ford).stack().layout)

tested claim @built.layout.site == @ford.site

// The stack in view is the one that's saved, so a move can't erase work that the player can't see.
tested claim @is_up_to_date

// A fall is only remembered at the ford where it happened, and while that has the same settings.
tested claim if @setback is some(it) { it.ford.id() == @ford.id() and it.ford.site == @ford.site }

pub fn visit(place: Ford) {
  open(place)
  saves.record_visit(place)
}

// The steps to undo and the latest fall are forgotten, since they belong to some other stack.
pub fn open(place: Ford) {
  @work = Building(saves.at(place).stack())
  @opened = place
  @wants_hint = false
  @setback = none
}

// Fails with a Fall if the move topples anything.
pub fn move_slab(slab: Int, to: Placement?) {
  if @work.move_slab(slab, to) { keep_move() }
}

pub fn start_over() {
  @setback = none
  if @work.replace(@ford.opening_stack()) { keep_move() }
}

pub fn step_back() {
  if @work.undo() { save() }
}

pub fn step_forward() {
  if @work.redo() { save() }
}

pub fn ask_for_hint() { @wants_hint = true }

pub fn record_fall(trouble: Trouble) {
  claim never uses Storage.set

  @setback = Setback { ford: @ford, trouble }
}

pub fn record_win(won: Win) {
  @setback = none
  saves.record_win(won)
}

fn keep_move() {
  @wants_hint = false
  save()
}

fn save() { saves.keep_stack(@ford, @built.layout) }
