// The ford that the player is at, and what they've built there.
import storage
import ../play/building { Building }
import ../play/progress { Progress, opening_stack }
import ../rules/fords
import ../rules/site { Placement }
import ../rules/win { Win }

live saved = storage.slot("dry-feet", Progress())

pub var ford_index = @saved.value.ford_index()
var work = Building(@saved.value.stack_at(fords.all[@ford_index]))
var wants_hint = false

pub live built = @work.built
pub live can_undo = @work.history.can_undo()
pub live can_redo = @work.history.can_redo()
pub live ford = fords.all[@ford_index]
pub live stars = fords.all.map(it => @saved.value.stars_at(it))
pub live hint = if @wants_hint { @ford.hint(@built.layout) } else { none }

tested claim @built.layout.site == @ford.site

// The stack in view is the one that's saved, so a move can't erase work that the player can't see.
tested claim @built.layout.is_same_as(@saved.value.stack_at(@ford).layout)

pub fn visit(index: Int) {
  @ford_index = index
  @work = Building(@saved.value.stack_at(@ford))
  @wants_hint = false
  name = @ford.name
  @saved.change(it => it.last_visited = name)
}

// Fails with a Fall if the move topples anything.
pub fn move_slab(slab: Int, to: Placement?) {
  if @work.move_slab(slab, to) { keep_move() }
}

pub fn start_over() {
  if @work.replace(opening_stack(@ford)) { keep_move() }
}

pub fn step_back() {
  if @work.undo() { save() }
}

pub fn step_forward() {
  if @work.redo() { save() }
}

pub fn ask_for_hint() { @wants_hint = true }

pub fn record_win(won: Win) { @saved.change(it => it.record_win(won)) }

fn keep_move() {
  @wants_hint = false
  save()
}

fn save() {
  (name, laid) = (@ford.name, @built.layout.laid)
  @saved.change(it => it.laid[name] = laid)
}
