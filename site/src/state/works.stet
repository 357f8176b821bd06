// The ford that the player is at, and what they've built there.
import storage
import ../play/building { Building }
import ../play/progress { Progress, opening_stack }
import ../rules/fords
import ../rules/site { Placement }
import ../rules/win { Win }
import ./moves

live saved = storage.slot("dry-feet", Progress(), on.outside_change: moves.catch_up())

pub var ford_index = @saved.value.ford_index()
var work = Building(@saved.value.stack_at(fords.all[@ford_index]))
var wants_hint = false

pub live built = @work.built
pub live can_undo = @work.history.can_undo()
pub live can_redo = @work.history.can_redo()
pub live ford = fords.all[@ford_index]
pub live stars = fords.all.map(it => @saved.value.stars_at(it))
pub live hint = if @wants_hint { @ford.hint(@built.layout) } else { none }
pub live is_up_to_date = @built.layout.is_same_as(@saved.value.stack_at(@ford).layout)

tested claim @built.layout.site == @ford.site

// The stack in view is the one that's saved, so a move can't erase work that the player can't see.
tested claim @is_up_to_date

// A tab that the browser has put to sleep isn't told what the others save.
task read_on_waking {
  loop {
    await Window.wait_for(["visibilitychange"])
    @saved.read_again()
  }
}

pub fn visit(index: Int) {
  @ford_index = index
  read_saved_stack()
  name = @ford.name
  @saved.change(it => it.last_visited = name)
}

// The steps to undo are forgotten, since they led to some other stack.
pub fn read_saved_stack() {
  @work = Building(@saved.value.stack_at(@ford))
  @wants_hint = false
}

// Fails with a Fall if the move topples anything.
pub fn move_slab(slab: Int, to: Placement?) {
  if @work.move_slab(slab, to) { keep_move() }
}

pub fn start_over() {
  if @work.replace(opening_stack(@ford)) { keep_move() }
}

pub fn step_back() {
  if @work.undo() { save() }
}

pub fn step_forward() {
  if @work.redo() { save() }
}

pub fn ask_for_hint() { @wants_hint = true }

pub fn record_win(won: Win) { @saved.change(it => it.record_win(won)) }

fn keep_move() {
  @wants_hint = false
  save()
}

fn save() {
  (name, laid) = (@ford.name, @built.layout.laid)
  @saved.change(it => it.laid[name] = laid)
}
