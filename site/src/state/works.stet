// The ford that the player is at, and what they've built there.
import storage
import extra/undo
import ../play/progress { Progress }
import ../rules/fords
import ../rules/stack { Stack }
import ../rules/win { Win }

live saved = storage.slot("dry-feet", Progress())

pub var ford_index = @saved.value.ford_index()
pub var built = @saved.value.stack_at(fords.all[@ford_index])

pub var history = undo.History<Stack>.new()
var wants_hint = false

pub live ford = fords.all[@ford_index]
pub live stars = fords.all.map(it => @saved.value.stars_at(it))
pub live hint = if @wants_hint { @ford.hint(@built.layout) } else { none }

pub fn visit(index: Int) {
  @ford_index = index
  @built = @saved.value.stack_at(@ford)
  @history.clear()
  @wants_hint = false
  name = @ford.name
  @saved.change(it => it.last_visited = name)
}

// A slab that's laid just where it was makes no step to undo.
pub fn build(take next: Stack) {
  if next.layout.laid.size == @built.layout.laid.size
      and next.layout.laid.all(it => @built.layout.laid.has(it)) {
    return
  }

  @history.record(@built)
  @built = next
  @wants_hint = false
  save()
}

pub fn step_back() {
  if @history.undo(edit @built) { save() }
}

pub fn step_forward() {
  if @history.redo(edit @built) { save() }
}

pub fn ask_for_hint() { @wants_hint = true }

pub fn record_win(won: Win) { @saved.change(it => it.record_win(won)) }

fn save() {
  (name, laid) = (@ford.name, @built.layout.laid)
  @saved.change(it => it.laid[name] = laid)
}
