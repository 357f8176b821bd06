// The ford that the player is at, and what they've built there.
import storage
import ../play/progress { Progress }
import ../rules/fords
import ../rules/stack { Stack }

live saved = storage.slot("dry-feet", Progress {})

pub var ford_index = @saved.value.ford_index()
pub var built = @saved.value.stack_at(fords.all[@ford_index])

pub live ford = fords.all[@ford_index]
pub live stars = fords.all.map(it => @saved.value.stars_at(it))

pub fn visit(index: Int) {
  @ford_index = index
  @built = @saved.value.stack_at(@ford)
  name = @ford.name
  @saved.change(it => it.last_visited = name)
}

pub fn build(take next: Stack) {
  @built = next
  save()
}

pub fn record_win() {
  (name, slabs) = (@ford.name, @built.layout.laid.size)
  @saved.change(it => it.record_win(name, slabs))
}

fn save() {
  (name, laid) = (@ford.name, @built.layout.laid)
  @saved.change(it => it.laid[name] = laid)
}
