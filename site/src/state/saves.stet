// What's kept in the browser. No other module knows that it's in two slots, or which has a ford.
import page
import storage
import ../play/progress { Progress }
import ../play/saved_ford { SavedFord }
import ../play/shelf { Change, Shelf }
import ../rules/design { Design }
import ../rules/ford { Ford }
import ../rules/layout { Layout }
import ../rules/link { Parcel }
import ../rules/win { Win }

// Whether another tab has saved something that this one has yet to catch up with.
pub var is_behind = false

live progress = storage.slot("dry-feet", Progress(), on.outside_change: @is_behind = true)

// The player's own fords have a slot to themselves, since a tab that still runs an older page would
// drop them from the other.
live shelf = storage.slot("dry-feet-yours", Shelf(), on.outside_change: @is_behind = true)

pub live your_fords = @shelf.value.fords()

// A tab that the browser has put to sleep isn't told what the others save.
task read_on_waking {
  loop {
    await Window.wait_for(["visibilitychange"])
    @progress.read_again()
    @shelf.read_again()
  }
}

pub fn read_your_fords_again() { @shelf.read_again() }

pub fn note_caught_up() { @is_behind = false }

pub fn last_visited() -> Ford {
  @shelf.value.ford(@progress.value.last_visited) else @progress.value.last_ford()
}

// The ford as it is now, or none if it has been deleted. The village's never change.
pub fn latest(ford: Ford) -> Ford? {
  if ford.origin == :village { ford } else { @shelf.value.ford(ford.id()) }
}

pub fn at(ford: Ford) -> SavedFord {
  if ford.origin == :village { @progress.value.at(ford) } else { @shelf.value.at(ford) }
}

pub fn parcel_of(ford: Ford) -> Parcel? { @shelf.value.parcel(ford.id()) }

pub fn record_visit(ford: Ford) {
  id = ford.id()
  @progress.change(it => it.last_visited = id)
}

pub fn keep_stack(ford: Ford, built: Layout) {
  id = ford.id()
  if ford.origin == :village {
    @progress.change(it => it.laid[id] = built.laid)
  } else {
    @shelf.change(it => it.keep_stack(id, built))
  }
}

pub fn record_win(won: Win) {
  if won.ford.origin == :village {
    @progress.change(it => it.record_win(won))
  } else {
    @shelf.change(it => it.record_win(won))
  }
}

pub fn make(design: Design) -> Ford {
  id = page.uuid()
  @shelf.change(it => it.make(id, design))
  your_ford(id)
}

// Returns the ford, and whether it's new.
pub fn receive(parcel: Parcel) -> (Ford, Bool) {
  new_id = page.uuid()
  id = @shelf.change(it => it.receive(new_id, parcel))
  (your_ford(id), id == new_id)
}

pub fn change(from: Ford, to: Design, sources: [Int?]) -> Change {
  @shelf.change(it => it.change(from, to, sources))
}

pub fn delete(id: Str) { @shelf.change(it => it.delete(id)) }

pub fn your_ford(id: Str) -> Ford {
  @shelf.value.ford(id) else panic("only a design with no flaw is kept")
}
