// The ford that the player is at, and what they've built there.
import page
import storage
import ../play/building { Building }
import ../play/hints { Hint, hint_for }
import ../play/journey { Trouble }
import ../play/progress { Progress }
import ../play/saved_ford { SavedFord }
import ../play/shelf { Change, Shelf }
import ../rules/design { Design }
import ../rules/ford { Ford }
import ../rules/link { Parcel }
import ../rules/site { Placement }
import ../rules/village
import ../rules/win { Win }
import ./moves

// Where a traveler fell.
pub data Setback { ford: Ford, trouble: Trouble }

live saved = storage.slot("dry-feet", Progress(), on.outside_change: moves.catch_up())

// These have a slot of their own, since a tab that still runs an older page would drop them from
// the other.
live yours = storage.slot("dry-feet-yours", Shelf(), on.outside_change: moves.catch_up())

// The ford as it was when the player came to it.
var opened =
  @yours.value.ford(@saved.value.last_visited) else village.fords[@saved.value.ford_index()]

var work = Building(saved_at(@opened).stack())
var wants_hint = false

// The latest fall since the player came here. It isn't saved, so no other tab hears of it.
pub var setback: Setback? = none

pub live built = @work.built
pub live can_undo = @work.history.can_undo()
pub live can_redo = @work.history.can_redo()
pub live your_fords = @yours.value.fords()
pub live hint: Hint? = if @wants_hint { hint_for(@ford, @built.layout) } else { none }
pub live hinted = @hint?.outlined(@ford) else []

// This is none if the ford has been deleted.
pub live as_saved: Ford? = if @opened.origin == :village {
  @opened
} else {
  @yours.value.ford(@opened.id())
}

// A new name or plan shows at once. After any other change, the ford has to be opened again.
pub live ford = if @as_saved is some(it) and it.site == @opened.site { it } else { @opened }

pub live is_up_to_date =
  @as_saved == @ford and @built.layout.is_same_as(saved_at(@ford).stack().layout)

tested claim @built.layout.site == @ford.site

// The stack in view is the one that's saved, so a move can't erase work that the player can't see.
tested claim @is_up_to_date

// A fall is only remembered at the ford where it happened, and while that has the same settings.
tested claim if @setback is some(it) { it.ford.id() == @ford.id() and it.ford.site == @ford.site }

// A tab that the browser has put to sleep isn't told what the others save.
task read_on_waking {
  loop {
    await Window.wait_for(["visibilitychange"])
    @saved.read_again()
    @yours.read_again()
  }
}

pub fn stars_at(place: Ford) -> Int { saved_at(place).stars() }

pub fn parcel_of(place: Ford) -> Parcel? { @yours.value.parcel(place.id()) }

pub fn visit(place: Ford) {
  open(place)
  id = place.id()
  @saved.change(it => it.last_visited = id)
}

// The steps to undo and the latest fall are forgotten, since they belong to some other stack.
pub fn open(place: Ford) {
  @work = Building(saved_at(place).stack())
  @opened = place
  @wants_hint = false
  @setback = none
}

pub fn make(design: Design) {
  id = page.uuid()
  @yours.change(it => it.make(id, design))
  visit_yours(id)
}

// Returns false if it was there already.
pub fn receive(parcel: Parcel) -> Bool {
  new_id = page.uuid()
  id = @yours.change(it => it.receive(new_id, parcel))
  if id != @ford.id() { visit_yours(id) }
  id == new_id
}

pub fn change(from: Ford, to: Design, sources: [Int?]) -> Change {
  outcome = @yours.change(it => it.change(from, to, sources))
  if outcome is :slabs_stay | :slabs_returned(_) { visit_yours(from.id()) }
  outcome
}

pub fn delete(id: Str) {
  @yours.change(it => it.delete(id))
  if @as_saved is none { visit(village.fords[0]) }
}

fn visit_yours(id: Str) {
  visit(@yours.value.ford(id) else panic("only a design with no flaw is kept"))
}

// Fails with a Fall if the move topples anything.
pub fn move_slab(slab: Int, to: Placement?) {
  if @work.move_slab(slab, to) { keep_move() }
}

pub fn start_over() {
  @setback = none
  if @work.replace(@ford.opening_stack()) { keep_move() }
}

pub fn step_back() {
  if @work.undo() { save() }
}

pub fn step_forward() {
  if @work.redo() { save() }
}

pub fn ask_for_hint() { @wants_hint = true }

pub fn record_fall(trouble: Trouble) {
  claim never uses Storage.set

  @setback = Setback { ford: @ford, trouble }
}

pub fn record_win(won: Win) {
  @setback = none
  if won.ford.origin == :village {
    @saved.change(it => it.record_win(won))
  } else {
    @yours.change(it => it.record_win(won))
  }
}

fn keep_move() {
  @wants_hint = false
  save()
}

fn save() {
  (id, layout) = (@ford.id(), @built.layout)
  if @ford.origin == :village {
    @saved.change(it => it.laid[id] = layout.laid)
  } else {
    @yours.change(it => it.keep_stack(id, layout))
  }
}

fn saved_at(place: Ford) -> SavedFord {
  if place.origin == :village { @saved.value.at(place) } else { @yours.value.at(place) }
}
