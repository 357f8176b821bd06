// The moves that change the whole scene, most of which first end whatever was going on.
import ../play/building { Building }
import ../play/journey { Journey }
import ../play/words
import ../rules/ford { Ford }
import ../rules/village
import ./hinting
import ./holding
import ./news
import ./saves
import ./setback
import ./trial
import ./works

pub live can_carry_on =
  setback.latest is not none and holding.held is none and not trial.is_under_way

task follow_other_tabs {
  run while saves.is_behind

  catch_up()
}

pub fn visit(ford: Ford) {
  if ford == works.ford { return }
  interrupt()
  go_to(ford)
}

// Opens a ford afresh, even if it's the one in view, and leaves any news as it is.
pub fn go_to(ford: Ford) {
  open(ford)
  saves.record_visit(ford)
}

// The hint and the latest fall belong to the stack that was there before.
fn open(ford: Ford) {
  works.open(ford)
  hinting.put_away()
  setback.forget()
}

pub fn send_over() {
  interrupt()
  trial.start(Journey(works.built))
}

pub fn carry_on() {
  // These are all the ways to change what's built, or what can be undone or redone.
  claim works.open never called
  claim never uses Building.replace
  claim never uses Building.undo
  claim never uses Building.redo

  if @can_carry_on and setback.latest is some(fall) {
    interrupt()
    trial.start(Journey.leading_to(works.built, fall.trouble))
  }
}

pub fn undo() {
  interrupt()
  works.step_back()
}

pub fn redo() {
  interrupt()
  works.step_forward()
}

pub fn start_over() {
  interrupt()
  setback.forget()
  if works.start_over() { hinting.put_away() }
}

pub fn ask_for_hint() {
  interrupt()
  hinting.ask()
  if hinting.hint is some(hint) {
    news.tell(words.describe_hint(works.ford, works.built.layout, hint))
  }
}

// Call this before making, changing, deleting or receiving a ford, so that any news of another
// tab's work comes before the news of that.
pub fn check_your_fords() {
  saves.read_your_fords_again()
  if saves.is_behind { catch_up() }
}

// Another tab has saved something, which may or may not be to do with this ford.
fn catch_up() {
  saves.note_caught_up()
  if works.is_up_to_date { return }
  interrupt()
  (was, is_deleted) = (works.built.layout, works.as_saved is none)
  open(works.as_saved else village.fords[0])
  now = works.built.layout
  if is_deleted {
    news.tell("The ford that you were at was deleted in another tab.")
  } else if now.site == was.site {
    news.tell("The slabs at this ford were moved in another tab.")
  } else if now.laid.is_empty() and not was.laid.is_empty() {
    news.tell("This ford was changed in another tab, and its slabs are all back in the pile.")
  } else {
    news.tell("This ford was changed in another tab.")
  }
}

pub fn interrupt() {
  holding.cancel()
  trial.call_back()
  news.clear()
}
