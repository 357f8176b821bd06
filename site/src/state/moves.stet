// The moves that change the whole scene. Each first ends whatever was going on.
import ../play/building { Building }
import ../play/journey { Journey }
import ../play/words
import ../rules/ford { Ford }
import ../rules/village
import ./holding
import ./news
import ./saves
import ./trial
import ./works

pub live can_carry_on =
  works.setback is not none and holding.held is none and not trial.is_under_way

task follow_other_tabs {
  run while saves.is_behind

  catch_up()
}

pub fn visit(ford: Ford) {
  if ford == works.ford { return }
  interrupt()
  works.visit(ford)
}

pub fn send_over() {
  interrupt()
  trial.start(Journey(works.built))
}

pub fn carry_on() {
  // These are all the ways to change what's built, or what can be undone or redone.
  claim works.open never called
  claim never uses Building.replace
  claim never uses Building.undo
  claim never uses Building.redo

  if @can_carry_on and works.setback is some(setback) {
    interrupt()
    trial.start(Journey.leading_to(works.built, setback.trouble))
  }
}

pub fn undo() {
  interrupt()
  works.step_back()
}

pub fn redo() {
  interrupt()
  works.step_forward()
}

pub fn start_over() {
  interrupt()
  works.start_over()
}

pub fn ask_for_hint() {
  interrupt()
  works.ask_for_hint()
  if works.hint is some(hint) {
    news.tell(words.describe_hint(works.ford, works.built.layout, hint))
  }
}

// Call this before making, changing, deleting or receiving a ford, so that any news of another
// tab's work comes before the news of that.
pub fn check_your_fords() {
  saves.read_your_fords_again()
  if saves.is_behind { catch_up() }
}

// Another tab has saved something, which may or may not be to do with this ford.
fn catch_up() {
  saves.note_caught_up()
  if works.is_up_to_date { return }
  interrupt()
  (was, is_deleted) = (works.built.layout, works.as_saved is none)
  works.open(works.as_saved else village.fords[0])
  now = works.built.layout
  if is_deleted {
    news.tell("The ford that you were at was deleted in another tab.")
  } else if now.site == was.site {
    news.tell("The slabs at this ford were moved in another tab.")
  } else if now.laid.is_empty() and not was.laid.is_empty() {
    news.tell("This ford was changed in another tab, and its slabs are all back in the pile.")
  } else {
    news.tell("This ford was changed in another tab.")
  }
}

pub fn interrupt() {
  holding.cancel()
  trial.call_back()
  news.clear()
}
