// The moves that change the whole scene. Each first ends whatever was going on.
import ../play/words
import ../rules/fords { Ford }
import ./holding
import ./news
import ./trial
import ./works

pub fn visit(ford: Ford) {
  if ford == works.ford { return }
  interrupt()
  works.visit(ford)
}

pub fn send_over() {
  interrupt()
  trial.start()
}

pub fn undo() {
  interrupt()
  works.step_back()
}

pub fn redo() {
  interrupt()
  works.step_forward()
}

pub fn start_over() {
  interrupt()
  works.start_over()
}

pub fn ask_for_hint() {
  interrupt()
  works.ask_for_hint()
  if works.hint is some(hint) {
    news.tell(words.describe_hint(works.ford, works.built.layout, hint))
  }
}

// Another tab has saved something, which may or may not be to do with this ford.
pub fn catch_up() {
  if works.is_up_to_date { return }
  interrupt()
  news.tell(match works.as_saved {
    none => "The ford that you were at was deleted in another tab."
    some(ford) if ford.site != works.ford.site => "This ford was changed in another tab."
    some(_) => "The slabs at this ford were moved in another tab."
  })

  works.open(works.as_saved else fords.all[0])
}

pub fn interrupt() {
  holding.cancel()
  trial.call_back()
  news.clear()
}
