// The moves that change the whole scene. Each first ends whatever was going on.
import ../play/words
import ./holding
import ./news
import ./trial
import ./works

pub fn visit(index: Int) {
  if index == works.ford_index { return }
  interrupt()
  works.visit(index)
}

pub fn send_over() {
  interrupt()
  trial.start()
}

pub fn undo() {
  interrupt()
  works.step_back()
}

pub fn redo() {
  interrupt()
  works.step_forward()
}

pub fn start_over() {
  interrupt()
  works.start_over()
}

pub fn ask_for_hint() {
  interrupt()
  works.ask_for_hint()
  news.tell(words.describe_hint(works.built.layout, works.hint))
}

// Another tab has saved something, which may or may not be a move at this ford.
pub fn catch_up() {
  if works.is_up_to_date { return }
  interrupt()
  works.read_saved_stack()
  news.tell("The slabs at this ford were moved in another tab.")
}

fn interrupt() {
  holding.cancel()
  trial.call_back()
  news.clear()
}
