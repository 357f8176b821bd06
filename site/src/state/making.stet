// Making, changing and deleting the player's own fords.
import widgets/dialog
import ../play/draft { Draft }
import ../play/words
import ../rules/ford { Ford }
import ../rules/village
import ./moves
import ./news
import ./saves
import ./works

// What the workshop is open for: to change this ford, or else to make a copy of it.
pub data Job { ford: Ford, is_change: Bool }

pub var job: Job? = none

pub live is_open = @job is not none

pub fn begin(is_change: Bool = false) {
  moves.interrupt()
  @job = Job { ford: works.ford, is_change }
}

pub fn keep(draft: Draft) {
  Job { ford, is_change } = @job else return
  if draft.flaw() is not none { return }
  news.clear()
  moves.check_your_fords()
  if is_change { change(ford, draft) } else { make(draft) }
  close()
}

fn make(draft: Draft) { moves.go_to(saves.make(draft.sketch())) }

fn change(ford: Ford, draft: Draft) {
  outcome = saves.change(ford, draft.sketch(), draft.slabs.map(it => it.source))
  if outcome is :slabs_stay | :slabs_returned(_) { moves.go_to(saves.your_ford(ford.id())) }
  match outcome {
    :renamed | :slabs_stay => {}
    :slabs_returned(snag) => news.tell(words.describe_snag(snag))
    :refused => {
      make(draft)
      news.tell("Another tab had changed or deleted that ford, so this is kept as a new one.")
    }
  }
}

pub fn close() {
  ended = @job.take() else return
  Window.focus(if ended.is_change { "change" } else { "make" })
}

pub action ask_to_delete() {
  skip if running

  // Another ford may be in view by the time there's an answer.
  (id, question) = (works.ford.id(), "Delete {works.ford.name}?")
  detail = "Its stack and its stars go with it."
  if await dialog.confirm(question, detail: detail, accept: "Delete it", is_destructive: true) {
    moves.interrupt()
    moves.check_your_fords()
    saves.delete(id)
    if works.as_saved is none { moves.go_to(village.fords[0]) }
    Window.focus("make")
  }
}
