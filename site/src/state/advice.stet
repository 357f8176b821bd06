// The line under the picture gives the latest news, or else says what to do next.
import ../play/hand { Hand }
import ../play/path { Footing }
import ../play/words { footsteps_under }
import ../rules/footsteps { highest_step }
import ./holding
import ./news { News }
import ./sight
import ./trial
import ./works

pub live shown = news.latest else holding.held.map(forecast) else News { text: next_move() }

fn next_move() -> Text {
  if trial.is_under_way and trial.journey is some(trip) {
    if not trip.is_walker_over() { return "The walker goes first…" }
    return "She's over. Now for the donkey…"
  }

  if count_of(:steep) > 0 {
    return "The path is too steep at the red marks. "
      + "Nobody steps up or down by more than {highest_step}."
  }

  if count_of(:wet) == 0 { return "Every footstep is on stone. But will it hold?" }
  "{count_of(:wet).with_noun("footstep is", "footsteps are")} still in the water. "
    + "Drag a slab up from the pile."
}

fn count_of(footing: Footing) -> Int { sight.marked.count(mark => mark.footing == footing) }

fn forecast(held: Hand) -> News {
  if held.center is not none and holding.landing is none {
    return News { text: "There's no room for it here, this way up.", tone: :bad }
  }

  if sight.doomed.is_empty() {
    return News { text: "{held_place()}: everything would stand." }
  }

  News {
    text: "{held_place()}: {sight.doomed.size.with_noun("slab", "slabs")} would fall.",
    tone: :bad,
  }
}

fn held_place() -> Text {
  place = holding.landing else return "Back on the pile"
  "At {footsteps_under(works.ford.site, place)}"
}
