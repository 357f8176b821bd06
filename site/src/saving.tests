// What the browser keeps between visits.
import test_tabs { css }
import ./maker { block, listed }
import ./player {
  Save, drop, heading, laid_count, long, open_game, open_with, plant, save_at, stars_at, status,
  visit,
}
import ./rules/samples { at }

with test_tabs

// Saves outlive the page that wrote them, so these texts have to stay.
const old_progress = `{"last_visited":"duck","laid":{},"fewest":{"The Brook":5}}`
const old_shelf = `{"kept":{"duck":{"design":{"name":"Duck Ditch","footsteps":12,"near":{"length":4,"height":0},"far":{"length":4,"height":0},"rocks":[],"slabs":[{"width":6,"height":1,"weight":2},{"width":2,"height":1,"weight":20}],"hoof_weight":3},"plan":[{"slab":0,"left":3,"bottom":0,"is_turned":false}],"is_received":true,"laid":[{"slab":1,"left":0,"bottom":0,"is_turned":true}],"fewest":2}}}`

test "what an earlier page saved still opens, with its stack and its stars" {
  tab = open_game()
  tab.store(:local, "dry-feet", old_progress)
  tab.store(:local, "dry-feet-yours", old_shelf)
  tab.reload()
  expect heading(tab) == "Duck Ditch: 1 slab laid · three stars for 1"
  expect listed(tab) == ["Duck Ditch 2 stars"] and stars_at(tab, 1) == "2 stars"
  expect tab.is_visible("Share") and tab.is_visible("Delete") and not tab.is_visible("Change")
  tab.click("{block}, laid")
  expect status(tab) == "At footstep 1: everything would stand."
}

test "each ford keeps what was built there, even after a reload" {
  tab = open_game()
  drop(tab, long, 13.0)
  visit(tab, "Heron Rock")
  tab.reload()
  expect tab.texts(css("h2")) == ["Heron Rock"] and laid_count(tab) == 0
  visit(tab, "The Brook")
  expect laid_count(tab) == 3
}

test "moves that couldn't be saved aren't lost when the tab wakes, or another saves" {
  tab = open_game()
  tab.set_storage_full(true)
  drop(tab, long, 13.0)
  tab.hide()
  tab.show()
  expect laid_count(tab) == 3
  tab.set_storage_full(false)
  plant(tab, Save { last_visited: "Mill Race" })
  expect laid_count(tab) == 3
}

test "a save that breaks the rules is set aside" {
  laid = [at(0, 0, 0), at(1, 0, 1), each(at(0, 13, 0), at(2, 7, 3), at(9, 13, 0))]
  tab = open_with(Save { ..save_at("The Brook", laid), last_visited: "Atlantis" })
  expect tab.texts(css("h2")) == ["The Brook"] and laid_count(tab) == 2
}

test "the sound stays off after a reload" {
  tab = open_game()
  tab.click("Mute")
  tab.reload()
  tab.click("Unmute")
  expect tab.is_visible("Mute")
}
