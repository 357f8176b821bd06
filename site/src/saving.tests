// What the browser keeps of the village's fords.
import test_tabs { css }
import ./player { Save, drop, laid_count, long, open_game, open_with, plant, save_at, visit }
import ./rules/samples { at }

with test_tabs

test "each ford keeps what was built there, even after a reload" {
  tab = open_game()
  drop(tab, long, 13.0)
  visit(tab, "Heron Rock")
  tab.reload()
  expect tab.texts(css("h2")) == ["Heron Rock"] and laid_count(tab) == 0
  visit(tab, "The Brook")
  expect laid_count(tab) == 3
}

test "moves that couldn't be saved aren't lost when the tab wakes, or another saves" {
  tab = open_game()
  tab.set_storage_full(true)
  drop(tab, long, 13.0)
  tab.hide()
  tab.show()
  expect laid_count(tab) == 3
  tab.set_storage_full(false)
  plant(tab, Save { last_visited: "Mill Race" })
  expect laid_count(tab) == 3
}

test "a save that breaks the rules is set aside" {
  laid = [at(0, 0, 0), at(1, 0, 1), each(at(0, 13, 0), at(2, 7, 3), at(9, 13, 0))]
  tab = open_with(Save { ..save_at("The Brook", laid), last_visited: "Atlantis" })
  expect tab.texts(css("h2")) == ["The Brook"] and laid_count(tab) == 2
}

test "the sound stays off after a reload" {
  tab = open_game()
  tab.click("Mute")
  tab.reload()
  tab.click("Unmute")
  expect tab.is_visible("Mute")
}
