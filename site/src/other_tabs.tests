// Playing at the village's fords in several tabs at once.
import test_tabs { css, wait }
import ./player {
  drop, finish_the_brook, laid_count, light, open_game, plant, save_at, send_over, shift, stars_at,
  status, visit,
}
import ./rules/village

with test_tabs

test "two tabs keep each other's progress" {
  set_time_limit(120s)
  (first, second) = (open_game(), open_game())
  visit(second, "Mill Race")
  finish_the_brook(first)
  send_over(first)
  drop(second, light, 2.0)
  first.reload()
  expect first.texts(css("h2")) == ["Mill Race"] and laid_count(first) == 1
  expect stars_at(first, 1) == "3 stars" and stars_at(second, 1) == "3 stars"
}

test "a move in a tab that was left open keeps what another tab has built at that ford" {
  set_time_limit(120s)
  (first, second) = (open_game(), open_game())
  finish_the_brook(first)
  drop(second, light, 18.0)
  first.reload()
  expect laid_count(first) == 5
}

test "Undo doesn't go back to before another tab's work" {
  tab = open_game()
  drop(tab, light, 18.0)
  plant(tab, save_at("The Brook", village.fords[0].plan))
  tab.press("ctrl+z")
  tab.reload()
  expect laid_count(tab) == 4
}

test "a crossing is called off if another tab changes its stack, but not for any other save" {
  set_time_limit(120s)
  first = open_game()
  finish_the_brook(first)
  drop(first, light, 18.0)
  second = open_game()
  first.click("Send them over")
  wait(2s)
  second.click("Start over")
  expect status(first) == "The slabs at this ford were moved in another tab."
  expect laid_count(first) == 2 and not first.is_visible("Hurry")
  second.click("Undo")
  first.click("Send them over")
  visit(second, "Mill Race")
  first.click("Hurry")
  wait(3s)
  expect stars_at(first, 1) == "2 stars" and stars_at(second, 1) == "2 stars"

  // The stars outlast the stack.
  visit(second, "The Brook")
  second.click("Start over")
  first.reload()
  expect laid_count(first) == 2 and stars_at(first, 1) == "2 stars"
}

test "a slab in hand is put down if another tab builds at the ford" {
  tab = open_game()
  tab.press_in(light, "enter")
  plant(tab, save_at("The Brook", village.fords[0].plan))
  tab.press("down")
  expect laid_count(tab) == 4
}

test "a tab that slept through another's moves catches up when it's shown" {
  tab = open_game()
  tab.hide()
  plant(tab, save_at("The Brook", village.fords[0].plan), is_heard: false)
  tab.show()
  expect laid_count(tab) == 4
}

test "a move that's how a tab hears of another's save is both shown and saved" {
  tab = open_game()
  plant(tab, save_at(each("The Brook", "Mill Race"), []), is_heard: false)
  shift(tab, light, 7)
  expect laid_count(tab) == 3 and tab.is_enabled("Undo")
  visit(tab, "High Bank")
  tab.reload()
  visit(tab, "The Brook")
  expect laid_count(tab) == 3
}
