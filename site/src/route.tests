import test_tabs { BrowserTab, css, wait }
import ./player {
  Save, drop, finish_the_brook, laid_count, light, long, open_game, open_with, plant, save_at,
  send_over, status, visit,
}
import ./rules/samples { at }
import ./rules/site { Placement }

with test_tabs

fn stars_at(tab: BrowserTab, number: Int) -> Text {
  tab.name_of(css("[role=tab]:nth-child({number}) .stars"))
}

test "each ford keeps what was built there, even after a reload" {
  tab = open_game()
  drop(tab, long, 13.0)
  visit(tab, "Heron Rock")
  tab.reload()
  expect tab.texts(css("h2")) == ["Heron Rock"] and laid_count(tab) == 0
  visit(tab, "The Brook")
  expect laid_count(tab) == 3
}

test "a crossing earns stars, and a worse one doesn't take them away" {
  tab = open_game()
  finish_the_brook(tab)
  expect stars_at(tab, 1) == "0 stars"
  send_over(tab)
  expect tab.name_of(css(".triumph .stars")) == "3 stars"
  drop(tab, light, 18.0)
  expect tab.count(css(".triumph")) == 0
  send_over(tab)
  expect status(tab).ends_with("They crossed on 5 slabs. The mason can do it with 4.")
  expect tab.name_of(css(".triumph .stars")) == "2 stars" and stars_at(tab, 1) == "3 stars"
  tab.click("On to Mill Race")
  expect tab.texts(css("h2")) == ["Mill Race"] and tab.count(css(".triumph")) == 0
}

test "leaving a ford calls off its crossing, and drops the slab in hand" {
  tab = open_game()
  finish_the_brook(tab)
  tab.click("Send them over")
  tab.click("Hurry")
  visit(tab, "The Great Flood")
  wait(4s)
  expect stars_at(tab, 1) == "0 stars" and stars_at(tab, 8) == "0 stars"
  tab.click("4 × 1 slab of weight 5")
  visit(tab, "The Brook")
  expect status(tab) == "Every footstep is on stone. But will it hold?"
}

test "the last ford leads back to one that was skipped, or else counts up the stars" {
  last = fords.all[7]
  var saved = save_at(last.name, last.plan)
  skipped = each(0, 1)
  for ford in fords.all[skipped..7] { saved.fewest[ford.name] = ford.plan.size + 1 }
  tab = open_with(saved)
  send_over(tab)
  expect tab.is_visible(["Every ford is crossed, with 17 of 24 stars.", "On to The Brook"][skipped])
}

test "two tabs keep each other's progress" {
  set_time_limit(120s)
  (first, second) = (open_game(), open_game())
  visit(second, "Mill Race")
  finish_the_brook(first)
  send_over(first)
  drop(second, light, 2.0)
  first.reload()
  expect first.texts(css("h2")) == ["Mill Race"] and laid_count(first) == 1
  expect stars_at(first, 1) == "3 stars" and stars_at(second, 1) == "3 stars"
}

test "a move in a tab that was left open keeps what another tab has built at that ford" {
  set_time_limit(120s)
  (first, second) = (open_game(), open_game())
  finish_the_brook(first)
  drop(second, light, 18.0)
  first.reload()
  expect laid_count(first) == 5
}

test "Undo doesn't go back to before another tab's work" {
  tab = open_game()
  drop(tab, light, 18.0)
  plant(tab, save_at("The Brook", fords.all[0].plan))
  tab.press("ctrl+z")
  tab.reload()
  expect laid_count(tab) == 4
}

test "a crossing is called off if another tab changes its stack, but not for any other save" {
  set_time_limit(120s)
  first = open_game()
  finish_the_brook(first)
  drop(first, light, 18.0)
  second = open_game()
  first.click("Send them over")
  wait(2s)
  second.click("Start over")
  expect status(first) == "The slabs at this ford were moved in another tab."
  expect laid_count(first) == 2 and not first.is_visible("Hurry")
  second.click("Undo")
  first.click("Send them over")
  visit(second, "Mill Race")
  first.click("Hurry")
  wait(3s)
  expect stars_at(first, 1) == "2 stars" and stars_at(second, 1) == "2 stars"

  // The stars outlast the stack.
  visit(second, "The Brook")
  second.click("Start over")
  first.reload()
  expect laid_count(first) == 2 and stars_at(first, 1) == "2 stars"
}

test "a slab in hand is put down if another tab builds at the ford" {
  tab = open_game()
  tab.press_in(light, "enter")
  plant(tab, save_at("The Brook", fords.all[0].plan))
  tab.press("down")
  expect laid_count(tab) == 4
}

test "a tab that slept through another's moves catches up when it's shown" {
  tab = open_game()
  tab.hide()
  plant(tab, save_at("The Brook", fords.all[0].plan), is_heard: false)
  tab.show()
  expect laid_count(tab) == 4
}

test "moves that couldn't be saved aren't lost when the tab wakes, or another saves" {
  tab = open_game()
  tab.set_storage_full(true)
  drop(tab, long, 13.0)
  tab.hide()
  tab.show()
  expect laid_count(tab) == 3
  tab.set_storage_full(false)
  plant(tab, Save { last_visited: "Mill Race" })
  expect laid_count(tab) == 3
}

test "a save that breaks the rules is set aside" {
  laid = [at(0, 0, 0), at(1, 0, 1), each(at(0, 13, 0), at(2, 7, 3), at(9, 13, 0))]
  tab = open_with(Save { ..save_at("The Brook", laid), last_visited: "Atlantis" })
  expect tab.texts(css("h2")) == ["The Brook"] and laid_count(tab) == 2
}

test "a slab that the hind hooves tip is blamed on their footstep" {
  market = fords.all[5]

  // The last slab juts out over footstep 5, by enough for the donkey to tip it as it steps off.
  ledge = [at(5, 0, 0), Placement { ..at(7, 2, 1), is_turned: true }, at(8, 1, 2)]
  tab = open_with(save_at(market.name, market.plan + ledge))
  send_over(tab)
  expect status(tab) == "At footstep 5, the donkey tipped the 4 × 1 slab of weight 3."
}

test "the mason can be beaten, with a plank whose ends rest right over the banks' edges" {
  tab = open_with(save_at("The Brook", [at(4, 6, 0), at(1, 12, 0), at(0, 7, 1)]))
  send_over(tab)
  expect status(tab).ends_with("They crossed on 3 slabs. That beats the mason!")
}
