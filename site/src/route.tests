import test_tabs { css, wait }
import ./player {
  drop, finish_the_brook, light, open_game, open_with, save_at, send_over, stars_at, status, visit,
}
import ./rules/samples { at }
import ./rules/village

with test_tabs

test "a crossing earns stars, and a worse one doesn't take them away" {
  tab = open_game()
  finish_the_brook(tab)
  expect stars_at(tab, 1) == "0 stars"
  send_over(tab)
  expect tab.name_of(css(".triumph .stars")) == "3 stars"
  drop(tab, light, 18.0)
  expect tab.count(css(".triumph")) == 0
  send_over(tab)
  expect status(tab).ends_with("They crossed on 5 slabs. The mason can do it with 4.")
  expect tab.name_of(css(".triumph .stars")) == "2 stars" and stars_at(tab, 1) == "3 stars"
  tab.click("On to Mill Race")
  expect tab.texts(css("h2")) == ["Mill Race"] and tab.count(css(".triumph")) == 0
}

test "leaving a ford calls off its crossing, and drops the slab in hand" {
  tab = open_game()
  finish_the_brook(tab)
  tab.click("Send them over")
  tab.click("Hurry")
  visit(tab, "The Great Flood")
  wait(4s)
  expect stars_at(tab, 1) == "0 stars" and stars_at(tab, 8) == "0 stars"
  tab.click("4 × 1 slab of weight 5")
  visit(tab, "The Brook")
  expect status(tab) == "Every footstep is on stone. But will it hold?"
}

test "the last ford leads back to one that was skipped, or else counts up the stars" {
  last = village.fords[7]
  var saved = save_at(last.name, last.plan)
  skipped = each(0, 1)
  for ford in village.fords[skipped..7] { saved.fewest[ford.name] = ford.plan.size + 1 }
  tab = open_with(saved)
  send_over(tab)
  expect tab.is_visible(["Every ford is crossed, with 17 of 24 stars.", "On to The Brook"][skipped])
}

test "the mason can be beaten, with a plank whose ends rest right over the banks' edges" {
  tab = open_with(save_at("The Brook", [at(4, 6, 0), at(1, 12, 0), at(0, 7, 1)]))
  send_over(tab)
  expect status(tab).ends_with("They crossed on 3 slabs. That beats the mason!")
}
