import test_tabs { wait }
import ./player {
  drop, finish_the_brook, heavy, laid_count, light, long, open_game, seen_at, send_over, status,
  visit,
}

with test_tabs

test "the advice follows the state of the path" {
  tab = open_game()
  expect status(tab) == "3 footsteps are still in the water. Drag a slab up from the pile."
  drop(tab, long, 13.0)
  expect status(tab) == "Every footstep is on stone. But will it hold?"
  drop(tab, light, 5.0)
  expect status(tab).starts_with("The path is too steep at the red marks.")
  expect seen_at(tab, 3.66, 0.32) == "red"
  send_over(tab)
  expect status(tab) == "The walker stops short: she won't step up or down by more than 2."
}

test "the walker won't step into the water" {
  tab = open_game()
  send_over(tab)
  expect status(tab) == "The walker stops short: footstep 11 is still in the water."
}

test "the bank's arrow moves out toward the edge as the walker does" {
  tab = open_game()
  send_over(tab)

  // She adds 3 at column 9½, which makes 15 at about 6.43.
  expect seen_at(tab, 6.43, -0.8) == "amber" and seen_at(tab, 5.67, -0.8) == "scenery"
}

test "the walker crosses, and then the donkey" {
  tab = open_game()
  finish_the_brook(tab)
  tab.click("Send them over")
  wait(3s)
  expect status(tab) == "The walker goes first…"
  wait(4s)
  expect status(tab) == "She's over. Now for the donkey…"
  wait(4s)
  expect status(tab)
    == "Dry feet, all six! They crossed on 4 slabs. The mason would have used as many."
}

test "a light counterweight holds the walker, but not the donkey" {
  tab = open_game()
  drop(tab, long, 13.0)
  send_over(tab)
  expect status(tab) == "At footstep 11, the walker tipped the 6 × 1 slab of weight 3."

  // Its leverage is 4 × 2 = 8, against her 3 × 2½, and 4 × 2½ from the donkey's front hooves.
  drop(tab, light, 15.0)
  send_over(tab)
  expect status(tab) == "At footstep 11, the donkey tipped the 6 × 1 slab of weight 3."
  expect laid_count(tab) == 4
}

test "a crossing that's called off, or has a slab taken from it, isn't won" {
  tab = open_game()
  finish_the_brook(tab)
  tab.click("Send them over")
  wait(9s)
  if each(true, false) { tab.click("Call them back") } else { drop(tab, "{heavy}, laid", 18.5) }
  wait(3s)
  expect status(tab) == "Every footstep is on stone. But will it hold?"
}

test "the slab that's tipped leaves the picture, and is back afterward with its footstep marked" {
  tab = open_game()
  drop(tab, long, 13.0)
  send_over(tab)
  wait(2s)
  expect seen_at(tab, 15.7, 0.5) == "scenery" and seen_at(tab, 6.5, 0.5) == "sandstone"
  wait(2s)
  expect seen_at(tab, 10.68, 1.32) == "red"
  drop(tab, heavy, 14.5)
  expect seen_at(tab, 15.7, 0.5) == "sandstone" and seen_at(tab, 10.68, 1.32) == "scenery"
}

test "a move, and starting over, can be undone and redone" {
  tab = open_game()
  expect tab.is_disabled("Undo")
  finish_the_brook(tab)
  for (button, laid) in [("Start over", 2), ("Undo", 4), ("Undo", 3), ("Redo", 4), ("Undo", 3)] {
    tab.click(button)
    expect laid_count(tab) == laid
  }

  tab.reload()
  expect laid_count(tab) == 3
}

test "there's nothing to undo after a fall, a move that changes nothing, or a change of ford" {
  tab = open_game()
  drop(tab, long, 12.0)
  tab.click("6 × 1 slab of weight 4, laid")
  tab.click("Lay it")
  expect tab.is_disabled("Undo")
  drop(tab, long, 13.0)
  visit(tab, "Mill Race")
  expect tab.is_disabled("Undo")
}
