import test_tabs { css }
import ./player {
  drop, heavy, laid_count, light, long, open_game, pixel, point_to, seen_at, status,
}

with test_tabs

test "a slab that's dragged to a bank is laid there, and gets an arrow" {
  tab = open_game()
  drop(tab, long, 13.0)
  expect laid_count(tab) == 3
  expect seen_at(tab, 15.7, 0.5) == "sandstone" and seen_at(tab, 16.3, 0.5) == "scenery"
  expect seen_at(tab, 13.0, -0.25) == "red"
}

test "a slab can be picked up by one click, turned, and laid by another" {
  tab = open_game()
  tab.click(heavy)
  point_to(tab, 16.5, 4.0)
  expect status(tab) == "At footsteps 16 to 18: everything would stand."
  tab.right_click(css("canvas"))
  expect status(tab) == "At footstep 17: everything would stand."
  point_to(tab, 16.5, 4.0)
  tab.pointer_down()
  tab.pointer_up()
  expect seen_at(tab, 16.75, 1.9) == "ironstone" and seen_at(tab, 17.5, 0.8) == "scenery"
}

test "a slab that would fall is warned of, and is never part of what's built" {
  tab = open_game()
  tab.click(long)
  for _ in 0..2 { tab.click("Move right") }
  expect status(tab) == "At footsteps 10 to 15: 1 slab would fall."
  expect seen_at(tab, 14.5, 1.3) == "warning"
  tab.click("Lay it")
  expect status(tab).starts_with("The 6 × 1 slab of weight 3 lost its support.")
  expect laid_count(tab) == 2
}

test "a laid slab whose move topples is back in its place, even after a reload" {
  tab = open_game()
  drop(tab, long, 13.0)
  pushes = tab.texts(css(".pushes li"))
  drop(tab, "{long}, laid", 12.0)
  expect status(tab).starts_with("The {long} lost its support.")
  expect tab.texts(css(".pushes li")) == pushes
  tab.reload()
  expect tab.texts(css(".pushes li")) == pushes and seen_at(tab, 15.7, 0.5) == "sandstone"
}

test "taking a slab from the pile a second time moves it" {
  tab = open_game()
  drop(tab, heavy, 14.5)
  drop(tab, "{heavy}, laid", 18.5)
  expect seen_at(tab, 13.5, 0.5) == "scenery" and seen_at(tab, 17.5, 0.5) == "ironstone"
}

test "a slab that's dragged out of the picture goes back to the pile, unless it's needed" {
  tab = open_game()
  for (y, left_laid) in [(0.5, 2), (1.5, 1), (0.5, 0)] {
    point_to(tab, 4.5, y)
    tab.pointer_down()
    point_to(tab, 4.5, -6.0)
    tab.pointer_up()
    expect laid_count(tab) == left_laid
  }
}

test "a slab that's held outside the picture says what its going would do, until Escape" {
  tab = open_game()
  for (y, forecast) in [(1.5, "everything would stand"), (0.5, "1 slab would fall")] {
    point_to(tab, 4.5, y)
    tab.pointer_down()
    point_to(tab, 4.5, -6.0)
    expect status(tab) == "Back on the pile: {forecast}."
    tab.press("escape")
    tab.pointer_up()
    expect laid_count(tab) == 2
  }
}

test "a drag that's interrupted changes nothing, and a second finger is ignored" {
  tab = open_game()
  (from, to) = (pixel(tab, 5.0, 1.5), pixel(tab, 16.0, 3.0))
  tab.finger_down(css("canvas"), from.x, from.y)
  tab.finger_move(css("canvas"), to.x, to.y)
  tab.finger_down(light, 5.0, 5.0, finger: 2)
  tab.finger_up(finger: 2)
  expect status(tab) == "At footsteps 16 to 17: everything would stand."
  tab.cancel_touch()
  expect seen_at(tab, 5.7, 1.5) == "ironstone" and laid_count(tab) == 2
}

test "a tap picks a slab up, and leaves it in the hand" {
  tab = open_game()
  tab.tap(light)
  expect status(tab) == "At footsteps 10 to 11: everything would stand."
  tab.click("To the pile")
  expect laid_count(tab) == 2 and not tab.is_visible("To the pile")
}

test "a turned slab is still turned when it's picked up again" {
  tab = open_game()
  tab.click(heavy)
  tab.click("Turn")
  point_to(tab, 16.5, 4.0)
  tab.press("down")
  tab.click("{heavy}, laid")
  expect status(tab) == "At footstep 17: everything would stand."
}

test "a slab that's picked up by a key isn't held by the pointer's grip on the one before" {
  tab = open_game()
  point_to(tab, 9.5, 0.5)
  tab.pointer_down()
  point_to(tab, 9.5, 2.5)
  tab.press_in(light, "enter")
  tab.pointer_up()
  expect laid_count(tab) == 2
  point_to(tab, 17.0, 3.0)
  expect status(tab) == "At footsteps 17 to 18: everything would stand."
}
