import test_tabs { css, wait }
import ./player {
  drop, finish_the_brook, heavy, laid_count, light, long, open_game, point_to, seen_at, send_over,
  stars_at, status,
}

with test_tabs

test "the page opens on the mason's start" {
  tab = open_game()
  expect tab.texts(css("h2")) == ["The Brook"]
  expect seen_at(tab, 9.7, 0.5) == "sandstone" and seen_at(tab, 10.3, 0.5) == "scenery"
  expect seen_at(tab, 5.7, 1.5) == "ironstone" and seen_at(tab, 6.3, 1.7) == "scenery"
  expect seen_at(tab, -5.3, 1.4) == "donkey" and seen_at(tab, -1.7, 1.4) == "scenery"
}

test "each contact has an arrow, which is also given in words" {
  tab = open_game()

  // The bank bears 4 at column 7 and 8 at column 5, which is 12 at 5⅔.
  expect seen_at(tab, 5.67, -0.8) == "green" and seen_at(tab, 6.0, -0.8) == "scenery"
  expect tab.texts(css(".pushes li")) == [
    "The ground pushes the 6 × 1 slab of weight 4 by 12, with room to spare.",
    "The 6 × 1 slab of weight 4 pushes the 2 × 1 slab of weight 8 by 8, with room to spare.",
  ]
}

test "all four arrows of a finished bridge are painted, on the slabs as well as on the banks" {
  tab = open_game()
  finish_the_brook(tab)

  // The far bank bears 3 at column 13 and 9 at 14½, which is 12 at 14⅛.
  for (x, y) in [(5.67, 0.0), (5.0, 1.0), (14.125, 0.0), (14.5, 1.0)] {
    expect seen_at(tab, x, y - 0.3) == "green"
  }
}

test "The Brook is won as README.md shows" {
  tab = open_game()
  for (slab, x, place) in [(long, 13.0, "11 to 16"), (heavy, 14.5, "14 to 16")] {
    tab.hover(slab)
    tab.pointer_down()
    point_to(tab, x, 5.0)
    expect status(tab) == "At footsteps {place}: everything would stand."
    tab.pointer_up()
  }

  send_over(tab)
  expect status(tab).starts_with("Dry feet, all six!") and stars_at(tab, 1) == "3 stars"
}

test "a ford can be crossed with the keyboard alone" {
  tab = open_game()
  for (slab, nudges) in [(long, 3), (heavy, 4)] {
    tab.press_in(slab, "enter")
    for _ in 0..nudges { tab.press("right") }
    tab.press("down")
  }

  expect tab.texts(css(".tally")) == ["4 slabs laid · three stars for 4"]
  for _ in 0..2 { tab.press("g") }
  wait(3s)
  expect status(tab).starts_with("Dry feet")
  tab.press("ctrl+z")
  expect tab.texts(css(".tally")) == ["3 slabs laid · three stars for 4"]
  expect tab.count(css(".triumph")) == 0
}

test "the keys can move a slab under an overhang, and back on top" {
  tab = open_game()
  drop(tab, heavy, 18.5)
  drop(tab, long, 17.0)
  tab.press_in(light, "enter")
  for _ in 0..5 { tab.press("right") }
  tab.press("shift+down")
  expect status(tab) == "At footsteps 15 to 16: everything would stand."
  tab.press("shift+up")
  expect status(tab) == "At footsteps 15 to 16: 2 slabs would fall."
  for key in ["shift+down", "down"] { tab.press(key) }

  // The plank's middle is 1½ from one leg, and 2 from this one.
  pushes = tab.texts(css(".pushes li"))
  expect pushes.has("The {light} pushes the {long} by 1.3, with room to spare.")
}

test "a slab stops at the flag, and Escape leaves it where it was" {
  tab = open_game()
  tab.press_in(heavy, "enter")
  for _ in 0..12 { tab.press("left") }
  tab.press("right")
  expect status(tab) == "At footsteps 2 to 4: everything would stand."
  tab.press("r")
  expect status(tab) == "At footstep 3: everything would stand."
  tab.press("escape")
  tab.press("down")
  expect laid_count(tab) == 2
}

test "the help opens and closes, and keeps the keys from the game" {
  tab = open_game()
  tab.click("How to play")
  tab.press("g")
  tab.click("Back to the ford")
  expect tab.count(css("dialog")) == 0 and tab.is_visible("Send them over")
}

test "the help says what each color of mark means" {
  tab = open_game()
  tab.click("How to play")
  marks = css("dialog p", showing: "Read the marks.")
  for color in ["white", "pale blue", "yellow", "green", "red !", "red ×"] {
    expect tab.has_text(marks, color)
  }
}

test "clicking and typing at random breaks nothing" {
  set_time_limit(120s)
  open_game().run_random_steps(60)
}
