import test_tabs { css, wait }
import ./picture/camera { Camera }
import ./play/vector { Vector }
import ./player {
  drop, finish_the_brook, heavy, laid_count, light, long, open_game, open_with, save_at, seen_at,
  status, visit,
}
import ./rules/fords

with test_tabs

test "the page opens on the mason's start" {
  tab = open_game()
  expect tab.texts(css("h2")) == ["The Brook"]
  expect seen_at(tab, 9.7, 0.5) == "sandstone" and seen_at(tab, 10.3, 0.5) == "scenery"
  expect seen_at(tab, 5.7, 1.5) == "ironstone" and seen_at(tab, 6.3, 1.7) == "scenery"
  expect seen_at(tab, -5.3, 1.4) == "donkey" and seen_at(tab, -1.7, 1.4) == "scenery"
}

test "each contact has an arrow, which is also given in words" {
  tab = open_game()

  // The bank bears 4 at column 7 and 8 at column 5, which is 12 at 5⅔.
  expect seen_at(tab, 5.67, -0.8) == "green" and seen_at(tab, 6.0, -0.8) == "scenery"
  expect tab.texts(css(".pushes li")) == [
    "The ground pushes the 6 × 1 slab of weight 4 by 12, with room to spare.",
    "The 6 × 1 slab of weight 4 pushes the 2 × 1 slab of weight 8 by 8, with room to spare.",
  ]
}

test "all four arrows of a finished bridge are painted, on the slabs as well as on the banks" {
  tab = open_game()
  finish_the_brook(tab)

  // The far bank bears 3 at column 13 and 9 at 14½, which is 12 at 14⅛.
  for (x, y) in [(5.67, 0.0), (5.0, 1.0), (14.125, 0.0), (14.5, 1.0)] {
    expect seen_at(tab, x, y - 0.3) == "green"
  }
}

test "a ford can be crossed with the keyboard alone" {
  tab = open_game()
  for (slab, nudges) in [(long, 3), (heavy, 4)] {
    tab.press_in(slab, "enter")
    for _ in 0..nudges { tab.press("right") }
    tab.press("down")
  }

  expect tab.texts(css(".tally")) == ["4 slabs laid · three stars for 4"]
  for _ in 0..2 { tab.press("g") }
  wait(3s)
  expect status(tab).starts_with("Dry feet")
  tab.press("ctrl+z")
  expect tab.texts(css(".tally")) == ["3 slabs laid · three stars for 4"]
  expect tab.count(css(".triumph")) == 0
}

test "the keys can move a slab under an overhang, and back on top" {
  tab = open_game()
  drop(tab, heavy, 18.5)
  drop(tab, long, 17.0)
  tab.press_in(light, "enter")
  for _ in 0..5 { tab.press("right") }
  tab.press("shift+down")
  expect status(tab) == "At footsteps 15 to 16: everything would stand."
  tab.press("shift+up")
  expect status(tab) == "At footsteps 15 to 16: 2 slabs would fall."
  for key in ["shift+down", "down"] { tab.press(key) }

  // The plank's middle is 1½ from one leg, and 2 from this one.
  pushes = tab.texts(css(".pushes li"))
  expect pushes.has("The {light} pushes the {long} by 1.3, with room to spare.")
}

test "a slab stops at the flag, and Escape leaves it where it was" {
  tab = open_game()
  tab.press_in(heavy, "enter")
  for _ in 0..12 { tab.press("left") }
  tab.press("right")
  expect status(tab) == "At footsteps 2 to 4: everything would stand."
  tab.press("r")
  expect status(tab) == "At footstep 3: everything would stand."
  tab.press("escape")
  tab.press("down")
  expect laid_count(tab) == 2
}

test "the help opens and closes, and keeps the keys from the game" {
  tab = open_game()
  tab.click("How to play")
  tab.press("g")
  tab.click("Back to the ford")
  expect tab.count(css("dialog")) == 0 and tab.is_visible("Send them over")
}

test "the help says what each color of mark means" {
  tab = open_game()
  tab.click("How to play")
  marks = css("dialog p", showing: "Read the marks.")
  for color in ["white", "pale blue", "yellow", "green", "red !", "red ×"] {
    expect tab.has_text(marks, color)
  }
}

test "the widest ford fits a phone" {
  tab = open_game()
  tab.resize(360, 740)
  visit(tab, "The Great Flood")
  expect not tab.overflows_horizontally(css("html"))
  tab.tap("9 × 1 slab of weight 7")
  tab.click("Turn")
  expect status(tab) == "There's no room for it here, this way up." and tab.is_disabled("Lay it")
  expect not tab.overflows_horizontally(css("html"))
}

test "the widest ford's footstep numbers are large enough to read on a phone" {
  tab = open_game()
  tab.resize(390, 800)
  visit(tab, "The Great Flood")
  wait(300ms)

  // Counts the rows of pixels that are lit by the stem of the 4.
  stem = Camera(Vector(390.0, 234.0), 32).origin.x + 41.0
  rows = List.filled_by(16, up => tab.color_at(css("canvas"), stem, 233.0 - F64(up)))
  expect rows.count(color => color.b > 140) >= 7
}

test "the weights on the widest ford's slabs are large enough to read on a phone" {
  set_time_limit(120s)
  tab = open_with(save_at("The Great Flood", fords.all[7].plan))
  tab.resize(390, 800)
  wait(300ms)

  // Counts the rows of pixels that are inked by the stem of the 4 on the topmost slab.
  Camera { origin, scale, .. } = Camera(Vector(390.0, 234.0), 32)
  top = origin + Vector(16.0, -2.5) * scale + Vector(1.0, -4.0)
  rows = List.filled_by(9, down => tab.color_at(css("canvas"), top.x, top.y + F64(down)))
  expect rows.count(color => color.r < 160) >= 7
}

test "a phone gives the weight of the donkey that's out of view, at every ford and at a copy" {
  set_time_limit(120s)
  tab = open_game()
  tab.resize(390, 800)
  for ford in fords.all {
    visit(tab, ford.name)
    weight = if ford.name == "Market Day" { 7 } else { 4 }
    expect tab.is_visible("The donkey has {weight} on each pair of hooves.")
  }

  visit(tab, "Market Day")
  for button in ["Make a ford", "Keep"] { tab.click(button) }
  box = tab.bounding_box(css(".donkey"))
  expect tab.is_visible("The donkey has 7 on each pair of hooves.")
  expect box.y >= 0.0 and box.y + box.height <= 800.0
}

test "the sound stays off after a reload" {
  tab = open_game()
  tab.click("Mute")
  tab.reload()
  tab.click("Unmute")
  expect tab.is_visible("Mute")
}

test "clicking and typing at random breaks nothing" {
  set_time_limit(120s)
  open_game().run_random_steps(60)
}
