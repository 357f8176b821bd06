import test_tabs { css }
import ./player { open_game, seen_at }

with test_tabs

test "the page opens on the mason's start" {
  tab = open_game()
  expect tab.texts(css("h2")) == ["The Brook"]
  expect seen_at(tab, 9.7, 0.5) == "sandstone" and seen_at(tab, 10.3, 0.5) == "scenery"
  expect seen_at(tab, 5.7, 1.5) == "ironstone" and seen_at(tab, 6.3, 1.7) == "scenery"
}

test "each contact has an arrow, which is also given in words" {
  tab = open_game()

  // The bank bears 4 at column 7 and 8 at column 5, which is 12 at 5⅔.
  expect seen_at(tab, 5.67, -0.8) == "green" and seen_at(tab, 6.0, -0.8) == "scenery"
  expect tab.texts(css(".pushes li")) == [
    "The ground pushes the 6 × 1 slab of weight 4 by 12, with room to spare.",
    "The 6 × 1 slab of weight 4 pushes the 2 × 1 slab of weight 8 by 8, with room to spare.",
  ]
}
