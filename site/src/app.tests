import test_tabs { css }
import ./player { open_game, seen_at }

with test_tabs

test "the page opens on the mason's start" {
  tab = open_game()
  expect tab.texts(css("h2")) == ["The Brook"]
  expect seen_at(tab, 9.7, 0.5) == "sandstone" and seen_at(tab, 10.3, 0.5) == "scenery"
  expect seen_at(tab, 5.7, 1.5) == "ironstone" and seen_at(tab, 6.3, 1.7) == "scenery"
}
