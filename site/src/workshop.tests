import test_tabs { BrowserTab, css, role }
import ./maker { block, fill_in, listed, plank }
import ./player { heading, laid_count, open_game, seen_at, send_over, shift, status, visit }

with test_tabs

// Starts from The Brook, whose first two slabs are 6 and 2 wide.
fn draft_duck_ditch() -> BrowserTab {
  tab = open_game()
  tab.click("Make a ford")
  for _ in 0..3 { tab.click("Remove Slab 3") }
  fill_in(tab, [
    ("Name", " Duck Ditch "), ("Footsteps", "12"), ("Near bank's length", "4"),
    ("Far bank's length", "4"), ("Slab 1: Weight", "2"), ("Slab 2: Weight", "20"),
  ])
  tab.press_in("Donkey's weight on each pair of hooves", "down")
  tab
}

test "a ford that's kept is listed in every tab, and is untried" {
  tab = draft_duck_ditch()
  other = open_game()
  tab.press_in("Name", "enter")
  expect heading(tab) == "Duck Ditch: 0 slabs laid · untried"
  expect status(tab).starts_with("4 footsteps are still in the water.")
  expect tab.count(css(".slab")) == 2 and tab.is_visible(plank) and tab.is_visible(block)
  expect listed(other) == ["Duck Ditch untried"]
    and heading(other).starts_with("The Brook: 2 slabs")
}

test "a ford that breaks a limit can't be kept, and the page says why" {
  set_time_limit(120s)
  tab = draft_duck_ditch()
  tab.click("Add a rock (up to 2)")
  for (field, wrong, right, reason) in [
    ("Rock 1: First footstep", "5", "6", "Each rock must have water on both sides."),
    ("Rock 1: Width", "3", "2", "Each rock must have water on both sides."),
    ("Far bank's length", "8", "4", "There must be water between the banks."),
    ("Name", "   ", "Duck Ditch", "The name must have 1 to 30 characters, once it's trimmed."),
    ("Slab 1: Weight", "2.5", "2", "A slab's weight must be a whole number from 1 to 20."),
  ] {
    tab.type(field, wrong)
    tab.press("enter")
    expect status(tab) == reason and tab.is_disabled("Keep")
    tab.type(field, right)
  }

  tab.click("Keep")
  expect status(tab).starts_with("2 footsteps are still in the water.")
  tab.click("Make a ford")
  for _ in 0..2 { tab.click("Remove Slab 1") }
  expect status(tab) == "There must be 1 to 12 slabs." and tab.is_disabled("Keep")
}

test "the picture starts bare, and follows the settings even while one is wrong" {
  set_time_limit(120s)
  tab = open_game()
  tab.click("Make a ford")
  expect seen_at(tab, 9.7, 0.5) == "scenery" and seen_at(tab, 7.5, -0.25) == "scenery"
  tab.type("Footsteps", "x")
  tab.click("Near bank's length, more")
  expect seen_at(tab, 7.5, -0.25) == "turf" and seen_at(tab, 15.5, 1.75) == "scenery"
  for _ in 0..2 { tab.tap("Far bank's height, more") }
  expect seen_at(tab, 15.5, 1.75) == "turf"
  tab.press_in("Slab 1: Height", "up")
  expect tab.is_visible(role(:img, "6 × 2 slab of weight 4"))
}

test "canceling changes nothing, and the game's keys do nothing meanwhile" {
  tab = open_game()
  shift(tab, "2 × 1 slab of weight 4", 7)
  saved = tab.stored(:local, "dry-feet")
  tab.click("Make a ford")
  tab.click("Remove Slab 1")
  for key in ["ctrl+z", "g"] { tab.press_in("Cancel", key) }
  tab.click("Cancel")
  expect laid_count(tab) == 3 and tab.is_enabled("Undo") and tab.is_focused("Make a ford")
  expect tab.stored(:local, "dry-feet") == saved and tab.stored(:local, "dry-feet-yours") is none
}

test "crossing a copy gives the original no stars, and leaves its stack alone" {
  set_time_limit(120s)
  tab = open_game()
  for button in ["Make a ford", "Keep"] { tab.click(button) }
  expect tab.texts(css(".stage p")) == ["0 slabs laid · untried"]
  shift(tab, "2 × 1 slab of weight 4", -3)
  shift(tab, "2 × 1 slab of weight 8", 3)
  shift(tab, "6 × 1 slab of weight 4", 0)
  send_over(tab)
  visit(tab, "The Brook")
  expect listed(tab) == ["The Brook 3 stars"] and tab.count(css("header .earned")) == 0
  expect heading(tab) == "The Brook: 2 slabs laid · three stars for 4"
}
