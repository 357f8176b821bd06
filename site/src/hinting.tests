import test_tabs { BrowserTab, css }
import ./maker { block, open_duck_ditch, plank }
import ./player {
  Save, drop, heavy, light, long, open_game, open_with, plant, put_on_the_pile, save_at, send_over,
  shift, status, visit,
}
import ./rules/samples { at, plank_alone }
import ./rules/village

with test_tabs

fn hint(tab: BrowserTab) -> Text {
  tab.click("Hint")
  status(tab)
}

const all_in_place = "Every slab that the mason would use is in its place."

test "hints give the mason's plan, one slab at a time" {
  tab = open_game()
  tab.click("Hint")
  expect status(tab) == "The mason would take the {long}, and lay it at footsteps 11 to 16."
  expect tab.name_of(css(".hinted")) == long
  drop(tab, long, 13.0)
  expect tab.count(css(".hinted")) == 0
  drop(tab, light, 15.0)
  tab.click("Hint")
  expect status(tab) == "The mason would put the {light} on the pile."
  tab.click("Undo")
  tab.click("Hint")
  expect status(tab).ends_with("{heavy}, and lay it at footsteps 14 to 16.")
  drop(tab, heavy, 14.5)
  tab.click("Hint")
  expect status(tab) == "Every slab that the mason would use is in its place."
}

test "a hint says to turn a slab that has to stand on its end" {
  tab = open_game()
  visit(tab, "Drowned Pier")
  expect hint(tab) == "The mason would turn the 3 × 1 slab of weight 5, and lay it at footstep 12."
}

test "a hint's outline stays until a move is made, or the player leaves" {
  tab = open_game()
  shift(tab, light, 7)
  tab.click("Hint")

  // One of these moves topples, and the other changes nothing.
  shift(tab, long, 2)
  shift(tab, "{light}, laid", 0)
  for button in ["Undo", "Start over", "Redo"] { tab.click(button) }
  expect tab.name_of(css(".hinted")) == long
  match each("start over", "leave", "another tab") {
    "start over" => tab.click("Start over")
    "leave" => visit(tab, "Mill Race")
    else => plant(tab, Save {})
  }

  expect tab.count(css(".hinted")) == 0
}

test "a slab's load is put on the pile before the slab is moved from under it" {
  set_time_limit(120s)
  tab = open_game()
  shift(tab, long, 6)
  shift(tab, heavy, 7)
  expect hint(tab) == "The mason would put the {heavy} on the pile."
  expect tab.name_of(css(".hinted")) == "{heavy}, laid"
  put_on_the_pile(tab, heavy)
  expect hint(tab) == "The mason would take the {long}, and lay it at footsteps 11 to 16."
  shift(tab, "{long}, laid", -3)
  expect hint(tab) == "The mason would take the {heavy}, and lay it at footsteps 14 to 16."
  shift(tab, heavy, 4)
  expect hint(tab) == all_in_place
}

test "a load is put on the pile even if the slab under it has only one footstep to go" {
  tab = open_with(save_at("The Great Flood", [at(1, 2, 0), at(9, 1, 1)]))
  expect hint(tab) == "The mason would put the {heavy} on the pile."
  put_on_the_pile(tab, heavy)
  expect hint(tab)
    == "The mason would take the 9 × 1 slab of weight 6, and lay it at footsteps 4 to 12."
}

test "a slab that stops the walker is put on the pile, though the whole plan is laid" {
  tab = open_with(save_at("The Great Flood", village.fords[7].plan + [at(6, 0, 0)]))
  expect hint(tab) == "The mason would put the 3 × 2 slab of weight 16 on the pile."
  put_on_the_pile(tab, "3 × 2 slab of weight 16")
  expect hint(tab) == all_in_place
}

test "a slab that's in the way of the maker's plan is put on the pile first" {
  tab = open_duck_ditch(plan: plank_alone)
  tab.click("Start over")
  shift(tab, block, -3)
  expect hint(tab) == "The maker would put the {block} on the pile."
  put_on_the_pile(tab, block)
  expect hint(tab) == "The maker would take the {plank}, and lay it at footsteps 4 to 9."
}

test "if no stray can go without a fall, the hint is to start over" {
  set_time_limit(120s)
  tab = open_game()
  counterweight = "2 × 1 slab of weight 8"
  for slab in [counterweight, "6 × 1 slab of weight 4"] { put_on_the_pile(tab, slab) }
  shift(tab, long, -4)
  shift(tab, counterweight, -4)
  shift(tab, "{long}, laid", 2)
  expect hint(tab) == "The mason would start over." and tab.count(css(".hinted")) == 0
  tab.click("Start over")
  expect hint(tab) == "The mason would take the {long}, and lay it at footsteps 11 to 16."
}

test "an untried ford gives no hint" {
  tab = open_duck_ditch()
  tab.click("Hint")
  expect status(tab).starts_with("This ford is untried, so it has no hints.")
  expect tab.count(css(".hinted")) == 0
}

test "hints lay the maker's plan straight into place, though the maker slid it there" {
  tab = open_duck_ditch()
  shift(tab, plank, -3)
  shift(tab, block, -2)
  shift(tab, "{plank}, laid", 3)
  send_over(tab)
  tab.click("Start over")
  for (slab, place, columns) in [(plank, "4 to 9", 0), (block, "4 to 5", -2)] {
    tab.click("Hint")
    expect status(tab) == "The maker would take the {slab}, and lay it at footsteps {place}."
    shift(tab, slab, columns)
  }

  tab.click("Hint")
  expect status(tab) == "Every slab that the maker would use is in its place."
  tab.click("How to play")
  expect tab.is_visible("Match the maker.") and not tab.has_text(css("main"), "mason")
}
