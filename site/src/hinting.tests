import test_tabs { BrowserTab, css }
import ./maker { block, open_duck_ditch, plank }
import ./player { heavy, long, open_game, open_with, put_on_the_pile, save_at, shift, status }
import ./rules/fords
import ./rules/samples { at, plank_alone }

with test_tabs

fn hint(tab: BrowserTab) -> Text {
  tab.click("Hint")
  status(tab)
}

const all_in_place = "Every slab that the mason would use is in its place."

test "a slab's load is put on the pile before the slab is moved from under it" {
  set_time_limit(120s)
  tab = open_game()
  shift(tab, long, 6)
  shift(tab, heavy, 7)
  expect hint(tab) == "The mason would put the {heavy} on the pile."
  expect tab.name_of(css(".hinted")) == "{heavy}, laid"
  put_on_the_pile(tab, heavy)
  expect hint(tab) == "The mason would take the {long}, and lay it at footsteps 11 to 16."
  shift(tab, "{long}, laid", -3)
  expect hint(tab) == "The mason would take the {heavy}, and lay it at footsteps 14 to 16."
  shift(tab, heavy, 4)
  expect hint(tab) == all_in_place
}

test "a load is put on the pile even if the slab under it has only one footstep to go" {
  tab = open_with(save_at("The Great Flood", [at(1, 2, 0), at(9, 1, 1)]))
  expect hint(tab) == "The mason would put the {heavy} on the pile."
  put_on_the_pile(tab, heavy)
  expect hint(tab)
    == "The mason would take the 9 × 1 slab of weight 6, and lay it at footsteps 4 to 12."
}

test "a slab that stops the walker is put on the pile, though the whole plan is laid" {
  tab = open_with(save_at("The Great Flood", fords.all[7].plan + [at(6, 0, 0)]))
  expect hint(tab) == "The mason would put the 3 × 2 slab of weight 16 on the pile."
  put_on_the_pile(tab, "3 × 2 slab of weight 16")
  expect hint(tab) == all_in_place
}

test "a slab that's in the way of the maker's plan is put on the pile first" {
  tab = open_duck_ditch(plan: plank_alone)
  tab.click("Start over")
  shift(tab, block, -3)
  expect hint(tab) == "The maker would put the {block} on the pile."
  put_on_the_pile(tab, block)
  expect hint(tab) == "The maker would take the {plank}, and lay it at footsteps 4 to 9."
}

test "if no stray can go without a fall, the hint is to start over" {
  set_time_limit(120s)
  tab = open_game()
  counterweight = "2 × 1 slab of weight 8"
  for slab in [counterweight, "6 × 1 slab of weight 4"] { put_on_the_pile(tab, slab) }
  shift(tab, long, -4)
  shift(tab, counterweight, -4)
  shift(tab, "{long}, laid", 2)
  expect hint(tab) == "The mason would start over." and tab.count(css(".hinted")) == 0
  tab.click("Start over")
  expect hint(tab) == "The mason would take the {long}, and lay it at footsteps 11 to 16."
}
