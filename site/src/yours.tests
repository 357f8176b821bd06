import test_tabs { css }
import ./maker { block, listed, open_duck_ditch, plank }
import ./player { heading, send_over, shift, status }
import ./rules/samples { propped }

with test_tabs

test "a ford is untried until it's crossed, and then that stack is its plan" {
  tab = open_duck_ditch()
  expect status(tab).starts_with("4 footsteps are still in the water.")
  shift(tab, plank, -3)
  shift(tab, block, -3)
  shift(tab, "{plank}, laid", 2)
  expect heading(tab) == "Duck Ditch: 2 slabs laid · untried"
  expect listed(tab) == ["Duck Ditch untried"]
  send_over(tab)
  expect status(tab).ends_with("That's now the maker's plan, and the ford can be shared.")
  expect tab.name_of(css(".triumph .stars")) == "3 stars" and tab.count(css(".triumph > *")) == 1
  tab.reload()
  expect heading(tab) == "Duck Ditch: 2 slabs laid · three stars for 2"
  expect listed(tab) == ["Duck Ditch 3 stars"] and tab.count(css("header .earned")) == 0
}

test "a crossing on fewer slabs replaces the plan, and one on more doesn't" {
  tab = open_duck_ditch(plan: propped)
  shift(tab, "{plank}, laid", 1)
  tab.click("{block}, laid")
  tab.click("To the pile")
  send_over(tab)
  expect status(tab).ends_with("That's fewer than before, so it's now the maker's plan.")
  tab.click("Undo")
  shift(tab, "{block}, laid", -2)
  send_over(tab)
  expect status(tab).ends_with("They crossed on 2 slabs. The maker can do it with 1.")
  expect tab.name_of(css(".triumph .stars")) == "2 stars" and listed(tab) == ["Duck Ditch 3 stars"]
}

test "an untried ford gives no hint" {
  tab = open_duck_ditch()
  tab.click("Hint")
  expect status(tab).starts_with("This ford is untried, so it has no hints.")
  expect tab.count(css(".hinted")) == 0
}

test "hints lay the maker's plan straight into place, though the maker slid it there" {
  tab = open_duck_ditch()
  shift(tab, plank, -3)
  shift(tab, block, -2)
  shift(tab, "{plank}, laid", 3)
  send_over(tab)
  tab.click("Start over")
  for (slab, place, columns) in [(plank, "4 to 9", 0), (block, "4 to 5", -2)] {
    tab.click("Hint")
    expect status(tab) == "The maker would take the {slab}, and lay it at footsteps {place}."
    shift(tab, slab, columns)
  }

  tab.click("Hint")
  expect status(tab) == "Every slab that the maker would use is in its place."
  tab.click("How to play")
  expect tab.is_visible("Match the maker.") and not tab.has_text(css("main"), "mason")
}

test "the Tab key reaches each list of fords while the other has the one in view" {
  tab = open_duck_ditch()
  tab.press_in("Mute", "shift+tab")
  tab.press("enter")
  expect tab.texts(css("h2")) == ["The Brook"]
  tab.press_in("How to play", "tab")
  tab.press("enter")
  expect tab.texts(css("h2")) == ["Duck Ditch"]
}
