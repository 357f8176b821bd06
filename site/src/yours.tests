import test_tabs { css }
import ./maker { block, listed, open_duck_ditch, plank }
import ./player { heading, send_over, shift, status }
import ./rules/samples { propped }

with test_tabs

test "a ford is untried until it's crossed, and then that stack is its plan" {
  tab = open_duck_ditch()
  expect status(tab).starts_with("4 footsteps are still in the water.")
  shift(tab, plank, -3)
  shift(tab, block, -3)
  shift(tab, "{plank}, laid", 2)
  expect heading(tab) == "Duck Ditch: 2 slabs laid · untried"
  expect listed(tab) == ["Duck Ditch untried"]
  send_over(tab)
  expect status(tab).ends_with("That's now the maker's plan, and the ford can be shared.")
  expect tab.name_of(css(".triumph .stars")) == "3 stars" and tab.count(css(".triumph > *")) == 1
  tab.reload()
  expect heading(tab) == "Duck Ditch: 2 slabs laid · three stars for 2"
  expect listed(tab) == ["Duck Ditch 3 stars"] and tab.count(css("header .earned")) == 0
}

test "a crossing on fewer slabs replaces the plan, and one on more doesn't" {
  tab = open_duck_ditch(plan: propped)
  shift(tab, "{plank}, laid", 1)
  tab.click("{block}, laid")
  tab.click("To the pile")
  send_over(tab)
  expect status(tab).ends_with("That's fewer than before, so it's now the maker's plan.")
  tab.click("Undo")
  shift(tab, "{block}, laid", -2)
  send_over(tab)
  expect status(tab).ends_with("They crossed on 2 slabs. The maker can do it with 1.")
  expect tab.name_of(css(".triumph .stars")) == "2 stars" and listed(tab) == ["Duck Ditch 3 stars"]
}

test "the Tab key reaches each list of fords while the other has the one in view" {
  tab = open_duck_ditch()
  tab.press_in("Mute", "shift+tab")
  tab.press("enter")
  expect tab.texts(css("h2")) == ["The Brook"]
  tab.press_in("How to play", "tab")
  tab.press("enter")
  expect tab.texts(css("h2")) == ["Duck Ditch"]
}
