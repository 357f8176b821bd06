import test_tabs { css, wait }
import ./maker { block, change, donkey, listed, open_duck_ditch, plank, visit_yours }
import ./player { heading, laid_count, open_game, send_over, shift, status, visit }
import ./rules/samples { at, plank_alone, propped }

with test_tabs

test "renaming a ford after one of the village's loses nothing at either" {
  tab = open_duck_ditch(plan: propped)
  for button in ["Start over", "Undo"] { tab.click(button) }
  change(tab, [("Name", "The Brook")])
  expect heading(tab) == "The Brook: 2 slabs laid · three stars for 2" and tab.is_enabled("Redo")
  tab.click("Redo")
  tab.reload()
  expect heading(tab) == "The Brook: 0 slabs laid · three stars for 2"
  visit(tab, "The Brook")
  expect heading(tab) == "The Brook: 2 slabs laid · three stars for 4"
  expect listed(tab) == ["The Brook 3 stars"] and tab.count(css("header .earned")) == 0
}

test "any other change makes a ford untried, and a stack that was slid outlasts the donkey's" {
  set_time_limit(120s)
  tab = open_duck_ditch(plan: propped)
  for button in ["Start over", "Undo"] { tab.click(button) }
  change(tab, [(donkey, "4")])
  expect heading(tab) == "Duck Ditch: 2 slabs laid · untried" and tab.is_disabled("Redo")
  expect listed(tab) == ["Duck Ditch untried"]
  send_over(tab)
  expect status(tab) == "At footstep 8, the donkey tipped the 6 × 1 slab of weight 2."
  change(tab, [("Slab 2: Weight", "1")])
  expect laid_count(tab) == 0
  expect status(tab)
    == "The laid slabs no longer fit and stand, so they've all gone back to the pile."
}

test "a stack that stays is judged with its slabs' new weights" {
  tab = open_duck_ditch(plan: [at(0, 1, 0), at(1, 2, 1)])
  change(tab, [("Slab 2: Weight", "2")])
  expect tab.texts(css(".pushes li")).has("The ground pushes the {plank} by 4, near the edge.")
}

test "a stack that no moves could build doesn't outlast the change that made it so" {
  set_time_limit(120s)
  tab = open_duck_ditch()
  change(tab, [
    ("Near bank's length", "5"),
    ("Far bank's length", "3"),
    ("Far bank's height", "2"),
    (donkey, "1"),
    ("Slab 1: Width", "9"),
    ("Slab 1: Weight", "1"),
    ("Slab 2: Width", "1"),
  ])
  shift(tab, "9 × 1 slab of weight 1", -2)
  shift(tab, "1 × 1 slab of weight 20", -6)
  change(tab, [("Near bank's length", "6")])
  send_over(tab)
  expect laid_count(tab) == 2 and tab.is_visible("Share")
  change(tab, [("Near bank's length", "4")])
  expect heading(tab) == "Duck Ditch: 0 slabs laid · untried" and not tab.is_visible("Share")
  expect status(tab)
    == "The laid slabs couldn't be laid straight into place, one at a time, "
      + "so they've all gone back to the pile."
}

test "a laid slab stays when one before it in the pile is removed" {
  tab = open_duck_ditch(plan: plank_alone + [at(1, 0, 0)])
  for button in [
    "Change",
    "Add a slab (up to 12)",
    "Slab 3: Weight, less",
    "Remove Slab 1",
    "Keep",
  ] {
    tab.click(button)
  }

  expect tab.texts(css(".pushes li"))
    == ["The ground pushes the {block} by 20, with room to spare."]
  tab.click("{block}, laid")
  expect status(tab) == "At footsteps 1 to 2: everything would stand."
}

test "a crossing is called off if another tab changes the ford, but not if it renames it" {
  set_time_limit(120s)
  first = open_duck_ditch(plan: plank_alone + [at(1, 3, 1)])
  second = open_game()
  first.click("Send them over")
  change(second, [("Name", "Goose Gap")])
  expect first.is_visible("Hurry") and listed(first) == ["Goose Gap 3 stars"]
  change(second, [(donkey, "4")])
  expect status(first) == "This ford was changed in another tab." and not first.is_visible("Hurry")
  for tab in [first, second] { expect heading(tab) == "Goose Gap: 2 slabs laid · untried" }
}

test "another tab is told of a change, and of whether it sent the slabs back to the pile" {
  set_time_limit(120s)
  first = open_duck_ditch()
  for (slab, columns) in [(plank, -3), (block, -3), (plank + ", laid", 2)] {
    shift(first, slab, columns)
  }

  send_over(first)
  second = open_game()
  expect heading(second) == "Duck Ditch: 2 slabs laid · three stars for 2"
  change(first, [("Name", "Goose Gap"), (donkey, "2")])
  for tab in [first, second] { expect heading(tab) == "Goose Gap: 2 slabs laid · untried" }
  expect status(second) == "This ford was changed in another tab."
  change(first, [("Footsteps", "13")])
  for tab in [first, second] { expect heading(tab) == "Goose Gap: 0 slabs laid · untried" }
  expect status(second)
    == "This ford was changed in another tab, and its slabs are all back in the pile."
}

test "a crossing gives no plan to a ford whose change this tab hadn't heard of" {
  tab = open_duck_ditch()
  shift(tab, plank, 0)
  for button in ["Send them over", "Hurry"] { tab.click(button) }
  saved = tab.stored(:local, "dry-feet-yours") else panic("it's kept")
  heavier = saved.replace(`"hoof_weight":3`, `"hoof_weight":9`)
  tab.store(:local, "dry-feet-yours", heavier, is_heard: false)
  wait(3s)
  expect heading(tab) == "Duck Ditch: 1 slab laid · untried" and tab.count(css(".triumph")) == 0
  expect status(tab) == "This ford was changed in another tab."
}

test "a tab that hears of another's save by making, changing or deleting tells just of that save" {
  tab = open_duck_ditch(plan: plank_alone)
  (open, confirm) = each(("Make a ford", "Keep"), ("Change", "Keep"), ("Delete", "Delete it"))
  tab.click(open)
  if open == "Change" { tab.type(donkey, "4") }
  saved = tab.stored(:local, "dry-feet-yours") else panic("it's kept")
  is_moved = each(true, false)
  moved = saved.replace(`"laid":[`, `"laid":[{"slab":1,"left":0,"bottom":0},`)
  renamed = saved.replace("Duck Ditch", "Goose Gap")
  tab.store(:local, "dry-feet-yours", if is_moved { moved } else { renamed }, is_heard: false)
  tab.click(confirm)
  expect (status(tab) == "The slabs at this ford were moved in another tab.") == is_moved
  expect is_moved or not status(tab).contains("another tab")
}

test "if two tabs change a ford at once, both versions are kept" {
  set_time_limit(120s)
  first = open_duck_ditch(plan: propped)
  second = open_game()
  first.click("Change")
  first.type("Name", "Goose Gap")
  change(second, [(donkey, "4")])
  first.click("Keep")
  expect status(first).ends_with("so this is kept as a new one.")
  expect listed(second) == ["Duck Ditch untried", "Goose Gap untried"] and laid_count(second) == 2
}

test "a change to a ford that another tab has deleted is kept as a new ford" {
  set_time_limit(120s)
  first = open_duck_ditch()
  second = open_game()
  first.click("Change")
  first.type("Slab 1: Weight", "5")
  for button in ["Delete", "Delete it"] { second.click(button) }
  first.click("Keep")
  expect status(first)
    == "Another tab had changed or deleted that ford, so this is kept as a new one."
  expect heading(second).starts_with("The Brook")
  visit_yours(second, 1)
  for tab in [first, second] {
    expect listed(tab) == ["Duck Ditch untried"] and tab.is_visible("6 × 1 slab of weight 5")
  }
}

test "deleting asks first, and takes just that ford from every tab" {
  set_time_limit(120s)
  first = open_duck_ditch(plan: propped)
  for button in ["Make a ford", "Keep", "Delete", "Cancel"] { first.click(button) }
  second = open_game()
  expect listed(second) == ["Duck Ditch 3 stars", "Duck Ditch untried"]
  for button in ["Delete", "Delete it"] { first.click(button) }
  expect status(second) == "The ford that you were at was deleted in another tab."
  for tab in [first, second] {
    expect listed(tab) == ["Duck Ditch 3 stars"] and heading(tab).starts_with("The Brook")
  }

  visit_yours(first, 1)
  expect laid_count(first) == 2
}
