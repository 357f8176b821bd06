import test_tabs { BrowserTab, css, wait }
import ./maker { block, change, donkey, listed, open_duck_ditch, plank }
import ./player {
  after_one_stride, drop, heading, heavy, hurried_news, laid_count, light, long, open_game,
  put_on_the_pile, seen_at, send_over, shift, status, visit,
}
import ./rules/samples { at, plank_alone, propped }

with test_tabs

fn after_the_weak_stacks_fall() -> BrowserTab {
  tab = open_game()
  drop(tab, long, 13.0)
  drop(tab, light, 15.0)
  send_over(tab)
  expect status(tab) == donkey_fell and tab.is_visible("Carry on")
  tab
}

const donkey_fell = "At footstep 11, the donkey tipped the 6 × 1 slab of weight 3."

test "there's no carrying on until a traveler has tipped a slab" {
  tab = open_game()
  send_over(tab)
  tab.press("c")
  expect status(tab).starts_with("The walker stops short") and not tab.is_visible("Carry on")
  drop(tab, long, 12.0)
  tab.press("c")
  expect status(tab).contains("lost its support") and not tab.is_visible("Carry on")
}

test "after a mend the donkey carries on from three footsteps back, and earns the stars" {
  set_time_limit(120s)
  tab = after_the_weak_stacks_fall()
  put_on_the_pile(tab, light)
  drop(tab, heavy, 14.5)
  tab.click("Carry on")
  expect status(tab) == "She's over. Now for the donkey…"
  expect after_one_stride(tab, [(9, 1), (10, 1), (20, 0)]) == ["both", "walker", "walker"]
  expect hurried_news(tab).starts_with("Dry feet, all six! They crossed on 4 slabs.")
  expect tab.count(css("header .earned")) == 3 and not tab.is_visible("Carry on")
}

test "the walker carries on from her fall, and the donkey's later fall replaces it" {
  set_time_limit(120s)
  tab = open_game()
  drop(tab, long, 13.0)
  send_over(tab)
  expect status(tab) == "At footstep 11, the walker tipped the 6 × 1 slab of weight 3."
  drop(tab, light, 15.0)
  tab.press("c")
  expect after_one_stride(tab, [(9, 1), (10, 1)]) == ["walker", "nobody"]
  expect seen_at(tab, -5.3, 1.4) == "donkey"
  expect hurried_news(tab) == donkey_fell
  tab.click("Carry on")
  expect after_one_stride(tab, [(9, 1), (10, 1)]) == ["both", "walker"]
}

test "Carry on works during the tumble, and outlasts Undo, Redo, a hint and calling them back" {
  set_time_limit(120s)
  tab = after_the_weak_stacks_fall()
  wait(2s)
  expect seen_at(tab, 15.7, 0.5) == "scenery"
  tab.click("Carry on")
  expect seen_at(tab, 15.7, 0.5) == "sandstone"
  wait(500ms)
  expect status(tab) == donkey_fell
  for button in ["Undo", "Redo", "Hint", "Carry on", "Call them back", "Carry on"] {
    tab.click(button)
  }

  expect after_one_stride(tab, [(9, 1), (10, 1)]) == ["both", "walker"]
  for button in ["Call them back", "Send them over"] { tab.click(button) }
  expect after_one_stride(tab, [(1, 0), (2, 0)]) == ["walker", "nobody"]
  expect seen_at(tab, -5.3, 1.4) == "donkey"
}

test "carrying on changes nothing that's built, or that can be undone or redone" {
  tab = after_the_weak_stacks_fall()
  drop(tab, heavy, 18.5)
  tab.click("Undo")
  saved = tab.stored(:local, "dry-feet")
  tab.click("Carry on")
  expect hurried_news(tab) == donkey_fell and tab.stored(:local, "dry-feet") == saved
  for (button, laid) in [("Redo", 5), ("Undo", 4), ("Undo", 3), ("Undo", 2)] {
    tab.click(button)
    expect laid_count(tab) == laid
  }

  expect tab.is_disabled("Undo")
}

test "a mend that spoils an earlier footstep doesn't get them over" {
  tab = after_the_weak_stacks_fall()

  // The far slab is given the near one's counterweight, which leaves the near one on a knife edge.
  put_on_the_pile(tab, light)
  drop(tab, "2 × 1 slab of weight 8, laid", 15.0)
  tab.click("Carry on")
  expect after_one_stride(tab, [(6, 1), (7, 1)]) == ["walker", "nobody"]
  expect hurried_news(tab) == "At footstep 8, the walker tipped the 6 × 1 slab of weight 4."
  expect tab.count(css(".earned")) == 0
}

test "C does nothing while a slab is in hand, or the travelers are walking" {
  tab = after_the_weak_stacks_fall()
  tab.press_in(heavy, "enter")
  tab.press("c")
  expect tab.is_visible("Lay it") and not tab.is_visible("Carry on")
  for key in ["escape", "g", "c"] { tab.press(key) }
  expect status(tab) == "The walker goes first…" and not tab.is_visible("Carry on")
}

test "a move that topples, or a walker who stops short, leaves the fall that it goes by" {
  set_time_limit(120s)
  tab = after_the_weak_stacks_fall()
  for _ in 0..2 { tab.click("Undo") }
  drop(tab, long, 12.0)
  expect status(tab).contains("lost its support")
  for _ in 0..2 { tab.click("Redo") }
  drop(tab, heavy, 5.5)
  tab.click("Carry on")
  expect hurried_news(tab) == "The walker stops short: she won't step up or down by more than 2."
  for button in ["Undo", "Carry on"] { tab.click(button) }
  expect after_one_stride(tab, [(9, 1), (10, 1)]) == ["both", "walker"]
}

test "Carry on goes after starting over, leaving the ford or a reload" {
  set_time_limit(120s)
  tab = after_the_weak_stacks_fall()
  match each("start over", "leave", "reload") {
    "start over" => for button in ["Start over", "Undo"] { tab.click(button) }
    "leave" => for ford in ["Mill Race", "The Brook"] { visit(tab, ford) }
    else => tab.reload()
  }

  tab.press("c")
  expect laid_count(tab) == 4
    and tab.is_visible("Send them over")
    and not tab.is_visible("Carry on")
}

test "another tab never offers it, and takes it away by building at this ford alone" {
  set_time_limit(120s)
  second = open_game()
  first = after_the_weak_stacks_fall()
  expect laid_count(second) == 4 and not second.is_visible("Carry on")
  visit(second, "Mill Race")
  shift(second, light, -6)
  expect laid_count(second) == 1 and first.is_visible("Carry on")
  visit(second, "The Brook")
  drop(second, heavy, 18.5)
  for tab in [first, second] {
    expect laid_count(tab) == 5 and not tab.is_visible("Carry on")
  }
}

test "carrying on outlasts a renaming, and gives an untried ford its plan" {
  tab = open_duck_ditch(plan: propped)
  change(tab, [(donkey, "4")])
  send_over(tab)
  expect status(tab).starts_with("At footstep 8, the donkey")
  change(tab, [("Name", "Goose Gap")])
  shift(tab, "{plank}, laid", 1)
  put_on_the_pile(tab, block)
  expect heading(tab) == "Goose Gap: 1 slab laid · untried"
  tab.click("Carry on")
  expect after_one_stride(tab, [(6, 1), (7, 1)], columns: 12) == ["both", "walker"]
  expect hurried_news(tab).ends_with("That's now the maker's plan, and the ford can be shared.")
  expect heading(tab) == "Goose Gap: 1 slab laid · three stars for 1"
  expect listed(tab) == ["Goose Gap 3 stars"] and tab.is_visible("Share")
  expect not tab.is_visible("Carry on")
}

test "a walker who fell at footstep 3 starts from her usual place, until a setting changes" {
  tab = open_duck_ditch(plan: plank_alone + [at(1, 2, 1)])
  change(tab, [(donkey, "4")])
  send_over(tab)
  she_fell = "At footstep 3, the walker tipped the 2 × 1 slab of weight 20."
  expect status(tab) == she_fell
  tab.click("Carry on")
  expect after_one_stride(tab, [(1, 0), (2, 0)], columns: 12) == ["walker", "nobody"]
  expect hurried_news(tab) == she_fell
  change(tab, [(donkey, "3")])
  expect laid_count(tab) == 2 and not tab.is_visible("Carry on")
}

test "canceling the workshop keeps Carry on, and a copy of the ford doesn't get it" {
  tab = after_the_weak_stacks_fall()
  for button in ["Make a ford", "Cancel"] { tab.click(button) }
  expect tab.is_visible("Carry on")
  for button in ["Make a ford", "Keep"] { tab.click(button) }
  expect heading(tab) == "The Brook: 0 slabs laid · untried" and not tab.is_visible("Carry on")
}

test "the help mentions Carry on, and its key" {
  tab = open_game()
  tab.click("How to play")
  expect tab.has_text(css("dialog"), "press Carry on, or C.")
  tab.click("Keys")
  expect tab.has_text(css("dialog dl"), "Carry on after a fall") and tab.texts(css("kbd")).has("C")
}
