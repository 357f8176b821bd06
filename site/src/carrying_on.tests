import test_tabs { BrowserTab, becomes_true, css, wait }
import ./picture/camera { Camera }
import ./play/vector { Vector }
import ./player { drop, heavy, laid_count, light, open_game, plank, seen_at, send_over, status }

with test_tabs

fn after_the_weak_stacks_fall() -> BrowserTab {
  tab = open_game()
  drop(tab, plank, 13.0)
  drop(tab, light, 15.0)
  send_over(tab)
  expect status(tab) == donkey_fell and tab.is_visible("Carry on")
  tab
}

const donkey_fell = "At footstep 11, the donkey tipped the 6 × 1 slab of weight 3."

fn put_on_the_pile(tab: BrowserTab, slab: Str) {
  tab.press_in("{slab}, laid", "enter")
  tab.press("backspace")
}

fn hurried_news(tab: BrowserTab) -> Text {
  tab.click("Hurry")
  expect becomes_true(10s, () => tab.count(css(".plain-news")) == 0)
  status(tab)
}

// Waits for one frame, in which the travelers make one stride, and says who has then trodden on
// each of these footsteps, by the color of its mark. Each is given with the height of its stone.
fn after_one_stride(tab: BrowserTab, footsteps: [(Int, Int)], columns: Int = 20) -> List<Text> {
  wait(250ms)
  box = tab.bounding_box(css("canvas"))
  Camera { origin, scale, .. } = Camera(Vector(box.width, box.height), columns)
  footsteps.map(((number, height)) => {
    at = origin + Vector(F64(number) - 0.5, -F64(height) - 0.08) * scale
    color = tab.color_at(css("canvas"), at.x, at.y)
    match (color.r, color.g, color.b) {
      (255, 250, 240) => "nobody"
      (255, 208, 77) => "walker"
      (79, 214, 143) => "both"
      else => "no mark"
    }
  })
}

test "there's no carrying on until a traveler has tipped a slab" {
  tab = open_game()
  send_over(tab)
  tab.press("c")
  expect status(tab).starts_with("The walker stops short") and not tab.is_visible("Carry on")
  drop(tab, plank, 12.0)
  tab.press("c")
  expect status(tab).contains("lost its support") and not tab.is_visible("Carry on")
}

test "after a mend the donkey carries on from three footsteps back, and earns the stars" {
  tab = after_the_weak_stacks_fall()
  put_on_the_pile(tab, light)
  drop(tab, heavy, 14.5)
  tab.click("Carry on")
  expect status(tab) == "She's over. Now for the donkey…"
  expect after_one_stride(tab, [(9, 1), (10, 1), (20, 0)]) == ["both", "walker", "walker"]
  expect hurried_news(tab).starts_with("Dry feet, all six! They crossed on 4 slabs.")
  expect tab.count(css("header .earned")) == 3 and not tab.is_visible("Carry on")
}

test "the walker carries on from her fall, and the donkey's later fall replaces it" {
  tab = open_game()
  drop(tab, plank, 13.0)
  send_over(tab)
  expect status(tab) == "At footstep 11, the walker tipped the 6 × 1 slab of weight 3."
  drop(tab, light, 15.0)
  tab.press("c")
  expect after_one_stride(tab, [(9, 1), (10, 1)]) == ["walker", "nobody"]
  expect seen_at(tab, -5.3, 1.4) == "donkey"
  expect hurried_news(tab) == donkey_fell
  tab.click("Carry on")
  expect after_one_stride(tab, [(9, 1), (10, 1)]) == ["both", "walker"]
}

test "Carry on works during the tumble, and outlasts Undo, Redo, a hint and calling them back" {
  tab = after_the_weak_stacks_fall()
  wait(2s)
  expect seen_at(tab, 15.7, 0.5) == "scenery"
  tab.click("Carry on")
  expect seen_at(tab, 15.7, 0.5) == "sandstone"
  wait(500ms)
  expect status(tab) == donkey_fell
  for button in ["Undo", "Redo", "Hint", "Carry on", "Call them back", "Carry on"] {
    tab.click(button)
  }

  expect after_one_stride(tab, [(9, 1), (10, 1)]) == ["both", "walker"]
  for button in ["Call them back", "Send them over"] { tab.click(button) }
  expect after_one_stride(tab, [(1, 0), (2, 0)]) == ["walker", "nobody"]
  expect seen_at(tab, -5.3, 1.4) == "donkey"
}

test "carrying on changes nothing that's built, or that can be undone or redone" {
  tab = after_the_weak_stacks_fall()
  drop(tab, heavy, 18.5)
  tab.click("Undo")
  saved = tab.stored(:local, "dry-feet")
  tab.click("Carry on")
  expect hurried_news(tab) == donkey_fell and tab.stored(:local, "dry-feet") == saved
  for (button, laid) in [("Redo", 5), ("Undo", 4), ("Undo", 3), ("Undo", 2)] {
    tab.click(button)
    expect laid_count(tab) == laid
  }

  expect tab.is_disabled("Undo")
}

test "a mend that spoils an earlier footstep doesn't get them over" {
  tab = after_the_weak_stacks_fall()

  // The far slab is given the near one's counterweight, which leaves the near one on a knife edge.
  put_on_the_pile(tab, light)
  drop(tab, "2 × 1 slab of weight 8, laid", 15.0)
  tab.click("Carry on")
  expect after_one_stride(tab, [(6, 1), (7, 1)]) == ["walker", "nobody"]
  expect hurried_news(tab) == "At footstep 8, the walker tipped the 6 × 1 slab of weight 4."
  expect tab.count(css(".earned")) == 0
}

test "C does nothing while a slab is in hand, or the travelers are walking" {
  tab = after_the_weak_stacks_fall()
  tab.press_in(heavy, "enter")
  tab.press("c")
  expect tab.is_visible("Lay it") and not tab.is_visible("Carry on")
  for key in ["escape", "g", "c"] { tab.press(key) }
  expect status(tab) == "The walker goes first…" and not tab.is_visible("Carry on")
}

test "the help mentions Carry on, and its key" {
  tab = open_game()
  tab.click("How to play")
  expect tab.has_text(css("dialog"), "press Carry on, or C.")
  tab.click("Keys")
  expect tab.has_text(css("dialog dl"), "Carry on after a fall") and tab.texts(css("kbd")).has("C")
}
