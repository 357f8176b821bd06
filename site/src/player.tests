// What the page tests share: a player's eyes and hands.
import json { Json }
import test_tabs { BrowserTab, TestColor, becomes_true, css, open_blank_tab, wait }
import ./picture/camera { Camera }
import ./play/vector { Vector }
import ./rules/site { Placement }

// Tabs share what's saved, unless they're in different browsers.
pub fn open_game(
  address: Str = "/",
  browser: Str = "player",
  screen: (Int, Int)? = none,
  has_touch: Bool = false,
) -> BrowserTab {
  tab = open_blank_tab(browser: browser)
  if has_touch { tab.add_touch_screen() }
  if screen is some((width, height)) { tab.resize(width, height) }
  tab.visit(address)
  tab.set_frame_rate(4)
  tab
}

// What the browser keeps of the village. Unlike a Progress, it can have stars that weren't earned.
pub data Save {
  last_visited: Text = "",
  laid: Map<Text, List<Placement>> = Map(),
  fewest: Map<Text, Int> = Map(),
}

pub Save is Json

// The save of a player who's at this ford, and has laid these slabs there.
pub fn save_at(ford: Str, laid: [Placement]) -> Save {
  var saved = Save { last_visited: ford }
  saved.laid[ford] = laid
  saved
}

// To the page, this is a save by another tab.
pub fn plant(tab: BrowserTab, saved: Save, is_heard: Bool = true) {
  tab.store(:local, "dry-feet", json.encode(saved), is_heard: is_heard)
}

pub fn open_with(saved: Save) -> BrowserTab {
  tab = open_game()
  plant(tab, saved)
  tab.reload()
  tab
}

// The canvas's pixel for a point of the ford. The first one is 20 columns wide.
pub fn pixel(tab: BrowserTab, x: F64, y: F64, columns: Int = 20) -> Vector {
  box = tab.bounding_box(css("canvas"))
  Camera { origin, scale, .. } = Camera(Vector(box.width, box.height), columns)
  origin + Vector(x, -y) * scale
}

pub fn color_at(tab: BrowserTab, x: F64, y: F64, columns: Int = 20) -> TestColor {
  at = pixel(tab, x, y, columns: columns)
  tab.color_at(css("canvas"), at.x, at.y)
}

// Names what's painted at a point of the ford, going by its color.
pub fn seen_at(tab: BrowserTab, x: F64, y: F64, columns: Int = 20) -> Text {
  wait(300ms)
  TestColor { r, g, b, .. } = color_at(tab, x, y, columns: columns)
  for (name, red, green, blue) in known_colors {
    if (r - red).abs() + (g - green).abs() + (b - blue).abs() < 40 { return name }
  }

  "scenery"
}

const known_colors: List<(Text, Int, Int, Int)> = [
  ("sandstone", 230, 207, 162),
  ("ironstone", 90, 94, 112),
  ("green", 26, 127, 90),
  ("amber", 199, 111, 0),
  ("warning", 207, 149, 137),
  ("donkey", 141, 129, 120),
  ("turf", 92, 140, 70),
  ("red", 209, 45, 45),
]

// Waits for one frame, in which the travelers make one stride, and says who has then trodden on
// each of these footsteps, by the color of its mark. Each is given with the height of its stone.
pub fn after_one_stride(tab: BrowserTab, footsteps: [(Int, Int)], columns: Int = 20) -> List<Text> {
  wait(250ms)
  footsteps.map(((number, height)) => {
    color = color_at(tab, F64(number) - 0.5, F64(height) + 0.08, columns: columns)
    match (color.r, color.g, color.b) {
      (255, 250, 240) => "nobody"
      (255, 208, 77) => "walker"
      (79, 214, 143) => "both"
      else => "no mark"
    }
  })
}

// The three slabs that The Brook leaves in the pile.
pub const long = "6 × 1 slab of weight 3"
pub const heavy = "3 × 1 slab of weight 9"
pub const light = "2 × 1 slab of weight 4"

pub fn status(tab: BrowserTab) -> Text { tab.texts(css(".news")).join("") }

pub fn heading(tab: BrowserTab) -> Text { tab.texts(css(".stage h2, .tally")).join(": ") }

pub fn laid_count(tab: BrowserTab) -> Int { tab.count(css(".slab.laid")) }

pub fn point_to(tab: BrowserTab, x: F64, y: F64) {
  at = pixel(tab, x, y)
  tab.point_at(css("canvas"), at.x, at.y)
}

// Drags a slab from the pile until its middle is over `x`, and lets go.
pub fn drop(tab: BrowserTab, slab: Str, x: F64) {
  tab.hover(slab)
  tab.pointer_down()
  point_to(tab, x, 5.0)
  tab.pointer_up()
}

// Picks a slab up by the keys, moves it that far to the right, and lays it. One from the pile
// starts in the middle of the ford.
pub fn shift(tab: BrowserTab, slab: Str, columns: Int) {
  tab.press_in(slab, "enter")
  for _ in 0..columns.abs() {
    tab.press(if columns < 0 { "left" } else { "right" })
  }

  tab.press("down")
}

pub fn put_on_the_pile(tab: BrowserTab, slab: Str) {
  tab.press_in("{slab}, laid", "enter")
  tab.press("backspace")
}

pub fn finish_the_brook(tab: BrowserTab) {
  drop(tab, long, 13.0)
  drop(tab, heavy, 14.5)
}

// Sends the travelers, and waits until there's news of them.
pub fn send_over(tab: BrowserTab) {
  tab.click("Send them over")
  _ = hurried_news(tab)
}

// Hurries the travelers who are walking, and waits for news of them.
pub fn hurried_news(tab: BrowserTab) -> Text {
  tab.click("Hurry")
  expect becomes_true(10s, () => tab.count(css(".plain-news")) == 0)
  status(tab)
}

pub fn visit(tab: BrowserTab, ford: Str) { tab.click(css("header [role=tab]", showing: ford)) }

// The stars on the village's tab of that number.
pub fn stars_at(tab: BrowserTab, number: Int) -> Text {
  tab.name_of(css("header [role=tab]:nth-child({number}) .stars"))
}
