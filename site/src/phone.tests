import test_tabs { BrowserTab, css, open_blank_tab }

with test_tabs

fn open_on_a_phone(width: Int, height: Int) -> BrowserTab {
  tab = open_blank_tab()
  tab.add_touch_screen()
  tab.resize(width, height)
  tab.visit("/")
  tab.set_frame_rate(4)
  tab
}

fn scrolled(tab: BrowserTab) -> F64 { -tab.bounding_box(css("main")).y }

// Slides a finger down the screen, or up it, and lifts it without a flick.
fn swipe(tab: BrowserTab, x: F64, y: F64, by: F64) {
  tab.finger_down(css("main"), x, scrolled(tab) + y)
  tab.finger_move(css("main"), x, scrolled(tab) + y + by)
  tab.finger_up()
}

test "a phone on its side scrolls on from the top of the picture" {
  tab = open_on_a_phone(667, 375)
  tab.scroll_by(css("h1"), 0.0, tab.bounding_box(css("canvas")).y + 5.0)
  before = scrolled(tab)
  swipe(tab, 333.0, 100.0, -80.0)
  expect scrolled(tab) > before + 40.0
}
