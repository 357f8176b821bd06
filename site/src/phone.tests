// The page on small screens, and under a finger.
import test_tabs { BrowserTab, becomes_true, css, wait }
import ./maker { fill_in, open_duck_ditch }
import ./picture/camera { Camera }
import ./play/vector { Vector }
import ./player {
  heavy, laid_count, long, open_game, open_with, pixel, save_at, send_over, shift, status, visit,
}
import ./rules/village

with test_tabs

const sideways: List<(Int, Int)> = [(667, 375), (640, 360), (568, 320), (640, 280)]

fn scrolled(tab: BrowserTab) -> F64 { -tab.bounding_box(css("main")).y }

// Slides a finger down the screen, or up it, and lifts it without a flick.
fn swipe(tab: BrowserTab, x: F64, y: F64, by: F64) {
  tab.finger_down(css("main"), x, scrolled(tab) + y)
  tab.finger_move(css("main"), x, scrolled(tab) + y + by)
  tab.finger_up()
}

test "a phone on its side scrolls on from the top of the picture" {
  tab = open_game(screen: (667, 375), has_touch: true)
  tab.scroll_by(css("h1"), 0.0, tab.bounding_box(css("canvas")).y + 5.0)
  before = scrolled(tab)
  swipe(tab, 333.0, 100.0, -80.0)
  expect scrolled(tab) > before + 40.0
}

// The finger starts at the screen's edge, where there's never a slab to pick up.
test "wherever the page rests, a slow swipe moves it, all the way down and back" {
  set_time_limit(120s)
  (width, height) = each(sideways + [(800, 390), (320, 568)])
  tab = open_game(screen: (width, height), has_touch: true)
  visit(tab, "The Great Flood")
  middle = F64(height) / 2.0
  bottom = tab.bounding_box(css("main")).height - F64(height)
  for (end, by) in [(bottom, -0.8 * middle), (0.0, 0.8 * middle)] {
    while (scrolled(tab) - end).abs() > 1.0 {
      before = scrolled(tab)
      swipe(tab, 2.0, middle, by)
      expect scrolled(tab) != before
    }
  }
}

// With a slab in hand, a touch anywhere in the picture moves that, so a swipe needs somewhere else.
test "the picture always leaves room on the screen for a finger" {
  tab = open_game(screen: (390, 800), has_touch: true)
  for width in [320, 568, 640, 667, 700, 701, 932] {
    for height in [280, 320, 375, 430, 520, 521] {
      tab.resize(width, height)
      expect tab.bounding_box(css("canvas")).height <= F64(height) - 80.0
    }
  }
}

// Swipes until all of the target is on the screen.
fn swipe_to(tab: BrowserTab, target: Str, height: Int) {
  middle = F64(height) / 2.0
  loop {
    box = tab.bounding_box(target)
    (above, below) = (-box.y, box.y + box.height - F64(height))
    if above <= 1.0 and below <= 1.0 { return }
    reach = min(max(above, below) + 20.0, 0.9 * middle)

    // While a slab is in hand, the swipe starts below the picture, so as not to move the slab.
    start = if tab.is_visible("Lay it") { max(middle, box.y + box.height + 5.0) } else { middle }
    swipe(tab, 2.0, start, if above > 1.0 { reach } else { -reach })
    expect tab.bounding_box(target).y != box.y
  }
}

fn drag_in_picture(tab: BrowserTab, from: Vector, to: Vector) {
  (start, end) = (pixel(tab, from.x, from.y), pixel(tab, to.x, to.y))
  before = scrolled(tab)
  tab.finger_down(css("canvas"), start.x, start.y)
  tab.finger_move(css("canvas"), end.x, end.y)
  tab.finger_up()
  expect scrolled(tab) == before
}

test "a phone on its side wins The Brook by touch alone, and a drag moves only its slab" {
  set_time_limit(120s)
  (width, height) = each(sideways)
  tab = open_game(screen: (width, height), has_touch: true)
  for (slab, x) in [(long, 13.0), (heavy, 18.5)] {
    swipe_to(tab, slab, height)
    tab.tap(slab)
    swipe_to(tab, css("canvas"), height)
    drag_in_picture(tab, Vector(x, 8.0), Vector(x, 3.0))
  }

  // This sets out straight up, just as a swipe would.
  drag_in_picture(tab, Vector(18.5, 0.5), Vector(18.5, 6.0))
  drag_in_picture(tab, Vector(18.5, 0.5), Vector(14.5, 6.0))
  expect laid_count(tab) == 4
  swipe_to(tab, "Send them over", height)
  for button in ["Send them over", "Hurry"] { tab.tap(button) }
  expect becomes_true(10s, () => status(tab).starts_with("Dry feet"))
  swipe_to(tab, css("header [role=tablist]"), height)
  expect tab.count(css("header .earned")) == 3
}

fn cross_a_copy_of_the_brook(tab: BrowserTab) {
  for (slab, columns) in [
    ("6 × 1 slab of weight 4", -3),
    ("2 × 1 slab of weight 8", -5),
    (long, 3),
    (heavy, 4),
  ] {
    shift(tab, slab, columns)
  }

  send_over(tab)
  expect tab.is_visible("Share")
}

test "a phone doesn't scroll sideways once a maker's ford can be shared" {
  set_time_limit(120s)
  tab = open_game(screen: (390, 800), has_touch: true)
  for button in ["Make a ford", "Keep"] { tab.click(button) }
  cross_a_copy_of_the_brook(tab)
  expect not tab.overflows_horizontally(css("html"))
}

// Tries what's now shown at several widths, on both sides of each change in the layout.
fn expect_to_fit(tab: BrowserTab) {
  for width in [320, 360, 361, 390, 480, 700, 701, 800] {
    tab.resize(width, 800)
    for box in tab.bounding_boxes(css("button, input")) {
      expect box.x >= 0.0 and box.x + box.width <= F64(width)
    }

    // A slab is left out, since its target reaches beyond it on purpose.
    whole = css("html, [role=tablist], .settings, dialog, button:not(.slab), .stepper input")
    expect not tab.overflows_horizontally(whole)
  }
}

test "from 320 wide up, every screen fits and has its buttons whole, with the longest name" {
  set_time_limit(120s)
  tab = open_game(screen: (320, 800), has_touch: true)
  expect_to_fit(tab)
  tab.click("Make a ford")
  tab.type("Name", "W".repeat(30))
  tab.type("Slab 5: Weight", "20")
  expect_to_fit(tab)
  tab.click("Keep")
  cross_a_copy_of_the_brook(tab)
  expect_to_fit(tab)
  shift(tab, "{heavy}, laid", 4)
  send_over(tab)
  expect tab.is_visible("Carry on")
  expect_to_fit(tab)
  for button in [long + ", laid", "Share", "Delete", "How to play"] {
    tab.click(button)
    expect_to_fit(tab)
    tab.press("escape")
  }

  tab.reload()
  expect tab.is_visible("Share")
  expect_to_fit(tab)
}

test "on a phone, every button is in reach after a fall, and the pile stays put for the mend" {
  tab = open_game(screen: (390, 800), has_touch: each(true, false))
  shift(tab, long, 3)
  send_over(tab)
  boxes = ["Undo", "Redo", "Start over", "Hint", "Carry on", "Send them over"].map(
    it => tab.bounding_box(it)
  )
  for index, box in boxes {
    expect box.x >= 0.0 and box.x + box.width <= 390.0 and box.y + box.height <= 800.0
    expect boxes[..index].all(other => not other.overlaps(box))
  }

  expect boxes[4].y == boxes[5].y and not tab.overflows_horizontally(css("html"))
  pile = tab.bounding_box(css(".pile"))
  tab.click(heavy)
  expect tab.is_visible("Lay it") and tab.bounding_box(css(".pile")) == pile
}

test "the widest ford fits a phone" {
  tab = open_game()
  tab.resize(360, 740)
  visit(tab, "The Great Flood")
  expect not tab.overflows_horizontally(css("html"))
  tab.tap("9 × 1 slab of weight 7")
  tab.click("Turn")
  expect status(tab) == "There's no room for it here, this way up." and tab.is_disabled("Lay it")
  expect not tab.overflows_horizontally(css("html"))
}

test "the widest ford's footstep numbers are large enough to read on a phone" {
  tab = open_game()
  tab.resize(390, 800)
  visit(tab, "The Great Flood")
  wait(300ms)

  // Counts the rows of pixels that are lit by the stem of the 4.
  stem = Camera(Vector(390.0, 234.0), 32).origin.x + 41.0
  rows = List.filled_by(16, up => tab.color_at(css("canvas"), stem, 233.0 - F64(up)))
  expect rows.count(color => color.b > 140) >= 7
}

test "the weights on the widest ford's slabs are large enough to read on a phone" {
  set_time_limit(120s)
  tab = open_with(save_at("The Great Flood", village.fords[7].plan))
  tab.resize(390, 800)
  wait(300ms)

  // Counts the rows of pixels that are inked by the stem of the 4 on the topmost slab.
  Camera { origin, scale, .. } = Camera(Vector(390.0, 234.0), 32)
  top = origin + Vector(16.0, -2.5) * scale + Vector(1.0, -4.0)
  rows = List.filled_by(9, down => tab.color_at(css("canvas"), top.x, top.y + F64(down)))
  expect rows.count(color => color.r < 160) >= 7
}

test "a phone gives the weight of the donkey that's out of view, at every ford and at a copy" {
  set_time_limit(120s)
  tab = open_game()
  tab.resize(390, 800)
  for ford in village.fords {
    visit(tab, ford.name)
    weight = if ford.name == "Market Day" { 7 } else { 4 }
    expect tab.is_visible("The donkey has {weight} on each pair of hooves.")
  }

  visit(tab, "Market Day")
  for button in ["Make a ford", "Keep"] { tab.click(button) }
  box = tab.bounding_box(css(".donkey"))
  expect tab.is_visible("The donkey has 7 on each pair of hooves.")
  expect box.y >= 0.0 and box.y + box.height <= 800.0
}

test "the largest ford can be made and played on a phone" {
  set_time_limit(120s)
  tab = open_game()
  tab.resize(390, 800)
  tab.click("Make a ford")
  for _ in 0..4 { tab.tap("Remove Slab 2") }
  fill_in(tab, [
    ("Name", "W".repeat(30)),
    ("Footsteps", "32"),
    ("Slab 1: Width", "9"),
    ("Slab 1: Height", "3"),
  ])
  for _ in 0..2 { tab.tap("Add a rock (up to 2)") }
  for number in 2..=12 {
    tab.tap("Add a slab (up to 12)")
    tab.tap("Slab {number}: Weight, more")
  }

  expect tab.is_disabled("Add a slab (up to 12)") and tab.is_disabled("Add a rock (up to 2)")
  expect not tab.overflows_horizontally(css("html, .settings"))
  tab.tap("Keep")
  wait(1s)
  expect not tab.overflows_horizontally(css("html"))

  // A finger can't scroll the page by a slab, so they all have to be in view.
  boxes = tab.bounding_boxes(css(".slab"))
  expect boxes.size == 12
    and boxes.all(it => it.x + it.width <= 390.0 and it.y + it.height <= 800.0)
  tab.tap("9 × 3 slab of weight 15")
  expect tab.is_visible("Lay it")
}

test "the ford in view is scrolled to in a long list" {
  tab = open_duck_ditch()
  tab.resize(390, 800)
  for _ in 0..4 {
    for button in ["Make a ford", "Keep"] { tab.click(button) }
  }

  selected = tab.bounding_box(css(".yours [aria-selected=true]"))
  expect selected.x + selected.width <= 390.0 and not tab.overflows_horizontally(css("html"))
}
