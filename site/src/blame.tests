// Which footstep and which slab the page names for a traveler's fall.
import test_tabs { wait }
import ./maker { change, donkey, fill_in, open_duck_ditch }
import ./player {
  after_one_stride, color_at, open_with, save_at, seen_at, send_over, shift, status,
}
import ./rules/samples { at, plank_alone }
import ./rules/site { Placement }
import ./rules/village

with test_tabs

test "a slab that the hind hooves tip is blamed on their footstep" {
  market = village.fords[5]

  // The last slab juts out over footstep 5, by enough for the donkey to tip it as it steps off.
  ledge = [at(5, 0, 0), Placement { ..at(7, 2, 1), is_turned: true }, at(8, 1, 2)]
  tab = open_with(save_at(market.name, market.plan + ledge))
  send_over(tab)
  expect status(tab) == "At footstep 5, the donkey tipped the 4 × 1 slab of weight 3."
}

test "if its hind hooves tipped the slab, the donkey still goes by the footstep in the news" {
  tab = open_duck_ditch(plan: plank_alone + [at(1, 7, 1)])
  change(tab, [(donkey, "4"), ("Slab 2: Width", "3"), ("Slab 2: Weight", "3")])
  send_over(tab)

  // Its front hooves were on 12.
  expect status(tab) == "At footstep 10, the donkey tipped the 3 × 1 slab of weight 3."
  tab.click("Carry on")
  expect after_one_stride(tab, [(8, 2), (9, 2)], columns: 12) == ["both", "walker"]
}

test "if each pair of hooves tips a slab, the news, the mark and Carry on go by the front pair" {
  set_time_limit(120s)
  tab = open_duck_ditch()
  for button in ["Change", "Far bank's length, more", "Add a rock (up to 2)"] { tab.click(button) }
  fill_in(tab, [
    (donkey, "5"),
    ("Slab 1: Width", "3"),
    ("Slab 1: Weight", "3"),
    ("Slab 2: Width", "3"),
    ("Slab 2: Weight", "4"),
  ])
  tab.click("Keep")
  (front, hind) = each((3, 4), (4, 3))
  for (weight, columns) in each([(front, 1), (hind, -3)], [(hind, -3), (front, 1)]) {
    shift(tab, "3 × 1 slab of weight {weight}", columns)
  }

  send_over(tab)
  expect status(tab) == "At footstep 7, the donkey tipped the 3 × 1 slab of weight {front}."
  wait(4s)
  expect seen_at(tab, 6.68, 1.32, columns: 12) == "red"
  expect seen_at(tab, 4.68, 1.32, columns: 12) != "red"
  tab.click("Carry on")
  expect after_one_stride(tab, [(5, 1), (6, 0)], columns: 12) == ["both", "walker"]
}

test "a span that sinks with the hind hooves' ledge is the slab that's named and outlined" {
  set_time_limit(120s)
  tab = open_duck_ditch()
  for button in ["Change", "Add a slab (up to 12)"] { tab.click(button) }
  fill_in(tab, [
    ("Near bank's length", "5"),
    ("Far bank's length", "3"),
    (donkey, "7"),
    ("Slab 1: Weight", "1"),
    ("Slab 2: Width", "5"),
    ("Slab 2: Weight", "5"),
    ("Slab 3: Width", "3"),
  ])
  tab.click("Keep")
  span = "6 × 1 slab of weight 1"
  for (slab, columns) in [
    ("5 × 1 slab of weight 5", -2),
    ("3 × 1 slab of weight 20", 3),
    (span, 3),
  ] {
    shift(tab, slab, columns)
  }

  wait(300ms)
  spots = [(2.5, 0.5), (11.5, 1.5)]
  before = spots.map(((x, y)) => color_at(tab, x, y, columns: 12))
  send_over(tab)
  expect status(tab) == "At footstep 8, the donkey tipped the {span}."
  wait(4s)
  after = spots.map(((x, y)) => color_at(tab, x, y, columns: 12))
  expect after[0] == before[0] and after[1].g < before[1].g - 10
}
