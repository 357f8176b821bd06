import ../rules/samples { duck_ditch }

test "a draft starts as the design that it's from, and its name is trimmed" {
  var draft = Draft(duck_ditch)
  draft.name = "\u{a0} Duck Ditch "
  expect draft.flaw() is none and draft.sketch() == duck_ditch
  draft.name = "   "
  expect draft.flaw() == :bad_name
}

test "a number that isn't allowed can't be kept, and the picture has the one before" {
  var draft = Draft(duck_ditch)
  draft.slabs[1].weight.enter(each("2.5", "", "0", "21", "-3", "two", "1e1", "9".repeat(40)))
  expect draft.flaw() == :bad_number(:slab_weight) and draft.sketch() == duck_ditch
  draft.slabs[1].weight.step(1)
  expect draft.flaw() is none and draft.slabs[1].weight.text == "20"
}

test "new rocks are put in open water, if there's room" {
  var draft = Draft(Design { ..duck_ditch, footsteps: each(14..33) })
  for _ in 0..2 { draft.add_rock() }
  expect draft.flaw() is none
  draft.add_rock()
  expect draft.flaw() == :rock_count
}

test "a rock can be added however the banks overlap" (footsteps: u8, near: u8, far: u8) {
  var draft = Draft(duck_ditch)
  draft.footsteps.enter("{footsteps % 33}")
  draft.near_length.enter("{near % 33}")
  draft.far_length.enter("{far % 33}")
  draft.add_rock()
  expect draft.sketch().site().ground.size == 3
}
