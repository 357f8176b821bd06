import ./samples { at, laid_out, outcome, slab }
import ./site { Site }

test "the walker stops at the water's edge" {
  expect outcome(laid_out([], [])) == "walker at 7: open_water"
}

test "both travelers take every step of a sound crossing" {
  expect outcome(laid_out([slab(8, 1, 4)], [at(0, 6, 0)])) == "over in 44 steps"
}

test "a step of two is climbed, but not one of three, up or down" {
  pile = [slab(8, 1, 4), slab(1, 2, 1), slab(1, 3, 1)]
  expect outcome(laid_out(pile, [at(0, 6, 0), at(1, 0, 0)])) == "over in 44 steps"
  expect outcome(laid_out(pile, [at(0, 6, 0), at(2, 0, 0)])) == "walker at 0: too_steep"
  expect outcome(laid_out(pile, [at(0, 6, 0), at(1, 18, 0), at(2, 19, 0)]))
    == "walker at 20: too_steep"
}

test "a balanced plank tips at the first footstep past the bank" {
  expect outcome(laid_out([slab(6, 1, 4)], [at(0, 4, 0)])) == "walker at 7: slab 0 falls"
}

// Each plank reaches out by 3, and its counterweight is 2 back from the edge. At the tip, the
// walker's leverage is 3 × 2½ = 7½, and the donkey's is 4 × 2½ + 4 × ½ = 12.
fn two_levers(near: Int, far: Int) -> Layout {
  pile = [slab(6, 1, 4), slab(2, 1, near), slab(6, 1, 4), slab(2, 1, far)]
  laid_out(pile, [at(0, 4, 0), at(1, 4, 1), at(2, 10, 0), at(3, 14, 1)])
}

test "a counterweight that's enough for the walker may not be for the donkey" {
  expect outcome(two_levers(3, 6)) == "walker at 9: slab 0 falls"
  expect outcome(two_levers(6, 3)) == "walker at 10: slab 2 falls"
  expect outcome(two_levers(5, 6)) == "donkey at 9: slab 0 falls"
  expect outcome(two_levers(6, 5)) == "donkey at 12: slab 2 falls"
  expect outcome(two_levers(6, 6)) == "over in 44 steps"
}

// The plank pivots at 19 and ends at the flag. Its own leverage of 3 × ½ just holds the walker's,
// and the front hooves have the hind ones to balance them.
test "the donkey's hind hooves can tip a slab at the very last footstep" {
  pile = [slab(8, 1, 4), slab(2, 1, 9), slab(3, 1, 3)]
  expect outcome(laid_out(pile, [at(0, 6, 0), at(1, 17, 0), at(2, 17, 1)]))
    == "donkey at 21: slab 2 falls"
}

// With 7 on each pair of hooves, the donkey's leverage at the tip is 21.
test "a laden donkey needs heavier counterweights" {
  for (weight, expected) in [(10, "donkey at 9: slab 0 falls"), (11, "over in 44 steps")] {
    levers = two_levers(weight, weight)
    laden = Stack.rebuild(Site { ..levers.site, hoof_weight: 7 }, levers.laid)
    expect laden.map(it => outcome(it.layout)) == expected
  }
}
