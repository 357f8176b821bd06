import ./statics { Load }

// A plank that's 6 long and weighs 4, on a bank whose edge is at column 7, where x is 28.
fn plank_from(left: Int) -> Structure {
  plank = Block { left, right: left + 6, bottom: 0, top: 1 }
  bank = Block { left: 0, right: 7, bottom: -3, top: 0 }
  weight = Load { block: 0, x: grain * (left + 3), weight: 4 }
  Structure { blocks: [plank, bank], loose: 1, loads: [weight] }
}

fn pushing(points: [(Int, Int)], scale: Int = 1) -> Balance {
  Balance { pushes: points.map(((x, force)) => Push { upper: 0, lower: 1, x, force }), scale }
}

fn tipping_about(x: Int) -> Collapse { Collapse { motions: [Motion { lift: x, tilt: -1 }] } }

test "pushes have to match both the weight and its leverage" {
  expect balances(plank_from(3), pushing([(24, 4)]))
  expect balances(plank_from(3), pushing([(20, 6), (28, 6)], scale: 3))
  expect not balances(plank_from(3), pushing([(24, 5)]))
  expect not balances(plank_from(3), pushing([(25, 4)]))
  expect not balances(plank_from(3), pushing([], scale: 0))
}

test "a stone can't pull, or push where it doesn't touch" {
  expect not balances(plank_from(5), pushing([(24, -4), (28, 8)]))
  expect not balances(plank_from(5), pushing([(32, 4)]))
}

test "a collapse has to lower the weight, without digging into the bank" {
  expect collapses(plank_from(5), tipping_about(28))
  expect not collapses(plank_from(5), tipping_about(27))
  expect not collapses(plank_from(4), tipping_about(28))
}
