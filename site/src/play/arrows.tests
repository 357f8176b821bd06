import ../rules/samples { at, laid_out, slab }

fn arrows_on(layout: Layout) -> List<Arrow> { arrows_at_rest(Stack(layout)) }

test "an arrow stands under the middle of all the weight that it bears" {
  arrows = arrows_on(laid_out([slab(2, 1, 12), slab(6, 1, 4)], [at(1, 4, 0), at(0, 4, 1)]))
  expect arrows == [
    Arrow { upper: 1, lower: none, tip: Vector(5.5, 0.0), force: 16.0, left: 4.0, right: 7.0 },
    Arrow { upper: 0, lower: 1, tip: Vector(5.0, 1.0), force: 12.0, left: 4.0, right: 6.0 },
  ]
}

test "a slab on two supports has an arrow from each, and none from one that only meets its corner" {
  pile = [slab(1, 1, 1), slab(1, 1, 1), slab(1, 1, 1), slab(6, 1, 8)]
  bench = laid_out(pile, [at(0, 0, 0), at(1, 4, 0), at(2, 6, 0), at(3, 0, 1)])

  // The top's middle is 2½ from one leg and 1½ from the other.
  under_the_top = arrows_on(bench).filter(arrow => arrow.upper == 3)
  expect under_the_top == [
    Arrow { upper: 3, lower: 0, tip: Vector(0.5, 1.0), force: 3.0, left: 0.0, right: 1.0 },
    Arrow { upper: 3, lower: 1, tip: Vector(4.5, 1.0), force: 5.0, left: 4.0, right: 5.0 },
  ]
}

test "the strain grows as a plank is slid out" {
  strains = [2, 3, 4, 10].map(left => {
    arrows_on(laid_out([slab(6, 1, 4)], [at(0, left, 0)]))[0].strain()
  })

  expect strains == [:easy, :easy, :critical, :critical]
  expect arrows_on(laid_out([slab(7, 1, 4)], [at(0, 3, 0)]))[0].strain() == :tight
}

test "a slab's number steps out from behind an arrow" {
  column = laid_out([slab(6, 1, 4), slab(2, 1, 8)], [at(0, 0, 0), at(1, 2, 1)])
  stones = column.laid.map(it => with_clear_label(Stone(column.site, it), arrows_on(column)))
  expect stones.map(it => it.label_x) == [-1.0, 0.0]
}
