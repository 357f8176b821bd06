import ../rules/samples { at, laid_out, slab }
import ../rules/stack { bear }

fn arrows_at_rest(layout: Layout) -> List<Arrow> { arrows_of(layout, bear(layout, [])) }

test "an arrow stands under the middle of all the weight that it bears" {
  arrows = arrows_at_rest(laid_out([slab(2, 1, 12), slab(6, 1, 4)], [at(1, 4, 0), at(0, 4, 1)]))
  expect arrows == [
    Arrow { upper: 1, lower: none, tip: Vector(5.5, 0.0), force: 16.0, left: 4.0, right: 7.0 },
    Arrow { upper: 0, lower: 1, tip: Vector(5.0, 1.0), force: 12.0, left: 4.0, right: 6.0 },
  ]
}

test "the strain grows as a plank is slid out" {
  strains = [2, 3, 4, 10].map(left => {
    arrows_at_rest(laid_out([slab(6, 1, 4)], [at(0, left, 0)]))[0].strain()
  })

  expect strains == [:easy, :easy, :critical, :critical]
  expect arrows_at_rest(laid_out([slab(7, 1, 4)], [at(0, 3, 0)]))[0].strain() == :tight
}

test "a slab's number steps out from behind an arrow" {
  column = laid_out([slab(6, 1, 4), slab(2, 1, 8)], [at(0, 0, 0), at(1, 2, 1)])
  stones = column.laid.map(it => with_clear_label(Stone(column.site, it), arrows_at_rest(column)))
  expect stones.map(it => it.label_x) == [-1.0, 0.0]
}
