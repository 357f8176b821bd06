import ../rules/samples { at, laid_out, slab }
import ../rules/stack { Stack }

table letter(footing: Footing) -> Str {
  :untried     => "."
  :wet         => "~"
  :steep       => "^"
  :bore_walker => "w"
  :bore_both   => "d"
  :gave_way    => "X"
}

fn after_a_try(layout: Layout) -> Text {
  var trip = Journey(Stack(layout))
  trip.advance(1000.0)
  marks(layout, trip).map(mark => letter(mark.footing)).join("")
}

test "the marks show how far the walker got, and what's in her way" {
  tower = laid_out([slab(3, 3, 9)], [at(0, 15, 0)])
  expect after_a_try(tower) == "wwwwwww~~~~~~.^^.^^."
}

test "the marks show where the donkey fell" {
  pile = [slab(6, 1, 4), slab(2, 1, 6), slab(6, 1, 4), slab(2, 1, 5)]
  weak = laid_out(pile, [at(0, 4, 0), at(1, 4, 1), at(2, 10, 0), at(3, 14, 1)])
  expect after_a_try(weak) == "ddddddddddddXwwwwwww"
}

test "the cross is under the hind hooves if they tip a slab, and not on the bank ahead" {
  pile = [slab(8, 1, 4), slab(2, 1, 9), slab(3, 1, 3)]
  for (left, expected) in [(14, "ddddddddddddddddXddw"), (16, "ddddddddddddddddddXd")] {
    expect after_a_try(laid_out(pile, [at(0, 6, 0), at(1, left, 0), at(2, left, 1)])) == expected
  }
}

test "at a footstep, both feet are on its mark" {
  blocks = laid_out([slab(6, 1, 4)], [at(0, 4, 0)]).blocks()
  expect legs_at(blocks, 9.0).feet.all(foot => foot == Vector(9.5, 1.0))
}
