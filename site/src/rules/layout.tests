import ./samples { at, laid_out, slab }

fn one_plank() -> Layout {
  laid_out([slab(6, 1, 4), slab(3, 2, 9), slab(9, 1, 5)], [at(0, 4, 0)])
}

test "a slab can't be laid twice, until it has been taken back" {
  expect one_plank().adding(at(0, 13, 0)) is none
  expect one_plank().without(0).adding(at(0, 13, 0))?.laid == [at(0, 13, 0)]
}

test "a slab may touch another, but not run into it" {
  expect one_plank().has_room_for(at(1, 1, 0)) and one_plank().has_room_for(at(1, 4, 1))
  expect not one_plank().has_room_for(at(1, 2, 0))
}

test "a slab may lie against a high bank or on it, but not in it" {
  cliff = Block { left: -9, right: 7, bottom: -9, top: 3 }
  bare = Layout(Site { width: 20, ground: [cliff], pile: [slab(3, 2, 9)] })
  expect bare.has_room_for(at(0, 7, 0)) and bare.has_room_for(at(0, 6, 3))
  expect not bare.has_room_for(at(0, 6, 2))
  expect bare.landing(at(0, 6, 0)) == at(0, 6, 3)
}

test "a slab has to be from the pile, and stay within the site" {
  expect one_plank().has_room_for(at(1, 17, 6))
  for place in [at(3, 0, 0), at(-1, 0, 0), at(1, -1, 0), at(1, 18, 0), at(1, 0, 7), at(1, 9, -2)] {
    expect one_plank().adding(place) is none
  }
}

test "any placement at all is taken or refused without a panic" (place: Placement) {
  _ = one_plank().adding(place)
}

test "turning a slab swaps its width and its height" {
  turned = one_plank().site.block_of(Placement { ..at(1, 1, 0), is_turned: true })
  expect turned == Block { left: 1, right: 3, bottom: 0, top: 3 }
}

test "a held slab drops onto what's below, or is lifted out of what it's in" {
  expect one_plank().landing(at(1, 3, 30)) == at(1, 3, 1)
  expect one_plank().landing(at(1, 3, -4)) == at(1, 3, 1)
  expect one_plank().landing(at(1, 1, 5)) == at(1, 1, 0)
  expect one_plank().landing(at(1, 40, 5)) == at(1, 17, 0)
}

test "a slab can be slid under an overhang" {
  porch = laid_out([slab(2, 2, 8), slab(6, 1, 4), slab(2, 1, 2)], [at(0, 2, 0), at(1, 0, 2)])
  expect porch.landing(at(2, 4, 1)) == at(2, 4, 0)
  expect porch.landing(at(2, 4, 2)) == at(2, 4, 3)
}

test "a slab that's too tall for the site has nowhere to land" {
  expect one_plank().landing(Placement { ..at(2, 0, 0), is_turned: true }) is none
}
