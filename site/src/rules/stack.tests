import ./contacts { contacts_of }
import ./heaps { FordIndex, dropped, from_above }
import ./samples { at, brook, fall_of, laid_out, outcome, slab }
import ./village

test "a slab that slips off the top leaves the one below" {
  fall = fall_of(laid_out([slab(6, 1, 20), slab(4, 1, 1)], [at(0, 2, 0), at(1, 7, 1)]), [])
  expect fall.first_slab() == at(1, 7, 1)
  expect fall.survivors().layout.laid == [at(0, 2, 0)]
}

test "a plank that's overloaded goes first, and takes its load with it" {
  fall = fall_of(laid_out([slab(6, 1, 4), slab(2, 2, 8)], [at(1, 8, 1), at(0, 4, 0)]), [])
  expect fall.first_slab() == at(0, 4, 0)
  expect fall.survivors().layout.laid.is_empty()
}

test "a plank follows the counterweight that's knocked off its tail" {
  lever = laid_out([slab(6, 1, 2), slab(4, 1, 1)], [at(0, 5, 0), at(1, 3, 1)])
  fall = fall_of(lever, [Foot { column: 3, weight: 1 }])
  expect fall.first_slab() == at(1, 3, 1)
  expect fall.survivors().layout.laid.is_empty()
}

test "if the donkey tips one slab with its front hooves and another with its hind, both go" {
  pile = [slab(8, 1, 4), slab(2, 1, 9), slab(3, 1, 3), slab(3, 1, 3)]
  ledges = laid_out(pile, [at(0, 6, 0), at(1, 17, 0), at(2, 12, 1), at(3, 16, 1)])
  expect outcome(ledges).starts_with("donkey at 16:")
  fall = fall_of(ledges, [Foot { column: 16, weight: 4 }, Foot { column: 14, weight: 4 }])
  expect fall.survivors().layout.laid == [at(0, 6, 0), at(1, 17, 0)]
}

test "a foot that goes down with its slab doesn't then weigh on the one below" {
  pile = [slab(6, 1, 4), slab(1, 1, 1), slab(6, 1, 1)]
  shelves = laid_out(pile, [at(0, 4, 0), at(1, 5, 1), at(2, 3, 2)])
  fall = fall_of(shelves, [Foot { column: 8, weight: 3 }])
  expect fall.survivors().layout.laid == [at(0, 4, 0), at(1, 5, 1)]
}

test "only placements that fit and stand are rebuilt" {
  site = brook([slab(6, 1, 4)])
  expect Stack.rebuild(site, [at(0, 4, 0)]) is some(stack) and stack.layout.laid == [at(0, 4, 0)]
  expect Stack.rebuild(site, [at(0, 5, 0)]) is none
  expect Stack.rebuild(site, [at(0, 1, 1)]) is none
  expect Stack.rebuild(site, [at(0, 4, 0), at(0, 10, 0)]) is none
}

type Column = Int where 0 <= it < 12

// Crowding a whole pile onto one bank gives the most contacts, and so the largest fractions. The
// proofs leave out a panic, such as an overflow or an answer that fails its check.
test "a ford's whole pile in one heap is judged under the donkey, and any fall is followed through" (
  index: FordIndex,
  drops: [(Column, Bool); 12],
  hooves: Column,
) {
  set_time_limit(120s)
  var heap = Layout(village.fords[index].site)
  weight = heap.site.hoof_weight
  feet = [Foot { column: hooves, weight }, Foot { column: hooves - 2, weight }]
  for which, (left, is_turned) in drops[..heap.site.pile.size] {
    heap = dropped(heap, from_above(which, left, is_turned: is_turned))
    if heap.placement_of(which) is none { continue }
    balance = bear(heap, feet) catch fall {
      heap = fall.survivors().layout
      expect not heap.laid.has(fall.first_slab())
      continue
    }

    expect contacts_of(loaded(heap, feet), balance).size >= heap.laid.size
  }
}
